// These tests play the real program, on a simulated machine.
import server/scenarios { CommandResult, run_command }
import ./helpers { places }

with scenarios

// Runs the program and types the lines, which are separated by semicolons or line breaks.
fn run(arguments: Str, lines: Str) -> CommandResult {
  var result: CommandResult? = none
  scenarios.run(main, autostart: false, () => {
    result = run_command(arguments, input: lines.replace(";", "\n"))
  })

  result else panic("the scene was run")
}

// The same, for a run that has to go well. Returns all that was printed.
fn play(arguments: Str, lines: Str) -> Text {
  result = run(arguments, lines)
  expect result.exit_code == 0 and result.stderr == ""
  result.stdout
}

fn passes(count: Size) -> Text { "pass;".repeat(count) }

// What's printed from that night's dawn up to the next.
fn dawn_of(night: Int, played: Str) -> Text {
  played.split_text("── Dawn ──\n").get(night) else panic("the game lasts that long")
}

test "an owl that never pounces loses" {
  played = play("owl --seed 1", passes(12))
  expect not played.contains("CAUGHT")
  expect played.ends_with("flies south.\nYou lose.\nTo play this winter again, use --seed 1.\n")
}

test "the owl's slips are explained, and cost no turn" {
  played = play("owl --seed 1", "hoot;; dig a1 a2; pounce e3; pounce a1 a2 a3; map; help; quit")
  for message in ["isn't a command", "only pounce or pass", "can't reach e3", "only 2 times"] {
    expect played.contains(message)
  }

  expect played.count("Under the snow") == 2 and played.count("You are the owl") == 2
  expect not played.contains("Dawn")
}

test "the seed, which would give away every draw, is printed only at the end" {
  played = play("{each("owl", "lemmings")} --seed 987654", "map; help; pass;".repeat(12))
  expect played.count("987654") == 1 and played.ends_with("--seed 987654.\n")
}

test "with no seed given, games differ, and the printed seed replays each" {
  games = List.filled_by(3, _ => play("lemmings", "pass; pass"))
  expect Set.of(games).size > 1
  for played in games {
    (_, some(seed)) = played.trim_suffix(".\n").cut_last(' ') else panic("the seed comes last")
    expect play("lemmings --seed {seed}", "pass; pass") == played
  }
}

test "the game stops when its input does" { expect play("", "").contains("You leave the tundra.") }

test "the player is asked for a side, and lemmings that never forage lose" {
  played = play("--seed 1", "fox; Lemmings; {passes(6)}")
  expect played.count("Which side") == 2 and played.count("Dawn") == 3
  expect played.contains("onto the open snow.\nYou lose.")
}

// With seed 1, tunnels lead to moss at d1, e5 and g4, and berries grow at a2.
test "the lemmings dig, change their minds, and go" {
  played = play("lemmings --seed 1", "dig d3 a2; send g4; send a2, d1; go")
  (dusk, some(dawn)) = played.cut_text("Dawn") else panic("the night was played")
  expect played.contains("Food in reach: a2 (7), ")
  expect dusk.contains("routes)\n  e3-d3-c3-b3-a3-a2\n  e3-d3-d2-d1\n> Ready?")
  expect dawn.contains("e3-d3-c3-b3-a3-a2") and dawn.contains("e3-d3-d2-d1")
  expect not dawn.cut_text("Most food: ").0.contains("-g4")
}

table Slip   | input: Str                    | message: Str {
  early_send | "send d1"                     | "begins with digging"
  long_dig   | "dig a1 i5"                   | "That's 12 steps"
  far_dig    | "dig a1 b1"                   | "has to touch"
  old_dig    | "dig e3 e5"                   | "opens nothing new"
  second_dig | "dig d3 a2; dig f3 i3"        | "time to forage"
  no_way     | "pass; send a2"               | "no open way from e3 to a2."
  no_comma   | "pass; send d1 e5"            | "Commas separate foragers"
  no_food    | "pass; send d2"               | "no food at d2"
  same_patch | "pass; send d1, d1"           | "Only one forager"
  too_many   | "dig d3 a2; send a2,d1,e5,g4" | "only 3 foragers"
  stale_plan | "pass; send d1; send a2; go"  | "with send first"
  typo       | "pass; send d1; send g44; go" | "with send first"
  end_comma  | "pass; send d1; send g4,; go" | "with send first"
}

test "the lemmings' slips are explained, and cost no turn" {
  for slip in Slip.all {
    played = play("lemmings --seed 1", slip.input)
    expect played.contains(slip.message) and not played.contains("Dawn")
  }
}

fn lines_with(played: Str, words: Str) -> List<Text> {
  found = played.lines().filter(line => line.contains(words)).map(line => "{line}")
  expect not found.is_empty()
  found
}

test "the owl pounces on the same places, whatever routes the player picks" {
  pounces = ["pass", "send d1; go", "send a2; map; send e5, g4; go"].map(routes => {
    lines_with(play("lemmings --seed 1", "dig d3 a2; {routes}"), "The owl pounced")
  })

  expect Set.of(pounces).size == 1
}

test "the lemmings take the same routes, wherever the player pounces" {
  routes = ["pass", "pounce d2 e4", "pounce f4"].map(pounces => {
    lines_with(play("owl --seed 1", pounces), "  e3-").map(line => "{line.cut('-').1 else ""}")
  })

  expect Set.of(routes).size == 1
}

// Expects the game to reach this score before this night, and the lemmings to win on it.
fn expect_certain_win(played: Str, score: Str, night: Int) {
  (before, some(rest)) = played.cut_text("Night {night} of") else panic("the game lasts that long")
  expect before.contains(score)
  expect rest.count("Dawn") == 1 and rest.contains("You lose.")

  // Outside the drift, the three routes share no crossing.
  routes = lines_with(rest, "  e3-").map(line => "{line.cut_last(' ').1 else ""}")
  walked = routes
    .flat_map(route => places(route.replace("-", " ")))
    .filter(crossing => not crossing.is_under_drift())
  expect routes.size == 3 and Set.of(walked).size == walked.size

  // The plan held nothing else, and the odds say so.
  (_, some(odds)) = lines_with(rest, "odds were")[0].cut(':') else panic("the odds have a title")
  for chance in odds.trim_suffix(", …").trim_suffix(".").split(',') {
    expect walked.any(crossing => chance == " {crossing} 100%")
  }
}

test "lemmings who are one food short take a certain win" {
  played = play("owl --seed {each(14, 0)}", passes(12))
  expect_certain_win(played, "69 of 70 food, owl 0 of 12", 5)
}

test "the lemmings take a certain win when the owl is one catch short" {
  played = play(
    "owl --seed 8",
    """
      pounce d2 f2; pounce f2 c3; pounce d2 d4; pounce c3 g3
      pounce d2 f2; pounce f2 d2; pounce f2 c3; pounce f2 g3
      {each("pass", "pounce f2 g3", "pounce c3 d2")}
      """,
  )
  expect_certain_win(played, "68 of 70 food, owl 11 of 12", 9)
}

test "on a lean night, a forager gets home and the pups eat" {
  played = play("owl --seed 80", "pounce f2 g3; pounce g3 g5; pounce f2 g5")
  dawn = dawn_of(3, played)
  expect dawn.contains("Home with") and dawn.contains("- 7 eaten") and dawn.contains("Night 4 of")
}

test "on a lean night, nobody goes for a load that's too small for the meal" {
  played =
    play("owl --seed 11", "pounce g3 f2; pounce g3 e4; pounce f2 e2; pounce g3 f4; pounce g3 e4")
  dawn = dawn_of(5, played)
  expect lines_with(dawn, "  e3-").map(line => "{line.last_bytes(2)}").sorted()
    == ["g5", "i2", "i4"]
  expect dawn.contains("Night 6 of")
}

test "on a lean night, an owl with 9 catches doesn't get three more" {
  played =
    play("owl --seed 151", "pounce g3 f2; pounce g3 c3; pounce f2 g3; pounce f2 c3; pounce d2 g3")
  expect dawn_of(5, played).contains("Night 6 of")
}

test "a lean night with many safe moves isn't predictable" {
  played = play("owl --seed 160", "pounce d4 e2; pounce e4 d4; pounce g3 e2")
  dawn = dawn_of(3, played)
  expect dawn.count("100%") < dawn.count("%") and dawn.contains("Night 4 of")
}

test "with just two loads in reach that would feed the pups, the lemmings gamble" {
  played = play("owl --seed 77", "pounce d2 d4; pounce c3 d4; pounce c3 d4")
  expect dawn_of(3, played).contains("""
      Home with 7 berries  e3-d3-d2-d1-c1-b1
      CAUGHT at c3         e3-d3-c3-b3-a3
      CAUGHT at d4         e3-d3-d4-d5-c5-b5
    Store: 7 delivered - 7 eaten = 0.
    Score: lemmings 7 of 70 food, owl 8 of 12 catches.
    The lemmings' odds were: b3 98%, c3 97%, d2 83%, c1 82%, d4 78%, c5 78%, …
    """)
}

test "a certain meal isn't safe from an owl with 10 catches, so they gamble" {
  earlier = "pounce f2 d4; pounce c3 d2; pounce d4 c3; pounce d4 c3; pounce c3 d4; pounce d2 c3"
  played = play("owl --seed 129", "{earlier}; pounce f2 g3")
  expect dawn_of(7, played).contains("""
    Score: lemmings 44 of 70 food, owl 11 of 12 catches.
    The lemmings' odds were: d1 88%, e1 88%, f1 88%, f2 88%, g3 88%, h3 88%, …
    """)
}

// With seed 249, the lemmings win on the last night, and the owl gets its thirteenth catch.
const twelve_nights_of_pounces = """
  pounce f4 f5; pounce d5 f5; pounce d5 f5; pounce b3 d5; pounce b4 d5; pounce d5 f5
  pounce c5 f5; pounce c5 g5; pounce b3 g5; pounce f4 e5; pounce e2 g3; pounce g3 f4
  """

test "a certain win comes first on a lean night, whatever it costs in catches" {
  played = play("owl --seed 249", twelve_nights_of_pounces)
  dawn = dawn_of(12, played)
  expect dawn.contains("74 of 70 food, owl 13 of 12") and dawn.contains("You lose.")
}

// Takes out each hint, and the question after it, which has to be the one that came before.
fn without_hints(played: Str) -> Text {
  var kept = List<Text>(), is_in_hint = false
  for line in played.lines() {
    if line.starts_with("Hint: ") { is_in_hint = true }
    if not is_in_hint {
      kept.push(line)
    } else if line.starts_with("> ") {
      expect kept.last() == line
      is_in_hint = false
    }
  }

  "{kept.join("\n")}\n"
}

test "the owl's hints change nothing, and asking again repeats them" {
  hinted = play("owl --seed 249", twelve_nights_of_pounces.replace("pounce", "hint; hint; pounce"))
  expect without_hints(hinted) == play("owl --seed 249", twelve_nights_of_pounces)
  for start in ["Hint: pounce ", "The hint's odds: "] {
    lines = lines_with(hinted, start)
    expect lines.size == 24 and lines.chunks(2).all(pair => pair[0] == pair[1])
  }

  // The last night's hint doesn't depend on the earlier ones.
  late = play("owl --seed 249", "{twelve_nights_of_pounces.cut_last(';').0}; hint")
  expect lines_with(late, "Hint: ") == lines_with(hinted, "Hint: ").last_items(1)
}

test "the help lists hint" {
  expect play(each("owl", "lemmings"), "").contains("\n  hint  ")
}

test "the lemmings get a hint at each question, and their plan stands" {
  hinted = play("lemmings --seed 1", "hint; dig d3 a3 a2; hint; send a2, d1, e4 e5; hint; go")
  [first, second, third] = lines_with(hinted, "Hint: ") else panic("three were asked for")
  expect first.starts_with("Hint: dig ") and second.starts_with("Hint: send ") and third == second
  expect hinted.count("The hint's odds: ") == 2 and not hinted.contains("wherever")
  expect hinted.contains("The owl pounced on c3 and e4,")
  expect without_hints(hinted) == play("lemmings --seed 1", "dig d3 a3 a2; send a2, d1, e4 e5; go")
}

// The routes of a printed `send`, sorted.
fn routes_in(line: Str) -> List<Text> {
  (_, some(plan)) = line.cut_text(" (").0.cut_text("send ") else panic("the line has a send")
  plan.split_text(", ").map(route => "{route}").sorted()
}

test "with no food in reach, the hint is to pass" {
  played = play("lemmings --seed 1", "{passes(5)}hint")
  expect played.contains("Hint: pass\nThe hint's odds: none.\n> Where will you forage?")
}

// With seed 40, these leave 4 food in the store.
const two_poor_nights = "dig d3 b5; send b5, d1, c4; go; dig d3 a4; send a4, b5, c4; go"

test "on a lean night, the hint is safe and says so" {
  played = play("lemmings --seed 40", "{two_poor_nights}; dig e5 d1; hint")
  expect routes_in(lines_with(played, "Hint: ")[0]) == ["e3-d3-d2-d1", "e3-d3-d4-c4", "e3-e4-e5"]
  expect played.contains("unless 3 food gets home") and played.contains("""
    The hint's odds: d2 100%, d4 100%, e4 100%.
    That's safe tonight wherever the owl pounces.
    > Where will you forage?
    """)
}

// With seed 291, these bring home 67 food.
const six_good_nights = """
  dig a4 d3; send a4, d1, b3; go
  dig f5 d1; send a4, d1, b3; go
  dig h4 c3; send c3 a4, h4, d1; go
  dig i1 e3; send e2 i1, e2 g1, h4; go
  dig a2 d5; send e2 i1, a2, e2 g1; go
  dig d1 f5; send f2 i1, a2, d4 a4; go
  """

test "a hint that's a certain win says so, and wins when it's typed back" {
  asked = play("lemmings --seed 291", "{six_good_nights}; dig c5 e2; hint")
  hint = lines_with(asked, "Hint: ")[0]
  expect asked.contains("67 of 70 food") and routes_in(hint).size == 3
  expect lines_with(asked, "wherever") == ["That wins wherever the owl pounces."]

  typed_back = "{six_good_nights}; dig c5 e2; {hint.trim_prefix("Hint: ")}; go"
  expect play("lemmings --seed 291", typed_back).contains("You win!")
}

test "routes whose figures print as the best's do are called the best" {
  expect play("lemmings --seed 1", "dig d3 a3 a2; send a2, d1, e4 e5; go").contains("""
    The owl's odds were: e4 45%, f4 45%, d2 43%, b3 23%, c3 22%, a3 20%.
    Against those odds, your move could expect 6.8 food and 1.5 catches.
    Most food: yours.
    """)
}

test "dawn names the routes that could expect the most food" {
  played = play("lemmings --seed 1", "dig d3 a3 a2; send a2; go")
  best = lines_with(played, "Most food: ")[0]
  expect played.contains("your move could expect 2.4 food and 0.7 catches.\n{best}")
  expect routes_in(best) == ["e3-d3-c3-b3-a3-a2", "e3-d3-d2-d1", "e3-f3-f4-g4"]
  expect best.ends_with(" (6.8 food, 1.5 catches).")
}

test "lemmings who pass get a reckoning too" {
  played = play("lemmings --seed 1", passes(6))
  best = lines_with(played, "Most food: ")
  expect played.count("your move could expect 0.0 food and 0.0 catches.") == 3
  expect routes_in(best[0]) == ["e3-d3-d2-d1", "e3-e4-e5", "e3-f3-f4-g4"]
  expect best[0].ends_with(" (4.0 food, 2.0 catches).")
  expect best[1..] == ["Most food: yours.", "Most food: yours."]
}

test "when the only way left is sure to be struck, the best move is to pass" {
  expect play("lemmings --seed 1", "pass; pass; pass; send d1; go").contains("""
    Against those odds, your move could expect 0.0 food and 1.0 catches.
    Most food: pass (0.0 food, 0.0 catches).
    """)
}

test "dawn names the pounces that could expect the most catches" {
  played = play("owl --seed 80", "pounce f2 g3; pounce g3 g5; pounce f2 g5")
  expect lines_with(played, "could expect") == [
    "Against those odds, your move could expect 5.2 food and 2.2 catches.",
    "Against those odds, your move could expect 5.0 food and 1.8 catches.",
    "Against those odds, your move could expect 7.6 food and 1.6 catches.",
  ]
  best = lines_with(played, "Most catches: ")
  expect best[0] == "Most catches: yours."
  expect best[1].ends_with(" (4.8 food, 2.0 catches).")
  expect ["c3", "c4"].any(
    other => best[2] == "Most catches: pounce f2 {other} (7.8 food, 1.8 catches)."
  )
  expect lines_with(played, "Most predictable: ").last()
    == "Most predictable: f2 (2 of 3 nights, 2 caught), g3 (2 of 3 nights, 2 caught), "
      + "g5 (2 of 3 nights, 3 caught)"
}

test "1.65 catches are rounded up, and even a certain win is reckoned" {
  played = play("owl --seed 249", twelve_nights_of_pounces)
  expect dawn_of(1, played).contains("""
    Against those odds, your move could expect 6.6 food and 1.3 catches.
    Most catches: pounce d2 f4 (7.0 food, 1.7 catches).
    """)
  expect dawn_of(12, played)
    .contains("could expect 5.0 food and 2.0 catches.\nMost catches: yours.\n")
}

test "the winter's line adds up the dawns, just before the verdict" {
  expect play("owl --seed 249", twelve_nights_of_pounces).contains("""
    Over the winter, your moves could expect 70.9 food and 16.0 catches. It came to 74 and 13.
    The store will last until the thaw
    """)
  expect play("lemmings --seed 1", passes(6)).contains("""
    Over the winter, your moves could expect 0.0 food and 0.0 catches. It came to 0 and 0.
    The store is empty.
    """)
}

test "quitting prints no line about the winter" {
  played = play("owl --seed 80", "pounce f2 g3; pounce g3 g5; pounce f2 g5; {each("quit", "")}")
  expect played.contains("Night 4 of") and not played.contains("Over the winter")
}

// One load of moss gets home on the first night, and then the lemmings only pass.
fn living_on_one_load(options: Str) -> Text {
  play("lemmings --seed 1 {options}", "dig d3 a3 a2; send a2, d1, e4 e5; go; {passes(22)}")
}

test "the rules, the headings, the store and the last line go by the meal" {
  played = living_on_one_load("--meal 4")
  expect played.contains("\nThe pups eat 4 food a night, from night 3.\n")
  expect lines_with(played, "Score: ")[0] == "Score: lemmings 4 of 70 food, owl 2 of 12 catches."
  expect lines_with(played, "══ Night")[2..] == [
    "══ Night 3 of 12 ══ The store holds 4, and the pups eat 4 tonight.",
    "══ Night 4 of 12 ══ The pups will go hungry unless 4 food gets home tonight!",
  ]
  expect lines_with(played, "Store: ")[2] == "Store: 4 delivered - 4 eaten = 0."
  expect played.ends_with(
    "open snow.\nYou lose.\nTo play this winter again, use --seed 1 --meal 4.\n"
  )
}

test "on the smallest meals, one load of moss lasts until the seventh night" {
  played = living_on_one_load("--meal 1")
  expect lines_with(played, "Store: ")[2..]
    == [3, 2, 1, 0, 0].map(left => "Store: 4 delivered - {4 - left} eaten = {left}.")
  expect played.contains("open snow.\nYou lose.")
}

test "a meal of 7 is the usual game" {
  played = living_on_one_load("--meal 7")
  expect played == living_on_one_load("") and played.count("Dawn") == 3
  expect played.contains("ever go short.\nThe pups eat 7 food a night, from night 3.\n\n")
  expect played.ends_with("open snow.\nYou lose.\nTo play this winter again, use --seed 1.\n")
}

test "a seed lays out the same field whatever the meal, and help repeats its rules" {
  usual = play("lemmings --seed 1", "")
  for meal in 1..=6 {
    played = play("lemmings --seed 1 --meal {meal}", "help")
    expect played.cut_text("> Where").0.cut_text("══").1
      == usual.cut_text("> Where").0.cut_text("══").1
    expect played.count("the thaw comes first, after night 12.\nThe pups eat {meal} food") == 2
  }
}

test "a hint speaks of safety only if the store holds less than the meal" {
  lean = play("lemmings --seed 40 --meal 5", "{two_poor_nights}; dig e5 d1; hint")
  expect lean.contains("3 of 12 ══ The pups will go hungry unless 1 food gets home tonight!")
  expect routes_in(lines_with(lean, "Hint: ")[0]) == ["e3-d3-d2-d1", "e3-d3-d4-c4", "e3-e4-e5"]
  expect lean.contains("\nThat's safe tonight wherever the owl pounces.\n")

  fed = play("lemmings --seed 40 --meal 4", "{two_poor_nights}; dig e5 d1; hint")
  expect fed.contains("3 of 12 ══ The store holds 4, and the pups eat 4 tonight.")
  expect fed.contains("Hint: send ") and not fed.contains("wherever")
}

test "the meal counts when the player is asked for a side" {
  played = play("--meal 5 --seed 80", "owl; pounce f2 g3; pounce g3 g5; quit")
  expect lines_with(played, "Store: ")[1] == "Store: 5 delivered - 0 eaten = 5."
  expect played.contains("3 of 12 ══ The store holds 5, and the pups eat 5 tonight.")
  expect played.ends_with("\nTo play this winter again, use --seed 80 --meal 5.\n")
}

test "with a meal but no seed, the last line replays the game" {
  played = play("owl --meal 2", passes(3))
  (_, some(options)) =
    played.trim_suffix(".\n").cut_text("again, use ") else panic("that comes last")
  expect options.ends_with(" --meal 2") and play("owl {options}", passes(3)) == played
}

test "a meal that isn't a whole number from 1 to 7 is refused" {
  for meal in ["0", "8", "2.5", "few", "-1", "99999999999999999999", ""] {
    result = run("--meal {meal}", "")
    expect result.exit_code == 2 and result.stdout == "" and result.stderr.contains("--meal")
  }
}

test "--help lists --meal" { expect play("--help", "").contains("\n  --meal N ") }

test "lemmings who feed the pups all winter, but stop short of 70, lose at the thaw" {
  meal = each(1, 6)
  played = play("lemmings --seed 291 --meal {meal}", "{six_good_nights}; {passes(20)}")
  expect played.count("Dawn") == 12 and not played.contains("Night 13")
  expect played.contains("Store: 67 delivered - {10 * meal} eaten")
  expect played.contains("""
    The thaw has come before enough food was gathered, and the tunnels melt away.
    You lose.
    To play this winter again, use --seed 291 --meal {meal}.
    """)
}

// The lines of the latest hint.
fn last_hint(played: Str) -> List<Text> {
  hint = played.split_text("Hint: ").last() else panic("a split has at least one part")
  hint.cut_text("\n> ").0.lines().map(line => "{line}")
}

// Expects a hint after the earlier lines to be one of the wins, to say so, and to win the game.
fn expect_winning_hint(arguments: Str, earlier: Str, wins: [Str]) {
  hint = last_hint(play(arguments, "{earlier}; hint"))
  pounces = Set.of(places(hint[0].trim_prefix("pounce ")))
  expect wins.any(win => Set.of(places(win)) == pounces)
  expect hint.last() == "That wins wherever the foragers go."
  expect play(arguments, "{earlier}; {hint[0]}").contains("You win!")
}

test "the owl's hint starves the pups when it can, and promises nothing before that" {
  earlier = "pounce d2 c3; pounce d2 b3; pounce d2 b3; pounce d2 b3; pounce b3 a4"
  expect_winning_hint("owl --seed 555", earlier, ["b3 c4", "c3 c4", "c3 d4"])

  hinted = play("owl --seed 555", earlier.replace("pounce", "hint; pounce"))
  expect hinted.count("Hint: ") == 5 and not hinted.contains("wherever")
}

test "on the last night, the owl's hint keeps the lemmings from 70 when it can" {
  earlier = """
    pounce f4 i4; pounce h3 f4; pounce g3 f4; pounce h3 f5; pounce h3 e4; pounce h3 f5
    pounce h3 h5; pounce i3 h5; pounce f2; pounce f2 e2; pounce e4 f2
    """
  expect_winning_hint("owl --seed 2546 --meal 4", earlier, ["e2 c4", "e2 d4"])
}

test "the computer's owl starves the pups when it can" {
  played = play(
    "lemmings --seed 29",
    """
      dig f3 a3 a2; send h3, a2, f4 g4; go
      dig g4 g3 b3; pass
      dig c5 c3 g3; send h3, c5, f4 g4; go
      dig b3 b4 g4; send g3 g4, h3; go
      """,
  )
  expect lines_with(played, "odds were")[3] == "The owl's odds were: g3 100%, f4 100%."
  expect played.count("Dawn") == 4 and played.contains("onto the open snow.\nYou lose.")
}

test "on the last night, the hint goes for enough food to win" {
  earlier = """
    dig e3 e1 a1; send f3-f2-f1, e2-e1-d1-c1-b1, e4-e5; go
    dig c2 d2 d1 f1 f2 e2; pass
    dig b5 b3 e3 e4; pass
    dig b5 b3 c3 c2 d2 d3; pass
    dig b1 b3 e3 e4; send d3-c3-b3-b2-b1, d3-c3-b3-b4-b5, f3-f2-f1; go
    dig f2 b2 b3 c3; send e2-e1-d1-c1-b1, f3-f2-f1, d3-c3-b3-b4-b5; go
    dig b2 d2 d3 c3 c4 d4; send e2-e1-d1-c1-b1, f3-f2-f1, e4-e5; go
    dig f3 f5 b5; send f3-f4-f5-e5-d5-c5-b5, d3-d2-c2, d3-d2-d1-c1-b1; go
    dig b2 a2 a3 d3 d2; send e4-e5-d5-c5-b5, d3-d2-c2-b2-b1, e4-e5; go
    dig g5 g3 c3; pass
    dig i5 e5 e4 f4; pass
    dig h5 e5 e3 d3; hint
    """
  played = play("lemmings --seed 278 --meal 1", "{earlier}; send c2, f1, i5; go")
  expect played.contains("55 of 70 food") and played.contains("You win!")
  expect played.contains("reach: b5 (7), i5 (7), a3 (5), g5 (5), f1 (4), c2 (4).")

  loads = Map.of_pairs([("b5", 7), ("i5", 7), ("a3", 5), ("g5", 5), ("f1", 4), ("c2", 4)])
  hint = last_hint(played)
  expect routes_in(hint[0]).sum(route => loads[route.last_bytes(2)]) >= 15
  expect hint[1].count("100%") < hint[1].count("%")
}

test "the computer's lemmings don't stay home when they'd need more than a night can bring" {
  played = play(
    "owl --seed 166 --meal 1",
    """
      pounce d2 c3; pounce d2 c3; pounce d2 c3; pounce g2 c3; pounce b2 d2
      pounce d2 c3; pounce d2 c3; pounce d2 c3; pounce d2 b4; pounce d2 c3; pass
      """,
  )
  delivered = lines_with(played, "Store: ").map(line => line.words().get(1)?.to_int() else 0)
  expect delivered[9] == 46 and delivered[10] >= 50

  odds = lines_with(played, "odds were")[10]
  expect odds.count("100%") < odds.count("%")
}

// Types back every hint for the lemmings, and returns each night's hint for their routes.
fn hinted_routes(seed: Int, nights: Int) -> List<List<Text>> {
  var typed = "", hints = List<List<Text>>()
  for _ in 0..nights {
    dig = last_hint(play("lemmings --seed {seed}", "{typed}hint"))[0]
    hint = last_hint(play("lemmings --seed {seed}", "{typed}{dig}; hint"))
    typed += "{dig}; {hint[0]};{if hint[0] == "pass" { "" } else { "go;" }}"
    hints.push(hint)
  }

  hints
}

test "a hint warns of the twelfth catch on just the nights when it could lose the game" {
  hints = hinted_routes(14, 9)
  expect hints[5..].map(hint => hint[0]) == [
    "send e3-f3-f2-f1, e3-f3-g3-h3-h2-h1, e3-f3-g3-h3-i3-i4",
    "send e3-f3-f2-f1, e3-f3-f4-g4-h4-i4, e3-f3-g3-h3-h2-h1",
    "send e3-f3-f2-f1",
    "send e3-f3-f2-f1, e3-f3-g3-h3-i3-i4, e3-d3-d2-d1-c1",
  ]
  for i, hint in hints {
    is_warned = hint.last() == "Careful: the owl could win tonight with its twelfth catch."
    expect is_warned == (i + 1 is 6 | 9)
  }
}

test "a certain win has no warning, though the owl may reach 12 catches" {
  expect hinted_routes(4, 10)[9][2..] == ["That wins wherever the owl pounces."]
}

test "a slip at Ready? drops the plan, so go sends nobody" {
  slip = each("sned e5", "send,e5", "dig a1 a2")
  played = play("lemmings --seed 1", "pass; send d1; {slip}; go")
  (_, some(rest)) = played.cut_text("> Ready?") else panic("the plan was made")
  expect rest.lines()[2..4].map(line => "{line.cut_text(" (").0}")
    == ["> Where will you forage?", "Plan your routes with send first."]
  expect not played.contains("Dawn")
}

test "a blank line, map, help or hint at Ready? leaves the plan standing" {
  played = play("lemmings --seed 1", "pass; send d1; {each("", "map", "help", "hint")}; go")
  (_, some(dawn)) = played.cut_text("Dawn") else panic("the night was played")
  expect lines_with(dawn, "  e3-").map(line => "{line.last_bytes(2)}") == ["d1"]
}

test "dawn names a best move only if one of its figures prints as better" {
  played = play(
    "lemmings --seed 1 --meal 1",
    """
      dig d3 a3 a2; send a2, d1, e4 e5; go
      pass; send d1, g4; go
      pass; pass; pass; pass
      """,
  )
  best = lines_with(played, "Most food: ")
  expect played.contains("could expect 0.0 food and 2.0 catches.\n{best[1]}")
  expect best[1] == "Most food: pass (0.0 food, 0.0 catches)."
  expect best[3] == "Most food: yours."
}

test "pounces that print as many catches as the best, and less food, are called the best" {
  expect play("owl --seed 377", "pounce f2 g3")
    .contains("4.3 food and 1.7 catches.\nMost catches: yours.\n")
}
