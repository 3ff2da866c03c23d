// What a hint says, and that asking for one changes nothing.
import server/scenarios
import ../helpers { places }
import ./terminal {
  dawn_of, last_hint, lines_with, passes, play, routes_in, six_good_nights,
  twelve_nights_of_pounces,
}

with scenarios

// ── Asking ──

test "the help lists hint" {
  expect play(each("owl", "lemmings"), "").contains("\n  hint  ")
}

// Takes out each hint, and the question after it, which has to be the one that came before.
fn without_hints(played: Str) -> Text {
  var kept = List<Text>(), is_in_hint = false
  for line in played.lines() {
    if line.starts_with("Hint: ") { is_in_hint = true }
    if not is_in_hint {
      kept.push(line)
    } else if line.starts_with("> ") {
      expect kept.last() == line
      is_in_hint = false
    }
  }

  "{kept.join("\n")}\n"
}

test "the owl's hints change nothing, and asking again repeats them" {
  hinted = play("owl --seed 249", twelve_nights_of_pounces.replace("pounce", "hint; hint; pounce"))
  expect without_hints(hinted) == play("owl --seed 249", twelve_nights_of_pounces)
  for start in ["Hint: pounce ", "The hint's odds: "] {
    lines = lines_with(hinted, start)
    expect lines.size == 24 and lines.chunks(2).all(pair => pair[0] == pair[1])
  }

  // The last night's hint doesn't depend on the earlier ones.
  late = play("owl --seed 249", "{twelve_nights_of_pounces.cut_last(';').0}; hint")
  expect lines_with(late, "Hint: ") == lines_with(hinted, "Hint: ").last_items(1)
}

test "the lemmings get a hint at each question, and their plan stands" {
  hinted = play("lemmings --seed 1", "hint; dig d3 a3 a2; hint; send a2, d1, e4 e5; hint; go")
  [first, second, third] = lines_with(hinted, "Hint: ") else panic("three were asked for")
  expect first.starts_with("Hint: dig ") and second.starts_with("Hint: send ") and third == second
  expect hinted.count("The hint's odds: ") == 2 and not hinted.contains("wherever")
  expect hinted.contains("The owl pounced on c3 and e4,")
  expect without_hints(hinted) == play("lemmings --seed 1", "dig d3 a3 a2; send a2, d1, e4 e5; go")
}

test "with no food in reach, the hint is to pass" {
  played = play("lemmings --seed 1", "{passes(5)}hint")
  expect played.contains("Hint: pass\nThe hint's odds: none.\n> Where will you forage?")
}

// ── Certain wins ──

test "a hint that's a certain win says so, and wins when it's typed back" {
  asked = play("lemmings --seed 291", "{six_good_nights}; dig c5 e2; hint")
  hint = lines_with(asked, "Hint: ")[0]
  expect asked.contains("67 of 70 food") and routes_in(hint).size == 3
  expect lines_with(asked, "wherever") == ["That wins wherever the owl pounces."]

  typed_back = "{six_good_nights}; dig c5 e2; {hint.trim_prefix("Hint: ")}; go"
  expect play("lemmings --seed 291", typed_back).contains("You win!")
}

// Expects a hint after the earlier lines to be one of the wins, to say so, and to win the game.
fn expect_winning_hint(arguments: Str, earlier: Str, wins: [Str]) {
  hint = last_hint(play(arguments, "{earlier}; hint"))
  pounces = Set.of(places(hint[0].trim_prefix("pounce ")))
  expect wins.any(win => Set.of(places(win)) == pounces)
  expect hint.last() == "That wins wherever the foragers go."
  expect play(arguments, "{earlier}; {hint[0]}").contains("You win!")
}

test "the owl's hint starves the pups when it can, and promises nothing before that" {
  earlier = "pounce d2 c3; pounce d2 b3; pounce d2 b3; pounce d2 b3; pounce b3 a4"
  expect_winning_hint("owl --seed 555", earlier, ["b3 c4", "c3 c4", "c3 d4"])

  hinted = play("owl --seed 555", earlier.replace("pounce", "hint; pounce"))
  expect hinted.count("Hint: ") == 5 and not hinted.contains("wherever")
}

test "on the last night, the owl's hint keeps the lemmings from 70 when it can" {
  earlier = """
    pounce f4 i4; pounce h3 f4; pounce g3 f4; pounce h3 f5; pounce h3 e4; pounce h3 f5
    pounce h3 h5; pounce i3 h5; pounce f2; pounce f2 e2; pounce e4 f2
    """
  expect_winning_hint("owl --seed 2546 --meal 4", earlier, ["e2 c4", "e2 d4"])
}

test "when the lemmings would lose anyway, the owl's hint is to pass" {
  earlier = """
    pounce e1 d2; pounce c1 g3; pounce d2 g3; pounce c1 g3; pounce c1 f1; pounce c1 g1
    pounce c1 g1; pounce c1 g1; pounce c1 c4; pounce c1 d4; pounce c1 f1
    """
  played = play("owl --seed 33 --meal 4", "{earlier}; hint; pass")
  expect last_hint(played)
    == ["pass", "The hint's odds: none.", "That wins wherever the foragers go."]
  expect dawn_of(11, played).contains("56 of 70 food") and dawn_of(12, played).contains("You win!")
}

// ── Lean nights ──

// With seed 40, these leave 4 food in the store.
const two_poor_nights = "dig d3 b5; send b5, d1, c4; go; dig d3 a4; send a4, b5, c4; go"

test "on a lean night, the hint is safe and says so" {
  played = play("lemmings --seed 40", "{two_poor_nights}; dig e5 d1; hint")
  expect routes_in(lines_with(played, "Hint: ")[0]) == ["e3-d3-d2-d1", "e3-d3-d4-c4", "e3-e4-e5"]
  expect played.contains("unless 3 food gets home") and played.contains("""
    The hint's odds: d2 100%, d4 100%, e4 100%.
    That's safe tonight wherever the owl pounces.
    > Where will you forage?
    """)
}

test "a hint speaks of safety only if the store holds less than the meal" {
  lean = play("lemmings --seed 40 --meal 5", "{two_poor_nights}; dig e5 d1; hint")
  expect lean.contains("3 of 12 ══ The pups will go hungry unless 1 food gets home tonight!")
  expect routes_in(lines_with(lean, "Hint: ")[0]) == ["e3-d3-d2-d1", "e3-d3-d4-c4", "e3-e4-e5"]
  expect lean.contains("\nThat's safe tonight wherever the owl pounces.\n")

  fed = play("lemmings --seed 40 --meal 4", "{two_poor_nights}; dig e5 d1; hint")
  expect fed.contains("3 of 12 ══ The store holds 4, and the pups eat 4 tonight.")
  expect fed.contains("Hint: send ") and not fed.contains("wherever")
}

// ── Giving up ──

test "on the last night, the hint goes for enough food to win" {
  earlier = """
    dig e3 e1 a1; send f3-f2-f1, e2-e1-d1-c1-b1, e4-e5; go
    dig c2 d2 d1 f1 f2 e2; pass
    dig b5 b3 e3 e4; pass
    dig b5 b3 c3 c2 d2 d3; pass
    dig b1 b3 e3 e4; send d3-c3-b3-b2-b1, d3-c3-b3-b4-b5, f3-f2-f1; go
    dig f2 b2 b3 c3; send e2-e1-d1-c1-b1, f3-f2-f1, d3-c3-b3-b4-b5; go
    dig b2 d2 d3 c3 c4 d4; send e2-e1-d1-c1-b1, f3-f2-f1, e4-e5; go
    dig f3 f5 b5; send f3-f4-f5-e5-d5-c5-b5, d3-d2-c2, d3-d2-d1-c1-b1; go
    dig b2 a2 a3 d3 d2; send e4-e5-d5-c5-b5, d3-d2-c2-b2-b1, e4-e5; go
    dig g5 g3 c3; pass
    dig i5 e5 e4 f4; pass
    dig h5 e5 e3 d3; hint
    """
  played = play("lemmings --seed 278 --meal 1", "{earlier}; send c2, f1, i5; go")
  expect played.contains("55 of 70 food") and played.contains("You win!")
  expect played.contains("reach: b5 (7), i5 (7), a3 (5), g5 (5), f1 (4), c2 (4).")

  loads = Map.of_pairs([("b5", 7), ("i5", 7), ("a3", 5), ("g5", 5), ("f1", 4), ("c2", 4)])
  hint = last_hint(played)
  expect routes_in(hint[0]).sum(route => loads[route.last_bytes(2)]) >= 15
  expect hint[1].count("100%") < hint[1].count("%")
}

test "on a lean night, the hint passes over safe routes that would give up" {
  // These are the hinted digs, and on the lean nights, the hinted routes.
  earlier = """
    dig b5-c5-d5-e5-e4-e3-d3; pass
    dig e3-d3-c3-b3-b4-b5-c5; pass
    dig d4-e4-f4-f3-f2-f1-g1; send e3-d3-c3-b3-b4-b5, e3-d3-d4-d5, e3-f3-f4-g4; go
    dig d5-d4-d3-d2-c2-b2-b3; pass
    dig d5-d4-e4-f4-g4-g5-h5; send e3-d3-c3-b3-b4-b5, e3-f3-f4-g4-g5-h5, e3-d3-d2-c2-b2; go
    dig b2-c2-d2-d3-d4-d5-c5; pass
    dig b2-b3-c3-d3-e3-f3-f4; pass
    dig f4-f3-g3-g4-g5-f5-e5; send e3-f3-g3-g4-g5-h5, e3-d3-c3-b3-b4-b5, e3-d3-d2-c2-b2; go
    dig g4-f4-e4-d4-c4-c3-b3; pass
    dig g4-g5-f5-e5-d5-d4-d3; pass
    """
  played = play("lemmings --seed 4 --meal 4", "{earlier}; hint; dig g1-h1-h2-h3-h4-h5-g5; hint")
  expect dawn_of(10, played).contains("34 of 70 food")
  expect lines_with(played, "Hint: ")[0] == "Hint: dig g1-h1-h2-h3-h4-h5-g5"
  expect last_hint(played) == [
    "send e3-d3-c3-b3-b4-b5, e3-f3-f2-f1-g1-h1, e3-e4-e5-d5",
    "The hint's odds: g3 73%, g1 62%, f2 62%, b3 62%, c3 62%, b4 62%, …",
    "That's safe tonight wherever the owl pounces.",
  ]
}

// ── The twelfth catch ──

// Types back every hint for the lemmings, and returns each night's hint for their routes.
fn hinted_routes(seed: Int, nights: Int) -> List<List<Text>> {
  var typed = "", hints = List<List<Text>>()
  for _ in 0..nights {
    dig = last_hint(play("lemmings --seed {seed}", "{typed}hint"))[0]
    hint = last_hint(play("lemmings --seed {seed}", "{typed}{dig}; hint"))
    typed += "{dig}; {hint[0]};{if hint[0] == "pass" { "" } else { "go;" }}"
    hints.push(hint)
  }

  hints
}

test "a hint warns of the twelfth catch on just the nights when it could lose the game" {
  hints = hinted_routes(14, 9)
  expect hints[5..].map(hint => hint[0]) == [
    "send e3-f3-f2-f1, e3-f3-g3-h3-h2-h1, e3-f3-g3-h3-i3-i4",
    "send e3-f3-f2-f1, e3-f3-f4-g4-h4-i4, e3-f3-g3-h3-h2-h1",
    "send e3-f3-f2-f1",
    "send e3-f3-f2-f1, e3-f3-g3-h3-i3-i4, e3-d3-d2-d1-c1",
  ]
  for i, hint in hints {
    is_warned = hint.last() == "Careful: the owl could win tonight with its twelfth catch."
    expect is_warned == (i + 1 is 6 | 9)
  }
}

test "a certain win has no warning, though the owl may reach 12 catches" {
  expect hinted_routes(4, 10)[9][2..] == ["That wins wherever the owl pounces."]
}
