// The tests in this folder play the real program on a simulated machine, and each file has one part
// of the rules. To add a test, call `play` with the options and the lines to type, as in
// `play("lemmings --seed 1", "pass; send d1; go")`, and look at what it printed.
import server/scenarios { CommandResult, run_command }
import ../main

// Runs the program and types the lines, which are separated by semicolons or line breaks.
pub fn run(arguments: Str, lines: Str) -> CommandResult {
  var result: CommandResult? = none
  scenarios.run(main.main, autostart: false, () => {
    result = run_command(arguments, input: lines.replace(";", "\n"))
  })

  result else panic("the scene was run")
}

// The same, for a run that has to go well. Returns all that was printed.
pub fn play(arguments: Str, lines: Str) -> Text {
  result = run(arguments, lines)
  expect result.exit_code == 0 and result.stderr == ""
  result.stdout
}

pub fn passes(count: Size) -> Text { "pass;".repeat(count) }

// Expects there to be at least one.
pub fn lines_with(played: Str, words: Str) -> List<Text> {
  found = played.lines().filter(line => line.contains(words)).map(line => "{line}")
  expect not found.is_empty()
  found
}

// What's printed from that night's dawn up to the next.
pub fn dawn_of(night: Int, played: Str) -> Text {
  played.split_text("── Dawn ──\n").get(night) else panic("the game lasts that long")
}

// The lines of the latest hint.
pub fn last_hint(played: Str) -> List<Text> {
  hint = played.split_text("Hint: ").last() else panic("a split has at least one part")
  hint.cut_text("\n> ").0.lines().map(line => "{line}")
}

// The routes of a printed `send`, sorted.
pub fn routes_in(line: Str) -> List<Text> {
  (_, some(plan)) = line.cut_text(" (").0.cut_text("send ") else panic("the line has a send")
  plan.split_text(", ").map(route => "{route}").sorted()
}

// With seed 291, these bring home 67 food.
pub const six_good_nights = """
  dig a4 d3; send a4, d1, b3; go
  dig f5 d1; send a4, d1, b3; go
  dig h4 c3; send c3 a4, h4, d1; go
  dig i1 e3; send e2 i1, e2 g1, h4; go
  dig a2 d5; send e2 i1, a2, e2 g1; go
  dig d1 f5; send f2 i1, a2, d4 a4; go
  """

// With seed 249, the lemmings win on the last night, and the owl gets its thirteenth catch.
pub const twelve_nights_of_pounces = """
  pounce f4 f5; pounce d5 f5; pounce d5 f5; pounce b3 d5; pounce b4 d5; pounce d5 f5
  pounce c5 f5; pounce c5 g5; pounce b3 g5; pounce f4 e5; pounce e2 g3; pounce g3 f4
  """
