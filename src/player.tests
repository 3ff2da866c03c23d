import server/scenarios { run_command }
import ./helpers { small_field }

fn forage() -> u8 {
  routes = ask_routes(Game.new(small_field()), Dice.new(1, 1)) catch _ { return 0 }
  Console.print("Sent to {report.names(routes.map(moves.destination), " ")}")
  0
}

// What a line does to the plan: it replaces it with routes to these patches, drops it or keeps it.
table Line    | text: Str             | plan: Str {
  one_patch   | "send e1"             | "e1"
  two_patches | " SEND\tc3 a3, i5"    | "a3 i5"
  no_way      | "send a1"             | "dropped"
  no_food     | "send e2"             | "dropped"
  same_patch  | "send e1, e1"         | "dropped"
  too_many    | "send e1, a3, i5, e1" | "dropped"
  typo        | "Send a33"            | "dropped"
  end_comma   | "send a3,"            | "dropped"
  no_stops    | "send"                | "dropped"
  unknown     | "og"                  | "dropped"
  extra_word  | "hint e1"             | "dropped"
  late_dig    | "dig e3 e5"           | "dropped"
  bad_dig     | "dig z9"              | "dropped"
  pounce      | "pounce e2"           | "dropped"
  blank       | ""                    | "kept"
  map         | "map"                 | "kept"
  help        | "help"                | "kept"
  hint        | "hint"                | "kept"
}

fn expect_latest_plan(lines: [Line]) {
  played = run_command("", input: lines.map(line => "{line.text}\n").join("") + "go").stdout
  latest = lines.last_where(line => line.plan != "kept")?.plan else "dropped"
  if latest == "dropped" {
    expect played.contains("with send first") and not played.contains("Sent to")
  } else {
    expect played.ends_with("Sent to {latest}\n")
  }
}

test "go sends the routes of the latest send, unless a line was refused" (lines: List<Line>)
    with scenarios {
  scenarios.run(forage, autostart: false, () => expect_latest_plan(lines))
}

test "that holds for every two lines that could follow a plan" with scenarios {
  scenarios.run(forage, autostart: false, () => {
    for first in Line.all {
      for second in Line.all { expect_latest_plan([:one_patch, first, second]) }
    }
  })
}
