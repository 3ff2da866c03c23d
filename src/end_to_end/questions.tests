// The questions of a night, and what becomes of a line that's refused.
import server/scenarios
import ./terminal { dawn_of, lines_with, play }

with scenarios

// With seed 1, tunnels lead to moss at d1, e5 and g4, and berries grow at a2.
test "the lemmings dig, change their minds, and go" {
  played = play("lemmings --seed 1", "dig d3 a2; send g4; send a2, d1; go")
  (dusk, some(dawn)) = played.cut_text("Dawn") else panic("the night was played")
  expect played.contains("Food in reach: a2 (7), ")
  expect dusk.contains("routes)\n  e3-d3-c3-b3-a3-a2\n  e3-d3-d2-d1\n> Ready?")
  expect dawn.contains("e3-d3-c3-b3-a3-a2") and dawn.contains("e3-d3-d2-d1")
  expect not dawn.cut_text("Most food: ").0.contains("-g4")
}

test "the owl's slips are explained, and cost no turn" {
  played = play("owl --seed 1", "hoot;; dig a1 a2; pounce e3; pounce a1 a2 a3; map; help; quit")
  for message in ["isn't a command", "only pounce or pass", "can't reach e3", "only 2 times"] {
    expect played.contains(message)
  }

  expect played.count("Under the snow") == 2 and played.count("You are the owl") == 2
  expect not played.contains("Dawn")
}

table Slip   | input: Str                    | message: Str {
  early_send | "send d1"                     | "begins with digging"
  long_dig   | "dig a1 i5"                   | "That's 12 steps"
  far_dig    | "dig a1 b1"                   | "has to touch"
  old_dig    | "dig e3 e5"                   | "opens nothing new"
  second_dig | "dig d3 a2; dig f3 i3"        | "time to forage"
  no_way     | "pass; send a2"               | "no open way from e3 to a2."
  no_comma   | "pass; send d1 e5"            | "Commas separate foragers"
  no_food    | "pass; send d2"               | "no food at d2"
  same_patch | "pass; send d1, d1"           | "Only one forager"
  too_many   | "dig d3 a2; send a2,d1,e5,g4" | "only 3 foragers"
  stale_plan | "pass; send d1; send a2; go"  | "with send first"
  typo       | "pass; send d1; send g44; go" | "with send first"
  end_comma  | "pass; send d1; send g4,; go" | "with send first"
}

test "the lemmings' slips are explained, and cost no turn" {
  for slip in Slip.all {
    played = play("lemmings --seed 1", slip.input)
    expect played.contains(slip.message) and not played.contains("Dawn")
  }
}

test "a move that's out of turn is refused, and a bad crossing in a dig is named first" {
  (side, slip, message) = each(
    ("lemmings", "send zz", "The night begins with digging, so dig or pass."),
    ("lemmings", "go", "The night begins with digging, so dig or pass."),
    ("lemmings", "pounce d2", "The night begins with digging, so dig or pass."),
    ("lemmings", "dig zz", "A crossing is a letter and a number, from a1 to i5."),
    ("owl", "send zz", "An owl can only pounce or pass."),
    ("owl", "go", "An owl can only pounce or pass."),
    ("owl", "dig zz", "A crossing is a letter and a number, from a1 to i5."),
  )
  played = play("{side} --seed 1", slip)
  question = lines_with(played, "> Where")[0]
  expect played.contains("{question}\n{message}\n{question}\n") and not played.contains("Dawn")
}

test "a slip at Ready? drops the plan, so go sends nobody" {
  slip = each("sned e5", "send,e5", "dig a1 a2")
  played = play("lemmings --seed 1", "pass; send d1; {slip}; go")
  (_, some(rest)) = played.cut_text("> Ready?") else panic("the plan was made")
  expect rest.lines()[2..4].map(line => "{line.cut_text(" (").0}")
    == ["> Where will you forage?", "Plan your routes with send first."]
  expect not played.contains("Dawn")
}

test "a blank line, map, help or hint at Ready? leaves the plan standing" {
  played = play("lemmings --seed 1", "pass; send d1; {each("", "map", "help", "hint")}; go")
  (_, some(dawn)) = played.cut_text("Dawn") else panic("the night was played")
  expect lines_with(dawn, "  e3-").map(line => "{line.last_bytes(2)}") == ["d1"]
}

test "a pass at Ready? sends nobody" {
  dawn = dawn_of(1, play("lemmings --seed 1", "pass; send d1; pass"))
  expect dawn.starts_with("""
    The owl pounced on e4 and f4, and the snow fell in.
      No forager left the nest.
    """)
  expect dawn.contains("your move could expect 0.0 food and 0.0 catches.")
}
