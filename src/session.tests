import server/scenarios { run_command }
import ./field { Field, Patch }
import ./helpers { at, line, no_certain_win, places }

fn play_an_uncertain_night() -> u8 {
  var state = no_certain_win(), rng = random.new(1)
  _ = night_as_owl(edit state, edit rng, Dice.new(1, 1)) catch _ {
    panic("the player makes a move")
  }

  night = state.nights.last() else panic("a night was played")
  Console.print("Sent: {night.trips.map(trip => trip.route)}")
  0
}

test "one food short, the lemmings make the same move wherever the player pounces" with scenarios {
  scenarios.run(play_an_uncertain_night, autostart: false, () => {
    sent = ["pass", "pounce e2 c3", "pounce e3\npounce e4 e2"].map(pounces => {
      played = run_command("", input: pounces).stdout
      "{played.cut_text("Sent: ").1 else panic("the night ends")}"
    })

    expect Set.of(sent).size == 1
  })
}

// Each side has habits here, and c1 has one load left. Every tunnel from c1 to g5 is open, which
// leaves the computer nothing to dig, so a seed decides only its plan and its draw.
fn fourth_night() -> Game {
  var ground = Field.new(Map.of_pairs([
    (at("c1"), Patch { food: :berries }),
    (at("g1"), Patch { food: :sedge }),
    (at("c5"), Patch { food: :sedge }),
    (at("g5"), Patch { food: :moss }),
  ]))
  for row in 1..=5 { ground.dig(line("c{row} g{row}")) }
  for column in "cdefg".chars { ground.dig(line("{column}1 {column}5")) }

  var state = Game.new(ground)
  for (site, pounces) in [("c1", "e2 f4"), ("c1", ""), ("g5", "")] {
    state.play_night([line("e3 {site}")], places(pounces)) catch _ { panic("the moves are legal") }
  }

  state
}

fn play_the_fourth_night() -> u8 {
  [side, seed] = Env.args() else panic("the test gives a side and a seed")
  var state = fourth_night(), rng = random.new(seed.to_int() else panic("it's a number"))
  dice = Dice.new(0, 4)  // The hints' dice stay the same, so that only the computer's draw varies.
  _ = {
    if side == "owl" {
      night_as_owl(edit state, edit rng, dice)
    } else {
      night_as_lemmings(edit state, edit rng, dice)
    }
  } catch _ {
    panic("the player makes a move")
  }

  0
}

test "all that's printed before dawn is the same, whatever the computer drew" with scenarios {
  scenarios.run(play_the_fourth_night, autostart: false, () => {
    (side, input) = each(
      ("owl", "map\nhelp\nhint\npounce e3\npounce e2 e2\npounce e2 c3"),
      ("lemmings", "hint\npass\nmap\nhelp\nhint\nsend e2\nsend c5\nmap\nhint\nsend c1, g1, g5\ngo"),
    )
    var dusks = Set<Text>(), dawns = Set<Text>()
    for seed in 0..6 {
      played = run_command("{side} {seed}", input: input)
      (dusk, some(dawn)) = played.stdout.cut_text("── Dawn") else panic("the night is played")
      expect played.stderr == ""
      dusks.add(dusk)
      dawns.add(dawn.cut_text("Store:").0)
    }

    expect dusks.size == 1 and dawns.size > 1
  })
}

// Expects the six likeliest crossings, each with the share of the plan's moves that `has_crossing`.
fn expect_odds<Move>(played: Str, plan: [Move], has_crossing: fn(Move, Crossing) -> Bool) {
  percents = grid.crossings()
    .map(crossing => 100 * plan.count(move => has_crossing(move, crossing)) / plan.size)
  var chances = List<Text>()
  for percent in reverse 1..=100 {
    for i, crossing in grid.crossings() {
      if percents[i] == percent { chances.push("{crossing} {percent}%") }
    }
  }

  ending = if chances.size > 6 { ", …" } else { "." }
  expect played.contains("odds were: {chances.first_items(6).join(", ")}{ending}\n")
}

test "the owl's printed odds are those of the plan that it drew from" with scenarios {
  scenarios.run(play_the_fourth_night, autostart: false, () => {
    for seed in 0..3 {
      var rng = random.new(seed)
      drawn = computer.choose_pounces(fourth_night(), edit rng)
      played = run_command("lemmings {seed}", input: "pass\nsend c1\ngo").stdout
      expect played.contains("pounced on {drawn.move[0]} and {drawn.move[1]},")
      expect_odds(played, drawn.plan, (pounces, crossing) => pounces.has(crossing))
    }
  })
}

test "the lemmings' printed odds are those of the plan that they drew from" with scenarios {
  scenarios.run(play_the_fourth_night, autostart: false, () => {
    state = fourth_night()
    for seed in 0..3 {
      var rng = random.new(seed)
      drawn = computer.choose_routes(state, edit rng)
      played = run_command("owl {seed}", input: "pounce d2").stdout
      for route in drawn.move { expect played.contains(" {report.names(route, "-")}\n") }
      expect_odds(played, drawn.plan, (routes, crossing) => {
        routes.any(route => route.has(crossing)) and not state.field.is_sheltered(crossing)
      })
    }
  })
}
