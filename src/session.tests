import server/scenarios { run_command }
import ./helpers { full_field, no_certain_win }

fn play_an_uncertain_night() -> u8 {
  var state = no_certain_win(), rng = random.new(1)
  night_as_owl(edit state, edit rng) catch _ { panic("the player makes a move") }
  night = state.nights.last() else panic("a night was played")
  Console.print("Sent: {night.trips.map(trip => trip.route)}")
  0
}

test "one food short, the lemmings make the same move wherever the player pounces" with scenarios {
  scenarios.run(play_an_uncertain_night, autostart: false, () => {
    sent = ["pass", "pounce e2 c3", "pounce e3\npounce e4 e2"].map(pounces => {
      played = run_command("", input: pounces).stdout
      "{played.cut_text("Sent: ").1 else panic("the night ends")}"
    })

    expect Set.of(sent).size == 1
  })
}

// The field is always the same, so the seed decides only the computer's draw. The computer has
// nothing left to dig there.
fn play_a_night_on_a_full_field() -> u8 {
  [side, seed] = Env.args() else panic("the test gives a side and a seed")
  var state = Game.new(full_field()), rng = random.new(seed.to_int() else panic("it's a number"))
  {
    if side == "owl" {
      night_as_owl(edit state, edit rng)
    } else {
      night_as_lemmings(edit state, edit rng)
    }
  } catch _ {
    panic("the player makes a move")
  }

  0
}

test "all that's printed before dawn is the same, whatever the computer drew" with scenarios {
  scenarios.run(play_a_night_on_a_full_field, autostart: false, () => {
    (side, input) = each(
      ("owl", "map\nhelp\npounce e3\npounce e2 e2\npounce e2 c3"),
      ("lemmings", "pass\nmap\nhelp\nsend e2\nsend a2\nmap\nsend d1, e5, g4\ngo"),
    )
    var dusks = Set<Text>(), dawns = Set<Text>()
    for seed in 0..6 {
      played = run_command("{side} {seed}", input: input)
      (dusk, some(dawn)) = played.stdout.cut_text("── Dawn") else panic("the night is played")
      expect played.stderr == ""
      dusks.add(dusk)
      dawns.add(dawn.cut_text("Store:").0)
    }

    expect dusks.size == 1 and dawns.size > 1
  })
}
