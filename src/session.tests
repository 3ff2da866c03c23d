import server/scenarios { run_command }
import ./helpers { no_certain_win }

fn play_an_uncertain_night() -> u8 {
  var state = no_certain_win(), rng = random.new(1)
  night_as_owl(edit state, edit rng) catch _ { panic("the player makes a move") }
  night = state.nights.last() else panic("a night was played")
  Console.print("Sent: {night.trips.map(trip => trip.route)}")
  0
}

test "one food short, the lemmings make the same move wherever the player pounces" with scenarios {
  scenarios.run(play_an_uncertain_night, autostart: false, () => {
    sent = ["pass", "pounce e2 c3", "pounce e3\npounce e4 e2"].map(pounces => {
      played = run_command("", input: pounces).stdout
      "{played.cut_text("Sent: ").1 else panic("the night ends")}"
    })

    expect Set.of(sent).size == 1
  })
}
