import ./helpers { line, places, small_field }

fn after_two_trips_for_moss() -> Game {
  var state = Game.new(small_field())
  for _ in 0..2 { state.play_night([line("e3 e1")], []) }
  state
}

test "dawn gives each forager's fate, and the store's account" {
  var state = after_two_trips_for_moss()
  state.play_night([line("e3 a3"), line("e3 f5 i5")], places("c3 e2"))
  expect dawn(state).trim() == """
    ── Dawn ──
    The owl pounced on c3 and e2, and the snow fell in.
      CAUGHT at c3         e3-d3-c3-b3-a3
      Home with 7 berries  e3-f3-f4-f5-g5-h5-i5
    Store: 15 delivered - 7 eaten = 8.
    Score: lemmings 15 of 70 food, owl 1 of 12 catches.
    """
}

test "dusk warns when the store won't last the night" {
  var state = after_two_trips_for_moss()
  expect dusk(state).ends_with("The store holds 8, and the pups eat 7 tonight.")
  state.play_night([], [])
  expect dawn(state).contains("The owl only listened.\n  No forager left the nest.")
  expect dusk(state).ends_with("unless 6 food gets home tonight!")
}

test "the second map shows the player's own habits" {
  state = after_two_trips_for_moss()
  expect maps(state, :lemmings).contains("    2 ·   ·   ·   ·   [2] ·   ·   ·   ·\n")
  expect maps(state, :lemmings).ends_with("Most predictable: e2 (2 of 2 nights, 0 caught)\n")
  expect not maps(state, :owl).contains("[")
}

test "a habit of ten nights keeps the second map in line" {
  var state = Game.new(small_field())
  for _ in 0..10 {
    state.play_night([], places("c3"))
    state.dig(line("d3 c3"))
  }

  expect maps(state, :owl).contains(" 3 S3──────[10]▒───N───▒   ·   ·   ·\n")
}

expect odds("Odds", [places("a1 b2"), places("b2"), places("b2"), []]) == "Odds: b2 75%, a1 25%."
expect odds("Odds", [places("")]) == "Odds: none."
expect odds("Odds", [places("a1 a1"), []]) == "Odds: a1 50%."
expect odds("Odds", [line("a1 f1")]).ends_with("e1 100%, f1 100%.")
expect odds("Odds", [line("a1 g1")]).ends_with("e1 100%, f1 100%, …")
expect verdict(:pups_hungry, :owl).ends_with("You win!")
expect verdict(:store_filled, :owl).ends_with("You lose.")
expect verdict(:thaw_came, :lemmings).ends_with("melt away.\nYou lose.")

test "the best move is named just when a figure of it prints as better for the player's side" {
  own = Outlook { food_tenths: 43, catch_tenths: 17 }
  best = Outlook { food_tenths: each(42..=44), catch_tenths: each(16..=18) }

  routes: List<Route> = [line("e3 e1")]
  expect routes_reckoning(Reckoning { own, best, best_move: routes }).ends_with("yours.")
    == not (best.food_tenths == 44 or best.catch_tenths == 16)
  expect pounces_reckoning(Reckoning { own, best, best_move: places("e2") }).ends_with("yours.")
    == not (best.food_tenths == 42 or best.catch_tenths == 18)
}
