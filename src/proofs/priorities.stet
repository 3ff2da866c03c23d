// Why a lean night's only safe moves are its certain wins, and its certain meals if two catches can
// be spared and there's another night to come.
part of priorities

proof fn a_safe_move_is_sure(state: Game, routes: [Route]) {
  require state.store < state.meals_due(), state.deliveries() < 70, state.is_safe(routes)
  claim state.is_certain_win(routes)
    or (not state.is_last_night()
      and state.catches() + 2 < 12
      and moves.are_sure_to_deliver(state.field, routes, state.meals_due() - state.store))

  prove moves.are_sure_to_deliver(state.field, routes, 1)

  // If two catches or the thaw would lose the game, whichever forager is left has to win it.
  if state.catches() + 2 >= 12 or state.is_last_night() {
    endgame.two_may_be_caught(state.field, routes, 0)
    endgame.two_may_be_caught(state.field, routes, 1)
    endgame.two_may_be_caught(state.field, routes, 2)
    prove every route in routes { state.deliveries() + moves.load_of(state.field, route) >= 70 }
    prove every pounces: List<Crossing> {
      if moves.are_legal_pounces(state.field, pounces) {
        state.deliveries() + moves.haul(state.field, routes, pounces) >= 70
      }
    } by {
      prove moves.haul(state.field, routes, pounces) >= 1
    }
  }
}
