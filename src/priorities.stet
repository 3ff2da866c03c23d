// What every move in the lemmings' plan has to meet tonight. A certain win comes first, then safety
// on a lean night, and then not giving up.
import ./endgame
import ./game { Game }
import ./grid { Crossing }
import ./moves { Route }
import ./replies

part proofs/priorities

// What the lemmings can be sure of tonight, wherever the owl pounces.
pub type Assurance =
  | certain_win(routes: List<Route>)
  | safety(sure_food: Int)  // Any routes that are sure to bring this much home are safe.

pub fn assurance(state: Game) -> Assurance? {
  claim every routes: List<Route> {
    if not state.passes_up_a_win(routes) {
      (result is some(:certain_win(_))) == state.is_certain_win(routes)
    }
  }

  claim every routes: List<Route> {
    if result is not some(:certain_win(_)) and not state.passes_up_safety(routes) {
      (result is some(:safety(_))) == (state.store < state.meals_due() and state.is_safe(routes))
    }
  }

  food_to_win = game.winter_food - state.deliveries()
  if endgame.sure_routes(state.field, food_to_win) is some(routes) { return :certain_win(routes) }
  :safety(try food_for_safety(state))
}

// On a lean night with a safe move but no certain win, the safe moves are those that are sure to
// bring home this much food. The owl can always catch two of their foragers, and never all three.
// Returns none on a night that isn't lean, or has no such move.
fn food_for_safety(state: Game) -> Int? {
  require state.deliveries() < game.winter_food
  claim if result is some(food) {
    state.store < state.meals_due()
      and any routes: List<Route> { state.is_safe(routes) }
      and every routes: List<Route> {
        if moves.are_sure_to_deliver(state.field, routes, food) { state.is_safe(routes) }
      }
  }

  claim every routes: List<Route> {
    if state.store < state.meals_due() and state.is_safe(routes) {
      state.is_certain_win(routes)
        or (result is some(food) and moves.are_sure_to_deliver(state.field, routes, food))
    }
  } by {
    a_safe_move_is_sure(state, routes)
  }

  if state.is_last_night() { return none }  // A meal wouldn't stop the thaw.
  shortfall = state.meals_due() - state.store
  if shortfall <= 0 or state.catches() + moves.max_pounces >= game.catches_to_win { return none }
  if endgame.sure_routes(state.field, shortfall) is none { none } else { shortfall }
}

// What tonight's loads have to add up to, for the lemmings not to give up. It's 0 if staying home
// would do, or if they have to give up anyway, as they may to be sure of `sure_food`.
pub fn least_haul(state: Game, sure_food: Int?) -> Int {
  claim every routes: List<Route>, others: List<Route> {
    if moves.full_haul(state.field, routes) >= result and state.gives_up(routes) {
      state.gives_up(others) or not match sure_food {
        some(food) => moves.are_sure_to_deliver(state.field, others, food)
        none => moves.are_legal_routes(state.field, others)
      }
    }
  }

  needed = state.food_to_keep_hope()
  if needed <= 0 { return 0 }
  is_in_reach = match sure_food {
    some(food) => endgame.sure_routes(state.field, food, needed) is not none
    none => moves.outcome(state.field, replies.richest_past(state.field, []), []).food >= needed
  }

  if is_in_reach { needed } else { 0 }
}
