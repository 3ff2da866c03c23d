// Finds moves that settle tonight whatever the other side does: routes that bring home enough food,
// and pounces that win.
import ./field { Field }
import ./game { Game }
import ./grid { Crossing }
import ./moves { Route }
import ./reckoning
import ./routing { Trail }

part proofs/endgame

// Every route has a crossing that the owl can strike, so its two pounces can stop any two of the
// three foragers. The food is therefore certain just when each of the three loads would be enough
// by itself, and no pounce could catch two foragers.
pub fn sure_routes(field: Field, food_needed: Int) -> List<Route>? {
  require food_needed >= 1
  claim match result {
    some(routes) => moves.are_sure_to_deliver(field, routes, food_needed)
    none => every routes: List<Route> { not moves.are_sure_to_deliver(field, routes, food_needed) }
  }

  trails = trails_to_food(field, food_needed)
  (a, b, c) = three_separate(trails) else {
    proof no_other_routes_deliver(field, trails, food_needed)
    return none
  }

  proof separate_trails_deliver(field, a, b, c, food_needed)
  [a.route, b.route, c.route]
}

// The sensible trails whose load is at least this much food.
pub fn trails_to_food(field: Field, food: Int) -> List<Trail> {
  claim every trail in result { trail.fetches(field, food) }

  routing.sensible_trails(field)
    .filter(trail => field.patches[moves.destination(trail.route)].food.load >= food)
}

pub fn are_separate(a: Trail, b: Trail) -> Bool {
  not a.exposed.meets(b.exposed) and moves.destination(a.route) != moves.destination(b.route)
}

spec fn are_three_separate(trails: [Trail], a: Trail, b: Trail, c: Trail) -> Bool {
  trails.has(a)
    and trails.has(b)
    and trails.has(c)
    and are_separate(a, b)
    and are_separate(a, c)
    and are_separate(b, c)
}

fn three_separate(trails: [Trail]) -> (Trail, Trail, Trail)? {
  claim match result {
    some((a, b, c)) => are_three_separate(trails, a, b, c)
    none => every a: Trail, b: Trail, c: Trail { not are_three_separate(trails, a, b, c) }
  }

  for first in trails {
    others = trails.filter(trail => are_separate(first, trail))
    for second in others {
      third = others.first_where(trail => are_separate(second, trail)) else continue
      return (first, second, third)
    }
  }

  none
}

fn gets_through(state: Game, routes: [Route], pounces: [Crossing]) -> Bool {
  outcome = moves.outcome(state.field, routes, pounces)
  outcome.catches == 0 and outcome.food >= state.food_to_survive()
}

// Routes that would get the lemmings through the night, if they knew of these pounces. They needn't
// lose a forager then, so catches never make a win certain.
pub fn escape_from(state: Game, pounces: List<Crossing>) -> List<Route>? {
  require state.catches() < game.catches_to_win
  proved require moves.are_legal_pounces(state.field, pounces)
  claim (result is none) == state.is_certain_owl_win(pounces)
  claim if result is some(routes) { moves.are_legal_routes(state.field, routes) }

  routes = reckoning.best_reply(state.field, pounces)
  if gets_through(state, routes, pounces) { routes } else { none }
}

pub fn winning_pounces(state: Game) -> List<Crossing>? {
  require state.catches() < game.catches_to_win
  claim match result {
    some(pounces) => state.is_certain_owl_win(pounces)
    none => every pounces: List<Crossing> { not state.is_certain_owl_win(pounces) }
  }

  // An escape is slow to find, but gets past most other pounces too. The first is to stay home.
  var escapes: List<List<Route>> = [[]]
  legal = moves.legal_pounces(state.field)
  for i, pounces in legal {
    invariant every routes in escapes { moves.are_legal_routes(state.field, routes) }
    invariant every tried in legal[..i] { not state.is_certain_owl_win(tried) }

    if escapes.any(routes => gets_through(state, routes, pounces)) { continue }
    escapes.push(escape_from(state, pounces) else return pounces)
  }

  none
}
