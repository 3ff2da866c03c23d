// Finds moves that settle tonight whatever the other side does: routes that bring home enough food,
// and pounces that win. It also finds when routes risk the owl's last catch.
import ./field { Field, Food }
import ./game { Game }
import ./grid { Crossing }
import ./moves { Route }
import ./replies
import ./routing { Trail, are_separate }

part proofs/endgame

// Routes that bring home `sure_food` wherever the owl pounces, and `least_haul` if it misses.
//
// Every route has a crossing that the owl can strike, so its two pounces can stop any two of the
// three foragers. The food is therefore certain just when each of the three loads would be enough
// by itself, and no pounce could catch two foragers.
pub fn sure_routes(field: Field, sure_food: Int, least_haul: Int = 0) -> List<Route>? {
  require sure_food >= 1
  claim match result {
    some(routes) => moves.are_sure_to_deliver(field, routes, sure_food)
      and moves.full_haul(field, routes) >= least_haul
    none => every routes: List<Route> {
      not moves.are_sure_to_deliver(field, routes, sure_food)
        or moves.full_haul(field, routes) < least_haul
    }
  }

  // It would only slow the search to try a load that falls short even beside two of the richest.
  least_load = max(sure_food, least_haul - 2 * Food.berries.load)
  trails = routing.trails_to_food(field, least_load)
  (a, b, c) = find_team(field, trails, least_haul) else {
    proof no_other_routes_deliver(field, trails, sure_food, least_haul)
    return none
  }

  proof separate_trails_deliver(field, a, b, c, sure_food)
  [a.route, b.route, c.route]
}

// The three trails are separate, and their loads add up to `least_haul` or more.
spec fn is_team(field: Field, a: Trail, b: Trail, c: Trail, least_haul: Int) -> Bool {
  are_separate(a, b)
    and are_separate(a, c)
    and are_separate(b, c)
    and moves.load_of(field, a.route)
        + moves.load_of(field, b.route)
        + moves.load_of(field, c.route)
      >= least_haul
}

spec fn is_in_no_team(field: Field, a: Trail, trails: [Trail], least_haul: Int) -> Bool {
  every b in trails {
    every c in trails { not is_team(field, a, b, c, least_haul) }
  }
}

fn find_team(field: Field, trails: [Trail], least_haul: Int) -> (Trail, Trail, Trail)? {
  proved require every trail in trails { field.patches.has(moves.destination(trail.route)) }
  claim match result {
    some((a, b, c)) =>
      trails.has(a) and trails.has(b) and trails.has(c) and is_team(field, a, b, c, least_haul)
    none => every a in trails { is_in_no_team(field, a, trails, least_haul) }
  }

  for i, first in trails {
    invariant every a in trails[..i] { is_in_no_team(field, a, trails, least_haul) }

    others = trails.filter(trail => are_separate(first, trail))
    for j, second in others {
      invariant every b in others[..j] {
        every c in others { not is_team(field, first, b, c, least_haul) }
      }

      carried = moves.load_from(field, first.route) + moves.load_from(field, second.route)
      for third in others {
        if are_separate(second, third)
            and carried + moves.load_from(field, third.route) >= least_haul {
          return (first, second, third)
        }
      }
    }
  }

  none
}

fn gets_through(state: Game, routes: [Route], pounces: [Crossing]) -> Bool {
  outcome = moves.outcome(state.field, routes, pounces)
  outcome.catches == 0 and outcome.food >= state.food_to_survive()
}

// Routes that would get the lemmings through the night, if they knew of these pounces. They needn't
// lose a forager then, so catches never make a win certain.
pub fn escape_from(state: Game, pounces: List<Crossing>) -> List<Route>? {
  require state.catches() < game.catches_to_win
  proved require moves.are_legal_pounces(state.field, pounces)
  claim (result is none) == state.is_certain_owl_win(pounces)
  claim if result is some(routes) { moves.are_legal_routes(state.field, routes) }

  routes = replies.richest_past(state.field, pounces)
  if gets_through(state, routes, pounces) { routes } else { none }
}

pub fn winning_pounces(state: Game) -> List<Crossing>? {
  require state.catches() < game.catches_to_win
  claim match result {
    some(pounces) => state.is_certain_owl_win(pounces)
    none => every pounces: List<Crossing> { not state.is_certain_owl_win(pounces) }
  }

  // An escape is slow to find, but gets past most other pounces too. The first is to stay home.
  var escapes: List<List<Route>> = [[]]
  legal = moves.legal_pounces(state.field)
  for i, pounces in legal {
    invariant every routes in escapes { moves.are_legal_routes(state.field, routes) }
    invariant every tried in legal[..i] { not state.is_certain_owl_win(tried) }

    if escapes.any(routes => gets_through(state, routes, pounces)) { continue }
    escapes.push(escape_from(state, pounces) else return pounces)
  }

  none
}

pub fn risks_the_last_catch(state: Game, routes: [Route]) -> Bool {
  claim result == state.may_lose_to_the_last_catch(routes)

  catches_needed = game.catches_to_win - state.catches()
  food_needed = game.winter_food - state.deliveries()
  moves.legal_pounces(state.field).any(pounces => {
    outcome = moves.outcome(state.field, routes, pounces)
    outcome.catches >= catches_needed and outcome.food < food_needed
  })
}
