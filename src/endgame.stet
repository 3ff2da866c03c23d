// Finds moves that settle tonight whatever the other side does: routes that bring home enough food,
// and pounces that win. It also finds when routes risk the owl's last catch.
import ./field { Field, Food }
import ./game { Game }
import ./grid { Crossing }
import ./moves { Route }
import ./replies
import ./routing { Trail, are_separate }

part proofs/endgame

// Every route has a crossing that the owl can strike, so its two pounces can stop any two of the
// three foragers. The food is therefore certain just when each of the three loads would be enough
// by itself, and no pounce could catch two foragers. `loads` can ask more of each forager in turn.
pub fn sure_routes(field: Field, food_needed: Int, loads: [Int; 3] = [0; 3]) -> List<Route>? {
  require food_needed >= 1
  claim match result {
    some(routes) =>
      moves.are_sure_to_deliver(field, routes, food_needed) and fetch(field, routes, loads)
    none => every routes: List<Route> {
      not (moves.are_sure_to_deliver(field, routes, food_needed) and fetch(field, routes, loads))
    }
  }

  trails = routing.trails_to_food(field, food_needed)
  firsts = fetching(field, trails, loads[0])
  seconds = fetching(field, trails, loads[1])
  thirds = fetching(field, trails, loads[2])
  (a, b, c) = three_separate(firsts, seconds, thirds) else {
    proof no_other_routes_deliver(field, firsts, seconds, thirds, food_needed, loads)
    return none
  }

  prove trails.has(a) and trails.has(b) and trails.has(c)
  proof separate_trails_deliver(field, a, b, c, food_needed)
  [a.route, b.route, c.route]
}

// Whether any routes that are sure of this much food have loads that add up to `least_load`.
pub fn can_safely_carry(field: Field, food_needed: Int, least_load: Int) -> Bool {
  require food_needed >= 1
  claim result == any routes: List<Route> {
    moves.are_sure_to_deliver(field, routes, food_needed)
      and moves.full_haul(field, routes) >= least_load
  }

  prove every routes: List<Route> {
    if moves.are_sure_to_deliver(field, routes, food_needed) { are_three_loads(field, routes) }
  } by {
    three_loads(field, routes, food_needed)
  }

  Food.all.any(first => Food.all.any(second => {
    loads = [first.load, second.load, least_load - first.load - second.load]
    sure_routes(field, food_needed, loads) is not none
  }))
}

fn fetching(field: Field, trails: [Trail], food: Int) -> List<Trail> {
  claim every trail in result {
    trails.has(trail) and moves.load_of(field, trail.route) >= food
  }

  trails.filter(trail => moves.load_from(field, trail.route) >= food)
}

spec fn are_three_separate(a: Trail, b: Trail, c: Trail) -> Bool {
  are_separate(a, b) and are_separate(a, c) and are_separate(b, c)
}

// Takes one trail from each list.
fn three_separate(firsts: [Trail], seconds: [Trail], thirds: [Trail]) -> (Trail, Trail, Trail)? {
  claim match result {
    some((a, b, c)) =>
      firsts.has(a) and seconds.has(b) and thirds.has(c) and are_three_separate(a, b, c)
    none => every a in firsts {
      every b in seconds {
        every c in thirds { not are_three_separate(a, b, c) }
      }
    }
  }

  for first in firsts {
    others = thirds.filter(trail => are_separate(first, trail))
    for second in seconds {
      if not are_separate(first, second) { continue }
      third = others.first_where(trail => are_separate(second, trail)) else continue
      return (first, second, third)
    }
  }

  none
}

fn gets_through(state: Game, routes: [Route], pounces: [Crossing]) -> Bool {
  outcome = moves.outcome(state.field, routes, pounces)
  outcome.catches == 0 and outcome.food >= state.food_to_survive()
}

// Routes that would get the lemmings through the night, if they knew of these pounces. They needn't
// lose a forager then, so catches never make a win certain.
pub fn escape_from(state: Game, pounces: List<Crossing>) -> List<Route>? {
  require state.catches() < game.catches_to_win
  proved require moves.are_legal_pounces(state.field, pounces)
  claim (result is none) == state.is_certain_owl_win(pounces)
  claim if result is some(routes) { moves.are_legal_routes(state.field, routes) }

  routes = replies.richest_past(state.field, pounces)
  if gets_through(state, routes, pounces) { routes } else { none }
}

pub fn winning_pounces(state: Game) -> List<Crossing>? {
  require state.catches() < game.catches_to_win
  claim match result {
    some(pounces) => state.is_certain_owl_win(pounces)
    none => every pounces: List<Crossing> { not state.is_certain_owl_win(pounces) }
  }

  // An escape is slow to find, but gets past most other pounces too. The first is to stay home.
  var escapes: List<List<Route>> = [[]]
  legal = moves.legal_pounces(state.field)
  for i, pounces in legal {
    invariant every routes in escapes { moves.are_legal_routes(state.field, routes) }
    invariant every tried in legal[..i] { not state.is_certain_owl_win(tried) }

    if escapes.any(routes => gets_through(state, routes, pounces)) { continue }
    escapes.push(escape_from(state, pounces) else return pounces)
  }

  none
}

// Whether some pounces would bring the owl to its goal, and leave the lemmings short of theirs.
pub fn risks_the_last_catch(state: Game, routes: [Route]) -> Bool {
  claim result == any pounces: List<Crossing> {
    moves.are_legal_pounces(state.field, pounces)
      and state.catches() + moves.toll(routes, pounces) >= 12
      and state.deliveries() + moves.haul(state.field, routes, pounces) < 70
  }

  catches_needed = game.catches_to_win - state.catches()
  food_needed = game.winter_food - state.deliveries()
  moves.legal_pounces(state.field).any(pounces => {
    outcome = moves.outcome(state.field, routes, pounces)
    outcome.catches >= catches_needed and outcome.food < food_needed
  })
}
