// Finds routes that bring home enough food tonight, wherever the owl pounces.
import ./field { Field }
import ./grid { Crossing }
import ./moves { Route }
import ./routing { Trail }

part proofs/endgame

// Every route has a crossing that the owl can strike, so its two pounces can stop any two of the
// three foragers. The food is therefore certain just when each of the three loads would be enough
// by itself, and no pounce could catch two foragers.
pub fn sure_routes(field: Field, food_needed: Int) -> List<Route>? {
  require food_needed >= 1
  claim match result {
    some(routes) => moves.are_sure_to_deliver(field, routes, food_needed)
    none => every routes: List<Route> { not moves.are_sure_to_deliver(field, routes, food_needed) }
  }

  trails = trails_to_food(field, food_needed)
  (a, b, c) = three_separate(trails) else {
    proof no_other_routes_deliver(field, trails, food_needed)
    return none
  }

  proof separate_trails_deliver(field, a, b, c, food_needed)
  [a.route, b.route, c.route]
}

// The sensible trails whose load is at least this much food.
pub fn trails_to_food(field: Field, food: Int) -> List<Trail> {
  claim every trail in result { trail.fetches(field, food) }

  routing.sensible_trails(field)
    .filter(trail => field.patches[moves.destination(trail.route)].food.load >= food)
}

pub fn are_separate(a: Trail, b: Trail) -> Bool {
  not a.exposed.meets(b.exposed) and moves.destination(a.route) != moves.destination(b.route)
}

spec fn are_three_separate(trails: [Trail], a: Trail, b: Trail, c: Trail) -> Bool {
  trails.has(a)
    and trails.has(b)
    and trails.has(c)
    and are_separate(a, b)
    and are_separate(a, c)
    and are_separate(b, c)
}

fn three_separate(trails: [Trail]) -> (Trail, Trail, Trail)? {
  claim match result {
    some((a, b, c)) => are_three_separate(trails, a, b, c)
    none => every a: Trail, b: Trail, c: Trail { not are_three_separate(trails, a, b, c) }
  }

  for first in trails {
    others = trails.filter(trail => are_separate(first, trail))
    for second in others {
      third = others.first_where(trail => are_separate(second, trail)) else continue
      return (first, second, third)
    }
  }

  none
}
