// What a move comes to over the other side's whole plan, and which legal move comes to the most.
// Unlike the planner's replies, these count plain food and catches, and are proved to be the best.
import ./field { Field }
import ./grid { Crossing, Footprint }
import ./moves { Outcome, Route, is_caught }
import ./routing { Trail }

part proofs/replies

// The haul and the toll, added up over the owl's plan.
pub spec fn food_for_routes(field: Field, routes: [Route], plan: [List<Crossing>]) -> Int {
  plan.sum(pounces => moves.haul(field, routes, pounces))
}

pub spec fn catches_for_routes(routes: [Route], plan: [List<Crossing>]) -> Int {
  plan.sum(pounces => moves.toll(routes, pounces))
}

// And over the lemmings' plan.
pub spec fn food_for_pounces(field: Field, pounces: [Crossing], plan: [List<Route>]) -> Int {
  plan.sum(routes => moves.haul(field, routes, pounces))
}

pub spec fn catches_for_pounces(pounces: [Crossing], plan: [List<Route>]) -> Int {
  plan.sum(routes => moves.toll(routes, pounces))
}

// What one forager could expect.
data Prospect { route: Route, food: Int, catches: Int }

fn prospects(field: Field, routes: [Route], plan: [List<Crossing>]) -> List<Prospect> {
  claim result.size == routes.size
  claim every i, prospect in result {
    prospect.route == routes[i] and prospect.is_true_to(field, plan)
  }

  ambushes = plan.map(pounces => Footprint.of(pounces))
  routes.map(route => {
    walked = Footprint.of(route)
    catches = ambushes.count(covered => covered.meets(walked))

    // Without these steps, the proof needs the longer search.
    prove every i, covered in ambushes { covered.meets(walked) == is_caught(route, plan[i]) }
    prove catches == times_caught(route, plan)
    proof a_load_for_each_escape(field, route, plan)
    Prospect { route, food: moves.load_from(field, route) * (plan.size - catches), catches }
  })
}

pub fn routes_total(field: Field, routes: [Route], plan: [List<Crossing>]) -> Outcome {
  proved require routes.size <= 3
  claim result.food == food_for_routes(field, routes, plan)
  claim result.catches == catches_for_routes(routes, plan)

  proof foragers_add_up(field, routes, plan)
  team = prospects(field, routes, plan)
  Outcome {
    food: team.sum(prospect => prospect.food),
    catches: team.sum(prospect => prospect.catches),
  }
}

// Foragers don't affect each other, so each in turn takes the best route to a patch that's left.
// One that could expect no food stays home.
fn best_team(candidates: [Prospect]) -> List<Prospect> {
  claim result.size <= 3 and every i, member in result {
    candidates.has(member)
      and member.food > 0
      and every j in 0..i { result[j].route.last() != member.route.last() }
  }

  claim every other in candidates {
    has_no_use_for(result, other.route.last(), other.food, other.catches)
  }

  var left = candidates.filter(prospect => prospect.food > 0), team = List<Prospect>()
  while team.size < moves.max_foragers {
    best = left.max_by(prospect => (prospect.food, -prospect.catches)) else break
    left.retain(other => moves.destination(other.route) != moves.destination(best.route))
    team.push(best)
  }

  team
}

// The routes that could expect the most food, and of those, the fewest catches.
pub fn most_food(field: Field, plan: [List<Crossing>]) -> List<Route> {
  proved require every pounces in plan { moves.are_legal_pounces(field, pounces) }
  claim moves.are_legal_routes(field, result)
  claim every route in result { food_fetched(field, route, plan) > 0 }
  claim every others: List<Route> {
    if moves.are_legal_routes(field, others) {
      (food_for_routes(field, others, plan), -catches_for_routes(others, plan))
        <= (food_for_routes(field, result, plan), -catches_for_routes(result, plan))
    }
  }

  trails = routing.sensible_trails(field)
  candidates = prospects(field, trails.map(trail => trail.route), plan)
  team = best_team(candidates)
  best = team.map(member => member.route)
  prove every route: Route {
    if moves.is_walkable(field, route) {
      has_no_use_for(
        team,
        route.last(),
        food_fetched(field, route, plan),
        times_caught(route, plan),
      )
    }
  } by {
    if trails.find_where(trail => trail.is_as_safe_as(route)) is some(at) {
      a_safer_way_does_as_well(field, trails[at], route, plan)
      prove candidates[at].route == trails[at].route
    }
  }

  proof foragers_add_up(field, best, plan)
  prove food_for_routes(field, best, plan) == team.sum(member => member.food)
  prove catches_for_routes(best, plan) == team.sum(member => member.catches)
  prove every others: List<Route> {
    if moves.are_legal_routes(field, others) {
      (food_for_routes(field, others, plan), -catches_for_routes(others, plan))
        <= (food_for_routes(field, best, plan), -catches_for_routes(best, plan))
    }
  } by {
    no_routes_beat(field, team, others, plan)
  }

  best
}

// The routes that bring the most food past these pounces, and lose no forager to them.
pub fn richest_past(field: Field, pounces: List<Crossing>) -> List<Route> {
  proved require moves.are_legal_pounces(field, pounces)
  claim moves.are_legal_routes(field, result) and moves.toll(result, pounces) == 0
  claim every others: List<Route> {
    if moves.are_legal_routes(field, others) {
      moves.haul(field, others, pounces) <= moves.haul(field, result, pounces)
    }
  }

  most_food(field, [pounces])
}

// A forager in the lemmings' plan.
data Quarry { walked: Footprint, load: Int }

fn quarry_on(field: Field, routes: [Route]) -> List<Quarry> {
  claim stands_for(result, field, routes)

  routes.map(route => Quarry { walked: Footprint.of(route), load: moves.load_from(field, route) })
}

// What each of the owl's moves comes to over the plan.
pub fn ambush_totals(
  field: Field,
  ambushes: [List<Crossing>],
  plan: [List<Route>],
) -> List<Outcome> {
  claim result.size == ambushes.size
  claim every i, totals in result {
    totals.food == food_for_pounces(field, ambushes[i], plan)
      and totals.catches == catches_for_pounces(ambushes[i], plan)
  }

  teams = plan.map(routes => quarry_on(field, routes))
  ambushes.map(pounces => {
    covered = Footprint.of(pounces)
    var totals = Outcome { food: 0, catches: 0 }
    for i, team in teams {
      invariant totals.food == food_for_pounces(field, pounces, plan[..i])
      invariant totals.catches == catches_for_pounces(pounces, plan[..i])

      prove every j, quarry in team {
        covered.meets(quarry.walked) == is_caught(plan[i][j], pounces)
      }

      totals.food += team.sum(quarry => if covered.meets(quarry.walked) { 0 } else { quarry.load })
      totals.catches += team.count(quarry => covered.meets(quarry.walked))
    }

    totals
  })
}

// The pounces that could expect the most catches, and of those, the least food.
pub fn most_catches(field: Field, plan: [List<Route>]) -> List<Crossing> {
  claim moves.are_legal_pounces(field, result)
  claim every others: List<Crossing> {
    if moves.are_legal_pounces(field, others) {
      (catches_for_pounces(others, plan), -food_for_pounces(field, others, plan))
        <= (catches_for_pounces(result, plan), -food_for_pounces(field, result, plan))
    }
  }

  legal = moves.legal_pounces(field)
  best = ambush_totals(field, legal, plan).find_max_by(totals => (totals.catches, -totals.food))
  legal[best else panic("the owl can always pass")]
}
