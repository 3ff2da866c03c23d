// What a move could expect against the whole plan that the computer drew from, and which legal move
// could expect the most.
import ./field { Field }
import ./game { Night }
import ./grid { Crossing, Footprint }
import ./moves { Outcome, Route, is_caught }
import ./routing { Trail }

part proofs/reckoning

// Food and catches on average, rounded as they're printed.
pub data Outlook { food_tenths: Int, catch_tenths: Int }

// The outlook for the player's own move, and for the best one.
pub data Reckoning<Move> { own: Outlook, best: Outlook, best_move: Move }

// A night's haul and toll are the figures that the referee records for it.
pub proof fn the_referee_agrees(night: Night, field: Field, routes: [Route], pounces: [Crossing]) {
  require game.records_moves(night, field, routes, pounces)
  claim night.deliveries() == moves.haul(field, routes, pounces)
  claim night.catches() == moves.toll(routes, pounces)
}

// The same, added up over the owl's plan.
spec fn food_for_routes(field: Field, routes: [Route], plan: [List<Crossing>]) -> Int {
  plan.sum(pounces => moves.haul(field, routes, pounces))
}

spec fn catches_for_routes(routes: [Route], plan: [List<Crossing>]) -> Int {
  plan.sum(pounces => moves.toll(routes, pounces))
}

// And over the lemmings' plan.
spec fn food_for_pounces(field: Field, pounces: [Crossing], plan: [List<Route>]) -> Int {
  plan.sum(routes => moves.haul(field, routes, pounces))
}

spec fn catches_for_pounces(pounces: [Crossing], plan: [List<Route>]) -> Int {
  plan.sum(routes => moves.toll(routes, pounces))
}

// The average is at most half a tenth below the figure, and less than half a tenth above it.
spec fn is_rounded_average(tenths: Int, total: Int, count: Int) -> Bool {
  (2 * tenths - 1) * count <= 20 * total < (2 * tenths + 1) * count
}

spec fn Outlook.is_for_routes(self, field: Field, routes: [Route], plan: [List<Crossing>]) -> Bool {
  is_rounded_average(@food_tenths, food_for_routes(field, routes, plan), plan.size)
    and is_rounded_average(@catch_tenths, catches_for_routes(routes, plan), plan.size)
}

spec fn Outlook.is_for_pounces(
  self,
  field: Field,
  pounces: [Crossing],
  plan: [List<Route>],
) -> Bool {
  is_rounded_average(@food_tenths, food_for_pounces(field, pounces, plan), plan.size)
    and is_rounded_average(@catch_tenths, catches_for_pounces(pounces, plan), plan.size)
}

fn average_in_tenths(total: Int, count: Int) -> Int {
  require total >= 0, count >= 1
  claim is_rounded_average(result, total, count)

  (20 * total + count) / (2 * count)
}

fn averaged(totals: Outcome, count: Int) -> Outlook {
  Outlook {
    food_tenths: average_in_tenths(totals.food, count),
    catch_tenths: average_in_tenths(totals.catches, count),
  }
}

fn load_from(field: Field, route: Route) -> Int {
  field.patches[moves.destination(route)].food.load
}

// What one forager could expect.
data Prospect { route: Route, food: Int, catches: Int }

fn prospects(field: Field, routes: [Route], plan: [List<Crossing>]) -> List<Prospect> {
  claim result.size == routes.size
  claim every i, prospect in result {
    prospect.route == routes[i] and prospect.is_true_to(field, plan)
  }

  ambushes = plan.map(pounces => Footprint.of(pounces))
  routes.map(route => {
    walked = Footprint.of(route)
    catches = ambushes.count(covered => covered.meets(walked))

    // Without these steps, the proof needs the longer search.
    prove every i, covered in ambushes { covered.meets(walked) == is_caught(route, plan[i]) }
    prove catches == times_caught(route, plan)
    proof a_load_for_each_escape(field, route, plan)
    Prospect { route, food: load_from(field, route) * (plan.size - catches), catches }
  })
}

fn outlook_for(field: Field, routes: [Route], plan: [List<Crossing>]) -> Outlook {
  proved require routes.size <= 3
  claim result.is_for_routes(field, routes, plan)

  proof foragers_add_up(field, routes, plan)
  team = prospects(field, routes, plan)
  totals = Outcome {
    food: team.sum(prospect => prospect.food),
    catches: team.sum(prospect => prospect.catches),
  }

  averaged(totals, plan.size)
}

// Foragers don't affect each other, so each in turn takes the best route to a patch that's left.
// One that could expect no food stays home.
fn best_team(candidates: [Prospect]) -> List<Prospect> {
  claim result.size <= 3 and every i, member in result {
    candidates.has(member)
      and member.food > 0
      and every j in 0..i { result[j].route.last() != member.route.last() }
  }

  claim every other in candidates {
    has_no_use_for(result, other.route.last(), other.food, other.catches)
  }

  var left = candidates.filter(prospect => prospect.food > 0), team = List<Prospect>()
  while team.size < moves.max_foragers {
    best = left.max_by(prospect => (prospect.food, -prospect.catches)) else break
    left.retain(other => moves.destination(other.route) != moves.destination(best.route))
    team.push(best)
  }

  team
}

// The best routes could expect the most food, and of those that could, the fewest catches.
fn best_routes(field: Field, plan: [List<Crossing>]) -> List<Route> {
  proved require every pounces in plan { moves.are_legal_pounces(field, pounces) }
  claim moves.are_legal_routes(field, result)
  claim every route in result { food_fetched(field, route, plan) > 0 }
  claim every others: List<Route> {
    if moves.are_legal_routes(field, others) {
      (food_for_routes(field, others, plan), -catches_for_routes(others, plan))
        <= (food_for_routes(field, result, plan), -catches_for_routes(result, plan))
    }
  }

  trails = routing.sensible_trails(field)
  candidates = prospects(field, trails.map(trail => trail.route), plan)
  team = best_team(candidates)
  best = team.map(member => member.route)
  prove every route: Route {
    if moves.is_walkable(field, route) {
      has_no_use_for(
        team,
        route.last(),
        food_fetched(field, route, plan),
        times_caught(route, plan),
      )
    }
  } by {
    if trails.find_where(trail => trail.is_as_safe_as(route)) is some(at) {
      a_safer_way_does_as_well(field, trails[at], route, plan)
      prove candidates[at].route == trails[at].route
    }
  }

  proof foragers_add_up(field, best, plan)
  prove food_for_routes(field, best, plan) == team.sum(member => member.food)
  prove catches_for_routes(best, plan) == team.sum(member => member.catches)
  prove every others: List<Route> {
    if moves.are_legal_routes(field, others) {
      (food_for_routes(field, others, plan), -catches_for_routes(others, plan))
        <= (food_for_routes(field, best, plan), -catches_for_routes(best, plan))
    }
  } by {
    no_routes_beat(field, team, others, plan)
  }

  best
}

// The routes that bring the most food past these pounces, and lose no forager to them.
pub fn best_reply(field: Field, pounces: List<Crossing>) -> List<Route> {
  proved require moves.are_legal_pounces(field, pounces)
  claim moves.are_legal_routes(field, result) and moves.toll(result, pounces) == 0
  claim every others: List<Route> {
    if moves.are_legal_routes(field, others) {
      moves.haul(field, others, pounces) <= moves.haul(field, result, pounces)
    }
  }

  prove every routes: List<Route> {
    food_for_routes(field, routes, [pounces]) == moves.haul(field, routes, pounces)
  }

  best_routes(field, [pounces])
}

pub fn of_routes(field: Field, routes: [Route], plan: [List<Crossing>]) -> Reckoning<List<Route>> {
  proved require routes.size <= 3
  proved require every pounces in plan { moves.are_legal_pounces(field, pounces) }
  claim result.best_move == best_routes(field, plan)
  claim result.own.is_for_routes(field, routes, plan)
  claim result.best.is_for_routes(field, result.best_move, plan)

  best_move = best_routes(field, plan)
  Reckoning {
    own: outlook_for(field, routes, plan),
    best: outlook_for(field, best_move, plan),
    best_move,
  }
}

// A forager in the lemmings' plan.
data Quarry { walked: Footprint, load: Int }

fn quarry_on(field: Field, routes: [Route]) -> List<Quarry> {
  claim stands_for(result, field, routes)

  routes.map(route => Quarry { walked: Footprint.of(route), load: load_from(field, route) })
}

// What each of the owl's moves comes to over the plan.
fn ambush_totals(field: Field, ambushes: [List<Crossing>], plan: [List<Route>]) -> List<Outcome> {
  claim result.size == ambushes.size
  claim every i, totals in result {
    totals.food == food_for_pounces(field, ambushes[i], plan)
      and totals.catches == catches_for_pounces(ambushes[i], plan)
  }

  teams = plan.map(routes => quarry_on(field, routes))
  ambushes.map(pounces => {
    covered = Footprint.of(pounces)
    var totals = Outcome { food: 0, catches: 0 }
    for i, team in teams {
      invariant totals.food == food_for_pounces(field, pounces, plan[..i])
      invariant totals.catches == catches_for_pounces(pounces, plan[..i])

      prove every j, quarry in team {
        covered.meets(quarry.walked) == is_caught(plan[i][j], pounces)
      }

      totals.food += team.sum(quarry => if covered.meets(quarry.walked) { 0 } else { quarry.load })
      totals.catches += team.count(quarry => covered.meets(quarry.walked))
    }

    totals
  })
}

// The best pounces could expect the most catches, and of those that could, the least food.
fn best_pounces(field: Field, plan: [List<Route>]) -> List<Crossing> {
  claim moves.are_legal_pounces(field, result)
  claim every others: List<Crossing> {
    if moves.are_legal_pounces(field, others) {
      (catches_for_pounces(others, plan), -food_for_pounces(field, others, plan))
        <= (catches_for_pounces(result, plan), -food_for_pounces(field, result, plan))
    }
  }

  legal = moves.legal_pounces(field)
  best = ambush_totals(field, legal, plan).find_max_by(totals => (totals.catches, -totals.food))
  legal[best else panic("the owl can always pass")]
}

pub fn of_pounces(
  field: Field,
  pounces: List<Crossing>,
  plan: [List<Route>],
) -> Reckoning<List<Crossing>> {
  claim result.best_move == best_pounces(field, plan)
  claim result.own.is_for_pounces(field, pounces, plan)
  claim result.best.is_for_pounces(field, result.best_move, plan)

  best_move = best_pounces(field, plan)
  totals = ambush_totals(field, [pounces, best_move], plan)
  Reckoning { own: averaged(totals[0], plan.size), best: averaged(totals[1], plan.size), best_move }
}
