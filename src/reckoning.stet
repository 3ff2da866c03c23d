// What a move could expect against the whole plan that the computer drew from, and which legal move
// could expect the most.
import ./field { Field }
import ./grid { Crossing, Footprint }
import ./moves { Route }
import ./routing

// Food and catches, added up over every move in a plan. Moves are compared by these exact totals.
data Totals { food: Int, catches: Int }

// Food and catches on average, rounded as they're printed.
pub data Outlook { food_tenths: Int, catch_tenths: Int }

// The outlook for the player's own move, and for the best one.
pub data Reckoning<Move> { own: Outlook, best: Outlook, best_move: Move }

// Halves are rounded up.
fn average_in_tenths(total: Int, count: Int) -> Int {
  require total >= 0, count >= 1

  (20 * total + count) / (2 * count)
}

fn Totals.averaged(self, count: Int) -> Outlook {
  Outlook {
    food_tenths: average_in_tenths(@food, count),
    catch_tenths: average_in_tenths(@catches, count),
  }
}

fn load_from(field: Field, route: Route) -> Int {
  field.patches[moves.destination(route)].food.load
}

// What one forager could expect.
data Prospect { route: Route, food: Int, catches: Int }

fn prospects(field: Field, routes: [Route], plan: [List<Crossing>]) -> List<Prospect> {
  ambushes = plan.map(pounces => Footprint.of(pounces))
  routes.map(route => {
    walked = Footprint.of(route)
    catches = ambushes.count(covered => covered.meets(walked))
    Prospect { route, food: load_from(field, route) * (plan.size - catches), catches }
  })
}

fn totals_of(team: [Prospect]) -> Totals {
  Totals {
    food: team.sum(prospect => prospect.food),
    catches: team.sum(prospect => prospect.catches),
  }
}

// Foragers don't affect each other, so each in turn takes the best route to a patch that's left.
// One that could expect no food stays home.
fn best_team(candidates: [Prospect]) -> List<Prospect> {
  var left = candidates.filter(prospect => prospect.food > 0), team = List<Prospect>()
  while team.size < moves.max_foragers {
    best = left.max_by(prospect => (prospect.food, -prospect.catches)) else break
    left.retain(other => moves.destination(other.route) != moves.destination(best.route))
    team.push(best)
  }

  team
}

// The best routes could expect the most food, and of those that could, the fewest catches.
pub fn of_routes(field: Field, routes: [Route], plan: [List<Crossing>]) -> Reckoning<List<Route>> {
  sensible = routing.sensible_trails(field).map(trail => trail.route)
  team = best_team(prospects(field, sensible, plan))
  Reckoning {
    own: totals_of(prospects(field, routes, plan)).averaged(plan.size),
    best: totals_of(team).averaged(plan.size),
    best_move: team.map(prospect => prospect.route),
  }
}

// A forager in the lemmings' plan.
data Quarry { walked: Footprint, load: Int }

fn totals_past(pounces: [Crossing], teams: [List<Quarry>]) -> Totals {
  covered = Footprint.of(pounces)
  Totals {
    food: teams.sum(team => team.sum(quarry => if covered.meets(quarry.walked) {
      0
    } else {
      quarry.load
    })),
    catches: teams.sum(team => team.count(quarry => covered.meets(quarry.walked))),
  }
}

// All of the owl's legal moves, with each pair in just one order.
fn legal_pounces(field: Field) -> List<List<Crossing>> {
  open = grid.crossings().filter(crossing => moves.pounces_fault(field, [crossing]) is none)
  var all: List<List<Crossing>> = [[]]
  for i, second in open {
    all.push([second])
    for first in open[..i] { all.push([first, second]) }
  }

  all
}

// The best pounces could expect the most catches, and of those that could, the least food.
pub fn of_pounces(
  field: Field,
  pounces: [Crossing],
  plan: [List<Route>],
) -> Reckoning<List<Crossing>> {
  teams = plan.map(routes => {
    routes.map(route => Quarry { walked: Footprint.of(route), load: load_from(field, route) })
  })

  candidates = legal_pounces(field).map(move => (move, totals_past(move, teams)))
  (best_move, best) = candidates.max_by(((_, totals)) => (totals.catches, -totals.food))
    else panic("the owl can always pass")
  Reckoning {
    own: totals_past(pounces, teams).averaged(plan.size),
    best: best.averaged(plan.size),
    best_move,
  }
}
