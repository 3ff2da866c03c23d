// The figures at dawn: what the player's move could expect against the whole plan that the computer
// drew from, and what the best move could.
import ./field { Field }
import ./game { Night }
import ./grid { Crossing }
import ./moves { Outcome, Route }
import ./replies

// Food and catches on average, rounded as they're printed.
pub data Outlook { food_tenths: Int, catch_tenths: Int }

// The outlook for the player's own move, and for the best one.
pub data Reckoning<Move> { own: Outlook, best: Outlook, best_move: Move }

// A night's haul and toll are the figures that the referee records for it.
pub proof fn the_referee_agrees(night: Night, field: Field, routes: [Route], pounces: [Crossing]) {
  require game.records_moves(night, field, routes, pounces)
  claim night.deliveries() == moves.haul(field, routes, pounces)
  claim night.catches() == moves.toll(routes, pounces)
}

// The average is at most half a tenth below the figure, and less than half a tenth above it.
spec fn is_rounded_average(tenths: Int, total: Int, count: Int) -> Bool {
  (2 * tenths - 1) * count <= 20 * total < (2 * tenths + 1) * count
}

spec fn Outlook.is_for_routes(self, field: Field, routes: [Route], plan: [List<Crossing>]) -> Bool {
  is_rounded_average(@food_tenths, replies.food_for_routes(field, routes, plan), plan.size)
    and is_rounded_average(@catch_tenths, replies.catches_for_routes(routes, plan), plan.size)
}

spec fn Outlook.is_for_pounces(
  self,
  field: Field,
  pounces: [Crossing],
  plan: [List<Route>],
) -> Bool {
  is_rounded_average(@food_tenths, replies.food_for_pounces(field, pounces, plan), plan.size)
    and is_rounded_average(@catch_tenths, replies.catches_for_pounces(pounces, plan), plan.size)
}

fn average_in_tenths(total: Int, count: Int) -> Int {
  require total >= 0, count >= 1
  claim is_rounded_average(result, total, count)

  (20 * total + count) / (2 * count)
}

fn averaged(totals: Outcome, count: Int) -> Outlook {
  Outlook {
    food_tenths: average_in_tenths(totals.food, count),
    catch_tenths: average_in_tenths(totals.catches, count),
  }
}

pub fn of_routes(field: Field, routes: [Route], plan: [List<Crossing>]) -> Reckoning<List<Route>> {
  proved require routes.size <= 3
  proved require every pounces in plan { moves.are_legal_pounces(field, pounces) }
  claim result.best_move == replies.most_food(field, plan)
  claim result.own.is_for_routes(field, routes, plan)
  claim result.best.is_for_routes(field, result.best_move, plan)

  best_move = replies.most_food(field, plan)
  Reckoning {
    own: averaged(replies.routes_total(field, routes, plan), plan.size),
    best: averaged(replies.routes_total(field, best_move, plan), plan.size),
    best_move,
  }
}

pub fn of_pounces(
  field: Field,
  pounces: List<Crossing>,
  plan: [List<Route>],
) -> Reckoning<List<Crossing>> {
  claim result.best_move == replies.most_catches(field, plan)
  claim result.own.is_for_pounces(field, pounces, plan)
  claim result.best.is_for_pounces(field, result.best_move, plan)

  best_move = replies.most_catches(field, plan)
  totals = replies.ambush_totals(field, [pounces, best_move], plan)
  Reckoning { own: averaged(totals[0], plan.size), best: averaged(totals[1], plan.size), best_move }
}
