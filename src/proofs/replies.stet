// Why no legal routes could expect more than the best sensible ones, picked a forager at a time.
part of replies

spec fn times_caught(route: [Crossing], plan: [List<Crossing>]) -> Int {
  opaque

  claim result >= 0

  plan.count(pounces => is_caught(route, pounces))
}

spec fn food_fetched(field: Field, route: Route, plan: [List<Crossing>]) -> Int {
  opaque
  plan.sum(pounces => if is_caught(route, pounces) { 0 } else { moves.load_of(field, route) })
}

spec fn Prospect.is_true_to(self, field: Field, plan: [List<Crossing>]) -> Bool {
  @food == food_fetched(field, @route, plan) and @catches == times_caught(@route, plan)
}

spec fn stands_for(team: [Quarry], field: Field, routes: [Route]) -> Bool {
  team.size == routes.size and every i, quarry in team {
    quarry.load == moves.load_of(field, routes[i])
      and every crossing: Crossing { quarry.walked.has(crossing) == routes[i].has(crossing) }
  }
}

// The prospect has more food than these totals, or as much and no more catches.
spec fn Prospect.matches(self, food: Int, catches: Int) -> Bool {
  @food > food or (@food == food and @catches <= catches)
}

// A forager with these totals would add nothing to the team: it brings no food, or its patch has
// one that's as good, or the team is full of those that are.
spec fn has_no_use_for(team: [Prospect], site: Crossing?, food: Int, catches: Int) -> Bool {
  food <= 0
    or any member in team {
      member.route.last() == site and member.matches(food, catches)
    }
    or (team.size == 3 and every member in team { member.matches(food, catches) })
}

proof fn a_load_for_each_escape(field: Field, route: Route, plan: [List<Crossing>]) {
  claim food_fetched(field, route, plan)
    == moves.load_of(field, route) * (plan.size - times_caught(route, plan))

  if plan.size > 0 { a_load_for_each_escape(field, route, plan[..plan.size - 1]) }
}

// A move's totals are the same whether they're added up by the night or by the forager.
proof fn foragers_add_up(field: Field, routes: [Route], plan: [List<Crossing>]) {
  require routes.size <= 3
  claim food_for_routes(field, routes, plan)
    == routes.sum(route => food_fetched(field, route, plan))
  claim catches_for_routes(routes, plan) == routes.sum(route => times_caught(route, plan))

  if plan.size > 0 { foragers_add_up(field, routes, plan[..plan.size - 1]) }
}

proof fn a_safer_way_does_as_well(
  field: Field,
  trail: Trail,
  route: Route,
  plan: [List<Crossing>],
) {
  require trail.is_true_to(field), trail.is_as_safe_as(route)
  require every pounces in plan { moves.are_legal_pounces(field, pounces) }
  claim food_fetched(field, trail.route, plan) >= food_fetched(field, route, plan)
  claim times_caught(trail.route, plan) <= times_caught(route, plan)

  prove every pounces in plan {
    if is_caught(trail.route, pounces) { is_caught(route, pounces) }
  }
}

proof fn no_routes_beat(field: Field, team: [Prospect], routes: [Route], plan: [List<Crossing>]) {
  require team.size <= 3, every member in team { member.food > 0 }
  require moves.are_legal_routes(field, routes)
  require every route in routes {
    has_no_use_for(team, route.last(), food_fetched(field, route, plan), times_caught(route, plan))
  }

  claim food_for_routes(field, routes, plan) <= team.sum(member => member.food)
  claim if food_for_routes(field, routes, plan) == team.sum(member => member.food) {
    catches_for_routes(routes, plan) >= team.sum(member => member.catches)
  }

  foragers_add_up(field, routes, plan)
  a_short_sum(routes.map(route => food_fetched(field, route, plan)))
  a_short_sum(routes.map(route => times_caught(route, plan)))
  a_short_sum(team.map(member => member.food))
  a_short_sum(team.map(member => member.catches))
}

proof fn a_short_sum(terms: [Int]) {
  require terms.size <= 3
  claim terms.sum() == (terms.get(0) else 0) + (terms.get(1) else 0) + (terms.get(2) else 0)
}
