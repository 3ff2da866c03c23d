// Why three separate trails are sure to deliver, and why no other routes are.
part of endgame

pub proof fn separate_trails_deliver(field: Field, a: Trail, b: Trail, c: Trail, food: Int) {
  require are_separate(a, b), are_separate(a, c), are_separate(b, c)
  require every trail in [a, b, c] { trail.fetches(field, food) }
  claim moves.are_sure_to_deliver(field, [a.route, b.route, c.route], food)

  // Each pounce stops at most one of the three.
  prove every pounces: List<Crossing> {
    if moves.are_legal_pounces(field, pounces) {
      moves.haul(field, [a.route, b.route, c.route], pounces) >= food
    }
  } by {
    prove every trail in [a, b, c] {
      moves.is_caught(trail.route, pounces)
        == ((pounces.size > 0 and trail.exposed.has(pounces[0]))
          or (pounces.size > 1 and trail.exposed.has(pounces[1])))
    }

    prove not (moves.is_caught(a.route, pounces)
      and moves.is_caught(b.route, pounces)
      and moves.is_caught(c.route, pounces))
  }
}

// Where a route comes out from under the drift. No patch grows that near, so the owl can strike it.
spec fn weak_spot(field: Field, route: Route) -> Crossing {
  claim if moves.is_walkable(field, route) { moves.is_exposed(field, route, result) }

  route.first_where(crossing => not crossing.is_under_drift()) else grid.nest
}

// The owl's move that catches whoever passes either crossing.
spec fn both(one: Crossing, other: Crossing) -> [Crossing] {
  if one == other { [one] } else { [one, other] }
}

// The owl can strike any two crossings at which foragers are exposed.
proof fn may_strike_both(field: Field, routes: [Route], food: Int, one: Crossing, other: Crossing) {
  require moves.are_sure_to_deliver(field, routes, food)
  require any route in routes { moves.is_exposed(field, route, one) }
  require any route in routes { moves.is_exposed(field, route, other) }
  claim moves.are_legal_pounces(field, both(one, other))
  claim moves.haul(field, routes, both(one, other)) >= food

  if routes.first_where(route => moves.is_exposed(field, route, one)) is some(route) {
    moves.what_is_exposed_can_be_struck(field, route, one)
  }

  if routes.first_where(route => moves.is_exposed(field, route, other)) is some(route) {
    // The same goes for the other crossing.
    moves.what_is_exposed_can_be_struck(field, route, other)
  }
}

spec fn share_no_risk(field: Field, a: Route, b: Route) -> Bool {
  every crossing: Crossing {
    not (moves.is_exposed(field, a, crossing) and moves.is_exposed(field, b, crossing))
  }
}

proof fn it_takes_three(field: Field, routes: [Route], food: Int) {
  require food >= 1, moves.are_sure_to_deliver(field, routes, food)
  claim routes.size == 3

  prove moves.haul(field, routes, []) >= food

  last = routes[routes.size - 1]
  may_strike_both(field, routes, food, weak_spot(field, routes[0]), weak_spot(field, last))
}

// The owl can stop foragers i and j, so k's load has to be enough. If one pounce could stop them
// both, the other would stop k.
proof fn any_one_may_be_left(field: Field, routes: [Route], food: Int, i: Size, j: Size, k: Size) {
  require food >= 1, moves.are_sure_to_deliver(field, routes, food)
  require routes.size == 3, i < j < 3, i + j + k == 3
  claim moves.load_of(field, routes[k]) >= food
  claim share_no_risk(field, routes[i], routes[j])

  may_strike_both(field, routes, food, weak_spot(field, routes[i]), weak_spot(field, routes[j]))
  prove every crossing: Crossing {
    not (moves.is_exposed(field, routes[i], crossing)
      and moves.is_exposed(field, routes[j], crossing))
  } by {
    if moves.is_exposed(field, routes[i], crossing) {
      may_strike_both(field, routes, food, crossing, weak_spot(field, routes[k]))
    }
  }
}

proof fn stay_separate(field: Field, first: Route, second: Route, a: Trail, b: Trail) {
  require share_no_risk(field, first, second), first.last() != second.last()
  require a.is_true_to(field), a.is_as_safe_as(first), b.is_as_safe_as(second)
  claim are_separate(a, b)
}

// The trails can stand in for any route whose load is at least this much food.
spec fn stand_in(field: Field, trails: [Trail], food: Int) -> Bool {
  every trail in trails { trail.is_true_to(field) } and every route: Route {
    if moves.is_walkable(field, route) and moves.load_of(field, route) >= food {
      any trail in trails { trail.is_as_safe_as(route) }
    }
  }
}

// Routes that are sure to deliver would still be with a sensible trail in place of each.
proof fn no_other_routes_deliver(field: Field, trails: [Trail], food: Int, least_haul: Int) {
  require food >= 1, stand_in(field, trails, max(food, least_haul - 2 * Food.berries.load))
  require every a in trails { is_in_no_team(field, a, trails, least_haul) }
  claim every routes: List<Route> {
    not moves.are_sure_to_deliver(field, routes, food)
      or moves.full_haul(field, routes) < least_haul
  } by {
    if moves.are_sure_to_deliver(field, routes, food)
        and moves.full_haul(field, routes) >= least_haul {
      it_takes_three(field, routes, food)
      any_one_may_be_left(field, routes, food, 0, 1, 2)
      any_one_may_be_left(field, routes, food, 0, 2, 1)
      any_one_may_be_left(field, routes, food, 1, 2, 0)

      // The three trails are as separate as the routes, so the search would have found them.
      if trails.first_where(trail => trail.is_as_safe_as(routes[0])) is some(a)
          and trails.first_where(trail => trail.is_as_safe_as(routes[1])) is some(b)
          and trails.first_where(trail => trail.is_as_safe_as(routes[2])) is some(c) {
        stay_separate(field, routes[0], routes[1], a, b)
        stay_separate(field, routes[0], routes[2], a, c)
        stay_separate(field, routes[1], routes[2], b, c)
        prove is_team(field, a, b, c, least_haul)
      }
    }
  }
}

// Routes that are sure of some food can lose the two foragers other than k.
pub proof fn two_may_be_caught(field: Field, routes: [Route], k: Size) {
  require moves.are_sure_to_deliver(field, routes, 1), k < 3
  claim routes.size == 3
  claim any pounces: List<Crossing> {
    moves.are_legal_pounces(field, pounces)
      and moves.toll(routes, pounces) == 2
      and moves.haul(field, routes, pounces) == moves.load_of(field, routes[k])
  }

  it_takes_three(field, routes, 1)
  one = weak_spot(field, routes[if k == 0 { 1 } else { 0 }])
  other = weak_spot(field, routes[if k == 2 { 1 } else { 2 }])
  may_strike_both(field, routes, 1, one, other)
  prove moves.toll(routes, both(one, other)) == 2
}
