// Finds routes through the open tunnels.
import graph
import ./field { Field }
import ./grid { Crossing, Footprint, nest }
import ./moves { Route }

part proofs/routing

pub data NoWay { from: Crossing, to: Crossing, has_other_stops: Bool }

pub NoWay is Shown {
  fn text(self) -> Text {
    caveat = if @has_other_stops { " without doubling back. Commas separate foragers" } else { "" }
    "There's no open way from {@from} to {@to}{caveat}."
  }
}

// A route, and the crossings on it that the owl can strike.
pub data Trail { route: Route, exposed: Footprint }

// The route leads from the nest through open tunnels, and `exposed` is right for it.
pub spec fn Trail.is_true_to(self, field: Field) -> Bool {
  @route[0] == nest
    and every i in 1..@route.size { field.is_open(@route[i - 1], @route[i]) }
    and every crossing: Crossing {
      @exposed.has(crossing) == moves.is_exposed(field, @route, crossing)
    }
}

// A forager can take the trail, for a load of at least this much food.
pub spec fn Trail.fetches(self, field: Field, food: Int) -> Bool {
  @is_true_to(field) and moves.is_walkable(field, @route) and moves.load_of(field, @route) >= food
}

// The trail ends where the route does, and is exposed nowhere else.
pub spec fn Trail.is_as_safe_as(self, route: [Crossing]) -> Bool {
  @route.last() == route.last() and every crossing: Crossing {
    if @exposed.has(crossing) { route.has(crossing) }
  }
}

// They go to different patches, and no pounce could catch the foragers on both.
pub fn are_separate(a: Trail, b: Trail) -> Bool {
  not a.exposed.meets(b.exposed) and moves.destination(a.route) != moves.destination(b.route)
}

// Leads from the nest through each stop in turn, and never doubles back. It takes the shortest way
// to each that leaves a way through the rest.
pub fn route_through(field: Field, stops: [Crossing]) -> Route {
  var waypoints: List<Crossing> = [nest]
  waypoints.extend(stops)
  waypoints.dedup()
  exits = grid.crossings().map(crossing => field.exits(crossing))
  continued(exits, [nest], waypoints[1..]) catch gap {
    fail NoWay { from: gap.from, to: gap.to, has_other_stops: waypoints.size > 2 }
  }
}

// Two stops that couldn't be joined.
data Gap { from: Crossing, to: Crossing }

// Takes the route on through the stops, trying the ways to the first of them from the shortest up.
// If none will do, it names the gap that the shortest left.
fn continued(exits: [List<Crossing>], route: Route, stops: [Crossing]) -> Route fails Gap {
  [stop, ..] = stops else return route
  if first_gap(exits, route, stops) is some(gap) { fail gap }

  var ways = Deque<Route>(), earliest: Gap? = none
  ways.push_back(route)
  while ways.pop_front() is some(way) {
    here = moves.destination(way)
    if here == stop {
      return continued(exits, way, stops[1..]) catch gap {
        earliest = earliest else gap
        continue
      }
    }

    // A way that has a shortcut would only block more crossings than the one that takes it.
    behind = way[route.size - 1..way.size - 1]
    for next in exits[here.index()] {
      has_shortcut = exits[next.index()].any(other => behind.has(other))
      if has_shortcut or way.has(next) or stops[1..].has(next) { continue }
      ways.push_back(copy way + [next])
    }
  }

  fail earliest else panic("with no gap, there's a way to the first stop")
}

// Finds a leg that has no way even with the others left out, which saves trying all of theirs.
fn first_gap(exits: [List<Crossing>], route: Route, stops: [Crossing]) -> Gap? {
  var from = moves.destination(route)
  for i, to in stops {
    if route.has(to) or stops[..i].has(to) { return Gap { from, to } }
    in_reach = graph.reachable([from], here => {
      exits[here.index()].filter(next => next == to or not (route.has(next) or stops.has(next)))
    })

    if not in_reach.has(to) { return Gap { from, to } }
    from = to
  }

  none
}

// Lists the routes to food that are worth considering, shortest first. One is left out only if
// another reaches the same patch and is exposed nowhere else, so a best reply is always among them.
pub simd fn sensible_trails(field: Field) -> List<Trail> {
  claim every trail in result {
    trail.is_true_to(field) and moves.is_walkable(field, trail.route)
  }

  claim every route: Route {
    if moves.is_walkable(field, route) {
      any trail in result { trail.is_as_safe_as(route) }
    }
  }

  exits = grid.crossings().map(crossing => field.exits(crossing))
  var trails: List<Trail> = [Trail { route: [nest], exposed: Footprint.of([]) }]
  var arrivals = List.filled(exits.size, List<Footprint>())
  arrivals[nest.index()].push(Footprint.of([]))

  var extended = 0
  while extended < trails.size {
    invariant is_searched(field, trails, extended) and are_arrivals_of(trails, arrivals)

    trail = trails[extended]
    extended += 1
    ways_on = exits[moves.destination(trail.route).index()]
    prove every next: Crossing {
      ways_on.has(next) == field.is_open(moves.destination(trail.route), next)
    }

    for i, next in ways_on {
      invariant is_searched(field, trails, extended - 1) and are_arrivals_of(trails, arrivals)
      invariant extended <= trails.size and trails[extended - 1] == trail
      invariant every tried in ways_on[..i] { leads_on(trails, trail, tried) }

      var exposed = trail.exposed
      if not field.is_sheltered(next) { exposed.add(next) }
      if arrivals[next.index()].any(earlier => earlier.is_within(exposed)) { continue }
      arrivals[next.index()].push(exposed)
      trails.push(Trail { route: trail.route + [next], exposed })
    }
  }

  prove every route: Route {
    if moves.is_walkable(field, route) {
      any trail in trails { trail.is_as_safe_as(route) }
    }
  } by {
    matches_any_walk(field, trails, route)
  }

  trails.retain(trail => field.patches.has(moves.destination(trail.route)))
  trails
}

// The sensible trails whose load is at least this much food.
pub fn trails_to_food(field: Field, food: Int) -> List<Trail> {
  claim every trail in result { trail.fetches(field, food) }

  sensible_trails(field).filter(trail => moves.load_from(field, trail.route) >= food)
}
