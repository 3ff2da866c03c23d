// Finds routes through the open tunnels.
import graph { Graph }
import ./field { Field }
import ./grid { Crossing, Footprint, nest }
import ./moves { Route }

part proofs/routing

pub data NoWay { from: Crossing, to: Crossing, has_other_stops: Bool }

pub NoWay is Shown {
  fn text(self) -> Text {
    caveat = if @has_other_stops { " without doubling back. Commas separate foragers" } else { "" }
    "There's no open way from {@from} to {@to}{caveat}."
  }
}

// A route, and the crossings on it that the owl can strike.
pub data Trail { route: Route, exposed: Footprint }

// The route leads from the nest through open tunnels, and `exposed` is right for it.
pub spec fn Trail.is_true_to(self, field: Field) -> Bool {
  @route[0] == nest
    and every i in 1..@route.size { field.is_open(@route[i - 1], @route[i]) }
    and every crossing: Crossing {
      @exposed.has(crossing) == moves.is_exposed(field, @route, crossing)
    }
}

// The trail ends where the route does, and is exposed nowhere else.
pub spec fn Trail.is_as_safe_as(self, route: [Crossing]) -> Bool {
  @route.last() == route.last() and every crossing: Crossing {
    if @exposed.has(crossing) { route.has(crossing) }
  }
}

// Leads from the nest through each stop in turn, by the shortest way that doesn't double back.
pub fn route_through(field: Field, stops: [Crossing]) -> Route {
  var route: Route = [nest]
  for i, to in stops {
    from = moves.destination(route)
    if from == to { continue }
    leg = shortest_way(
      field,
      from,
      to,
      next => not route.has(next) and not stops[i + 1..].has(next),
    ) else fail NoWay { from, to, has_other_stops: stops.size > 1 }
    route.extend(leg[1..])
  }

  route
}

fn shortest_way(
  field: Field,
  from: Crossing,
  to: Crossing,
  may_enter: fn(Crossing) -> Bool,
) -> List<Crossing>? {
  crossings = grid.crossings()
  ways = Graph.of_lists(crossings.map(crossing => {
    field.exits(crossing).filter(may_enter).map(next => Int(next.index()))
  }))

  way = try ways.shortest_path(from.index(), index => index == to.index())
  way.map(index => crossings[index])
}

// Lists the routes to food that are worth considering, shortest first. One is left out only if
// another reaches the same patch and is exposed nowhere else, so a best reply is always among them.
pub fn sensible_trails(field: Field) -> List<Trail> {
  claim every trail in result {
    trail.is_true_to(field) and moves.is_walkable(field, trail.route)
  }

  claim every route: Route {
    if moves.is_walkable(field, route) {
      any trail in result { trail.is_as_safe_as(route) }
    }
  }

  exits = grid.crossings().map(crossing => field.exits(crossing))
  var trails: List<Trail> = [Trail { route: [nest], exposed: Footprint.of([]) }]
  var arrivals = List.filled(exits.size, List<Footprint>())
  arrivals[nest.index()].push(Footprint.of([]))

  var extended = 0
  while extended < trails.size {
    invariant is_searched(field, trails, extended) and are_arrivals_of(trails, arrivals)

    trail = trails[extended]
    extended += 1
    ways_on = exits[moves.destination(trail.route).index()]
    prove every next: Crossing {
      ways_on.has(next) == field.is_open(moves.destination(trail.route), next)
    }

    for i, next in ways_on {
      invariant is_searched(field, trails, extended - 1) and are_arrivals_of(trails, arrivals)
      invariant extended <= trails.size and trails[extended - 1] == trail
      invariant every tried in ways_on[..i] { leads_on(trails, trail, tried) }

      var exposed = trail.exposed
      if not field.is_sheltered(next) { exposed.add(next) }
      if arrivals[next.index()].any(earlier => earlier.is_within(exposed)) { continue }
      arrivals[next.index()].push(exposed)
      trails.push(Trail { route: trail.route + [next], exposed })
    }
  }

  prove every route: Route {
    if moves.is_walkable(field, route) {
      any trail in trails { trail.is_as_safe_as(route) }
    }
  } by {
    matches_any_walk(field, trails, route)
  }

  trails.retain(trail => field.patches.has(moves.destination(trail.route)))
  trails
}
