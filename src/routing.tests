import ./helpers { all_walks, at, fully_dug, line, nearest, places, small_field }

test "a route takes the short way, unless a stop sends it round" {
  var field = small_field()
  field.dig(line("c3 c1 e1"))
  expect route_through(field, places("e1")) == line("e3 e1")
  expect route_through(field, places("e3 e2 e1")) == line("e3 e1")
  expect route_through(field, places(each("d3 e1", "d1 e1"))) == line("e3 c1 e1")

  field.end_night(places("e2 b3"))
  expect route_through(field, places("e1")) == line("e3 c1 e1")
  expect route_through(field, places("c3 a3")) fails NoWay { .. }
}

test "a detour that only adds risk isn't sensible" {
  var field = small_field()
  field.dig(line("g5 g4 h4 h5"))
  expect sensible_trails(field).map(trail => trail.route)
    == [line("e3 e1"), line("e3 a3"), line("e3 f5 i5")]
}

test "every way to food has a sensible trail that's as safe" (
  corners: [Crossing; 6],
  pounce: Crossing,
) {
  var field = small_field()
  field.dig(grid.line_through(corners))
  if not field.is_sheltered(pounce) { field.end_night([pounce]) }

  trails = sensible_trails(field)
  for trail in trails { expect moves.routes_fault(field, [trail.route]) is none }
  for walk in all_walks(field) {
    if not field.patches.has(moves.destination(walk)) { continue }
    expect trails.any(trail => {
      moves.destination(trail.route) == moves.destination(walk)
        and trail.route.all(crossing => field.is_sheltered(crossing) or walk.has(crossing))
    })
  }
}

test "a route that's typed in full is taken just as it's typed" (corners: [Crossing; 4]) {
  var field = small_field()
  field.dig(grid.line_through(corners))
  for walk in all_walks(field) { expect route_through(field, walk) == walk }
}

test "a route to one stop is as short as any, and is refused only if there's none" (
  corners: [Crossing; 4],
  pounce: Crossing,
) {
  var field = small_field()
  field.dig(grid.line_through(corners))
  if not field.is_sheltered(pounce) { field.end_night([pounce]) }

  walks = all_walks(field)
  for stop in grid.crossings() {
    ways = walks.filter(walk => walk.last() == stop)
    if ways.is_empty() {
      expect route_through(field, [stop]) fails NoWay { .. }
    } else {
      route = route_through(field, [stop])
      expect ways.has(route) and ways.all(way => way.size >= route.size)
    }
  }
}

fn visits_in_order(walk: Route, stops: [Crossing]) -> Bool {
  walk.last() == stops.last()
    and stops.all(stop => walk.has(stop))
    and stops.filter_map(stop => walk.find(stop)).is_sorted()
}

// The route is one of the walks that visit the stops. No rule says which of two equally short ways
// is taken, so each leg is compared with those of the walks that began the same way.
fn expect_best_route(field: Field, walks: [Route], stops: [Crossing]) {
  var ways = walks.filter(walk => visits_in_order(walk, stops))
  if ways.is_empty() {
    expect route_through(field, stops) fails NoWay { .. }
    return
  }

  route = route_through(field, stops)
  expect ways.has(route)
  for stop in stops {
    steps = route.find(stop) else panic("it visits every stop")
    expect ways.all(way => not way.first_items(steps).has(stop))
    ways.retain(way => way.first_items(steps + 1) == route[..steps + 1])
  }
}

test "a route takes the shortest way to each stop in turn, and never visits a crossing twice" {
  var field = small_field()
  field.dig(line("c3 c1 g1 g5"))
  walks = all_walks(field)
  for first in field.reachable() {
    for last in field.reachable() { expect_best_route(field, walks, [first, last]) }
  }
}

test "stops are refused only if no walk visits them in order" (
  corners: [Crossing; 6],
  pounce: Crossing,
  aims: [Crossing; 5],
) {
  var field = small_field()
  field.dig(grid.line_through(corners))
  if not field.is_sheltered(pounce) { field.end_night([pounce]) }

  stops = nearest(aims, field.reachable().keys())
  walks = all_walks(field)
  for end in 1..=stops.size {
    for start in 0..end { expect_best_route(field, walks, stops[start..end]) }
  }
}

test "the way to a stop leaves a way to the next, even if it has to be longer" {
  var field = small_field()
  field.dig(line("c3 c1 e1"))
  stops = places(each("c1 a3", "c2 a3", "e1 c1 a3"))
  expect route_through(field, stops) == line("e3 e1 c1 c3 a3")
}

test "on a field with every tunnel dug, a tour is found, and one that has to cross itself isn't" {
  field = fully_dug(small_field())
  tour = places("a1 i1 i5 a5")
  expect visits_in_order(route_through(field, tour), tour)
  expect route_through(field, places("a1 i5 i1 a5")) fails NoWay { .. }
}

test "a refusal names the two stops that can't be joined" {
  (stops, from, to) = each(("e1 a3", "e1", "a3"), ("c3 a1", "c3", "a1"), ("e2 e1 e2", "e1", "e2"))
  expect route_through(small_field(), places(stops)) fails NoWay {
    from: at(from),
    to: at(to),
    has_other_stops: true,
  }
}

test "a stop that's named twice running counts once" {
  stops = places(each("e3 e3 e1", "e2 e2 e1", "e1 e1"))
  expect route_through(small_field(), stops) == line("e3 e1")
}
