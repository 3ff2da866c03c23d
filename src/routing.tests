import ./helpers { at, line, places, small_field }

test "a route takes the short way, unless a stop sends it round" {
  var field = small_field()
  field.dig(line("c3 c1 e1"))
  expect route_through(field, places("e1")) == line("e3 e1")
  expect route_through(field, places("e3 e2 e1")) == line("e3 e1")
  expect route_through(field, places(each("d3 e1", "d1 e1"))) == line("e3 c1 e1")

  field.end_night(places("e2 b3"))
  expect route_through(field, places("e1")) == line("e3 c1 e1")
  expect route_through(field, places("c3 a3")) fails NoWay { .. }
}

test "a detour that only adds risk isn't sensible" {
  var field = small_field()
  field.dig(line("g5 g4 h4 h5"))
  expect sensible_trails(field).map(trail => trail.route)
    == [line("e3 e1"), line("e3 a3"), line("e3 f5 i5")]
}

// Every walk that continues `start` without visiting a crossing twice.
fn all_walks(field: Field, start: Route) -> List<Route> {
  var walks: List<Route> = [start]
  for next in field.exits(moves.destination(start)) {
    if not start.has(next) { walks += all_walks(field, start + [next]) }
  }

  walks
}

test "every way to food has a sensible trail that's as safe" (
  corners: [Crossing; 6],
  pounce: Crossing,
) {
  var field = small_field()
  field.dig(grid.line_through(corners))
  if not field.is_sheltered(pounce) { field.end_night([pounce]) }

  trails = sensible_trails(field)
  for trail in trails { expect moves.routes_fault(field, [trail.route]) is none }
  for walk in all_walks(field, [nest]) {
    if not field.patches.has(moves.destination(walk)) { continue }
    expect trails.any(trail => {
      moves.destination(trail.route) == moves.destination(walk)
        and trail.route.all(crossing => field.is_sheltered(crossing) or walk.has(crossing))
    })
  }
}

test "a route that's typed in full is taken just as it's typed" (corners: [Crossing; 4]) {
  var field = small_field()
  field.dig(grid.line_through(corners))
  for walk in all_walks(field, [nest]) { expect route_through(field, walk) == walk }
}

test "a route to one stop is as short as any, and is refused only if there's none" (
  corners: [Crossing; 4],
  pounce: Crossing,
) {
  var field = small_field()
  field.dig(grid.line_through(corners))
  if not field.is_sheltered(pounce) { field.end_night([pounce]) }

  walks = all_walks(field, [nest])
  for stop in grid.crossings() {
    ways = walks.filter(walk => walk.last() == stop)
    if ways.is_empty() {
      expect route_through(field, [stop]) fails NoWay { .. }
    } else {
      route = route_through(field, [stop])
      expect ways.has(route) and ways.all(way => way.size >= route.size)
    }
  }
}

test "a route takes the shortest way to each stop in turn, and never visits a crossing twice" {
  var field = small_field()
  field.dig(line("c3 c1 g1 g5"))
  walks = all_walks(field, [nest])
  dug = field.reachable().keys().filter(crossing => crossing != nest)
  for first in dug {
    for last in dug.filter(crossing => crossing != first) {
      // No rule says which of two equally short ways is taken, so this starts from the one that is.
      leg = shortest_way(field, nest, first, next => next != last)
      legs = walks.filter(walk => walk.last() == first and not walk.has(last))
      expect leg?.size == legs.map(way => way.size).min()

      ways = walks.filter(
        walk => leg is some(start) and walk.first_items(start.size) == start and walk.last() == last
      )
      if ways.is_empty() {
        expect route_through(field, [first, last]) fails NoWay { .. }
      } else {
        route = route_through(field, [first, last])
        expect ways.has(route) and ways.all(way => way.size >= route.size)
      }
    }
  }
}

test "the way to a stop leaves a way to the next, even if it has to be longer" {
  var field = small_field()
  field.dig(line("c3 c1 e1"))
  stops = places(each("c1 a3", "c2 a3", "e1 c1 a3"))
  expect route_through(field, stops) == line("e3 e1 c1 c3 a3")
}

test "a stop that's named twice running counts once" {
  stops = places(each("e3 e3 e1", "e2 e2 e1", "e1 e1"))
  expect route_through(small_field(), stops) == line("e3 e1")
}
