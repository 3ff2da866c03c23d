import ./field { Patch }
import ./helpers { all_ambushes, at, four_spokes, line, nearest, places, small_field }

const stakes = Stakes { food_needed: 99, life_cost: 1 }

fn planner_for(
  field: Field,
  night_stakes: Stakes = stakes,
  demands: Demands = Demands {},
) -> Planner {
  var rng = random.new(1)
  Planner.new(field, night_stakes, edit rng, demands)
}

fn plans_for(field: Field, night_stakes: Stakes = stakes, demands: Demands = Demands {}) -> Plans {
  var planner = planner_for(field, night_stakes, demands)
  planner.plan(1000)
}

// Scores a night by the game's own rules, and not by the planner's running totals.
fn score_of(field: Field, routes: [Route], pounces: [Crossing]) -> Int {
  routes.sum(route => {
    trip = moves.walk(field, route, pounces)
    if trip.caught_at is none { trip.food.load } else { -stakes.life_cost }
  })
}

test "equal tunnels are watched and walked equally often" {
  plans = plans_for(four_spokes())
  for spoke in places("e2 e4 c3 g3") {
    expect 480 <= plans.pounces.count(pounces => pounces.has(spoke)) <= 520
    expect 730 <= plans.routes.count(routes => routes.any(route => route.has(spoke))) <= 770
  }

  // Each of three foragers gets home half of the time.
  expect (plans.score - 1.5 * F64(Food.moss.load - stakes.life_cost)).abs() < 0.1
}

test "an owl that knew the lemmings' plan would gain under half a food" (corners: [Crossing; 4]) {
  var field = small_field()
  field.dig(grid.line_through(corners))
  plans = plans_for(field)
  var times_planned = Map<List<Route>, Int>()
  for routes in plans.routes { times_planned.increment(routes) }

  for pounces in all_ambushes(field) {
    total = times_planned.map((routes, times) => times * score_of(field, routes, pounces)).sum()
    expect F64(total) / 1000.0 > plans.score - 0.5
  }
}

test "nobody goes out when every route shares a crossing" {
  var field = small_field()
  field.end_night(places("e2 f4"))
  field.dig(line("c3 c1 e1"))
  plans = plans_for(field)
  expect plans.routes.count(routes => routes.is_empty()) > 990
  expect plans.score == 0.0
}

test "foragers stay home when the food isn't worth the risk" {
  plans = plans_for(four_spokes(), Stakes { food_needed: 99, life_cost: 20 })
  expect plans.routes.count(routes => routes.is_empty()) > 950
}

type Amount = Int where 1 <= it <= 12

test "needing less food keeps no forager at home" (
  food_needed: Amount,
  life_cost: Amount,
  ambushes: List<[Crossing; 2]>,
) {
  var far = planner_for(small_field(), Stakes { food_needed: 99, life_cost })
  var near = planner_for(small_field(), Stakes { food_needed, life_cost })
  for pounces in ambushes {
    far.expect_pounces(pounces, 1)
    near.expect_pounces(pounces, 1)
  }

  expect Set.of(near.best_routes()).has_all(Set.of(far.best_routes()))
}

test "a risk that's just too much for a load is taken when that load would win" {
  route: Route = line(each("e3 e1", "e3 a3", "e3 f5 i5"))
  load = small_field().patches[moves.destination(route)].food.load
  food_needed = each(1..=8)
  life_cost = each(1..=10)

  // An ordinary load breaks even at `load` catches for every `life_cost` trips that get home.
  var planner = planner_for(small_field(), Stakes { food_needed, life_cost })
  planner.expect_pounces([route[route.size - 2]], load + 1)
  planner.expect_pounces([], life_cost)
  expect planner.best_routes().has(route) == (load >= food_needed)
}

test "the owl watches the way to a winning load more" {
  watched = [8, 7].map(food_needed => {
    plans_for(small_field(), Stakes { ..stakes, food_needed }).pounces
      .count(pounces => pounces.any(crossing => line("e3 f5 i5").has(crossing)))
  })

  expect watched[1] > watched[0]
}

test "once the plans have settled, a habit decides the best reply" {
  habit: Route = line(each("e3 e1", "e3 e5", "e3 b3", "e3 h3"))
  spoke = habit[habit.size - 2]
  var planner = planner_for(four_spokes())
  _ = planner.plan(1000)

  planner.expect_trip(Trip { route: habit, food: :moss, caught_at: none }, 100)
  expect planner.best_pounces().has(spoke)

  planner.expect_pounces([spoke], 100)
  expect planner.best_routes().size == 3 and not planner.best_routes().has(habit)
}

test "with no way to food, nobody moves" {
  plans = plans_for(Field.new(Map()))
  expect plans.routes.all(routes => routes.is_empty())
  expect plans.pounces.all(pounces => pounces.is_empty())
}

test "with food to be sure of, the reply is the best of the moves that bring it home" (
  corners: [Crossing; 2],
  ambushes: List<[Crossing; 2]>,
) {
  var field = Field.new(Map.of_pairs([
    (at("e1"), Patch { food: :moss }),
    (at("a3"), Patch { food: :sedge }),
    (at("c5"), Patch { food: :sedge }),
    (at("i1"), Patch { food: :berries }),
    (at("i5"), Patch { food: :berries }),
  ]))
  for way in ["e3 e1", "a3 i3", "i1 i5", "d3 d5 c5"] { field.dig(line(way)) }
  field.dig(grid.line_through(corners))

  food = each(4, 5)
  var expected =
    ambushes.map(pounces => pounces.filter(crossing => not field.is_sheltered(crossing)))
  var planner = planner_for(field, demands: Demands { sure_food: food })
  for pounces in expected { planner.expect_pounces(pounces, 1) }
  expected.push([])  // Such a planner begins by expecting one pass.

  routes = routing.sensible_trails(field).map(trail => trail.route)
  var scores = List<Int>()
  for i, a in routes {
    for j, b in routes[..i] {
      for c in routes[..j] {
        if not is_sure_of(food, field, [a, b, c]) { continue }
        scores.push(expected.sum(pounces => score_of(field, [a, b, c], pounces)))
      }
    }
  }

  reply = planner.best_routes()
  expect is_sure_of(food, field, reply)
  expect scores.max() == expected.sum(pounces => score_of(field, reply, pounces))
}

fn is_sure_of(food: Int, field: Field, routes: [Route]) -> Bool {
  open = moves.exposed_crossings(field, routes)
  moves.routes_fault(field, routes) is none and open.all(first => open.all(second => {
    routes.sum(route => moves.walk(field, route, [first, second]).delivery()) >= food
  }))
}

test "with a haul to make up, the reply is the best of the moves that carry it" (
  ambushes: List<[Crossing; 2]>,
) {
  var field = Field.new(Map.of_pairs([
    (at("e1"), Patch { food: :moss }),
    (at("e5"), Patch { food: :moss }),
    (at("a3"), Patch { food: :sedge }),
    (at("i1"), Patch { food: :berries }),
    (at("i5"), Patch { food: :berries }),
  ]))
  for way in ["e1 e5", "a3 i3", "i1 i5"] { field.dig(line(way)) }

  var teams: List<List<Route>> = [[]]
  for route in helpers.ways_to_food(field) {
    teams += teams.filter(team => team.size < 3).map(team => team + [route])
  }

  exposed = moves.exposed_crossings(field, helpers.ways_to_food(field))
  expected = ambushes.map(aims => nearest(aims, exposed))

  for least_haul in 0..=19 {
    var planner = planner_for(field, demands: Demands { least_haul })
    for pounces in expected { planner.expect_pounces(pounces, 1) }

    reply = planner.best_routes()
    scores = teams
      .filter(team => score_of(field, team, []) >= least_haul)
      .map(team => expected.sum(pounces => score_of(field, team, pounces)))
    expect score_of(field, reply, []) >= least_haul
    expect scores.max() == expected.sum(pounces => score_of(field, reply, pounces))
  }
}

test "a forager who has to go out varies its way, even if one pounce would cover them all" {
  var field = Field.new(Map.of_pairs([(at("a1"), Patch { food: :berries })]))
  for way in ["e3 a3 a1", "c3 c1 a1"] { field.dig(line(way)) }

  plans = plans_for(field, demands: Demands { least_haul: 1 })
  expect plans.routes.all(routes => routes.size == 1)
  expect 400 <= plans.routes.count(routes => routes[0].has(at("a3"))) <= 600
}
