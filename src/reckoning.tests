import ./helpers {
  all_ambushes, all_walks, four_spokes, line, nearest, open_to_the_owl, places, small_field,
}

expect [0, 4, 5, 14, 15, 164, 165, 995].map(total => average_in_tenths(total, 100))
  == [0, 0, 1, 1, 2, 16, 17, 100]

// Has the referee walk each night's routes past its pounces.
fn refereed(field: Field, nights: [(List<Route>, List<Crossing>)]) -> Outcome {
  trips =
    nights.flat_map(((routes, pounces)) => routes.map(route => moves.walk(field, route, pounces)))
  Outcome {
    food: trips.sum(trip => trip.delivery()),
    catches: trips.count(trip => trip.caught_at is not none),
  }
}

fn legal_teams(field: Field) -> List<List<Route>> {
  var teams: List<List<Route>> = [[]]
  for route in all_walks(field).filter(walk => field.patches.has(moves.destination(walk))) {
    larger = teams.map(team => team + [route])
    teams += larger.filter(team => moves.routes_fault(field, team) is none)
  }

  teams
}

type Aims = List<[Crossing; 2]> where 1 <= it.size <= 12

test "no legal routes could expect more than the best" (
  has_spokes: Bool,
  corners: [Crossing; 3],
  aims: Aims,
) {
  var field = if has_spokes { four_spokes() } else { small_field() }
  field.dig(grid.line_through(corners))
  plan = aims.map(pair => Set.of(nearest(pair, open_to_the_owl(field))).keys())

  named = of_routes(field, [], plan)
  best = refereed(field, plan.map(pounces => (named.best_move, pounces)))
  expect moves.routes_fault(field, named.best_move) is none
  expect named.best == averaged(best, plan.size)
  expect of_routes(field, named.best_move, plan).own == named.best
  for routes in legal_teams(field) {
    other = refereed(field, plan.map(pounces => (routes, pounces)))
    expect (other.food, -other.catches) <= (best.food, -best.catches)
  }
}

test "of two patches that could expect the same food, the best routes take the safer" {
  // In five nights, sedge that's caught once brings as much as moss that never is.
  var ground = Field.new(Map.of(places("b3 e1 e5 h3"), site => {
    (site, field.Patch { food: if "{site}" == "e1" { :sedge } else { :moss } })
  }))

  for corners in ["e1 e5", "b3 h3"] { ground.dig(line(corners)) }
  reckoning = of_routes(ground, [line("e3 e1")], [places("e2"), [], [], [], []])
  expect reckoning.own == Outlook { food_tenths: 40, catch_tenths: 2 }
  expect reckoning.best == Outlook { food_tenths: 120, catch_tenths: 0 }
}

type Picks = List<u16> where 1 <= it.size <= 12

test "no legal pounces could expect more than the best" (corners: [Crossing; 3], picks: Picks) {
  var field = small_field()
  field.dig(grid.line_through(corners))
  teams = legal_teams(field)
  plan = picks.map(pick => teams[pick % teams.size])

  named = of_pounces(field, [], plan)
  best = refereed(field, plan.map(routes => (routes, named.best_move)))
  expect moves.pounces_fault(field, named.best_move) is none
  expect named.best == averaged(best, plan.size)
  expect of_pounces(field, named.best_move, plan).own == named.best
  for pounces in all_ambushes(field) {
    other = refereed(field, plan.map(routes => (routes, pounces)))
    expect (other.catches, -other.food) <= (best.catches, -best.food)
  }
}
