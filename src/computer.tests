import ./field { Food, Patch }
import ./helpers {
  all_ambushes, at, four_spokes, fully_dug, late_game, line, nearest, no_certain_win,
  open_to_the_owl, places, random_positions, small_field,
}
import ./routing
import ./tundra

fn self_play(seed: Int) -> Game {
  var rng = random.new(seed)
  var state = Game.new(tundra.new_field(edit rng))
  while state.ending() is none {
    if choose_stretch(state, edit rng) is some(stretch) { state.dig(stretch) }
    state.play_night(choose_routes(state, edit rng).move, choose_pounces(state, edit rng).move)
  }

  state
}

test "against itself, it makes only legal moves, and each side wins its share" {
  set_time_limit(120s)
  endings = List.filled_by(60, seed => self_play(seed).ending())
  expect 15 <= endings.count(ending => ending == :store_filled) <= 45
}

test "its moves are legal, whatever a player has dug and struck" (
  corners: [Crossing; 4],
  struck: [Crossing; 4],
  seed: Int,
) {
  var ground = small_field(), rng = random.new(seed)
  ground.dig(grid.line_through(corners))
  var state = Game.new(ground)

  // The moss is picked bare, so e1 gives no shelter. Each pounce lands as near its aim as it can.
  for _ in 0..3 { state.play_night([line("e3 e1")], []) }
  for aims in struck.chunks(2) {
    state.play_night([], Set.of(nearest(aims, open_to_the_owl(state.field))).keys())
  }

  if choose_stretch(state, edit rng) is some(stretch) { expect state.dig(stretch) succeeds }
  for routes in Set.of(choose_routes(state, edit rng).plan) {
    expect moves.routes_fault(state.field, routes) is none
  }

  for pounces in Set.of(choose_pounces(state, edit rng).plan) {
    expect moves.pounces_fault(state.field, pounces) is none
  }
}

test "the lemmings dig their way back to food" {
  var state = Game.new(small_field()), rng = random.new(1)
  state.play_night([], places("c3 g5"))
  state.dig(choose_stretch(state, edit rng) else panic("there's food to dig for"))
  expect state.field.reachable().has_any(Set.of(places("a3 i5")))
}

test "with no food left, there's nothing to dig for and nobody goes out" {
  var rng = random.new(1)
  state = Game.new(Field.new(Map()))
  expect choose_stretch(state, edit rng) is none
  expect choose_routes(state, edit rng).move.is_empty()
  expect choose_pounces(state, edit rng).move.is_empty()
}

test "the same position gets different ambushes" {
  var rng = random.new(1)
  state = Game.new(tundra.new_field(edit rng))
  expect Set.of(List.filled_by(20, _ => choose_pounces(state, edit rng).move)).size >= 3
}

test "a move is drawn as often as it's in the plan" {
  var rng = random.new(1)
  drawn = List.filled_by(10_000, _ => draw<Int>([1, 2, 2, 3, 3, 3, 4, 4, 4, 4], edit rng).move)
  for move in 1..=4 {
    expect (drawn.count(other => other == move) - 1000 * move).abs() < 200
  }
}

test "a route that's been used is watched more" {
  var used = Game.new(small_field()), unused = Game.new(small_field()), rng = random.new(1)
  used.play_night([line("e3 e1")], [])
  unused.play_night([line("e3 a3")], [])
  expect choose_pounces(used, edit rng).plan.count(pounces => pounces.has(at("e2")))
    > choose_pounces(unused, edit rng).plan.count(pounces => pounces.has(at("e2")))
}

test "of four equal tunnels, the one that's been struck is walked least" {
  spokes = places("e2 e4 c3 g3")
  haunt = each(spokes)
  var state = Game.new(four_spokes()), rng = random.new(1)
  state.play_night([], [haunt])
  state.dig(line("e3 {haunt}"))

  plan = choose_routes(state, edit rng).plan
  expect haunt == spokes.min_by(spoke => plan.count(routes => routes.any(way => way.has(spoke))))
}

test "it can plan for a field with every tunnel dug" {
  var rng = random.new(1)
  var state = Game.new(fully_dug(tundra.new_field(edit rng)))
  expect choose_stretch(state, edit rng) is none
  state.play_night(choose_routes(state, edit rng).move, choose_pounces(state, edit rng).move)
}

test "a certain win leaves out a load that would fall short, whatever the store and the habits" {
  var state = late_game(
    1,
    [("b3", :moss), ("d1", :sedge), ("f1", :sedge), ("h3", :berries)],
    ["b3 h3", "d3 d1", "f3 f1"],
  )

  // The owl haunts one way to the sedge while the store runs down, and then lets it reopen.
  for _ in 0..each(0..=2) {
    for pounces in ["d2", "", ""] { state.play_night([], places(pounces)) }
  }

  expect state.deliveries() == 65 and state.ending() is none
  var rng = random.new(1)
  for routes in choose_routes(state, edit rng).plan {
    expect Set.of(routes.map(moves.destination)) == Set.of(places("d1 f1 h3"))
  }
}

test "a certain win may go the long way round" {
  // The short ways to c1 and g1 both run through e2.
  state = late_game(
    2,
    [("e1", :moss), ("c1", :moss), ("g1", :moss)],
    ["e3 e1", "c1 g1", "e3 a3 a1 c1", "e3 i3 i1 g1"],
  )
  var rng = random.new(1)
  routes = choose_routes(state, edit rng).move
  for pounces in all_ambushes(state.field) {
    var played = copy state
    played.play_night(routes, pounces)
    expect played.ending() == :store_filled
  }
}

test "with two of three patches behind one crossing, no win is certain, and the move is legal" {
  state = no_certain_win()
  expect state.deliveries() == 69

  var rng = random.new(1)
  plan = choose_routes(state, edit rng).plan
  expect plan.size >= planning_rounds
  expect plan.all(routes => moves.routes_fault(state.field, routes) is none)
}

test "with no certain win, lemmings who are one food short still go out, by varied routes" {
  var rng = random.new(1)
  plan = choose_routes(no_certain_win(), edit rng).plan
  expect plan.count(routes => routes.is_empty()) == 0
  expect Set.of(plan).size > 1
}

// Has the referee play the routes against each move of the owl's.
fn survives_every_ambush(state: Game, routes: [Route]) -> Bool {
  all_ambushes(state.field).all(pounces => {
    var played = copy state
    played.play_night(routes, pounces)
    played.ending()?.winner != :owl
  })
}

test "in games that were lost on a lean night, no pounces beat any move in that night's plan" {
  (seed, earlier_pounces) = each(
    (80, "f2 g3, g3 g5"),
    (11, "g3 f2, g3 e4, f2 e2, g3 f4"),
    (151, "g3 f2, g3 c3, f2 g3, f2 c3"),
  )
  var rng = random.new(seed)
  var state = Game.new(tundra.new_field(edit rng))
  for pounces in earlier_pounces.split(',') {
    if choose_stretch(state, edit rng) is some(stretch) { state.dig(stretch) }
    state.play_night(choose_routes(state, edit rng).move, places(pounces))
  }

  if choose_stretch(state, edit rng) is some(stretch) { state.dig(stretch) }
  for routes in Set.of(choose_routes(state, edit rng).plan) {
    expect survives_every_ambush(state, routes)
  }
}

// A game on this field after some nights, each given as its routes' corners and its pounces.
fn game_after(take ground: Field, nights: [(Str, Str)], meal: game.Meal = game.full_meal) -> Game {
  var state = Game.new(ground, meal)
  for (ways, pounces) in nights {
    routes: List<Route> =
      ways.split(',').filter(way => not way.is_blank()).map(way => line("e3 {way}"))
    state.play_night(routes, places(pounces))
  }

  state
}

// The third night on `four_spokes`, with one load of moss in the store.
fn lean_spokes(pounces: Str) -> Game { game_after(four_spokes(), [("e1", ""), ("", pounces)]) }

test "on a lean night, equal safe moves are played about equally often" {
  var rng = random.new(1)
  plan = choose_routes(lean_spokes(""), edit rng).plan[..planning_rounds]
  for spoke in places("e2 e4 c3 g3") {
    expect 730 <= plan.count(routes => routes.any(route => route.has(spoke))) <= 770
  }
}

test "among safe moves too, the tunnel that's been struck is walked least" {
  spokes = places("e2 e4 c3 g3")
  haunt = each(spokes)
  var state = lean_spokes("{haunt}"), rng = random.new(1)
  state.dig(line("e3 {haunt}"))

  plan = choose_routes(state, edit rng).plan
  expect haunt == spokes.min_by(spoke => plan.count(routes => routes.any(way => way.has(spoke))))
}

test "they risk every forager for richer food only once the store covers the meal" {
  // The three berry patches lie behind g3 and f4, so going to them all risks every forager.
  var ground = Field.new(Map.of_pairs([
    (at("e1"), Patch { food: :moss }),
    (at("a3"), Patch { food: :sedge, loads_left: 1 }),
    (at("i1"), Patch { food: :berries }),
    (at("i3"), Patch { food: :berries }),
    (at("i5"), Patch { food: :berries }),
  ]))
  for corners in ["e3 e1", "a3 i3", "i1 i5", "f3 f5 i5"] { ground.dig(line(corners)) }

  state = game_after(ground, [(each("e1", "a3", "i3"), ""), ("", "")])
  var rng = random.new(1)
  plan = Set.of(choose_routes(state, edit rng).plan)
  expect plan.all(routes => survives_every_ambush(state, routes))
  expect plan.any(routes => Set.of(routes.map(moves.destination)) == Set.of(places("i1 i3 i5")))
    == (state.store == 7)
}

test "with every tunnel dug, a lean night's plan is safe and varied" {
  set_time_limit(120s)
  var rng = random.new(1)
  ground = fully_dug(tundra.new_field(edit rng))
  state = game_after(ground, [(each("", "e5"), ""), ("", "")])
  choice = choose_routes(state, edit rng)
  expect survives_every_ambush(state, choice.move) and Set.of(choice.plan).size > 10
}

test "on a safe route that the owl would always strike, the forager still goes for the best load" (
  seed: Int,
) {
  var ground = Field.new(Map.of_pairs([
    (at("e1"), Patch { food: :moss }),
    (at("e5"), Patch { food: :moss }),
    (at("b3"), Patch { food: :sedge }),
    (at("a3"), Patch { food: :berries }),
  ]))
  for corners in ["e1 e5", "e3 a3"] { ground.dig(line(corners)) }

  var rng = random.new(seed)
  plan = choose_routes(game_after(ground, [("e1", ""), ("", "")]), edit rng).plan
  expect plan.all(routes => routes.has(line("e3 a3")))
}

test "a night is lean just when the store holds less than this game's meal" (meal: game.Meal) {
  state = game_after(four_spokes(), [("e1", ""), ("", "")], meal)
  expect state.store == 4 and (priorities.assurance(state) is some(:safety(_))) == (meal > 4)
}

test "a certain meal is safe on the eleventh night, but not at the thaw" {
  var state = game_after(four_spokes(), [("e1, e5, b3", ""), ("e1, e5, h3", "")], meal: 3)
  while state.tonight() < 11 { state.play_night([], []) }

  var rng = random.new(1)
  expect state.store == 0 and priorities.assurance(state) is some(:safety(_))
  expect survives_every_ambush(state, choose_routes(state, edit rng).move)

  state.play_night([line("e3 b3")], [])
  expect state.store == 1 and endgame.sure_routes(state.field, 2) is not none
  expect priorities.assurance(state) is none
}

test "a store that's swollen by smaller meals doesn't change the lemmings' plan" {
  plans = [each(1..=6), 7].map(meal => {
    var state =
      late_game(1, [("b3", :moss), ("e1", :moss), ("h3", :moss)], ["b3 h3", "e3 e1"], meal)
    while state.tonight() < 11 { state.play_night([], []) }

    var rng = random.new(1)
    choose_routes(state, edit rng).plan
  })

  expect plans[0] == plans[1] and plans[0].any(routes => not routes.is_empty())
}

test "on the last night, no forager is held back, however full the store" (meal: game.Meal) {
  var state = no_certain_win(meal), rng = random.new(1)
  while state.tonight() < 12 { state.play_night([], []) }
  expect choose_routes(state, edit rng).plan.all(routes => routes.size == 3)
}

// Has the referee play the pounces against the richest routes that keep clear of them.
fn beats_every_route(state: Game, pounces: [Crossing]) -> Bool {
  var blocked = copy state.field, played = copy state
  blocked.end_night(state.field.collapses.map(collapse => collapse.crossing) + pounces)
  played.play_night(helpers.ways_to_food(blocked).first_items(moves.max_foragers), pounces)
  played.ending()?.winner == :owl
}

test "if any pounces would win whatever routes were sent, every move in the owl's plan does" {
  set_time_limit(120s)
  winnable = random_positions(40).filter(state => {
    all_ambushes(state.field).any(pounces => beats_every_route(state, pounces))
  })

  var rng = random.new(1)
  expect winnable.size >= 40
  for state in winnable {
    for pounces in Set.of(choose_pounces(state, edit rng).plan) {
      expect beats_every_route(state, pounces)
    }
  }
}

// With every forager home, three loads of berries a night would still take the lemmings to 70.
fn keeps_hope(state: Game, routes: [Route]) -> Bool {
  var played = copy state
  played.play_night(routes, [])
  played.deliveries() + 21 * (12 - played.nights.size) >= 70
}

// It takes three foragers who share no crossing to be sure of any food.
fn safe_moves(state: Game) -> List<List<Route>> {
  var teams: List<List<routing.Trail>> = [[]]
  for trail in routing.sensible_trails(state.field) {
    teams += teams
      .filter(team => team.size < 3 and team.all(other => routing.are_separate(trail, other)))
      .map(team => team + [trail])
  }

  teams
    .map(team => team.map(trail => trail.route))
    .filter(routes => routes.size == 3 and survives_every_ambush(state, routes))
}

// Expects the plan to be safe if it has to be, and then to keep hope if it can.
fn expect_hopeful_plan(state: Game) {
  var rng = random.new(1)
  plan = Set.of(choose_routes(state, edit rng).plan)
  safe = if state.store < state.meals_due() { safe_moves(state) } else { [] }
  richest = helpers.ways_to_food(state.field)
  can_hope = if safe.is_empty() {
    keeps_hope(state, richest.first_items(moves.max_foragers))
  } else {
    safe.any(routes => keeps_hope(state, routes))
  }

  for routes in plan {
    expect keeps_hope(state, routes) == can_hope
    expect safe.is_empty() or survives_every_ambush(state, routes)
  }
}

test "when staying home would be giving up, no move in the plan gives up unless it has to" {
  set_time_limit(120s)
  behind = random_positions(60).filter(state => not keeps_hope(state, []))
  expect behind.size >= 60
  for state in behind { expect_hopeful_plan(state) }
}

// A lean eleventh night, with four ways out to six patches. The lemmings have delivered 28 food and
// `last_load`, so they give up with less than 17, 16 or 14.
fn lean_and_behind(foods: [Food; 6], last_load: Food, extra_tunnel: [Crossing]) -> Game {
  var patches = Map.of_pairs([
    (at("e5"), Patch { food: :berries }),
    (at("c5"), Patch { food: :berries, loads_left: 1 }),
    (at("g5"), Patch { food: last_load, loads_left: 1 }),
  ])
  for i, site in places("a3 a1 d1 f1 i3 i1") { patches[site] = Patch { food: foods[i] } }
  var ground = Field.new(patches)
  for corners in ["a1 a3 i3 i1", "d3 d1", "f3 f1", "e3 e5", "c5 g5"] { ground.dig(line(corners)) }
  ground.dig(grid.line_through(extra_tunnel))

  var state = game_after(ground, [("e5, e5 c5, e5 g5", ""), ("e5", ""), ("e5", "")], meal: 4)
  while state.tonight() < 11 { state.play_night([], []) }
  state
}

test "on a lean night safety comes first, and then not giving up" (
  foods: [Food; 6],
  last_load: Food,
  extra_tunnel: [Crossing; 2],
) {
  expect_hopeful_plan(lean_and_behind(foods, last_load, extra_tunnel))
}

test "on a lean night, the lemmings go for 17 food only if they can do it safely" {
  // One pounce could catch the foragers to both a3 and a1.
  (foods, can_hope) = each(
    ([Food.berries, :moss, :sedge, :moss, :sedge, :moss], true),
    ([Food.berries, :berries, :moss, :moss, :moss, :moss], false),
  )
  state = lean_and_behind(foods, :moss, [])
  var rng = random.new(1)
  for routes in Set.of(choose_routes(state, edit rng).plan) {
    expect survives_every_ambush(state, routes) and keeps_hope(state, routes) == can_hope
  }
}
