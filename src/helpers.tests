// Lets tests name crossings as a player does, gives them positions to play from, and lists moves in
// slow, plain ways that don't rely on the program's own searches.
import random { Rng }
import ./field { Field, Food, Patch }
import ./game { Game, Meal }
import ./grid { Crossing }
import ./moves { Route }
import ./routing
import ./tundra

pub fn at(name: Str) -> Crossing { Crossing.named(name) else panic("not a crossing") }

pub fn places(names: Str) -> List<Crossing> { names.words().map(name => at(name)) }

pub fn line(corners: Str) -> List<Crossing> { grid.line_through(places(corners)) }

// Moves each aim to the nearest of the choices, so that generated crossings are all of some use.
pub fn nearest(aims: [Crossing], choices: [Crossing]) -> List<Crossing> {
  aims.filter_map(aim => choices.min_by(choice => choice.distance(aim)))
}

//    a   b   c   d   e   f   g   h   i
// 1                  M
// 2                  |
// 3  S---+---+---+---N---+
// 4                      |
// 5                      +---+---+---B
pub fn small_field() -> Field {
  var field = Field.new(Map.of_pairs([
    (at("e1"), Patch { food: :moss }),
    (at("a3"), Patch { food: :sedge }),
    (at("i5"), Patch { food: :berries }),
  ]))
  for corners in ["e3 e1", "e3 a3", "e3 f5 i5"] { field.dig(line(corners)) }
  field
}

// Four separate tunnels lead to moss, so the owl can watch only half of them.
pub fn four_spokes() -> Field {
  sites = places("e1 e5 b3 h3")
  var field = Field.new(Map.of(sites, site => (site, Patch { food: :moss })))
  for site in sites { field.dig(grid.line_through([grid.nest, site])) }
  field
}

pub fn fully_dug(take ground: Field) -> Field {
  for from in grid.crossings() {
    for to in from.neighbors() { ground.dig([from, to]) }
  }

  ground
}

// A game whose lemmings have picked row 5 bare, for 61 food and `moss_loads` of moss. That leaves
// the given patches, and tunnels along the given lines.
pub fn late_game(
  moss_loads: field.Loads,
  patches: [(Str, Food)],
  lines: [Str],
  meal: Meal = game.full_meal,
) -> Game {
  larder = Map.of_pairs([
    (at("a5"), Patch { food: :berries }),
    (at("c5"), Patch { food: :berries }),
    (at("e5"), Patch { food: :berries, loads_left: 2 }),
    (at("g5"), Patch { food: :sedge, loads_left: 1 }),
    (at("i5"), Patch { food: :moss, loads_left: moss_loads }),
  ])
  var sites = larder
  for (name, food) in patches { sites[at(name)] = Patch { food } }
  var ground = Field.new(sites)
  for corners in lines + ["e3 e5", "a5 i5"] { ground.dig(line(corners)) }

  var state = Game.new(ground, meal)
  while state.field.patches.size > patches.size {
    left = larder.keys().filter(site => state.field.patches.has(site))
    routes: List<Route> = left.first_items(moves.max_foragers).map(site => line("e3 e5 {site}"))
    state.play_night(routes, []) catch _ { panic("row 5 is open") }
  }

  state
}

// The lemmings are one food short, but every way to two of their three patches runs through e2.
pub fn no_certain_win(meal: Meal = game.full_meal) -> Game {
  late_game(
    2,
    [("c1", :moss), ("g1", :moss), ("b3", :moss)],
    ["e3 e1", "c1 g1", "e3 b3", "a5 a3 b3"],
    meal,
  )
}

// The positions after each night's dig, in this many games of random moves, with every meal.
pub fn random_positions(games: Int) -> List<Game> {
  List.filled_by(games, seed => random_game(seed, 1 + seed % game.full_meal)).flat_map(all => all)
}

// Each night is tried several times, so that the game lasts.
fn random_game(seed: Int, meal: Meal) -> List<Game> {
  var rng = random.new(seed), positions = List<Game>()
  var state = Game.new(tundra.new_field(edit rng), meal)
  most_foragers = 1 + rng.below(moves.max_foragers)
  loop {
    start = rng.choice(state.field.reachable().keys()) else grid.nest
    site = rng.choice(state.field.patches.keys()) else grid.nest
    stretch = grid.line_through([start, site])
    state.dig(stretch.first_items(field.max_stretch_steps + 1)) catch _ {}  // It may be open.
    positions.push(state)

    mornings = List.filled_by(10, _ => after_a_random_night(state, most_foragers, edit rng))
    state = mornings.first_where(morning => morning.ending() is none) else return positions
  }
}

fn after_a_random_night(take state: Game, most_foragers: Int, edit rng: Rng) -> Game {
  var routes = ways_to_food(state.field)
  rng.shuffle(edit routes)
  routes.truncate(rng.below(most_foragers + 1))
  var pounces = Set.of(moves.exposed_crossings(state.field, routes)).keys()
  rng.shuffle(edit pounces)
  pounces.truncate(rng.below(moves.max_pounces + 1))
  state.play_night(routes, pounces) catch _ { panic("the moves are legal") }
  state
}

// The shortest route to each patch that's in reach, richest first.
pub fn ways_to_food(ground: Field) -> List<Route> {
  ground.patches.keys()
    .sorted_by(site => -ground.patches[site].food.load)
    .filter_map(site => routing.route_through(ground, [site]) catch _ { return none })
}

// Every walk that continues `start` without visiting a crossing twice.
pub fn all_walks(ground: Field, start: Route = [grid.nest]) -> List<Route> {
  var walks: List<Route> = [start]
  for next in ground.exits(moves.destination(start)) {
    if not start.has(next) { walks += all_walks(ground, start + [next]) }
  }

  walks
}

pub fn open_to_the_owl(ground: Field) -> List<Crossing> {
  grid.crossings().filter(crossing => moves.pounces_fault(ground, [crossing]) is none)
}

// Every move that the referee allows the owl, including a single pounce and none.
pub fn all_ambushes(ground: Field) -> List<List<Crossing>> {
  open = open_to_the_owl(ground)
  var all: List<List<Crossing>> = [[]]
  for i, first in open {
    all.push([first])
    for second in open[..i] { all.push([first, second]) }
  }

  all
}
