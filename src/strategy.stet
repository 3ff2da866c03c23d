// Builds a randomized plan for each side of one night, by fictitious play. A plan is a list of
// moves, and is played by drawing one at random. Round after round, each side adds its best reply
// to the other's plan so far, which drives both toward odds that can't be outguessed.
import random { Rng }
import ./endgame
import ./field { Field, Food }
import ./game
import ./grid { Crossing, Footprint }
import ./moves { Route, Trip }
import ./routing { Trail }
import ./teams { Forager }

// How often foragers who have to go out expect a guess (see `keep_routes_varied`). The owl's real
// replies should still decide the plan wherever the routes don't tie, so guesses are rare.
const rounds_per_guess = 10

// The lemmings score the food that they bring home, less `life_cost` for each forager that's
// caught. The owl wants that score low.
pub data Stakes { food_needed: Int, life_cost: Int }

// A load that wins the game is worth the whole winter's food, however little of it is needed.
fn Stakes.gain(self, food: Food) -> Int {
  if food.load >= @food_needed { game.winter_food } else { food.load }
}

// What each of the lemmings' moves has to meet, whatever it scores. Some move has to meet both.
pub data Demands {
  sure_food: Int? = none,  // It brings this much home wherever the owl pounces.
  least_haul: Int = 0,     // Its foragers' loads add up to this or more.
}

// A route that a forager could take. `hits` counts the owl's moves so far that would catch it.
// `exposed` is the trail's, and is kept at hand because every round reads it.
data Errand { trail: Frozen<Trail>, exposed: Footprint, hits: Int = 0 }

// All the ways to one patch.
data Target { site: Crossing, load: Int, gain: Int, errands: List<Errand> }

// A move for the owl. `spoils` is what it would cost the lemmings over their moves so far.
data Ambush { pounces: List<Crossing>, covered: Footprint, spoils: Int = 0 }

pub type Planner {
  pub readonly field: ProofOnly<Field>,
  stakes: Stakes,
  demands: Demands,
  targets: List<Target>,
  ambushes: List<Ambush>,
  owl_moves: Int,  // How many the lemmings have come to expect.
}
  claim every target in @targets {
    every errand in target.errands { errand.trail.fetches(@field, @demands.sure_food else 0) }
  }
  claim every target in @targets {
    every errand in target.errands { moves.destination(errand.trail.route) == target.site }
  }
  claim every target in @targets {
    every errand in target.errands { moves.load_of(@field, errand.trail.route) == target.load }
  }
  claim every i, target in @targets {
    every j in 0..i { @targets[j].site != target.site }
  }
  claim every ambush in @ambushes { moves.are_legal_pounces(@field, ambush.pounces) }

// The routes are legal, and meet the demands.
pub spec fn Planner.allows(self, routes: [Route]) -> Bool {
  moves.are_legal_routes(@field, routes)
    and moves.full_haul(@field, routes) >= @demands.least_haul
    and if @demands.sure_food is some(food) { moves.are_sure_to_deliver(@field, routes, food) }
}

pub data Plans {
  routes: List<List<Route>> = [],
  pounces: List<List<Crossing>> = [],
  score: F64 = 0.0,  // The most that the lemmings can expect against the owl's plan.
}

pub fn Planner.new(
  field: Field,
  stakes: Stakes,
  edit rng: Rng,
  demands: Demands = Demands {},
) -> Planner {
  claim identical(result.field, field)
  claim every routes: List<Route> {
    if result.allows(routes) and demands.sure_food is some(food) {
      moves.are_sure_to_deliver(field, routes, food)
    }
  }

  claim every routes: List<Route> {
    if result.allows(routes) { moves.full_haul(field, routes) >= demands.least_haul }
  }

  var planner = Planner.unshuffled(field, stakes, demands)
  planner.shuffle(edit rng)
  planner
}

pub fn Planner.unshuffled(field: Field, stakes: Stakes, demands: Demands = Demands {}) -> Planner {
  trails = routing.trails_to_food(field, demands.sure_food else 0)
  var targets = List<Target>()
  for site, patch in field.patches {
    errands = trails
      .filter(trail => moves.destination(trail.route) == site)
      .map(trail => Errand { trail: Frozen.of(trail), exposed: trail.exposed })
    targets.push(Target { site, load: patch.food.load, gain: stakes.gain(patch.food), errands })
  }

  worth_watching = grid.crossings().filter(crossing => {
    trails.any(trail => trail.exposed.meets(Footprint.of([crossing])))
  })

  prove are_distinct(worth_watching)
  prove every crossing in worth_watching { moves.can_be_struck(field, crossing) } by {
    if trails.first_where(trail => trail.exposed.has(crossing)) is some(trail) {
      moves.what_is_exposed_can_be_struck(field, trail.route, crossing)
    }
  }

  ambushes = combinations(worth_watching, min(moves.max_pounces, worth_watching.size))
    .map(pounces => Ambush { pounces, covered: Footprint.of(pounces) })

  // Sure food may need a route that the owl's plan always strikes, where all loads would tie. So
  // those lemmings begin by expecting one move that hits nobody, which decides for the richest.
  owl_moves = if demands.sure_food is none { 0 } else { 1 }
  Planner { field: proof_only(field), stakes, demands, targets, ambushes, owl_moves }
}

// Ties go to whichever move comes first, so the moves are shuffled.
pub fn Planner.shuffle(edit self, edit rng: Rng) {
  for edit target in @targets { rng.shuffle(edit target.errands) }
  rng.shuffle(edit @targets)
  rng.shuffle(edit @ambushes)
}

spec fn are_distinct(crossings: [Crossing]) -> Bool {
  every i, crossing in crossings {
    every j in 0..i { crossings[j] != crossing }
  }
}

fn combinations(crossings: [Crossing], count: Int) -> List<List<Crossing>> {
  claim every picked in result {
    picked.size == count and every crossing in picked { crossings.has(crossing) }
  }

  claim if are_distinct(crossings) {
    every picked in result { are_distinct(picked) }
  }

  if count == 0 { return [[]] }
  var all = List<List<Crossing>>()
  for i, last in crossings {
    for rest in combinations(crossings[..i], count - 1) { all.push(rest + [last]) }
  }

  all
}

// Has the lemmings expect this move as much as if the owl had made it in `weight` rounds.
pub fn Planner.expect_pounces(edit self, pounces: [Crossing], weight: Int) {
  @expect_hits(Footprint.of(pounces), weight)
}

// The same, for a move that would catch whoever is exposed at any of these crossings.
fn Planner.expect_hits(edit self, covered: Footprint, weight: Int) {
  @owl_moves += weight
  for edit target in @targets {
    for edit errand in target.errands { errand.hits += weight * Int(errand.exposed.meets(covered)) }
  }
}

// Has the owl expect this trip as much as if a forager had made it in `weight` rounds.
pub fn Planner.expect_trip(edit self, trip: Trip, weight: Int) {
  @expect_route(trip.route, @stakes.gain(trip.food), weight)
}

fn Planner.expect_route(edit self, route: Route, gain: Int, weight: Int) {
  walked = Footprint.of(route)
  loss = (gain + @stakes.life_cost) * weight
  for edit ambush in @ambushes { ambush.spoils += loss * Int(ambush.covered.meets(walked)) }
}

// The owl's best reply to all the routes that it expects.
pub fn Planner.best_pounces(self) -> List<Crossing> {
  best = @ambushes.max_by(ambush => ambush.spoils) else panic("there's always one combination")
  best.pounces
}

// The forager's score is summed over the owl's moves so far.
fn Planner.forager(self, target: Target, errand: Errand) -> Forager {
  score = target.gain * (@owl_moves - errand.hits) - @stakes.life_cost * errand.hits
  Forager { trail: errand.trail, load: target.load, gain: target.gain, score }
}

fn Planner.best_foragers(self) -> List<Forager> {
  claim @allows(routes_of(result))

  if @demands.sure_food is none { @best_free_foragers() } else { @best_separate_foragers() }
}

// Foragers don't affect each other, so the best reply is the safest way to each of the best
// patches.
fn Planner.best_free_foragers(self) -> List<Forager> {
  claim moves.are_legal_routes(@field, routes_of(result))
  claim moves.full_haul(@field, routes_of(result)) >= @demands.least_haul

  foragers = @targets.filter_map(target => {
    @forager(target, try target.errands.min_by(errand => errand.hits))
  })

  prove teams.have_their_own_patches(foragers)
  prove every forager in foragers { forager.load == moves.load_of(@field, forager.trail.route) }
  teams.best_free(foragers, @demands.least_haul) else panic("only a haul in reach is demanded")
}

// Every errand's load is enough, so any three that are separate are sure to deliver.
fn Planner.best_separate_foragers(self) -> List<Forager> {
  claim @allows(routes_of(result))

  by_patch = @targets.map(target => target.errands.map(errand => @forager(target, errand)))
  team = teams.best_separate(by_patch, @demands.least_haul)
    else panic("only food that can be sure is demanded")
  proof endgame.separate_trails_deliver(
    @field,
    team[0].trail,
    team[1].trail,
    team[2].trail,
    @demands.sure_food else 0,
  )
  team
}

fn routes_of(foragers: [Forager]) -> List<Route> { foragers.map(forager => forager.trail.route) }

// The lemmings' best reply to all the pounces that they expect.
pub fn Planner.best_routes(self) -> List<Route> {
  claim @allows(result)

  routes_of(@best_foragers())
}

// Foragers who have a haul to make up can't stay home, and may face pounces that stop them all.
// Every way would then tie, and the plan would keep to one. So now and then they expect a guess at
// one crossing on each of their latest routes, which favors the ways that avoid it.
fn Planner.keep_routes_varied(edit self, latest: [Route], round: Int) {
  if @demands.least_haul == 0 or round % rounds_per_guess != 0 { return }

  // Each guess falls one step farther along than the last, and starts again after the patch, so
  // every part of a route gets its turn. It needn't be a move that the owl could make: there may
  // be three crossings, and a sheltered one, such as the nest, just hits nobody.
  steps = round / rounds_per_guess
  @expect_hits(Footprint.of(latest.map(route => route[steps % route.size])), 1)
}

pub fn Planner.plan(edit self, rounds: Int) -> Plans {
  require rounds >= 1
  claim every routes in result.routes { @allows(routes) }
  claim every pounces in result.pounces { moves.are_legal_pounces(@field, pounces) }

  var plans = Plans {}
  for round in 0..rounds {
    pounces = @best_pounces()
    @expect_pounces(pounces, 1)
    plans.pounces.push(pounces)

    foragers = @best_foragers()
    for forager in foragers { @expect_route(forager.trail.route, forager.gain, 1) }
    routes = routes_of(foragers)
    @keep_routes_varied(routes, round)
    plans.routes.push(routes)
  }

  plans.score = F64(@best_foragers().sum(forager => forager.score)) / F64(@owl_moves)
  plans
}
