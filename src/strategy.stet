// Builds a randomized plan for each side of one night, by fictitious play. A plan is a list of
// moves, and is played by drawing one at random. Round after round, each side adds its best reply
// to the other's plan so far, which drives both toward odds that can't be outguessed.
import random { Rng }
import ./field { Field, Food }
import ./game
import ./grid { Crossing, Footprint }
import ./moves { Route, Trip }
import ./routing

// The lemmings score the food that they bring home, less `life_cost` for each forager that's
// caught. The owl wants that score low.
pub data Stakes { food_needed: Int, life_cost: Int }

// A load that wins the game is worth the whole winter's food, however little of it is needed.
fn Stakes.gain(self, food: Food) -> Int {
  if food.load >= @food_needed { game.winter_food } else { food.load }
}

// A route that a forager could take. `hits` counts the owl's moves so far that would catch it.
data Errand { route: Route, exposed: Footprint, hits: Int = 0 }

// All the ways to one patch.
data Target { gain: Int, errands: List<Errand> }

// A move for the owl. `spoils` is what it would cost the lemmings over their moves so far.
data Ambush { pounces: List<Crossing>, covered: Footprint, spoils: Int = 0 }

pub type Planner {
  stakes: Stakes,
  targets: List<Target>,
  ambushes: List<Ambush>,
  owl_moves: Int = 0,
}

pub data Plans {
  routes: List<List<Route>> = [],
  pounces: List<List<Crossing>> = [],
  score: F64 = 0.0,  // The most that the lemmings can expect against the owl's plan.
}

// Ties go to whichever move comes first, so the moves are shuffled.
pub fn Planner.new(field: Field, stakes: Stakes, edit rng: Rng) -> Planner {
  trails = routing.sensible_trails(field)
  var targets = List<Target>()
  for site, patch in field.patches {
    var errands = trails
      .filter(trail => moves.destination(trail.route) == site)
      .map(trail => Errand { route: trail.route, exposed: trail.exposed })
    rng.shuffle(edit errands)
    targets.push(Target { gain: stakes.gain(patch.food), errands })
  }

  worth_watching = grid.crossings().filter(crossing => {
    trails.any(trail => trail.exposed.meets(Footprint.of([crossing])))
  })

  var ambushes = combinations(worth_watching, min(moves.max_pounces, worth_watching.size))
    .map(pounces => Ambush { pounces, covered: Footprint.of(pounces) })
  rng.shuffle(edit targets)
  rng.shuffle(edit ambushes)
  Planner { stakes, targets, ambushes }
}

fn combinations(crossings: [Crossing], count: Int) -> List<List<Crossing>> {
  if count == 0 { return [[]] }
  var all = List<List<Crossing>>()
  for i, last in crossings {
    for rest in combinations(crossings[..i], count - 1) { all.push(rest + [last]) }
  }

  all
}

// Has the lemmings expect this move as much as if the owl had made it in `weight` rounds.
pub fn Planner.expect_pounces(edit self, pounces: [Crossing], weight: Int) {
  covered = Footprint.of(pounces)
  @owl_moves += weight
  for edit target in @targets {
    for edit errand in target.errands {
      if errand.exposed.meets(covered) { errand.hits += weight }
    }
  }
}

// Has the owl expect this trip as much as if a forager had made it in `weight` rounds.
pub fn Planner.expect_trip(edit self, trip: Trip, weight: Int) {
  @expect_route(trip.route, @stakes.gain(trip.food), weight)
}

fn Planner.expect_route(edit self, route: Route, gain: Int, weight: Int) {
  walked = Footprint.of(route)
  loss = (gain + @stakes.life_cost) * weight
  for edit ambush in @ambushes {
    if ambush.covered.meets(walked) { ambush.spoils += loss }
  }
}

// The owl's best reply to all the routes that it expects.
pub fn Planner.best_pounces(self) -> List<Crossing> {
  best = @ambushes.max_by(ambush => ambush.spoils) else panic("there's always one combination")
  best.pounces
}

// `score` is summed over the owl's moves so far.
data Forager { route: Route, gain: Int, score: Int }

// Foragers don't affect each other, so the best reply is the safest way to each of the best
// patches.
fn Planner.best_foragers(self) -> List<Forager> {
  var foragers = @targets.filter_map(target => {
    safest = try target.errands.min_by(errand => errand.hits)
    score = target.gain * (@owl_moves - safest.hits) - @stakes.life_cost * safest.hits
    if score < 0 { return none }
    Forager { route: safest.route, gain: target.gain, score }
  })

  foragers.sort_by(forager => -forager.score)
  foragers.truncate(moves.max_foragers)
  foragers
}

// The lemmings' best reply to all the pounces that they expect.
pub fn Planner.best_routes(self) -> List<Route> { @best_foragers().map(forager => forager.route) }

pub fn Planner.plan(edit self, rounds: Int) -> Plans {
  require rounds >= 1

  var plans = Plans {}
  for _ in 0..rounds {
    pounces = @best_pounces()
    @expect_pounces(pounces, 1)
    plans.pounces.push(pounces)

    foragers = @best_foragers()
    for forager in foragers { @expect_route(forager.route, forager.gain, 1) }
    plans.routes.push(foragers.map(forager => forager.route))
  }

  plans.score = F64(@best_foragers().sum(forager => forager.score)) / F64(@owl_moves)
  plans
}
