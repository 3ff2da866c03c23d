// The referee. Every move goes through here, whether a player or the computer chose it.
import ./field { Field, Food }
import ./grid { Crossing }
import ./moves { Route, Trip }

part proofs/game

pub const winter_nights = 12
pub const first_meal_night = 3  // The pups are born that night.
pub const full_meal = 7
pub const winter_food = full_meal * (winter_nights - first_meal_night + 1)
pub const catches_to_win = 12

// What the pups eat in a night. A smaller meal doesn't lower the lemmings' goal.
pub type Meal = Int where 1 <= it <= full_meal

pub type Side = lemmings | owl

pub table Ending | winner: Side {
  store_filled   | :lemmings
  hunted_out     | :owl
  pups_hungry    | :owl
  thaw_came      | :owl
}

pub data Night { trips: List<Trip>, pounces: List<Crossing>, meals: Int }

pub fn Night.deliveries(self) -> Int { @trips.sum(trip => trip.delivery()) }

pub fn Night.catches(self) -> Int { @trips.count(trip => trip.caught_at is not none) }

// How many foragers got home from this patch.
spec fn loads_taken(trips: [Trip], site: Crossing) -> Int {
  trips.count(trip => trip.caught_at is none and trip.route.last() == site)
}

// What the pups need on this night. It's kept apart from `meals_due`, so that it can judge it.
spec fn appetite_on(night: Int, meal: Meal) -> Int {
  if night >= 3 { meal } else { 0 }
}

pub type Game {
  pub readonly field: Field,
  pub readonly meal: Meal,
  pub readonly nights: List<Night> = [],
  pub readonly store: Int = 0,
  pub readonly has_dug: Bool = false,
}
  claim @store
    == @nights.sum(night => night.trips.sum(trip => trip.delivery()))
      - @nights.sum(night => night.meals)
  claim @store >= 0
  claim every i, night in @nights { 0 <= night.meals <= appetite_on(i + 1, @meal) }
  // Only a pounce closes a crossing, and never for more than two nights.
  claim every collapse in @field.collapses {
    any night in @nights.last_items(2) { night.pounces.has(collapse.crossing) }
  }
  claim every collapse in @field.collapses {
    if collapse.nights_left > 1 {
      @nights.last() is some(night) and night.pounces.has(collapse.crossing)
    }
  }

pub fn Game.new(take field: Field, meal: Meal = full_meal) -> Game {
  require field.collapses.is_empty()

  Game { field, meal }
}

// Nights are numbered from 1.
pub fn Game.tonight(self) -> Int { @nights.size + 1 }

pub fn Game.is_last_night(self) -> Bool { @tonight() >= winter_nights }

pub fn Game.deliveries(self) -> Int { @nights.sum(night => night.deliveries()) }

pub fn Game.meals(self) -> Int { @nights.sum(night => night.meals) }

pub fn Game.catches(self) -> Int { @nights.sum(night => night.catches()) }

// All that the pups need from the start of winter through this night.
pub fn meals_through(night: Int, meal: Meal) -> Int { meal * max(night - first_meal_night + 1, 0) }

pub fn Game.meals_due(self) -> Int {
  claim result == appetite_on(@nights.size + 1, @meal)

  if @tonight() < first_meal_night { 0 } else { @meal }
}

// The three ways that a game ends before the thaw, worked out from the record of its nights.
spec fn has_filled_the_store(nights: [Night]) -> Bool {
  nights.sum(night => night.trips.sum(trip => trip.delivery())) >= 70
}

spec fn is_hunted_out(nights: [Night]) -> Bool {
  nights.sum(night => night.trips.count(trip => trip.caught_at is not none)) >= 12
}

spec fn have_pups_gone_short(nights: [Night], meal: Meal) -> Bool {
  any i, night in nights { night.meals < appetite_on(i + 1, meal) }
}

// Returns none while the game goes on.
pub fn Game.ending(self) -> Ending? {
  claim (result?.winner == :lemmings) == has_filled_the_store(@nights)
  claim (result?.winner == :owl)
    == (not has_filled_the_store(@nights)
      and (is_hunted_out(@nights) or have_pups_gone_short(@nights, @meal) or @nights.size >= 12))

  // The reason that it gives is true.
  claim (result == :store_filled) == has_filled_the_store(@nights)
  claim if result == :hunted_out { is_hunted_out(@nights) }
  claim if result == :pups_hungry { have_pups_gone_short(@nights, @meal) }
  claim if result == :thaw_came {
    @nights.size >= 12 and not have_pups_gone_short(@nights, @meal)
  }

  claim if @nights.size >= 12 { result is not none }
  claim if result == :store_filled { @store >= winter_food - @nights.sum(night => night.meals) }

  // On full meals, one of the other endings always comes first.
  claim if @meal == 7 { result != :thaw_came }

  proof a_short_meal_shows_in_the_total(@nights, @meal)
  if @deliveries() >= winter_food { return :store_filled }
  if @catches() >= catches_to_win { return :hunted_out }
  if @meals() < meals_through(@nights.size, @meal) { return :pups_hungry }
  if @nights.size >= winter_nights { return :thaw_came }
  none
}

// The routes would take the deliveries to the lemmings' goal, wherever the owl pounced.
pub spec fn Game.is_certain_win(self, routes: [Route]) -> Bool {
  moves.are_sure_to_deliver(@field, routes, winter_food - @deliveries())
}

pub spec fn Game.passes_up_a_win(self, routes: [Route]) -> Bool {
  not @is_certain_win(routes) and any others: List<Route> { @is_certain_win(others) }
}

// The owl wins tonight unless this much food gets home.
pub fn Game.food_to_survive(self) -> Int {
  to_win = winter_food - @deliveries()
  if @is_last_night() { to_win } else { min(@meals_due() - @store, to_win) }
}

// Once these routes have met these pounces, the owl hasn't won.
pub spec fn Game.survives(self, routes: [Route], pounces: [Crossing]) -> Bool {
  haul = moves.haul(@field, routes, pounces)
  @deliveries() + haul >= 70
    or (@nights.size + 1 < 12
      and @store + haul >= appetite_on(@nights.size + 1, @meal)
      and @catches() + moves.toll(routes, pounces) < 12)
}

// The routes are legal, and the owl can't win tonight, wherever it pounces.
pub spec fn Game.is_safe(self, routes: [Route]) -> Bool {
  opaque
  moves.are_legal_routes(@field, routes) and every pounces: List<Crossing> {
    if moves.are_legal_pounces(@field, pounces) { @survives(routes, pounces) }
  }
}

// The store won't cover tonight's meal, and the routes risk a loss that others would rule out.
pub spec fn Game.passes_up_safety(self, routes: [Route]) -> Bool {
  @store < appetite_on(@nights.size + 1, @meal)
    and not @is_safe(routes)
    and any others: List<Route> { @is_safe(others) }
}

// Routes that would bring less than this, with every forager home, put the goal out of reach.
pub fn Game.food_to_keep_hope(self) -> Int {
  best_night = moves.max_foragers * Food.berries.load
  winter_food - @deliveries() - best_night * max(winter_nights - @tonight(), 0)
}

// Even with all these foragers home, the lemmings would need more than 21 for each night left.
pub spec fn Game.gives_up(self, routes: [Route]) -> Bool {
  70 - @deliveries() - moves.full_haul(@field, routes) > 21 * max(12 - (@nights.size + 1), 0)
}

// The routes give up, though others needn't, and at no cost in safety on a lean night.
pub spec fn Game.gives_up_needlessly(self, routes: [Route]) -> Bool {
  opaque
  @gives_up(routes) and any others: List<Route> {
    moves.are_legal_routes(@field, others)
      and not @gives_up(others)
      and not @passes_up_safety(others)
  }
}

// Some pounces would bring the owl to its goal, and leave the lemmings short of theirs.
pub spec fn Game.may_lose_to_the_last_catch(self, routes: [Route]) -> Bool {
  any pounces: List<Crossing> {
    moves.are_legal_pounces(@field, pounces)
      and @catches() + moves.toll(routes, pounces) >= 12
      and @deliveries() + moves.haul(@field, routes, pounces) < 70
  }
}

// The pounces are legal, and the owl wins tonight whatever legal routes are sent, or if none are.
pub spec fn Game.is_certain_owl_win(self, pounces: [Crossing]) -> Bool {
  opaque
  moves.are_legal_pounces(@field, pounces) and every routes: List<Route> {
    if moves.are_legal_routes(@field, routes) { not @survives(routes, pounces) }
  }
}

pub spec fn Game.passes_up_an_owl_win(self, pounces: [Crossing]) -> Bool {
  not @is_certain_owl_win(pounces) and any others: List<Crossing> { @is_certain_owl_win(others) }
}

pub fn Game.dig(edit self, stretch: [Crossing]) {
  require not @has_dug
  proved require not @has_dug
  claim if fails { identical(self, old self) }
  claim succeeds == (old @field).is_legal_stretch(stretch)
  claim @meal == old @meal
  claim identical(@field.patches, old @field.patches) and @nights == old @nights
  claim if succeeds { @has_dug and stretch.size - 1 <= 6 }
  claim if succeeds {
    every i in 1..stretch.size { @field.is_open(stretch[i - 1], stretch[i]) }
  }

  // It clears the collapses that are on the stretch, and leaves the others to run their time.
  claim if succeeds {
    @field.collapses
      == (old @field.collapses).filter(collapse => not stretch.has(collapse.crossing))
  }

  claim every tunnel in old @field.tunnels { @field.tunnels.has(tunnel) }
  claim every tunnel in @field.tunnels {
    (old @field.tunnels).has(tunnel)
      or any i in 1..stretch.size { tunnel == (stretch[i - 1], stretch[i]) }
  }

  if @field.stretch_fault(stretch) is some(fault) { fail fault }
  @field.dig(stretch)
  @has_dug = true
}

pub fn Game.play_night(edit self, routes: [Route], pounces: [Crossing]) {
  claim if fails { identical(self, old self) }
  claim succeeds
    == (moves.are_legal_routes(old @field, routes) and moves.are_legal_pounces(old @field, pounces))
  claim @meal == old @meal
  claim identical(@field.tunnels, old @field.tunnels)
  claim if succeeds { not @has_dug }
  claim if succeeds { @field.has_collapses_after(old @field, pounces) }
  claim if succeeds and (old self).is_certain_win(routes) { @ending() == :store_filled }
  claim if succeeds and (old self).ending() is none {
    (@ending()?.winner != :owl) == (old self).survives(routes, pounces)
  }

  claim if succeeds {
    every crossing in pounces {
      @field.is_collapsed(crossing)
        and crossing != grid.nest
        and not crossing.is_under_drift()
        and not (old @field).patches.has(crossing)
    }
  }

  claim if succeeds {
    @nights.last() is some(night)
      and @nights == old @nights + [night]
      and records_moves(night, old @field, routes, pounces)
      and night.meals == min(
        appetite_on(@nights.size, @meal),
        old @store + night.trips.sum(trip => trip.delivery()),
      )
  }

  // The pups never go short while there's food in the store.
  claim if succeeds and @store > 0 {
    have_pups_gone_short(@nights, @meal) == have_pups_gone_short(old @nights, @meal)
  }

  // A patch loses one load for each forager that gets home from it, and never two in a night.
  claim @field.has_only_patches_of(old @field)
  claim if succeeds and @nights.last() is some(night) {
    every site: Crossing {
      @field.loads_at(site) == (old @field).loads_at(site) - loads_taken(night.trips, site)
    }
  }

  claim every site: Crossing { @field.loads_at(site) >= (old @field).loads_at(site) - 1 }

  if moves.routes_fault(@field, routes) is some(fault) { fail fault }
  if moves.pounces_fault(@field, pounces) is some(fault) { fail fault }

  trips = routes.map(route => moves.walk(@field, route, pounces))
  prove trips.sum(trip => trip.delivery()) == moves.haul(@field, routes, pounces)
  prove trips.count(trip => trip.caught_at is not none) == moves.toll(routes, pounces)

  // Without this, the proof that no patch loses two loads is slow, and easily lost.
  prove every site: Crossing { loads_taken(trips, site) <= 1 } by {
    a_patch_gives_one_load(trips, site)
  }

  for i, trip in trips {
    invariant @field.has_only_patches_of(old @field)
    invariant every site: Crossing {
      @field.loads_at(site) == (old @field).loads_at(site) - loads_taken(trips[..i], site)
    }

    if trip.caught_at is none { @field.harvest(moves.destination(trip.route)) }
  }

  food = @store + trips.sum(trip => trip.delivery())
  meals = min(@meals_due(), food)
  @store = food - meals
  @field.end_night(pounces)
  @nights.push(Night { trips, pounces, meals })
  @has_dug = false
}

// Each forager took the route that it was given, for the food at its end, and was caught just where
// that route met a pounce.
pub spec fn records_moves(
  night: Night,
  ground: Field,
  routes: [Route],
  pounces: [Crossing],
) -> Bool {
  night.pounces == pounces and night.trips.size == routes.size and every i, trip in night.trips {
    trip.route == routes[i]
      and ground.patches.get(routes[i][routes[i].size - 1])?.food == trip.food
      and match trip.caught_at {
        some(crossing) => routes[i].has(crossing) and pounces.has(crossing)
        none => every crossing in routes[i] { not pounces.has(crossing) }
      }
  }
}
