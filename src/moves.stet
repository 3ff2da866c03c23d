// The two secret moves, routes and pounces: which are allowed, and what happens when they meet.
import ./field { Field, Food }
import ./grid { Crossing, nest }

pub const max_foragers = 3
pub const max_pounces = 2

// Every crossing on a forager's way, from the nest to a patch. It comes home the same way.
pub type Route = List<Crossing> where it.size >= 1

// What became of one forager.
pub data Trip { route: Route, food: Food, caught_at: Crossing? }

pub type BadRoutes =
  | too_many
  | not_from_nest
  | closed(from: Crossing, to: Crossing)
  | no_food(Crossing)
  | patch_taken(Crossing)

pub BadRoutes is Shown {
  fn text(self) -> Text {
    match self {
      :too_many => "You can send only {max_foragers} foragers a night."
      :not_from_nest => "A route has to start at the nest."
      :closed(from, to) => "There's no open tunnel from {from} to {to}."
      :no_food(crossing) => "There's no food at {crossing}."
      :patch_taken(crossing) => "Only one forager a night can go to {crossing}."
    }
  }
}

pub type BadPounces = too_many | sheltered(Crossing) | no_tunnel(Crossing) | repeated(Crossing)

pub BadPounces is Shown {
  fn text(self) -> Text {
    match self {
      :too_many => "You can pounce only {max_pounces} times a night."
      :sheltered(crossing) =>
        "You can't reach {crossing}: the drift or a patch of food shelters it."
      :no_tunnel(crossing) => "There's no open tunnel under {crossing}."
      :repeated(crossing) => "You named {crossing} twice."
    }
  }
}

pub fn destination(route: Route) -> Crossing { route[route.size - 1] }

// What a forager brings home by this route, which has to end at a patch.
pub fn load_from(field: Field, route: Route) -> Int { field.patches[destination(route)].food.load }

pub fn Trip.delivery(self) -> Int {
  claim result == if @caught_at is not none { 0 } else { @food.load }
  claim if @caught_at is none {
    result == match @food {
      :moss => 4
      :sedge => 5
      :berries => 7
    }
  }

  if @caught_at is none { @food.load } else { 0 }
}

// The rules for moves read the field's data and spell out their numbers, so that they don't depend
// on the helpers and constants of the code that they judge.
pub spec fn is_walkable(field: Field, route: Route) -> Bool {
  route[0] == nest and field.patches.has(route[route.size - 1]) and every i in 1..route.size {
    (field.tunnels.has((route[i - 1], route[i])) or field.tunnels.has((route[i], route[i - 1])))
      and every collapse in field.collapses {
        collapse.crossing != route[i - 1] and collapse.crossing != route[i]
      }
  }
}

pub spec fn are_legal_routes(field: Field, routes: [Route]) -> Bool {
  routes.size <= 3 and every i in 0..routes.size {
    is_walkable(field, routes[i]) and every j in 0..i { routes[j].last() != routes[i].last() }
  }
}

// The crossing has a tunnel that hasn't collapsed, and is neither a patch nor d3, e3 or f3.
pub spec fn can_be_struck(field: Field, crossing: Crossing) -> Bool {
  not (crossing.row == 2 and 3 <= crossing.column <= 5)
    and not field.patches.has(crossing)
    and every collapse in field.collapses { collapse.crossing != crossing }
    and any tunnel in field.tunnels { tunnel.0 == crossing or tunnel.1 == crossing }
}

pub spec fn are_legal_pounces(field: Field, pounces: [Crossing]) -> Bool {
  pounces.size <= 2 and every i in 0..pounces.size {
    can_be_struck(field, pounces[i]) and every j in 0..i { pounces[j] != pounces[i] }
  }
}

// Whether the owl could catch the forager at this crossing.
pub spec fn is_exposed(field: Field, route: [Crossing], crossing: Crossing) -> Bool {
  route.has(crossing) and not field.is_sheltered(crossing)
}

// The forager gets to the crossing through an open tunnel.
pub proof fn what_is_exposed_can_be_struck(field: Field, route: Route, crossing: Crossing) {
  require is_walkable(field, route), is_exposed(field, route, crossing)
  claim can_be_struck(field, crossing)
}

pub fn exposed_crossings(field: Field, routes: [Route]) -> List<Crossing> {
  claim every crossing: Crossing {
    result.has(crossing) == any route in routes { is_exposed(field, route, crossing) }
  }

  routes.flat_map(route => route.filter(crossing => not field.is_sheltered(crossing)))
}

// A load is one forager's food, and a haul is the whole team's.
pub spec fn load_of(field: Field, route: Route) -> Int {
  field.patches.get(route[route.size - 1])?.food.load else 0
}

// The food that the routes bring if every forager gets home.
pub spec fn full_haul(field: Field, routes: [Route]) -> Int {
  routes.sum(route => load_of(field, route))
}

pub spec fn is_caught(route: [Crossing], pounces: [Crossing]) -> Bool {
  any crossing in route { pounces.has(crossing) }
}

// The food that gets home past these pounces.
pub spec fn haul(field: Field, routes: [Route], pounces: [Crossing]) -> Int {
  routes.sum(route => if is_caught(route, pounces) { 0 } else { load_of(field, route) })
}

// The foragers that these pounces catch.
pub spec fn toll(routes: [Route], pounces: [Crossing]) -> Int {
  routes.count(route => is_caught(route, pounces))
}

// The routes are legal, and bring home at least this much food wherever the owl pounces.
pub spec fn are_sure_to_deliver(field: Field, routes: [Route], food: Int) -> Bool {
  opaque
  are_legal_routes(field, routes) and every pounces: List<Crossing> {
    if are_legal_pounces(field, pounces) { haul(field, routes, pounces) >= food }
  }
}

fn route_fault(field: Field, route: Route) -> BadRoutes? {
  claim (result is none) == is_walkable(field, route)

  if route[0] != nest { return :not_from_nest }
  for i in 1..route.size {
    if not field.is_open(route[i - 1], route[i]) { return :closed(route[i - 1], route[i]) }
  }

  if field.patches.has(destination(route)) { none } else { :no_food(destination(route)) }
}

pub fn routes_fault(field: Field, routes: [Route]) -> BadRoutes? {
  claim (result is none) == are_legal_routes(field, routes)

  if routes.size > max_foragers { return :too_many }
  for i, route in routes {
    if route_fault(field, route) is some(fault) { return fault }
    patch = destination(route)
    if routes[..i].any(other => destination(other) == patch) { return :patch_taken(patch) }
  }

  none
}

pub fn pounces_fault(field: Field, pounces: [Crossing]) -> BadPounces? {
  claim (result is none) == are_legal_pounces(field, pounces)

  if pounces.size > max_pounces { return :too_many }
  for i, crossing in pounces {
    if field.is_sheltered(crossing) { return :sheltered(crossing) }
    if not field.is_dug(crossing) or field.is_collapsed(crossing) { return :no_tunnel(crossing) }
    if pounces[..i].has(crossing) { return :repeated(crossing) }
  }

  none
}

pub fn walk(field: Field, route: Route, pounces: [Crossing]) -> Trip {
  require field.patches.has(destination(route))
  claim result.route == route and result.food == field.patches[route[route.size - 1]].food
  claim match result.caught_at {
    some(crossing) => route.has(crossing) and pounces.has(crossing)
    none => every crossing in route { not pounces.has(crossing) }
  }

  caught_at = route.first_where(crossing => pounces.has(crossing))
  Trip { route, food: field.patches[destination(route)].food, caught_at }
}

pub fn legal_pounces(field: Field) -> List<List<Crossing>> {
  claim every pounces: List<Crossing> { result.has(pounces) == are_legal_pounces(field, pounces) }

  var all: List<List<Crossing>> = [[]]
  crossings = grid.crossings()
  for i, first in crossings {
    invariant all.has([]) and every done in crossings[..i] {
      all.has([done]) and every second in crossings { all.has([done, second]) }
    }

    all.push([first])
    for second in crossings { all.push([first, second]) }
  }

  prove every first: Crossing, second: Crossing { all.has([first]) and all.has([first, second]) }
  prove every pounces: List<Crossing> {
    if pounces.size <= 2 { all.has(pounces) }
  } by {
    prove pounces == [] or pounces == [pounces[0]] or pounces == [pounces[0], pounces[1]]
  }

  all.filter(pounces => pounces_fault(field, pounces) is none)
}

// What one night comes to, or several added up.
pub data Outcome { food: Int, catches: Int }

// What a night with these moves would come to.
pub fn outcome(field: Field, routes: [Route], pounces: [Crossing]) -> Outcome {
  claim result.food == haul(field, routes, pounces) and result.catches == toll(routes, pounces)

  trips = routes.map(route => walk(field, route, pounces))
  Outcome {
    food: trips.sum(trip => trip.delivery()),
    catches: trips.count(trip => trip.caught_at is not none),
  }
}
