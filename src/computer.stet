// The computer's moves, for either side. They depend only on the Game, which holds nothing about
// tonight's routes or pounces until both have been chosen.
import random { Rng }
import ./endgame
import ./field { Field }
import ./game { Game }
import ./grid { Crossing }
import ./moves { Route }
import ./priorities
import ./strategy { Demands, Planner, Stakes }

const planning_rounds = 1000

// Each past night adds this many copies of the best reply to the other side's habits. That reply
// can itself be foreseen, so it stays the smaller part of the plan.
const rounds_per_past_night = 60

// Digging is judged roughly, since every stretch that's tried needs a plan of its own.
const stretches_tried = 100
const rounds_per_stretch = 150

// The move that was drawn, and the plan that it was drawn from.
pub data Choice<Move> { move: Move, plan: List<Move> }

fn draw<Move: Copy>(take plan: List<Move>, edit rng: Rng) -> Choice<Move> {
  Choice { move: rng.choice(plan) else panic("a plan has a move for each round"), plan }
}

// The lemmings get bolder as they lose their lead on the thaw, and stop at nothing when staying
// home would lose the game. The lead is counted in full meals. Smaller ones swell the store but
// bring the goal no nearer, so going by the store itself would make them lazy.
fn stakes(state: Game) -> Stakes {
  life_cost = if state.store < state.meals_due() or state.is_last_night() {
    0
  } else {
    lead = max(state.deliveries() - game.meals_through(state.nights.size, game.full_meal), 0)
    1 + lead / game.full_meal
  }

  Stakes { food_needed: game.winter_food - state.deliveries(), life_cost }
}

pub fn choose_pounces(state: Game, edit rng: Rng) -> Choice<List<Crossing>> {
  claim every pounces in result.plan { moves.are_legal_pounces(state.field, pounces) }
  claim every pounces in result.plan { not state.passes_up_an_owl_win(pounces) }
  claim result.plan.has(result.move)

  if endgame.winning_pounces(state) is some(pounces) { return draw([pounces], edit rng) }

  var planner = Planner.new(state.field, stakes(state), edit rng)
  var plan = planner.plan(planning_rounds).pounces
  for night in state.nights {
    for trip in night.trips { planner.expect_trip(trip, rounds_per_past_night) }
  }

  plan.grow_by(state.nights.size * rounds_per_past_night, planner.best_pounces())
  draw(plan, edit rng)
}

pub fn choose_routes(state: Game, edit rng: Rng) -> Choice<List<Route>> {
  claim every routes in result.plan { moves.are_legal_routes(state.field, routes) }
  claim every routes in result.plan { not state.passes_up_a_win(routes) }
  claim every routes in result.plan { not state.passes_up_safety(routes) }
  claim every routes in result.plan { not state.gives_up_needlessly(routes) }
  claim result.plan.has(result.move)

  sure_food: Int? = match priorities.assurance(state) {
    some(:certain_win(routes)) => return draw([routes], edit rng)
    some(:safety(food)) => food
    none => none
  }

  demands = Demands { sure_food, least_haul: priorities.least_haul(state, sure_food) }
  var planner = Planner.new(state.field, stakes(state), edit rng, demands)

  // Without these steps, the proof is slow.
  prove every routes: List<Route> { not state.is_certain_win(routes) }
  prove every routes: List<Route> {
    if planner.allows(routes) { not state.passes_up_safety(routes) }
  }

  prove every routes: List<Route> {
    if planner.allows(routes) { not state.gives_up_needlessly(routes) }
  }

  var plan = planner.plan(planning_rounds).routes
  for night in state.nights { planner.expect_pounces(night.pounces, rounds_per_past_night) }

  plan.grow_by(state.nights.size * rounds_per_past_night, planner.best_routes())
  draw(plan, edit rng)
}

// The legal stretches that join a patch to the network with at most one bend.
fn stretches_to_food(ground: Field) -> List<List<Crossing>> {
  claim every stretch in result { ground.is_legal_stretch(stretch) }

  var stretches = List<List<Crossing>>()
  for start in ground.reachable() {
    for site, _ in ground.patches {
      for bend in [Crossing { ..start, column: site.column }, Crossing { ..start, row: site.row }] {
        stretch = grid.line_through([start, bend, site])
        if ground.stretch_fault(stretch) is none { stretches.push_unique(stretch) }
      }
    }
  }

  stretches
}

// Spends a stretch's spare steps at random, on either end. That finds the digs that open a second
// route, or clear a collapse on the way.
fn lengthened(take stretch: List<Crossing>, edit rng: Rng) -> List<Crossing> {
  claim every ground: Field {
    if ground.is_legal_stretch(old stretch) { ground.is_legal_stretch(result) }
  }

  while stretch.size <= field.max_stretch_steps {
    if rng.chance(0.5) { stretch.reverse() }
    onward = stretch[stretch.size - 1].neighbors().filter(next => not stretch.has(next))
    stretch.push(rng.choice(onward) else break)
  }

  stretch
}

// Picks the stretch that makes tonight best for the lemmings, and on a tie, the larger network.
pub fn choose_stretch(state: Game, edit rng: Rng) -> List<Crossing>? {
  claim if result is some(stretch) { state.field.is_legal_stretch(stretch) }

  var direct = stretches_to_food(state.field)
  if direct.is_empty() { return none }
  rng.shuffle(edit direct)
  candidates = List.filled_by(stretches_tried, i => lengthened(direct[i % direct.size], edit rng))

  // A well-dug field has thousands of routes to list, but most of its stretches open the same
  // steps.
  var planners = Map<List<List<Crossing>>, Planner>()
  merits = candidates.map(stretch => {
    var dug = copy state.field
    dug.dig(stretch)
    network = grid.crossings().map(crossing => dug.exits(crossing))
    var planner =
      copy planners.get_or_insert_by(network, () => Planner.unshuffled(dug, stakes(state)))
    planner.shuffle(edit rng)
    (planner.plan(rounds_per_stretch).score, dug.reachable().size)
  })

  candidates[try merits.find_max_by(merit => merit)]
}
