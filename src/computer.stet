// The computer's moves, for either side. They depend only on the Game, which holds nothing about
// tonight's routes or pounces until both have been chosen.
import random { Rng }
import ./field { Field }
import ./game { Game }
import ./grid { Crossing }
import ./moves { Route }
import ./strategy { Planner, Stakes }

const planning_rounds = 1000

// Each past night adds this many copies of the best reply to the other side's habits. That reply
// can itself be foreseen, so it stays the smaller part of the plan.
const rounds_per_past_night = 60

// Digging is judged roughly, since every stretch that's tried needs a plan of its own.
const stretches_tried = 100
const rounds_per_stretch = 150

// The move that was drawn, and the plan that it was drawn from.
pub data Choice<Move> { move: Move, plan: List<Move> }

fn draw<Move: Copy>(take plan: List<Move>, edit rng: Rng) -> Choice<Move> {
  Choice { move: rng.choice(plan) else panic("a plan has a move for each round"), plan }
}

// The lemmings get bolder as the store runs down, and stop at nothing when it won't last the night.
fn stakes(state: Game) -> Stakes {
  life_cost = if state.store < state.meals_due() {
    0
  } else {
    1 + state.store / game.meals_per_night
  }

  Stakes { food_needed: game.winter_food - state.deliveries(), life_cost }
}

pub fn choose_pounces(state: Game, edit rng: Rng) -> Choice<List<Crossing>> {
  var planner = Planner.new(state.field, stakes(state), edit rng)
  var plan = planner.plan(planning_rounds).pounces
  for night in state.nights {
    for trip in night.trips { planner.expect_trip(trip, rounds_per_past_night) }
  }

  plan.grow_by(state.nights.size * rounds_per_past_night, planner.best_pounces())
  draw(plan, edit rng)
}

pub fn choose_routes(state: Game, edit rng: Rng) -> Choice<List<Route>> {
  var planner = Planner.new(state.field, stakes(state), edit rng)
  var plan = planner.plan(planning_rounds).routes
  for night in state.nights { planner.expect_pounces(night.pounces, rounds_per_past_night) }

  plan.grow_by(state.nights.size * rounds_per_past_night, planner.best_routes())
  draw(plan, edit rng)
}

// The legal stretches that join a patch to the network with at most one bend.
fn stretches_to_food(ground: Field) -> List<List<Crossing>> {
  var stretches = List<List<Crossing>>()
  for start in ground.reachable() {
    for site, _ in ground.patches {
      for bend in [Crossing { ..start, column: site.column }, Crossing { ..start, row: site.row }] {
        stretch = grid.line_through([start, bend, site])
        if ground.stretch_fault(stretch) is none { stretches.push_unique(stretch) }
      }
    }
  }

  stretches
}

// Picks the stretch that makes tonight best for the lemmings, and on a tie, the larger network.
pub fn choose_stretch(state: Game, edit rng: Rng) -> List<Crossing>? {
  candidates = rng.sample(stretches_to_food(state.field), stretches_tried)
  merits = candidates.map(stretch => {
    var dug = copy state.field
    dug.dig(stretch)
    var planner = Planner.new(dug, stakes(state), edit rng)
    (planner.plan(rounds_per_stretch).score, dug.reachable().size)
  })

  candidates[try merits.find_max_by(merit => merit)]
}
