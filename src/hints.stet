// What the computer would do in the player's seat. A hint is made from the Game, which holds only
// what both sides can see, and from its own copy of the night's dice, so asking again repeats it.
import random { Rng }
import ./computer
import ./endgame
import ./game { Game }
import ./grid { Crossing }
import ./moves { Route }
import ./priorities

// The random numbers for one night's hints. They're never those that the computer plays by.
pub type Dice { rng: Rng }

// The game itself has stream 0 of its seed.
pub fn Dice.new(seed: Int, night: Int) -> Dice {
  proved require night >= 1

  Dice { rng: random.stream(seed, night) }
}

// What the coach has found out about the move that it hints.
pub type Remark = certain_win | safety | risk_of_last_catch | certain_owl_win

// The move, and the plan that it was drawn from.
pub data Hint<Move> { move: Move, plan: List<Move>, remark: Remark? }

pub fn stretch(state: Game, dice: Dice) -> List<Crossing>? uses nothing {
  claim if result is some(line) { state.field.is_legal_stretch(line) }

  var rng = dice.rng
  computer.choose_stretch(state, edit rng)
}

pub fn routes(state: Game, dice: Dice) -> Hint<List<Route>> uses nothing {
  claim result.plan.has(result.move) and moves.are_legal_routes(state.field, result.move)
  claim not state.passes_up_a_win(result.move) and not state.passes_up_safety(result.move)
  claim not state.gives_up_needlessly(result.move)
  claim (result.remark == :certain_win) == state.is_certain_win(result.move)
  claim if result.remark != :certain_win {
    (result.remark == :safety) == (state.store < state.meals_due() and state.is_safe(result.move))
  }

  claim (result.remark == :risk_of_last_catch) == state.may_lose_to_the_last_catch(result.move)
  claim result.remark != :certain_owl_win

  var rng = dice.rng
  choice = computer.choose_routes(state, edit rng)
  Hint { move: choice.move, plan: choice.plan, remark: remark_on_routes(state, choice.move) }
}

// Takes routes from the lemmings' plan, all of which have tonight's assurance.
fn remark_on_routes(state: Game, planned: [Route]) -> Remark? {
  if endgame.risks_the_last_catch(state, planned) { return :risk_of_last_catch }
  match try priorities.assurance(state) {
    :certain_win(_) => :certain_win
    :safety(_) => :safety
  }
}

pub fn pounces(state: Game, dice: Dice) -> Hint<List<Crossing>> uses nothing {
  claim result.plan.has(result.move) and moves.are_legal_pounces(state.field, result.move)
  claim not state.passes_up_an_owl_win(result.move)
  claim match result.remark {
    some(remark) => remark == :certain_owl_win and state.is_certain_owl_win(result.move)
    none => not state.is_certain_owl_win(result.move)
  }

  var rng = dice.rng
  choice = computer.choose_pounces(state, edit rng)
  Hint { move: choice.move, plan: choice.plan, remark: remark_on_pounces(state, choice.move) }
}

fn remark_on_pounces(state: Game, planned: List<Crossing>) -> Remark? {
  proved require moves.are_legal_pounces(state.field, planned)

  if endgame.escape_from(state, planned) is none { :certain_owl_win } else { none }
}
