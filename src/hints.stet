// What the computer would do in the player's seat. A hint is made from the Game, which holds only
// what both sides can see, and from its own copy of the night's dice, so asking again repeats it.
import random { Rng }
import ./computer { Choice }
import ./game { Game }
import ./grid { Crossing }
import ./moves { Route }

// The random numbers for one night's hints. They're never those that the computer plays by.
pub type Dice { rng: Rng }

// The game itself has stream 0 of its seed.
pub fn Dice.new(seed: Int, night: Int) -> Dice {
  proved require night >= 1

  Dice { rng: random.stream(seed, night) }
}

pub fn stretch(state: Game, dice: Dice) -> List<Crossing>? uses nothing {
  claim if result is some(line) { state.field.is_legal_stretch(line) }

  var rng = dice.rng
  computer.choose_stretch(state, edit rng)
}

pub fn routes(state: Game, dice: Dice) -> Choice<List<Route>> uses nothing {
  claim result.plan.has(result.move) and moves.are_legal_routes(state.field, result.move)
  claim not state.passes_up_a_win(result.move) and not state.passes_up_safety(result.move)
  claim not state.gives_up_needlessly(result.move)

  var rng = dice.rng
  computer.choose_routes(state, edit rng)
}

pub fn pounces(state: Game, dice: Dice) -> Choice<List<Crossing>> uses nothing {
  claim result.plan.has(result.move) and moves.are_legal_pounces(state.field, result.move)
  claim not state.passes_up_an_owl_win(result.move)

  var rng = dice.rng
  computer.choose_pounces(state, edit rng)
}
