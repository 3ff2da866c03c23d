// What the computer would do in the player's seat. A hint is made from the Game, which holds only
// what both sides can see, and from its own copy of the night's dice, so asking again repeats it.
import random { Rng }
import ./computer { Choice }
import ./game { Game }
import ./grid { Crossing }
import ./moves { Route }

// The random numbers for one night's hints. They're never those that the computer plays by.
pub type Dice { rng: Rng }

// The game itself has stream 0 of its seed.
pub fn Dice.new(seed: Int, night: Int) -> Dice {
  proved require night >= 1

  Dice { rng: random.stream(seed, night) }
}

pub fn stretch(state: Game, dice: Dice) -> List<Crossing>? uses nothing {
  var rng = dice.rng
  computer.choose_stretch(state, edit rng)
}

pub fn routes(state: Game, dice: Dice) -> Choice<List<Route>> uses nothing {
  var rng = dice.rng
  computer.choose_routes(state, edit rng)
}

pub fn pounces(state: Game, dice: Dice) -> Choice<List<Crossing>> uses nothing {
  var rng = dice.rng
  computer.choose_pounces(state, edit rng)
}
