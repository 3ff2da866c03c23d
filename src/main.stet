import cli
import ./game { Meal, Side }
import ./player
import ./session

// Under the Owl's Snow: an ambush game for lemmings and an owl.
data Options {
  side: Side?,                  // the side that you play: lemmings or owl
  seed: Int?,                   // replay the winter that has this number
  meal: Meal = game.full_meal,  // the food that the pups eat each night
}

Options is cli.Cli { side as "SIDE", seed as "--seed NUMBER", meal as "--meal N" }

fn main() -> u8 {
  options = cli.read<Options>("owl-snow") catch e { return cli.report(e) }
  seed = options.seed else Random.below(1_000_000_000)
  Console.print("UNDER THE OWL'S SNOW")
  session.play(options.side else player.ask_side(), seed, options.meal) catch player.Quit(_) {
    Console.print("You leave the tundra.")
  }

  // The seed decides the computer's draws, so it's kept back until the game is over.
  meal_option = if options.meal == game.full_meal { "" } else { " --meal {options.meal}" }
  Console.print("To play this winter again, use --seed {seed}{meal_option}.")
  0
}
