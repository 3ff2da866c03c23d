// Runs one game between the player and the computer.
import random { Rng }
import ./computer
import ./game { Game }
import ./help
import ./player
import ./report
import ./tundra

fn night_as_owl(edit state: Game, edit rng: Rng) {
  // The routes are drawn once, before the player is asked, and are the ones that get played.
  claim before player.ask_pounces { computer.choose_routes returned _ }
  claim computer.choose_routes.calls.size <= 1
  claim before Game.play_night(_, routes, _) {
    last computer.choose_routes returned drawn and drawn.move == routes
  }

  claim never uses Stdin except [player.ask_pounces]

  if computer.choose_stretch(state, edit rng) is some(stretch) {
    state.dig(stretch) catch _ { panic("the computer digs only legal stretches") }
    Console.print("You hear digging along {report.names(stretch, "-")}.")
  }

  choice = computer.choose_routes(state, edit rng)
  walked = choice.plan.map(routes => {
    routes.flat_map(route => route.filter(crossing => not state.field.is_sheltered(crossing)))
  })

  Console.print(report.maps(state, :owl))
  Console.print("The lemmings have chosen their routes.")
  pounces = player.ask_pounces(state)
  state.play_night(choice.move, pounces) catch _ { panic("both moves are legal") }

  Console.print(report.dawn(state))
  Console.print(report.odds("The lemmings' odds were", walked))
}

pub fn play(seed: Int) {
  var rng = random.new(seed)
  var state = Game.new(tundra.new_field(edit rng))
  Console.print(help.text(:owl))
  loop {
    Console.print(report.dusk(state))
    night_as_owl(edit state, edit rng)
    if state.ending() is some(ending) {
      Console.print(report.maps(state, :owl))
      Console.print(report.verdict(ending, :owl))
      return
    }
  }
}
