// Runs one game between the player and the computer.
import random { Rng }
import ./computer
import ./game { Game, Meal, Side }
import ./grid { Crossing }
import ./help
import ./hints { Dice }
import ./moves
import ./player
import ./reckoning { Outlook }
import ./report
import ./tundra

// Returns what the player's move could expect.
fn night_as_owl(edit state: Game, edit rng: Rng, dice: Dice) -> Outlook {
  proved require not state.has_dug
  claim if succeeds {
    not state.has_dug
      and state.nights.size == old state.nights.size + 1
      and state.meal == old state.meal
  }

  // The routes are drawn once, before the player is asked, and are the ones that get played.
  claim before player.ask_pounces { computer.choose_routes returned _ }
  claim computer.choose_routes.calls.size <= 1
  claim before Game.play_night(_, routes, _) {
    last computer.choose_routes returned drawn and drawn.move == routes
  }

  claim never uses Stdin except [player.ask_pounces]

  // Between the draw and the night, only `ask_pounces` prints, and it's given just the game and the
  // hints' dice as they were before the draw.
  claim before player.ask_pounces(shown, given) {
    last computer.choose_routes(seen, _) returned _
      and identical(seen, shown)
      and identical(given, dice)
      and after computer.choose_routes returned _ { Console.print never called }
  }

  claim before Game.play_night {
    after player.ask_pounces returned _ { Console.print never called }
  }

  // The player's move is the one that gets played.
  claim before Game.play_night(_, _, pounces) {
    last player.ask_pounces returned typed and typed == pounces
  }

  // The player hears of tonight's dig before they're asked.
  claim before Game.dig { player.ask_pounces never called }
  claim before player.ask_pounces {
    every Game.dig(_, stretch) returned _ { Console.print(report.digging(stretch)) called }
  }

  // Both moves are chosen and played on the field that the dig left.
  claim before Game.play_night(played, _, _) {
    last computer.choose_routes(seen, _) returned _
      and identical(seen, played)
      and every Game.dig(dug, _) returned _ { identical(dug, played) }
  }

  // The odds are those of the plan that was drawn from, wherever it could have been struck tonight.
  claim before report.odds(_, risks) {
    last computer.choose_routes(seen, _) returned drawn
      and risks.size == drawn.plan.size
      and every i, routes in drawn.plan {
        every crossing: Crossing {
          risks[i].has(crossing)
            == any route in routes { moves.is_exposed(seen.field, route, crossing) }
        }
      }
  }

  // The reckoning is of the player's move against that plan, on the field that both were chosen on.
  claim before reckoning.of_pounces(ground, pounces, plan) {
    last computer.choose_routes(seen, _) returned drawn
      and identical(ground, seen.field)
      and plan == drawn.plan
      and last player.ask_pounces returned typed
      and typed == pounces
  }

  claim if succeeds {
    last reckoning.of_pounces returned reckoned
      and result == reckoned.own
      and report.pounces_reckoning(reckoned) called
  }

  // If tonight's dig leaves a certain win, the routes that get played are one.
  claim before Game.play_night(dug, routes, _) { not dug.passes_up_a_win(routes) }

  // If it leaves a safe move on a lean night, the routes that get played are safe.
  claim before Game.play_night(dug, routes, _) { not dug.passes_up_safety(routes) }

  // Short of that, they give up only if they have to.
  claim before Game.play_night(dug, routes, _) { not dug.gives_up_needlessly(routes) }

  if computer.choose_stretch(state, edit rng) is some(stretch) {
    state.dig(stretch) catch _ { panic("the computer digs only legal stretches") }
    Console.print(report.digging(stretch))
  }

  Console.print(report.maps(state, :owl))
  choice = computer.choose_routes(state, edit rng)
  walked = choice.plan.map(routes => moves.exposed_crossings(state.field, routes))
  pounces = player.ask_pounces(state, dice)
  reckoned = reckoning.of_pounces(state.field, pounces, choice.plan)
  state.play_night(choice.move, pounces) catch _ { panic("both moves are legal") }

  Console.print(report.dawn(state))
  Console.print(report.odds("The lemmings' odds were", walked))
  Console.print(report.pounces_reckoning(reckoned))
  reckoned.own
}

// Returns what the player's move could expect.
fn night_as_lemmings(edit state: Game, edit rng: Rng, dice: Dice) -> Outlook {
  proved require not state.has_dug
  claim if succeeds {
    not state.has_dug
      and state.nights.size == old state.nights.size + 1
      and state.meal == old state.meal
  }

  // The pounces are drawn once, before the player is asked, and are the ones that get played.
  claim before player.ask_routes { computer.choose_pounces returned _ }
  claim before player.ask_stretch { computer.choose_pounces never called }
  claim computer.choose_pounces.calls.size <= 1
  claim before Game.play_night(_, _, pounces) {
    last computer.choose_pounces returned drawn and drawn.move == pounces
  }

  claim never uses Stdin except [player.ask_stretch, player.ask_routes]

  // Between the draw and the night, only `ask_routes` prints, and it's given just the game and the
  // hints' dice as they were before the draw.
  claim before player.ask_routes(shown, given) {
    last computer.choose_pounces(seen, _) returned _
      and identical(seen, shown)
      and identical(given, dice)
      and after computer.choose_pounces returned _ { Console.print never called }
  }

  claim before Game.play_night {
    after player.ask_routes returned _ { Console.print never called }
  }

  // The player's moves are the ones that get played.
  claim before Game.dig(_, stretch) {
    last player.ask_stretch returned some(typed) and typed == stretch
  }

  claim before Game.play_night(_, routes, _) {
    last player.ask_routes returned typed
      and typed == routes
      and (last player.ask_stretch returned none or Game.dig returned _)
  }

  // The owl gets to see tonight's dig. Both moves are chosen and played on the field that it left.
  claim before Game.dig { computer.choose_pounces never called }
  claim before Game.play_night(played, _, _) {
    last computer.choose_pounces(seen, _) returned _
      and identical(seen, played)
      and every Game.dig(dug, _) returned _ { identical(dug, played) }
  }

  // The odds are those of the plan that was drawn from.
  claim before report.odds(_, plan) {
    last computer.choose_pounces returned drawn and drawn.plan == plan
  }

  // The reckoning is of the player's move against that plan, on the field that both were chosen on.
  claim before reckoning.of_routes(ground, routes, plan) {
    last computer.choose_pounces(seen, _) returned drawn
      and identical(ground, seen.field)
      and plan == drawn.plan
      and last player.ask_routes returned typed
      and typed == routes
  }

  claim if succeeds {
    last reckoning.of_routes returned reckoned
      and result == reckoned.own
      and report.routes_reckoning(reckoned) called
  }

  // If tonight's dig leaves the owl a certain win, the pounces that get played are one.
  claim before Game.play_night(dug, _, pounces) { not dug.passes_up_an_owl_win(pounces) }

  Console.print(report.maps(state, :lemmings))
  if player.ask_stretch(state, dice) is some(stretch) {
    state.dig(stretch) catch _ { panic("the player is asked until the stretch is legal") }
    Console.print(report.maps(state, :lemmings))
  }

  choice = computer.choose_pounces(state, edit rng)
  routes = player.ask_routes(state, dice)
  reckoned = reckoning.of_routes(state.field, routes, choice.plan)
  state.play_night(routes, choice.move) catch _ { panic("both moves are legal") }

  Console.print(report.dawn(state))
  Console.print(report.odds("The owl's odds were", choice.plan))
  Console.print(report.routes_reckoning(reckoned))
  reckoned.own
}

pub fn play(side: Side, seed: Int, meal: Meal) {
  // There's no way round the claims on a night: to draw, read or play a move, or to print.
  claim never uses computer.choose_routes except [night_as_owl, hints.routes]
  claim never uses computer.choose_pounces except [night_as_lemmings, hints.pounces]
  claim never uses Stdin except [night_as_owl, night_as_lemmings]
  claim never uses Game.dig except [night_as_owl, night_as_lemmings]
  claim never uses Game.play_night except [night_as_owl, night_as_lemmings]
  claim never uses Stdout except [Console.print]
  claim never uses Log

  // A night's hints depend only on the seed and the game so far.
  claim before night_as_owl(state, _, dice) { identical(dice, Dice.new(seed, state.tonight())) }
  claim before night_as_lemmings(state, _, dice) {
    identical(dice, Dice.new(seed, state.tonight()))
  }

  // Every night is played with the meal that was asked for.
  claim before night_as_owl(state, _, _) { state.meal == meal }
  claim before night_as_lemmings(state, _, _) { state.meal == meal }

  // The game goes on just until the rules name a winner, and that's the verdict that it gives.
  claim before night_as_owl(state, _, _) { side is :owl and state.ending() is none }
  claim before night_as_lemmings(state, _, _) { side is :lemmings and state.ending() is none }
  claim if succeeds { report.verdict called }
  claim before report.verdict(ending, told) {
    told == side and match side {
      :owl => last night_as_owl(state, _, _) returned _ and state.ending() == ending
      :lemmings => last night_as_lemmings(state, _, _) returned _ and state.ending() == ending
    }
  }

  var rng = random.new(seed)
  var state = Game.new(tundra.new_field(edit rng), meal)
  var outlooks = List<Outlook>()
  Console.print(help.text(side, meal))
  loop {
    Console.print(report.dusk(state))
    dice = Dice.new(seed, state.tonight())
    outlook = match side {
      :lemmings => night_as_lemmings(edit state, edit rng, dice)
      :owl => night_as_owl(edit state, edit rng, dice)
    }

    outlooks.push(outlook)
    if state.ending() is some(ending) {
      Console.print(report.maps(state, side))
      Console.print(report.winter(state, outlooks))
      Console.print(report.verdict(ending, side))
      return
    }
  }
}
