// Asks the person at the terminal for moves, until they give a legal one.
import io
import system
import ./commands { Command }
import ./game { Game, Side }
import ./grid { Crossing }
import ./help
import ./hints { Dice }
import ./moves { Route }
import ./report
import ./routing

// The player typed quit, or their input ended.
pub data Quit {}

// Skips blank lines.
fn read_line() -> Text {
  claim if succeeds {
    last io.read_stdin_line returned some(typed) and result == typed.utf8_lossy()
  }

  claim before io.read_stdin_line {
    every io.read_stdin_line returned skipped {
      skipped is some(typed) and typed.utf8_lossy().is_blank()
    }
  }

  loop {
    line = (io.read_stdin_line(system.no_limit) else fail Quit {}).utf8_lossy()
    if not line.is_blank() { return line }
  }
}

pub fn ask_side() -> Side {
  loop {
    Console.print("> Which side will you play? (lemmings or owl)")
    answer = read_line().trim().lower_ascii()
    if answer == "quit" { fail Quit {} }
    if Side.from_name(answer) is some(side) { return side }
  }
}

// Returns the next command that's a move, and deals with the others here. Returns none if it
// refuses a line.
fn ask(question: Str, state: Game, side: Side) -> Command? {
  claim if succeeds {
    last read_line returned line and match result {
      some(command) => commands.parse(line) returns typed and typed == command
      none => not (commands.parse(line) returns _)
    }
  }

  // No move or slip is passed over.
  claim before read_line {
    every read_line returned skipped {
      commands.parse(skipped) returns typed and typed is :help | :map
    }
  }

  loop {
    Console.print("> {question}")
    line = read_line()
    command = commands.parse(line) catch problem {
      Console.print("{problem}")
      return none
    }

    match command {
      :help => Console.print(help.text(side, state.meal))
      :map => Console.print(report.maps(state, side))
      :quit => fail Quit {}
      else => return command
    }
  }
}

pub fn ask_pounces(state: Game, dice: Dice) -> List<Crossing> {
  claim if succeeds { moves.are_legal_pounces(state.field, result) }
  claim if succeeds {
    last ask returned some(typed) and match typed {
      :pounce(pounces) => result == pounces
      :pass => result.is_empty()
      else => false
    }
  }

  // A legal move is never met with another question.
  claim before ask {
    every ask returned typed {
      typed is not some(:pass)
        and not (typed is some(:pounce(pounces)) and moves.are_legal_pounces(state.field, pounces))
    }
  }

  claim before hints.pounces(seen, given) { identical(seen, state) and identical(given, dice) }

  Console.print("The lemmings have chosen their routes.")
  loop {
    command =
      ask("Where will you strike? (pounce CROSSING CROSSING, or pass)", state, :owl) else continue
    match command {
      :pounce(pounces) => {
        fault = moves.pounces_fault(state.field, pounces) else return pounces
        Console.print("{fault}")
      }
      :pass => return []
      :hint => Console.print(report.pounces_hint(hints.pounces(state, dice)))
      else => Console.print("An owl can only pounce or pass.")
    }
  }
}

pub fn ask_stretch(state: Game, dice: Dice) -> List<Crossing>? {
  claim if succeeds and result is some(stretch) { state.field.is_legal_stretch(stretch) }
  claim if succeeds {
    last ask returned some(typed) and match typed {
      :dig(corners) => result == grid.line_through(corners)
      :pass => result is none
      else => false
    }
  }

  claim before hints.stretch(seen, given) { identical(seen, state) and identical(given, dice) }

  loop {
    command = ask("Where will you dig? (dig FROM TO, or pass)", state, :lemmings) else continue
    match command {
      :dig(corners) => {
        stretch = grid.line_through(corners)
        fault = state.field.stretch_fault(stretch) else return stretch
        Console.print("{fault}")
      }
      :pass => return none
      :hint => Console.print(report.stretch_hint(hints.stretch(state, dice)))
      else => Console.print("The night begins with digging, so dig or pass.")
    }
  }
}

fn plan_routes(state: Game, plan: Str) -> List<Route> {
  claim if succeeds {
    commands.parse_plan(plan) returns foragers
      and result.size == foragers.size
      and every i, stops in foragers {
        routing.route_through(state.field, stops) returns route and route == result[i]
      }
  }

  routes = commands.parse_plan(plan).map(stops => routing.route_through(state.field, stops))
  if moves.routes_fault(state.field, routes) is some(fault) { fail fault }
  routes
}

// Every line that was typed after the latest plan is one that leaves a plan standing.
spec fn is_plan_standing() -> Bool {
  after read_line returned line {
    plan_routes called
      or (commands.parse(line) returns typed and typed is :hint | :map | :help | :go)
  }
}

// The program fills in the way between a player's stops, so it shows the routes before they go.
pub fn ask_routes(state: Game, dice: Dice) -> List<Route> {
  claim if succeeds { moves.are_legal_routes(state.field, result) }

  // No `send` is passed over or refused unread. `is_plan_standing` alone would allow that, so long
  // as it dropped the plan.
  claim before plan_routes(_, plan) { last ask returned some(:send(typed)) and typed == plan }
  claim before read_line {
    after read_line returned line { not commands.is_send(line) or plan_routes called }
  }

  // `go` sends the latest plan, unless that or a later line was refused.
  claim if succeeds {
    last ask returned some(typed) and match typed {
      :go => last plan_routes returned routes and result == routes and is_plan_standing()
      :pass => result.is_empty()
      else => false
    }
  }

  claim before hints.routes(seen, given) { identical(seen, state) and identical(given, dice) }

  Console.print("The owl has chosen where to strike.")
  Console.print(report.food_in_reach(state))
  var planned: List<Route>? = none
  loop {
    invariant if planned is some(routes) {
      last plan_routes returned latest and latest == routes and is_plan_standing()
    }

    question = if planned is none {
      "Where will you forage? (send PATCH, PATCH, PATCH, or pass)"
    } else {
      "Ready? (go, or send again to change the routes)"
    }

    // After a slip, `go` mustn't send routes that the player meant to replace. So every answer
    // drops the plan, unless it puts it back.
    standing = planned.take()
    command = ask(question, state, :lemmings) else continue
    match command {
      :send(plan) => {
        routes = plan_routes(state, plan) catch problem {
          Console.print("{problem}")
          continue
        }

        for route in routes { Console.print("  {report.names(route, "-")}") }
        planned = routes
      }
      :go => {
        if standing is some(routes) { return routes }
        Console.print("Plan your routes with send first.")
      }
      :pass => return []
      :hint => {
        Console.print(report.routes_hint(state, hints.routes(state, dice)))
        planned = standing
      }
      else => Console.print("It's time to forage, so send or pass.")
    }
  }
}
