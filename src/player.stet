// Asks the person at the terminal for moves, until they give a legal one.
import io
import system
import ./commands { Command }
import ./game { Game, Side }
import ./grid { Crossing }
import ./help
import ./moves
import ./report

// The player typed quit, or their input ended.
pub data Quit {}

// Skips blank lines.
fn read_line() -> Text {
  loop {
    line = (io.read_stdin_line(system.no_limit) else fail Quit {}).utf8_lossy()
    if not line.is_blank() { return line }
  }
}

// Returns the next command that's a move, and deals with the others here.
fn ask(question: Str, state: Game, side: Side) -> Command {
  loop {
    Console.print("> {question}")
    line = read_line()
    command = commands.parse(line) catch problem {
      Console.print("{problem}")
      continue
    }

    match command {
      :help => Console.print(help.text(side))
      :map => Console.print(report.maps(state, side))
      :quit => fail Quit {}
      else => return command
    }
  }
}

pub fn ask_pounces(state: Game) -> List<Crossing> {
  loop {
    match ask("Where will you strike? (pounce CROSSING CROSSING, or pass)", state, :owl) {
      :pounce(pounces) => {
        fault = moves.pounces_fault(state.field, pounces) else return pounces
        Console.print("{fault}")
      }
      :pass => return []
      else => Console.print("An owl can only pounce or pass.")
    }
  }
}
