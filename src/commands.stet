// Reads the lines that a player types.
import ./grid { Crossing }

pub type Command =
  | dig(corners: List<Crossing>)
  | send(plan: Text)  // It's left for `parse_plan`, since it's read only when it's time to forage.
  | go
  | pounce(List<Crossing>)
  | pass
  | hint
  | map
  | help
  | quit

pub type BadCommand = unknown | no_crossings | not_a_crossing

pub BadCommand is Shown {
  fn text(self) -> Text {
    match self {
      :unknown => "That isn't a command. Type help for the list."
      :no_crossings => "Name at least one crossing, or type pass."
      :not_a_crossing => "A crossing is a letter and a number, from a1 to i5."
    }
  }
}

// Hyphens count as spaces, so that a route can be typed just as it's printed.
fn parse_crossings(text: Str) -> List<Crossing> {
  spaced = text.replace("-", " ").replace(",", " ")
  if spaced.is_blank() { fail BadCommand.no_crossings }
  spaced.words().map(name => Crossing.named(name) else fail BadCommand.not_a_crossing)
}

// Returns each forager's stops.
pub fn parse_plan(plan: Str) -> List<List<Crossing>> { plan.split(',').map(parse_crossings) }

// The player meant the line as a plan for the foragers, whether or not the rest of it makes sense.
pub spec fn is_send(line: Str) -> Bool { line.lower_ascii().words().list().first() == "send" }

pub fn parse(line: Str) -> Command {
  claim is_send(line) == (succeeds and result is :send(_))

  lowered = line.lower_ascii()
  words = lowered.words().list()
  match words {
    ["dig", ..] => :dig(parse_crossings(words[1..].join(" ")))
    ["send", ..] => :send(words[1..].join(" "))
    ["pounce", ..] => :pounce(parse_crossings(words[1..].join(" ")))
    ["go"] => :go
    ["pass"] => :pass
    ["hint"] => :hint
    ["map"] => :map
    ["help" | "?"] => :help
    ["quit"] => :quit
    else => fail BadCommand.unknown
  }
}
