// Lets tests name crossings as a player does, and gives them a small field to play on.
import ./field { Field, Patch }
import ./grid { Crossing }

pub fn at(name: Str) -> Crossing { Crossing.named(name) else panic("not a crossing") }

pub fn places(names: Str) -> List<Crossing> { names.words().map(name => at(name)) }

pub fn line(corners: Str) -> List<Crossing> { grid.line_through(places(corners)) }

//    a   b   c   d   e   f   g   h   i
// 1                  M
// 2                  |
// 3  S---+---+---+---N---+
// 4                      |
// 5                      +---+---+---B
pub fn small_field() -> Field {
  var field = Field.new(Map.of_pairs([
    (at("e1"), Patch { food: :moss }),
    (at("a3"), Patch { food: :sedge }),
    (at("i5"), Patch { food: :berries }),
  ]))
  for corners in ["e3 e1", "e3 a3", "e3 f5 i5"] { field.dig(line(corners)) }
  field
}
