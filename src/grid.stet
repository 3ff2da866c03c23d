// The map's geometry: its crossings, their names, and the lines between them.

pub const width = 9
pub const height = 5
pub const column_letters = "abcdefghi"

pub type Column = Int where 0 <= it < width
pub type Row = Int where 0 <= it < height

// A point where tunnels can meet. Players name it like a chess square, with a1 at the top left.
pub data Crossing { column: Column, row: Row }

pub const nest = Crossing { column: 4, row: 2 }

pub Crossing is Shown {
  fn text(self) -> Text { "{Char(column_letters[@column])}{@row + 1}" }
}

// Returns none for a position off the map.
pub fn Crossing.at(column: Int, row: Int) -> Crossing? {
  Crossing { column: try Column.of(column), row: try Row.of(row) }
}

pub fn Crossing.named(name: Str) -> Crossing? {
  [letter, digit] = name.bytes else return none
  Crossing.at(try column_letters.bytes.find(letter), Int(try digit.to_digit(10)) - 1)
}

// Every crossing, in reading order.
pub fn crossings() -> List<Crossing> {
  claim result.size == width * height and every i, crossing in result { crossing.index() == i }
  claim every crossing: Crossing {
    result[crossing.index()] == crossing and result.has(crossing)
  }

  var all = List<Crossing>()
  for row in 0..height {
    for column in 0..width { all.push(Crossing { column, row }) }
  }

  all
}

// The crossing's position in `crossings()`.
pub fn Crossing.index(self) -> Size { @row * width + @column }

// How many steps apart two crossings are. There are no diagonal steps.
pub fn Crossing.distance(self, other: Crossing) -> Int {
  (@column - other.column).abs() + (@row - other.row).abs()
}

pub fn Crossing.neighbors(self) -> List<Crossing> {
  claim every other: Crossing { result.has(other) == (@distance(other) == 1) }

  [(-1, 0), (1, 0), (0, -1), (0, 1)].filter_map(
    ((across, down)) => Crossing.at(@column + across, @row + down)
  )
}

// A deep drift covers the nest and the crossing on each side of it.
pub fn Crossing.is_under_drift(self) -> Bool { @row == nest.row and @distance(nest) <= 1 }

// Whether the crossing is under the drift, or one step from it.
pub fn Crossing.touches_drift(self) -> Bool {
  (@row - nest.row).abs() <= 1 and @distance(nest) <= 2
}

// Lists every crossing on a line that visits the corners in order. Between two corners that share
// neither a row nor a column, it runs along the row first.
pub fn line_through(corners: [Crossing]) -> List<Crossing> {
  var here = corners.first() else return []
  var line: List<Crossing> = [here]
  for corner in corners {
    while here != corner {
      if here.column != corner.column {
        here.column += (corner.column - here.column).sign()
      } else {
        here.row += (corner.row - here.row).sign()
      }

      line.push(here)
    }
  }

  line
}

// A set of crossings in one word, since the computer compares millions of them each night.
pub type Footprint { bits: u64 = 0 }
  claim @bits < 1 << (width * height)

pub spec fn Footprint.has(self, crossing: Crossing) -> Bool {
  opaque
  (@bits & (u64(1) << crossing.index())) != 0
}

pub fn Footprint.of(members: [Crossing]) -> Footprint {
  claim every crossing: Crossing { result.has(crossing) == members.has(crossing) }

  var footprint = Footprint {}
  for crossing in members { footprint.add(crossing) }
  footprint
}

pub fn Footprint.add(edit self, crossing: Crossing) {
  claim every other: Crossing { @has(other) == (other == crossing or (old self).has(other)) }

  @bits |= u64(1) << crossing.index()
}

pub fn Footprint.meets(self, other: Footprint) -> Bool {
  claim result == any crossing: Crossing { @has(crossing) and other.has(crossing) }

  // The lowest bit that's in both names a crossing that they share.
  spec lowest = Int((@bits & other.bits).trailing_zeros())
  prove if (@bits & other.bits) != 0 {
    Crossing.at(lowest % width, lowest / width) is some(both) and @has(both) and other.has(both)
  }

  (@bits & other.bits) != 0
}

pub fn Footprint.is_within(self, other: Footprint) -> Bool {
  claim result == every crossing: Crossing {
    if @has(crossing) { other.has(crossing) }
  }

  // The lowest bit that the other lacks names a crossing that's outside it.
  spec lowest = Int((@bits & ~other.bits).trailing_zeros())
  prove if (@bits & ~other.bits) != 0 {
    Crossing.at(lowest % width, lowest / width) is some(own) and @has(own) and not other.has(own)
  }

  (@bits & ~other.bits) == 0
}
