// Draws the field as lines of text.
import ./field { Field, Food }
import ./grid { Crossing }

// Each crossing takes this many characters, with the tunnel that leads east from it.
const cell_width = 4
const chart_width = 3 + grid.width * cell_width

pub table symbol_of(food: Food) -> Str {
  :moss    => "M"
  :sedge   => "S"
  :berries => "B"
}

// Each crossing shows its label, or with none, what's there on the field.
pub fn draw(field: Field, label: fn(Crossing) -> Text?) -> List<Text> {
  letters = grid.column_letters.char_list().map(letter => "{letter}".pad_end(cell_width))
  var lines: List<Text> = ["   {letters.join("")}"]
  for row in 0..grid.height {
    var across = " {row + 1} ", below = "   "
    for column in 0..grid.width {
      crossing = Crossing { column, row }
      mark = label(crossing) else symbol_at(field, crossing)
      east = if leads(field, crossing, 1, 0) { "─" } else { " " }
      across.add(mark + east.repeat(cell_width - mark.char_count()))
      below.add(if leads(field, crossing, 0, 1) { "│" } else { " " })
      below.add(" ".repeat(cell_width - 1))
    }

    lines.push(across)
    if row + 1 < grid.height { lines.push(below) }
  }

  lines
}

pub fn side_by_side(left: [Text], right: [Text]) -> List<Text> {
  List.filled_by(max(left.size, right.size), i => {
    start = left.get(i) else ""
    line = "{start}{" ".repeat(chart_width + 1 - start.char_count())}{right.get(i) else ""}"
    copy line.trim_end()
  })
}

fn leads(field: Field, from: Crossing, across: Int, down: Int) -> Bool {
  Crossing.at(from.column + across, from.row + down) is some(to) and field.has_tunnel(from, to)
}

fn symbol_at(field: Field, crossing: Crossing) -> Text {
  if crossing == grid.nest { return "N" }
  if crossing.is_under_drift() { return "▒" }
  if field.patches.get(crossing) is some(patch) {
    return "{symbol_of(patch.food)}{patch.loads_left}"
  }

  if field.collapses.first_where(collapse => collapse.crossing == crossing) is some(collapse) {
    return if collapse.nights_left > 1 { "X" } else { "x" }
  }

  junction(
    leads(field, crossing, 0, -1),
    leads(field, crossing, 0, 1),
    leads(field, crossing, -1, 0),
    leads(field, crossing, 1, 0),
  )
}

table junction(north: Bool, south: Bool, west: Bool, east: Bool) -> Str {
  false | false | false | false => "·"
  true  | true  | true  | true  => "┼"
  true  | true  | true  | false => "┤"
  true  | true  | false | true  => "├"
  true  | false | true  | true  => "┴"
  false | true  | true  | true  => "┬"
  true  | false | true  | false => "┘"
  true  | false | false | true  => "└"
  false | true  | true  | false => "┐"
  false | true  | false | true  => "┌"
  false | false | _     | _     => "─"
  _     | _     | false | false => "│"
}
