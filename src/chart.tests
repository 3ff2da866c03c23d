import ./helpers { at, line, places, small_field }

test "a chart shows tunnels, food, collapses and labels" {
  var field = small_field()
  field.dig(line("b2 b4"))
  field.harvest(at("a3"))
  field.end_night(places("g5"))
  field.end_night(places("e2"))
  drawn = draw(field, crossing => if crossing == at("c3") { "12" } else { none })
  expect side_by_side(drawn, ["Key"]).join("\n") == """
       a   b   c   d   e   f   g   h   i    Key
     1 ·   ·   ·   ·   M3  ·   ·   ·   ·
                       │
     2 ·   │   ·   ·   X   ·   ·   ·   ·
           │           │
     3 S2──┼───12──▒───N───▒   ·   ·   ·
           │               │
     4 ·   │   ·   ·   ·   │   ·   ·   ·
                           │
     5 ·   ·   ·   ·   ·   └───x───────B3
    """
}
