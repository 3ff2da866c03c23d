import ./helpers { at, line, places }

expect "{nest}" == "e3"
expect crossings().filter(crossing => crossing.is_under_drift()) == places("d3 e3 f3")

expect crossings().filter(crossing => crossing.touches_drift())
  == places("d2 e2 f2 c3 d3 e3 f3 g3 d4 e4 f4")

expect at("a1").neighbors() == places("b1 a2")
expect at("i5").neighbors() == places("h5 i4")
expect line("d3 b2 b1") == places("d3 c3 b3 b2 b1")
expect line("").is_empty()

test "a crossing's name reads back" (crossing: Crossing) {
  expect Crossing.named("{crossing}") == crossing
}

test "other words name no crossing" {
  expect Crossing.named(each("", "a", "a0", "a6", "j1", "1a", "a11", "é")) is none
}

test "a line visits its corners, one step at a time" (corners: List<Crossing>) {
  drawn = line_through(corners)
  expect corners.all(corner => drawn.has(corner))
  for i in 1..drawn.size { expect drawn[i].distance(drawn[i - 1]) == 1 }
}

test "footprints compare as sets do" (these: List<Crossing>, those: List<Crossing>) {
  expect Footprint.of(these).meets(Footprint.of(those)) == these.any(one => those.has(one))
  expect Footprint.of(these).is_within(Footprint.of(those)) == these.all(one => those.has(one))
}
