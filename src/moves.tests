import ./helpers { at, line, places, small_field }

test "routes run from the nest to different patches, through open tunnels" {
  var field = small_field()
  expect routes_fault(field, []) is none
  expect routes_fault(field, [line("e3 e1"), line("e3 a3"), line("e3 f5 i5")]) is none
  expect routes_fault(field, [line("d3 a3")]) == :not_from_nest
  expect routes_fault(field, [line("e3 b3")]) == :no_food(at("b3"))
  expect routes_fault(field, [places("e3 e1")]) == :closed(at("e3"), at("e1"))
  expect routes_fault(field, [line("e3 i5")]) == :closed(at("f3"), at("g3"))

  north: Route = line("e3 e1")
  expect routes_fault(field, [north, north]) == :patch_taken(at("e1"))
  expect routes_fault(field, [north, north, north, north]) == :too_many

  field.end_night(places("e2"))
  expect routes_fault(field, [north]) == :closed(at("e3"), at("e2"))
}

test "pounces land on different open crossings, away from shelter" {
  var field = small_field()
  field.end_night(places("g5"))
  expect pounces_fault(field, places(each("", "c3", "c3 e2"))) is none
  expect pounces_fault(field, places("b3 c3 e2")) == :too_many
  expect pounces_fault(field, places("c3 c3")) == :repeated(at("c3"))
  for crossing in places("e3 d3 a3") {
    expect pounces_fault(field, [crossing]) == :sheltered(crossing)
  }

  for crossing in places("a1 g5") {
    expect pounces_fault(field, [crossing]) == :no_tunnel(crossing)
  }
}

test "a forager is caught at the first pounce on its way, and brings nothing home" {
  trip = walk(small_field(), line("e3 a3"), places("b3 c3"))
  expect trip.caught_at == at("c3")
  expect trip.delivery() == 0
}

test "a pounce beside the route misses" {
  trip = walk(small_field(), line("e3 a3"), places("e2 c2"))
  expect trip.caught_at is none
  expect trip.delivery() == Food.sedge.load
}
