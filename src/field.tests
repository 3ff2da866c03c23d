import ./helpers { at, line, places, small_field }

test "a stretch has to be short, unbroken, within reach and new" {
  field = small_field()
  expect field.stretch_fault(line("e1 a3")) is none
  expect field.stretch_fault(line("b1 b5")) is none  // It meets the network in its middle.
  expect field.stretch_fault(line("e1 a4")) == :too_long(7)
  expect field.stretch_fault(places("e3 e5")) == :broken
  expect field.stretch_fault(line("a1 c1")) == :out_of_reach
  expect field.stretch_fault(line(each("a3 e3", "e3", ""))) == :already_open
}

test "a collapse cuts the tunnel for two nights" {
  var field = small_field()
  field.end_night(places("c3"))
  for _ in 0..2 {
    expect not field.reachable().has(at("a3"))
    expect field.stretch_fault(line("a3 a1")) == :out_of_reach
    field.end_night([])
  }

  expect field.reachable().has(at("a3"))
}

test "digging through a collapse reopens all of its tunnels" {
  var field = small_field()
  field.end_night(places("c3 e2"))
  field.dig(line("d3 c5"))
  expect field.exits(at("c3")) == places("b3 d3 c4")
  expect field.is_collapsed(at("e2"))
}

test "a patch gives shelter until its last load is taken" {
  var field = small_field()
  for _ in 0..loads_per_patch {
    expect field.is_sheltered(at("e1"))
    field.harvest(at("e1"))
  }

  expect not field.is_sheltered(at("e1"))
  expect field.patches.keys() == places("a3 i5")
}

test "a crossing that's dug out and struck again is closed for two full nights" {
  var field = small_field()
  field.end_night(places("c3"))
  field.dig(line("d3 c3"))
  field.end_night(places("c3"))
  field.end_night([])
  expect field.is_collapsed(at("c3"))

  field.end_night([])
  expect not field.is_collapsed(at("c3"))
}
