import ./helpers { places }

fn parse_send(line: Str) -> List<List<Crossing>> {
  :send(plan) = parse(line) else panic("the line begins with send")
  parse_plan(plan)
}

expect parse("dig d3 b1") == :dig(places("d3 b1"))
expect parse("  POUNCE\tC3, e2 ") == :pounce(places("c3 e2"))

expect parse_send("send e3-e2-e1, c3 a3,i5") == [places("e3 e2 e1"), places("c3 a3"), places("i5")]

expect ["go", "pass", "hint", "map", "help", "?", "quit"].map(word => parse(word))
  == [:go, :pass, :hint, :map, :help, :help, :quit]

type Stops = List<Crossing> where it.size >= 1
type Foragers = List<Stops> where it.size >= 1

test "a move reads back with all of its crossings, in order" (foragers: Foragers) {
  for separator in [" ", "-", " \t "] {
    typed = foragers.map(stops => stops.map(stop => "{stop}").join(separator))
    expect parse("dig {typed[0]}") == :dig(foragers[0])
    expect parse("pounce {typed[0]}".upper_ascii()) == :pounce(foragers[0])
    expect parse_send("send {typed.join(",")}") == foragers.map(stops => copy stops[..])
  }
}

test "a slip is refused, and never read as some other move" {
  expect parse(each("", "fly", "c3", "pass c3", "go e1")) fails :unknown
  expect parse(each("dig", "pounce -")) fails :no_crossings
  expect parse(each("dig d3 z9", "pounce c33", "dig ❄")) fails :not_a_crossing
  expect parse_send(each("send", "send a1,,b2")) fails :no_crossings
  expect parse_send("send a0") fails :not_a_crossing
}

test "no line makes it panic" (text: Text) {
  _ = parse(text) catch _ { :pass }
  _ = parse_send("send {text}") catch _ { [] }
}
