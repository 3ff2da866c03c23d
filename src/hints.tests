import ./commands
import ./helpers { four_spokes, fully_dug }
import ./report
import ./routing
import ./tundra

test "a hinted stretch reads back as just that stretch" (seed: Int) {
  var rng = random.new(seed)
  hint = stretch(Game.new(tundra.new_field(edit rng)), Dice.new(seed, 1))
  typed = commands.parse(report.stretch_hint(hint).trim_prefix("Hint: "))
  expect typed is :dig(corners) and hint == grid.line_through(corners)
}

test "with every tunnel dug, hinted routes read back as just those routes" {
  var rng = random.new(1)
  ground = fully_dug(tundra.new_field(edit rng))
  state = Game.new(ground)
  for move in Set.of(routes(state, Dice.new(1, 1)).plan).keys().first_items(20) {
    printed = report.routes_hint(state, Hint { move, plan: [move], remark: none })
    :send(plan) =
      commands.parse(printed.lines()[0].trim_prefix("Hint: ")) else panic("food is in reach")
    expect commands.parse_plan(plan).map(stops => routing.route_through(ground, stops)) == move
  }
}

test "whichever tunnel the hint leaves out, the owl strikes it about half of the time" {
  state = Game.new(four_spokes())
  var struck = 0
  for seed in 0..400 {
    var rng = random.new(seed)
    drawn = computer.choose_pounces(state, edit rng).move
    hinted = moves.exposed_crossings(state.field, routes(state, Dice.new(seed, 1)).move)
    struck += drawn.count(crossing => not hinted.has(crossing))
  }

  expect 170 <= struck <= 230
}
