import ./helpers { line, places, small_field }

fn summary(game: Game, side: Side) -> Text {
  of(game, side).map(habit => "{habit.crossing}={habit.nights}").join(" ")
}

expect summary(Game.new(small_field()), :lemmings) == ""

test "each side's own crossings are counted, once a night" {
  var game = Game.new(small_field())
  game.dig(line("c3 c1 e1"))
  game.play_night([line("e3 a3"), line("e3 c1 e1")], places("e2 g5"))
  game.dig(line("f5 g5"))
  game.play_night([line("e3 a3")], places("g5"))
  expect summary(game, :lemmings) == "b3=2 c3=2 c1=1 d1=1 c2=1"
  expect summary(game, :owl) == "g5=2 e2=1"
}

test "each forager counts where it was caught, and not at a pounce further on" {
  var game = Game.new(small_field())
  game.dig(line("c3 c1 e1"))
  game.play_night([line("e3 a3"), line("e3 c1 e1")], places("b3 c3"))
  for habit in of(game, each(Side.all)) {
    expect habit.caught == if "{habit.crossing}" == "c3" { 2 } else { 0 }
  }
}
