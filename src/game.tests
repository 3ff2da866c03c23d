import ./field { BadStretch, Food }
import ./helpers { at, line, no_certain_win, places, small_field }
import ./moves { BadPounces, BadRoutes }

fn three_routes() -> List<Route> { [line("e3 e1"), line("e3 a3"), line("e3 f5 i5")] }

// A game whose only night had this many foragers come home with berries, and this many caught.
fn one_night_with(home: Size, caught: Size) -> Game {
  safe = Trip { route: line("e3 f5 i5"), food: :berries, caught_at: none }
  trips = List.filled(home, safe) + List.filled(caught, Trip { ..safe, caught_at: at("f5") })
  night = Night { trips, pounces: places("f5"), meals: 0 }
  Game { field: small_field(), meal: full_meal, store: night.deliveries(), nights: [night] }
}

test "a night stores what got home, and leaves a caught forager's load in its patch" {
  var game = Game.new(small_field())
  game.play_night(three_routes(), places("c3"))
  expect game.store == Food.moss.load + Food.berries.load
  expect game.catches() == 1
  expect game.field.is_collapsed(at("c3"))
  expect game.field.patches[at("a3")].loads_left == field.loads_per_patch
  expect game.field.patches[at("e1")].loads_left == field.loads_per_patch - 1
}

test "one pounce catches every forager that shares the crossing" {
  var game = Game.new(small_field())
  game.dig(line("c3 c1 e1"))
  game.play_night([line("e3 a3"), line("e3 c1 e1")], places("c3"))
  expect (game.catches(), game.store) == (2, 0)
}

test "illegal moves are refused" {
  var game = Game.new(small_field())
  expect game.dig(line("a1 b1")) fails BadStretch.out_of_reach
  expect game.play_night([line("d3 a3")], []) fails BadRoutes.not_from_nest
  expect game.play_night([], places("b3 c3 e2")) fails BadPounces.too_many
  expect game.tonight() == 1 and not game.has_dug
}

test "the pups eat from the third night, and the owl wins when they go short" {
  var game = Game.new(small_field())
  for _ in 0..2 { game.play_night([line("e3 e1")], []) }
  expect game.store == 8

  game.play_night([], [])
  expect game.store == 1 and game.ending() is none

  game.play_night([line("e3 e1")], [])
  expect (game.deliveries(), game.meals(), game.store) == (12, 12, 0)
  expect game.ending() == :pups_hungry
}

test "the first side to its goal wins, and a tie goes to the lemmings" {
  loads = winter_food.ceil_div(Food.berries.load)
  expect one_night_with(loads - 1, catches_to_win - 1).ending() is none
  expect one_night_with(loads, 0).ending() == :store_filled
  expect one_night_with(loads - 1, catches_to_win).ending() == :hunted_out
  expect one_night_with(loads, catches_to_win).ending() == :store_filled
}

test "pups who eat the very last of the store haven't gone short" {
  var game = Game.new(small_field())
  for _ in 0..2 { game.play_night([], []) }
  game.play_night([line("e3 f5 i5")], [])
  expect (game.meals(), game.store) == (7, 0) and game.ending() is none
}

test "at 69 food, the twelfth night decides the game" {
  var game = no_certain_win()
  while game.tonight() < 12 { game.play_night([], []) }
  expect game.store == 6 and game.ending() is none

  (pounces, ending) = each(("e2", Ending.store_filled), ("c3", Ending.pups_hungry))
  game.play_night([line("e3 b3")], places(pounces))
  expect game.ending() == ending
}

test "smaller meals make one load last longer" {
  (meal, stores) = each((1, "6 5 4 3 2 1 0 0"), (3, "4 1 0"), (6, "1 0"), (7, "0 0"))
  var game = Game.new(small_field(), meal)
  game.play_night([line("e3 f5 i5")], [])
  game.play_night([], [])
  for store in stores.words() {
    expect game.ending() is none
    game.play_night([], [])
    expect game.store == store.to_int()
  }

  expect game.ending() == :pups_hungry
}

test "on smaller meals, the thaw beats well-fed lemmings unless they reach 70 that night" {
  var game = no_certain_win(each(1..=6))
  while game.tonight() < 12 { game.play_night([], []) }
  expect game.ending() is none

  (pounces, ending) = each(("e2", Ending.store_filled), ("c3", Ending.thaw_came))
  game.play_night([line("e3 b3")], places(pounces))
  expect game.ending() == ending and game.meals() == 10 * game.meal
}
