// What a move could expect, the best move that dawn names, and the winter's totals.
import server/scenarios
import ./terminal { dawn_of, lines_with, passes, play, routes_in, twelve_nights_of_pounces }

with scenarios

// ── The lemmings' move ──

test "dawn names the routes that could expect the most food" {
  played = play("lemmings --seed 1", "dig d3 a3 a2; send a2; go")
  best = lines_with(played, "Most food: ")[0]
  expect played.contains("your move could expect 2.4 food and 0.7 catches.\n{best}")
  expect routes_in(best) == ["e3-d3-c3-b3-a3-a2", "e3-d3-d2-d1", "e3-f3-f4-g4"]
  expect best.ends_with(" (6.8 food, 1.5 catches).")
}

test "routes whose figures print as the best's do are called the best" {
  expect play("lemmings --seed 1", "dig d3 a3 a2; send a2, d1, e4 e5; go").contains("""
    The owl's odds were: e4 45%, f4 45%, d2 43%, b3 23%, c3 22%, a3 20%.
    Against those odds, your move could expect 6.8 food and 1.5 catches.
    Most food: yours.
    """)
}

test "dawn names a best move only if one of its figures prints as better" {
  played = play(
    "lemmings --seed 1 --meal 1",
    """
      dig d3 a3 a2; send a2, d1, e4 e5; go
      pass; send d1, g4; go
      pass; pass; pass; pass
      """,
  )
  best = lines_with(played, "Most food: ")
  expect played.contains("could expect 0.0 food and 2.0 catches.\n{best[1]}")
  expect best[1] == "Most food: pass (0.0 food, 0.0 catches)."
  expect best[3] == "Most food: yours."
}

test "lemmings who pass get a reckoning too" {
  played = play("lemmings --seed 1", passes(6))
  best = lines_with(played, "Most food: ")
  expect played.count("your move could expect 0.0 food and 0.0 catches.") == 3
  expect routes_in(best[0]) == ["e3-d3-d2-d1", "e3-e4-e5", "e3-f3-f4-g4"]
  expect best[0].ends_with(" (4.0 food, 2.0 catches).")
  expect best[1..] == ["Most food: yours.", "Most food: yours."]
}

test "when the only way left is sure to be struck, the best move is to pass" {
  expect play("lemmings --seed 1", "pass; pass; pass; send d1; go").contains("""
    Against those odds, your move could expect 0.0 food and 1.0 catches.
    Most food: pass (0.0 food, 0.0 catches).
    """)
}

// ── The owl's move ──

test "dawn names the pounces that could expect the most catches" {
  played = play("owl --seed 80", "pounce f2 g3; pounce g3 g5; pounce f2 g5")
  expect lines_with(played, "could expect") == [
    "Against those odds, your move could expect 5.2 food and 2.2 catches.",
    "Against those odds, your move could expect 5.0 food and 1.8 catches.",
    "Against those odds, your move could expect 7.6 food and 1.6 catches.",
  ]
  best = lines_with(played, "Most catches: ")
  expect best[0] == "Most catches: yours."
  expect best[1].ends_with(" (4.8 food, 2.0 catches).")
  expect ["c3", "c4"].any(
    other => best[2] == "Most catches: pounce f2 {other} (7.8 food, 1.8 catches)."
  )
  expect lines_with(played, "Most predictable: ").last()
    == "Most predictable: f2 (2 of 3 nights, 2 caught), g3 (2 of 3 nights, 2 caught), "
      + "g5 (2 of 3 nights, 3 caught)"
}

test "pounces that print as many catches as the best, and less food, are called the best" {
  expect play("owl --seed 377", "pounce f2 g3")
    .contains("4.3 food and 1.7 catches.\nMost catches: yours.\n")
}

test "1.65 catches are rounded up, and even a certain win is reckoned" {
  played = play("owl --seed 249", twelve_nights_of_pounces)
  expect dawn_of(1, played).contains("""
    Against those odds, your move could expect 6.6 food and 1.3 catches.
    Most catches: pounce d2 f4 (7.0 food, 1.7 catches).
    """)
  expect dawn_of(12, played)
    .contains("could expect 5.0 food and 2.0 catches.\nMost catches: yours.\n")
}

// ── The whole winter ──

test "the winter's line adds up the dawns, just before the verdict" {
  expect play("owl --seed 249", twelve_nights_of_pounces).contains("""
    Over the winter, your moves could expect 70.9 food and 16.0 catches. It came to 74 and 13.
    The store will last until the thaw
    """)
  expect play("lemmings --seed 1", passes(6)).contains("""
    Over the winter, your moves could expect 0.0 food and 0.0 catches. It came to 0 and 0.
    The store is empty.
    """)
}

test "quitting prints no line about the winter" {
  played = play("owl --seed 80", "pounce f2 g3; pounce g3 g5; pounce f2 g5; {each("quit", "")}")
  expect played.contains("Night 4 of") and not played.contains("Over the winter")
}
