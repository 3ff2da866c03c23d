// The computer takes a certain win, plays safe on a lean night, and doesn't give up.
import server/scenarios
import ../helpers { places }
import ./terminal { dawn_of, lines_with, passes, play, twelve_nights_of_pounces }

with scenarios

// ── Certain wins ──

// Expects the game to reach this score before this night, and the lemmings to win on it.
fn expect_certain_win(played: Str, score: Str, night: Int) {
  (before, some(rest)) = played.cut_text("Night {night} of") else panic("the game lasts that long")
  expect before.contains(score)
  expect rest.count("Dawn") == 1 and rest.contains("You lose.")

  // Outside the drift, the three routes share no crossing.
  routes = lines_with(rest, "  e3-").map(line => "{line.cut_last(' ').1 else ""}")
  walked = routes
    .flat_map(route => places(route.replace("-", " ")))
    .filter(crossing => not crossing.is_under_drift())
  expect routes.size == 3 and Set.of(walked).size == walked.size

  // The plan held nothing else, and the odds say so.
  (_, some(odds)) = lines_with(rest, "odds were")[0].cut(':') else panic("the odds have a title")
  for chance in odds.trim_suffix(", …").trim_suffix(".").split(',') {
    expect walked.any(crossing => chance == " {crossing} 100%")
  }
}

test "lemmings who are one food short take a certain win" {
  played = play("owl --seed {each(14, 0)}", passes(12))
  expect_certain_win(played, "69 of 70 food, owl 0 of 12", 5)
}

test "the lemmings take a certain win when the owl is one catch short" {
  played = play(
    "owl --seed 8",
    """
      pounce d2 f2; pounce f2 c3; pounce d2 d4; pounce c3 g3
      pounce d2 f2; pounce f2 d2; pounce f2 c3; pounce f2 g3
      {each("pass", "pounce f2 g3", "pounce c3 d2")}
      """,
  )
  expect_certain_win(played, "68 of 70 food, owl 11 of 12", 9)
}

test "a certain win comes first on a lean night, whatever it costs in catches" {
  played = play("owl --seed 249", twelve_nights_of_pounces)
  dawn = dawn_of(12, played)
  expect dawn.contains("74 of 70 food, owl 13 of 12") and dawn.contains("You lose.")
}

test "the computer's owl starves the pups when it can" {
  played = play(
    "lemmings --seed 29",
    """
      dig f3 a3 a2; send h3, a2, f4 g4; go
      dig g4 g3 b3; pass
      dig c5 c3 g3; send h3, c5, f4 g4; go
      dig b3 b4 g4; send g3 g4, h3; go
      """,
  )
  expect lines_with(played, "odds were")[3] == "The owl's odds were: g3 100%, f4 100%."
  expect played.count("Dawn") == 4 and played.contains("onto the open snow.\nYou lose.")
}

// ── Lean nights ──

test "on a lean night, a forager gets home and the pups eat" {
  played = play("owl --seed 80", "pounce f2 g3; pounce g3 g5; pounce f2 g5")
  dawn = dawn_of(3, played)
  expect dawn.contains("Home with") and dawn.contains("- 7 eaten") and dawn.contains("Night 4 of")
}

test "on a lean night, nobody goes for a load that's too small for the meal" {
  played =
    play("owl --seed 11", "pounce g3 f2; pounce g3 e4; pounce f2 e2; pounce g3 f4; pounce g3 e4")
  dawn = dawn_of(5, played)
  expect lines_with(dawn, "  e3-").map(line => "{line.last_bytes(2)}").sorted()
    == ["g5", "i2", "i4"]
  expect dawn.contains("Night 6 of")
}

test "on a lean night, an owl with 9 catches doesn't get three more" {
  played =
    play("owl --seed 151", "pounce g3 f2; pounce g3 c3; pounce f2 g3; pounce f2 c3; pounce d2 g3")
  expect dawn_of(5, played).contains("Night 6 of")
}

test "a lean night with many safe moves isn't predictable" {
  played = play("owl --seed 160", "pounce d4 e2; pounce e4 d4; pounce g3 e2")
  dawn = dawn_of(3, played)
  expect dawn.count("100%") < dawn.count("%") and dawn.contains("Night 4 of")
}

test "with just two loads in reach that would feed the pups, the lemmings gamble" {
  played = play("owl --seed 77", "pounce d2 d4; pounce c3 d4; pounce c3 d4")
  expect dawn_of(3, played).contains("""
      Home with 7 berries  e3-d3-d2-d1-c1-b1
      CAUGHT at c3         e3-d3-c3-b3-a3
      CAUGHT at d4         e3-d3-d4-d5-c5-b5
    Store: 7 delivered - 7 eaten = 0.
    Score: lemmings 7 of 70 food, owl 8 of 12 catches.
    The lemmings' odds were: b3 98%, c3 97%, d2 83%, c1 82%, d4 78%, c5 78%, …
    """)
}

test "a certain meal isn't safe from an owl with 10 catches, so they gamble" {
  earlier = "pounce f2 d4; pounce c3 d2; pounce d4 c3; pounce d4 c3; pounce c3 d4; pounce d2 c3"
  played = play("owl --seed 129", "{earlier}; pounce f2 g3")
  expect dawn_of(7, played).contains("""
    Score: lemmings 44 of 70 food, owl 11 of 12 catches.
    The lemmings' odds were: d1 88%, e1 88%, f1 88%, f2 88%, g3 88%, h3 88%, …
    """)
}

// ── Giving up ──

test "the computer's lemmings don't stay home when they'd need more than a night can bring" {
  played = play(
    "owl --seed 166 --meal 1",
    """
      pounce d2 c3; pounce d2 c3; pounce d2 c3; pounce g2 c3; pounce b2 d2
      pounce d2 c3; pounce d2 c3; pounce d2 c3; pounce d2 b4; pounce d2 c3; pass
      """,
  )
  delivered = lines_with(played, "Store: ").map(line => line.words().get(1)?.to_int() else 0)
  expect delivered[9] == 46 and delivered[10] >= 50

  // The owl could stop them all, but their plan is still mixed.
  odds = lines_with(played, "odds were")[10]
  expect odds == "The lemmings' odds were: c1 100%, e1 100%, f1 100%, f2 85%, e2 65%, b2 42%, …"
  expect lines_with(dawn_of(11, played), "  e3-")
    == ["  Home with 7 berries  e3-e2-f2-f1-e1-d1-c1-b1"]
}
