// The computer chooses before the player does, and nothing gives its move away.
import server/scenarios
import ./terminal { lines_with, play }

with scenarios

test "the seed, which would give away every draw, is printed only at the end" {
  played = play("{each("owl", "lemmings")} --seed 987654", "map; help; pass;".repeat(12))
  expect played.count("987654") == 1 and played.ends_with("--seed 987654.\n")
}

test "the owl pounces on the same places, whatever routes the player picks" {
  pounces = ["pass", "send d1; go", "send a2; map; send e5, g4; go"].map(routes => {
    lines_with(play("lemmings --seed 1", "dig d3 a2; {routes}"), "The owl pounced")
  })

  expect Set.of(pounces).size == 1
}

test "the lemmings take the same routes, wherever the player pounces" {
  routes = ["pass", "pounce d2 e4", "pounce f4"].map(pounces => {
    lines_with(play("owl --seed 1", pounces), "  e3-").map(line => "{line.cut('-').1 else ""}")
  })

  expect Set.of(routes).size == 1
}
