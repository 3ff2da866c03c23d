import random
import ./helpers { four_spokes, small_field }
import ./moves

type Haul = Int where 0 <= it <= 21

test "the team scores as much as the best of all separate teams that carry enough" (
  has_spokes: Bool,
  corners: [Crossing; 6],
  collapsed: [Crossing; 2],
  least_haul: Haul,
  seed: Int,
) {
  var field = if has_spokes { four_spokes() } else { small_field() }, rng = random.new(seed)
  field.dig(grid.line_through(corners))
  field.end_night(collapsed.filter(crossing => not field.is_sheltered(crossing)))

  // So few scores make for many ties.
  loads = Map.of(field.patches.keys(), site => (site, 4 + rng.below(4)))
  foragers = routing.sensible_trails(field).map(trail => {
    load = loads[moves.destination(trail.route)]
    Forager { trail: Frozen.of(trail), load, gain: 0, score: rng.below(8) - 2 }
  })

  var scores = List<Int>()
  for i, a in foragers {
    others = foragers[..i].filter(other => are_separate(a.trail, other.trail))
    for j, b in others {
      for c in others[..j] {
        if are_separate(b.trail, c.trail) and a.load + b.load + c.load >= least_haul {
          scores.push(a.score + b.score + c.score)
        }
      }
    }
  }

  by_patch = field.patches.map((site, _) => {
    foragers.filter(forager => moves.destination(forager.trail.route) == site)
  })

  expect best_separate(by_patch, least_haul).map(team => score_of(team)) == scores.max()
}
