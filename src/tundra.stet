// Lays out the field that a winter begins with.
import random { Rng }
import ./field { Field, Food, Patch }
import ./grid { Crossing, nest }

const patches_per_food = 3

// The richer the food, the farther from the drift it grows.
table grows_at(food: Food, steps_from_drift: Int) -> Bool {
  :moss    | 2     => true
  :sedge   | 3     => true
  :berries | 4..=5 => true
  _        | _     => false
}

fn steps_from_drift(crossing: Crossing) -> Int {
  drift = grid.crossings().filter(other => other.is_under_drift())
  drift.map(other => other.distance(crossing)).min() else panic("the nest is under the drift")
}

// Patches never touch each other or the drift, so every route has a crossing that the owl can
// reach.
fn scatter_patches(edit rng: Rng) -> Map<Crossing, Patch> {
  var sites = grid.crossings(), patches = Map<Crossing, Patch>()
  rng.shuffle(edit sites)
  for food in reverse Food.all {
    for _ in 0..patches_per_food {
      site = sites.first_where(free => {
        grows_at(food, steps_from_drift(free))
          and patches.all((taken, _) => taken.distance(free) > 1)
      }) else panic("there's room for every patch")

      patches[site] = Patch { food }
    }
  }

  patches
}

// The lemmings begin with tunnels to the moss, and have to dig for anything better.
pub fn new_field(edit rng: Rng) -> Field {
  patches = scatter_patches(edit rng)
  var field = Field.new(patches)
  for site, patch in patches {
    if patch.food is :moss { field.dig(grid.line_through([nest, site])) }
  }

  field
}
