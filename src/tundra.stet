// Lays out the field that a winter begins with.
import random { Rng }
import ./field { Field, Food, Patch }
import ./grid { Crossing, nest }

const patches_per_food = 3

// The richer the food, the farther from the drift it grows.
table grows_at(food: Food, steps_from_drift: Int) -> Bool {
  :moss    | 2     => true
  :sedge   | 3     => true
  :berries | 4..=5 => true
  _        | _     => false
}

// The nearest crossing that's under the drift.
fn door_for(site: Crossing) -> Crossing {
  drift = grid.crossings().filter(crossing => crossing.is_under_drift())
  drift.min_by(crossing => crossing.distance(site)) else panic("the nest is under the drift")
}

// Patches never touch each other or the drift, so every route has a crossing that the owl can
// reach.
fn scatter_patches(edit rng: Rng) -> Map<Crossing, Patch> {
  var sites = grid.crossings(), patches = Map<Crossing, Patch>()
  rng.shuffle(edit sites)
  for food in reverse Food.all {
    for _ in 0..patches_per_food {
      site = sites.first_where(free => {
        grows_at(food, door_for(free).distance(free))
          and patches.all((taken, _) => taken.distance(free) > 1)
      }) else panic("there's room for every patch")

      patches[site] = Patch { food }
    }
  }

  patches
}

// The lemmings begin with tunnels to the moss, and have to dig for anything better.
pub fn new_field(edit rng: Rng) -> Field {
  patches = scatter_patches(edit rng)
  var field = Field.new(patches)
  for site, patch in patches {
    door = door_for(site)
    if patch.food is :moss {
      field.dig(grid.line_through([nest, door, Crossing { ..door, row: site.row }, site]))
    }
  }

  field
}
