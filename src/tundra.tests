import ./game

test "a new field has enough food, moss within reach, and no sheltered way to a patch" {
  for seed in 0..500 {
    var rng = random.new(seed)
    field = new_field(edit rng)
    expect field.patches.values().sum(patch => patch.food.load * patch.loads_left)
      > game.winter_food
    for site, patch in field.patches {
      if patch.food is :moss { expect field.reachable().has(site) }
      expect not site.neighbors().any(next => field.is_sheltered(next))
    }
  }
}

test "the seed decides the field" {
  var first = random.new(1), again = random.new(1), other = random.new(2)
  patches = new_field(edit first).patches
  expect new_field(edit again).patches == patches
  expect new_field(edit other).patches != patches
}
