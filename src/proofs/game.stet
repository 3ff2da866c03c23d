// The counting arguments behind the claims on meals and loads.
part of game

// The pups never eat more than they need, so no later night can make up for a short one.
proof fn a_short_meal_shows_in_the_total(nights: [Night], meal: Meal) {
  require every i, night in nights { night.meals <= appetite_on(i + 1, meal) }
  claim nights.sum(night => night.meals) <= meal * max(nights.size - 2, 0)
  claim (nights.sum(night => night.meals) < meal * max(nights.size - 2, 0))
    == have_pups_gone_short(nights, meal)

  if nights.size > 0 {
    a_short_meal_shows_in_the_total(nights[..nights.size - 1], meal)
  }
}

proof fn a_patch_gives_one_load(trips: [Trip], site: Crossing) {
  require every i in 0..trips.size {
    every j in 0..i { trips[j].route.last() != trips[i].route.last() }
  }

  claim loads_taken(trips, site) <= 1
}
