// Why a search from the nest finds just the crossings that a lemming can walk to.
part of field

// Each crossing that was found is the nest, or one open step from an earlier find.
spec fn is_in_search_order(field: Field, found: [Crossing]) -> Bool {
  every at, crossing in found {
    crossing == nest or any earlier in 0..at { field.is_open(found[earlier], crossing) }
  }
}

// The nest was found, and no open tunnel leads out of what was found.
spec fn is_finished(field: Field, found: [Crossing]) -> Bool {
  found.has(nest) and every from in found {
    every to: Crossing {
      if field.is_open(from, to) { found.has(to) }
    }
  }
}

proof fn one_step_on(field: Field, walk: [Crossing], from: Crossing, to: Crossing) {
  require field.leads_to(walk, from), field.is_open(from, to)
  claim field.can_walk_to(to)

  longer = Walk { crossings: walk + [to] }
  prove field.leads_to(longer.crossings, to)
}

proof fn each_find_has_a_walk(field: Field, found: [Crossing], at: Int) {
  require is_in_search_order(field, found), 0 <= at < found.size
  claim field.can_walk_to(found[at])
  decreases at

  if found[at] == nest {
    stay = Walk { crossings: [nest] }
    prove field.leads_to(stay.crossings, nest)
  } else if found[..at].find_where(from => field.is_open(from, found[at])) is some(earlier) {
    each_find_has_a_walk(field, found, earlier)
    prove every walk: Walk {
      if field.leads_to(walk.crossings, found[earlier]) { field.can_walk_to(found[at]) }
    } by {
      one_step_on(field, walk.crossings, found[earlier], found[at])
    }
  }
}

proof fn each_walk_is_found(field: Field, found: [Crossing], walk: [Crossing], end: Crossing) {
  require is_finished(field, found), field.leads_to(walk, end)
  claim found.has(end)

  if walk.size > 1 {
    each_walk_is_found(field, found, walk[..walk.size - 1], walk[walk.size - 2])
  }
}

proof fn search_matches_walks(field: Field, found: [Crossing]) {
  require is_in_search_order(field, found), is_finished(field, found)
  claim every crossing: Crossing { found.has(crossing) == field.can_walk_to(crossing) }

  prove every at, crossing in found { field.can_walk_to(crossing) } by {
    each_find_has_a_walk(field, found, at)
  }

  prove every walk: Walk, end: Crossing {
    if field.leads_to(walk.crossings, end) { found.has(end) }
  } by {
    each_walk_is_found(field, found, walk.crossings, end)
  }
}
