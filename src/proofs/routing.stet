// Why `sensible_trails` leaves out no route that matters.
part of routing

// One of the trails reaches `next` as safely as `trail` would with one more step.
spec fn leads_on(trails: [Trail], trail: Trail, next: Crossing) -> Bool {
  any onward in trails {
    moves.destination(onward.route) == next and every crossing: Crossing {
      if onward.exposed.has(crossing) { crossing == next or trail.exposed.has(crossing) }
    }
  }
}

// The search began at the nest, and has taken every step on from its first `extended` trails.
spec fn is_searched(field: Field, trails: [Trail], extended: Int) -> Bool {
  0 <= extended <= trails.size
    and trails.size >= 1
    and trails[0].route == [nest]
    and every trail in trails { trail.is_true_to(field) }
    and every i in 0..extended {
      every next: Crossing {
        if field.is_open(moves.destination(trails[i].route), next) {
          leads_on(trails, trails[i], next)
        }
      }
    }
}

// Each footprint that's kept for a crossing is that of a trail which ends there.
spec fn are_arrivals_of(trails: [Trail], arrivals: [List<Footprint>]) -> Bool {
  arrivals.size == grid.width * grid.height and every index, footprints in arrivals {
    every footprint in footprints {
      any trail in trails {
        moves.destination(trail.route).index() == index and trail.exposed == footprint
      }
    }
  }
}

// A finished search can match any walk from the nest, one step at a time.
proof fn matches_any_walk(field: Field, trails: [Trail], walk: [Crossing]) {
  require is_searched(field, trails, trails.size)
  require walk.size >= 1 and walk[0] == nest
  require every i in 1..walk.size { field.is_open(walk[i - 1], walk[i]) }
  claim any trail in trails { trail.is_as_safe_as(walk) }

  if walk.size == 1 {
    prove trails[0].is_as_safe_as(walk)
  } else {
    start = walk[..walk.size - 1]
    matches_any_walk(field, trails, start)
    if trails.first_where(trail => trail.is_as_safe_as(start)) is some(trail) {
      prove leads_on(trails, trail, walk[walk.size - 1])
    }
  }
}
