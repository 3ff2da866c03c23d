// Finds the crossings that a side keeps coming back to.
import ./game { Game, Night, Side }
import ./grid { Crossing }
import ./moves

pub data Habit { crossing: Crossing, nights: Int, caught: Int }

fn did_use(side: Side, night: Night, crossing: Crossing) -> Bool {
  match side {
    :owl => night.pounces.has(crossing)
    :lemmings => night.trips.any(trip => {
      trip.route.has(crossing) and crossing != moves.destination(trip.route)
    })
  }
}

// The nights on which the owl struck the crossing, or a route passed through it on the way to food.
spec fn nights_used(nights: [Night], side: Side, crossing: Crossing) -> Int {
  nights.count(night => match side {
    :owl => night.pounces.has(crossing)
    :lemmings => any trip in night.trips {
      trip.route.has(crossing) and trip.route.last() != crossing
    }
  })
}

// The foragers that dawn reported caught at the crossing.
spec fn catches_at(nights: [Night], crossing: Crossing) -> Int {
  nights.sum(night => night.trips.count(trip => trip.caught_at == crossing))
}

// Counts the nights on which each crossing was used, and lists the most used first. Sheltered
// crossings are left out, since being predictable there does no harm.
pub fn of(game: Game, side: Side) -> List<Habit> {
  claim every habit in result {
    habit.nights == nights_used(game.nights, side, habit.crossing)
  }

  claim every habit in result { habit.caught == catches_at(game.nights, habit.crossing) }
  claim every i in 1..result.size { result[i - 1].nights >= result[i].nights }
  claim every crossing: Crossing {
    result.any(habit => habit.crossing == crossing)
      == (nights_used(game.nights, side, crossing) > 0 and not game.field.is_sheltered(crossing))
  }

  counted = grid.crossings()
    .filter(crossing => not game.field.is_sheltered(crossing))
    .map(crossing => Habit {
      crossing,
      nights: game.nights.count(night => did_use(side, night, crossing)),
      caught: game.nights.sum(night => night.trips.count(trip => trip.caught_at == crossing)),
    })

  prove every habit in counted {
    habit.nights == nights_used(game.nights, side, habit.crossing)
  }

  prove every crossing: Crossing {
    game.field.is_sheltered(crossing) or any habit in counted { habit.crossing == crossing }
  } by {
    prove grid.crossings()[crossing.index()] == crossing
  }

  counted.filter(habit => habit.nights > 0).sorted_by(habit => -habit.nights)
}
