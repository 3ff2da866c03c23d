// Finds the crossings that a side keeps coming back to.
import ./game { Game, Night, Side }
import ./grid { Crossing }
import ./moves

pub data Habit { crossing: Crossing, nights: Int }

fn did_use(side: Side, night: Night, crossing: Crossing) -> Bool {
  match side {
    :owl => night.pounces.has(crossing)
    :lemmings => night.trips.any(trip => {
      trip.route.has(crossing) and crossing != moves.destination(trip.route)
    })
  }
}

// Counts the nights on which each crossing was used, and lists the most used first. Sheltered
// crossings are left out, since being predictable there does no harm.
pub fn of(game: Game, side: Side) -> List<Habit> {
  grid.crossings()
    .filter(crossing => not game.field.is_sheltered(crossing))
    .map(crossing => Habit {
      crossing,
      nights: game.nights.count(night => did_use(side, night, crossing)),
    })
    .filter(habit => habit.nights > 0)
    .sorted_by(habit => -habit.nights)
}
