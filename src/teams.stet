// Picks the best three foragers of whom no pounce could catch two. There can be billions of teams,
// and a plan needs a thousand picks, so it searches by branch and bound.
import ./endgame { are_separate }
import ./grid { Crossing, Footprint }
import ./routing { Trail }

pub data Forager { trail: Frozen<Trail>, gain: Int, score: Int }

// The foragers who could go to one patch, best first. Only those count who keep off the barred
// crossings and use all the required ones, and the first always does.
data Queue {
  foragers: [Forager],
  barred: Footprint = Footprint.of([]),
  required: Footprint = Footprint.of([]),
}

fn Queue.narrowed(self, crossing: Crossing, is_required: Bool) -> Queue {
  claim every forager in result.foragers { @foragers.has(forager) }

  var barred = @barred, required = @required
  if is_required { required.add(crossing) } else { barred.add(crossing) }
  first = @foragers.find_where(forager => {
    required.is_within(forager.trail.exposed) and not barred.meets(forager.trail.exposed)
  })

  Queue { foragers: @foragers[(first else @foragers.size)..], barred, required }
}

pub spec fn is_separate(team: [Forager]) -> Bool {
  team.size == 3
    and are_separate(team[0].trail, team[1].trail)
    and are_separate(team[0].trail, team[2].trail)
    and are_separate(team[1].trail, team[2].trail)
}

// The best score ranks first, and then the shortest route. Short routes are less often in each
// other's way, which saves much of the search. One Int sorts much faster than a pair.
fn Forager.rank(self) -> Int { @trail.route.size - @score * grid.width * grid.height }

// Takes a list of foragers for each patch. Returns none if no three are separate.
pub fn best_separate(take by_patch: List<List<Forager>>) -> List<Forager>? {
  claim if result is some(team) {
    is_separate(team) and every forager in team {
      any group in old by_patch { group.has(forager) }
    }
  }

  for edit group in by_patch { group.sort_by_int(forager => forager.rank()) }
  best_above(Int.min_value(), by_patch.map(foragers => Queue { foragers }))
}

fn score_of(team: [Forager]) -> Int { team.sum(forager => forager.score) }

// The best separate team in the queues, if it scores more than `to_beat`.
fn best_above(to_beat: Int, queues: [Queue]) -> List<Forager>? {
  claim if result is some(team) {
    is_separate(team) and every forager in team {
      any queue in queues { queue.foragers.has(forager) }
    }
  }

  // No team can beat the leaders of the three best queues.
  ranked = queues
    .filter(queue => not queue.foragers.is_empty())
    .sorted_by(queue => -queue.foragers[0].score)
  leaders = ranked.first_items(3).map(queue => queue.foragers[0])
  if leaders.size < 3 or score_of(leaders) <= to_beat { return none }
  (owner, crossing) = first_clash(leaders) else return leaders

  // Either that leader's patch has the crossing to itself, or it does without.
  kept = best_above(
    to_beat,
    List.filled_by(ranked.size, i => ranked[i].narrowed(crossing, is_required: i == owner)),
  )
  given_up = best_above(
    kept.map(team => score_of(team)) else to_beat,
    List.filled_by(ranked.size, i => if i == owner {
      ranked[i].narrowed(crossing, is_required: false)
    } else {
      ranked[i]
    }),
  )
  given_up else kept
}

// Finds a forager, by position, and a crossing where one pounce would catch another too.
fn first_clash(team: [Forager]) -> (Int, Crossing)? {
  require team.size == 3
  claim if result is none { is_separate(team) }

  for (i, j) in [(0, 1), (0, 2), (1, 2)] {
    if are_separate(team[i].trail, team[j].trail) { continue }
    crossing =
      team[i].trail.route.first_where(step => team[j].trail.exposed.meets(Footprint.of([step])))
    return (i, crossing else panic("each goes to a patch of its own, so they share a crossing"))
  }

  none
}
