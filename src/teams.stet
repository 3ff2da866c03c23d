// Picks the best foragers who carry enough between them, and the best three of whom no pounce could
// catch two. There can be billions of such teams, and a plan needs a thousand picks, so it searches
// for those by branch and bound.
import ./grid { Crossing, Footprint }
import ./moves
import ./routing { Trail, are_separate }

pub data Forager { trail: Frozen<Trail>, load: Int, gain: Int, score: Int }

fn Forager.site(self) -> Crossing { moves.destination(@trail.route) }

fn score_of(team: [Forager]) -> Int { team.sum(forager => forager.score) }

fn haul_of(team: [Forager]) -> Int { team.sum(forager => forager.load) }

pub spec fn have_their_own_patches(foragers: [Forager]) -> Bool {
  every i, forager in foragers {
    every j in 0..i { foragers[j].trail.route.last() != forager.trail.route.last() }
  }
}

// The best `count` foragers whose loads add up to `least_haul` or more. Takes them best first.
fn best_carrying(ranked: [Forager], count: Size, least_haul: Int) -> List<Forager>? {
  claim if result is some(team) {
    team.size == count
      and team.sum(forager => forager.load) >= least_haul
      and every forager in team { ranked.has(forager) }
      and if have_their_own_patches(ranked) { have_their_own_patches(team) }
  }

  if ranked.size < count { return none }
  if haul_of(ranked[..count]) >= least_haul { return copy ranked[..count] }
  if count == 0 { return none }

  without_first = best_carrying(ranked[1..], count, least_haul)
  rest =
    best_carrying(ranked[1..], count - 1, least_haul - ranked[0].load) else return without_first
  with_first = [ranked[0]] + rest
  if without_first is some(team) and score_of(team) > score_of(with_first) {
    team
  } else {
    with_first
  }
}

// Takes one forager for each patch. One who isn't worth the risk goes only to make up the haul.
pub fn best_free(take foragers: List<Forager>, least_haul: Int) -> List<Forager>? {
  proved require have_their_own_patches(foragers)
  claim if result is some(team) {
    team.size <= 3
      and team.sum(forager => forager.load) >= least_haul
      and every forager in team { (old foragers).has(forager) }
      and have_their_own_patches(team)
  }

  foragers.sort_by(forager => -forager.score)
  willing = min(foragers.count(forager => forager.score >= 0), moves.max_foragers)
  if haul_of(foragers[..willing]) >= least_haul {
    foragers.truncate(willing)
    return foragers
  }

  var options = List<List<Forager>>()
  for count in willing..=moves.max_foragers {
    options.push(best_carrying(foragers, count, least_haul) else continue)
  }

  options.max_by(team => score_of(team))
}

// The foragers who could go to one patch, best first. Only those count who keep off the barred
// crossings and use all the required ones, and the first always does.
data Queue {
  foragers: [Forager],
  barred: Footprint = Footprint.of([]),
  required: Footprint = Footprint.of([]),
}

fn Queue.narrowed(self, crossing: Crossing, is_required: Bool) -> Queue {
  claim every forager in result.foragers { @foragers.has(forager) }

  var barred = @barred, required = @required
  if is_required { required.add(crossing) } else { barred.add(crossing) }
  first = @foragers.find_where(forager => {
    required.is_within(forager.trail.exposed) and not barred.meets(forager.trail.exposed)
  })

  Queue { foragers: @foragers[(first else @foragers.size)..], barred, required }
}

pub spec fn is_separate(team: [Forager]) -> Bool {
  team.size == 3
    and are_separate(team[0].trail, team[1].trail)
    and are_separate(team[0].trail, team[2].trail)
    and are_separate(team[1].trail, team[2].trail)
}

// The best score ranks first, and then the shortest route. Short routes are less often in each
// other's way, which saves much of the search. One Int sorts much faster than a pair.
fn Forager.rank(self) -> Int { @trail.route.size - @score * grid.width * grid.height }

// Takes a list of foragers for each patch. Returns none if no three are separate, and carry
// `least_haul` between them.
pub fn best_separate(take by_patch: List<List<Forager>>, least_haul: Int) -> List<Forager>? {
  claim if result is some(team) { team.sum(forager => forager.load) >= least_haul }
  claim if result is some(team) {
    is_separate(team) and every forager in team {
      any group in old by_patch { group.has(forager) }
    }
  }

  for edit group in by_patch { group.sort_by_int(forager => forager.rank()) }
  best_above(Int.min_value(), by_patch.map(foragers => Queue { foragers }), least_haul)
}

// The best separate team in the queues, if it scores more than `to_beat`.
fn best_above(to_beat: Int, queues: [Queue], least_haul: Int) -> List<Forager>? {
  claim if result is some(team) { team.sum(forager => forager.load) >= least_haul }
  claim if result is some(team) {
    is_separate(team) and every forager in team {
      any queue in queues { queue.foragers.has(forager) }
    }
  }

  // No team can beat the best three of the queues' leaders.
  ranked = queues
    .filter(queue => not queue.foragers.is_empty())
    .sorted_by(queue => -queue.foragers[0].score)
  leaders = try best_carrying(ranked.map(queue => queue.foragers[0]), 3, least_haul)
  if score_of(leaders) <= to_beat { return none }
  (clasher, crossing) = first_clash(leaders) else return leaders
  owner = ranked.find_where(queue => queue.foragers[0].site() == leaders[clasher].site())

  // Either that leader's patch has the crossing to itself, or it does without.
  kept = best_above(
    to_beat,
    List.filled_by(ranked.size, i => ranked[i].narrowed(crossing, is_required: owner == i)),
    least_haul,
  )
  given_up = best_above(
    kept.map(team => score_of(team)) else to_beat,
    List.filled_by(ranked.size, i => if owner == i {
      ranked[i].narrowed(crossing, is_required: false)
    } else {
      ranked[i]
    }),
    least_haul,
  )
  given_up else kept
}

// Finds a forager, by position, and a crossing where one pounce would catch another too.
fn first_clash(team: [Forager]) -> (Int, Crossing)? {
  require team.size == 3
  claim if result is none { is_separate(team) }

  for (i, j) in [(0, 1), (0, 2), (1, 2)] {
    if are_separate(team[i].trail, team[j].trail) { continue }
    crossing =
      team[i].trail.route.first_where(step => team[j].trail.exposed.meets(Footprint.of([step])))
    return (i, crossing else panic("each goes to a patch of its own, so they share a crossing"))
  }

  none
}
