// What both sides can see: the tunnels, the collapsed crossings and the patches of food.
import graph
import ./grid { Crossing, nest }

part proofs/field

pub const max_stretch_steps = 6
pub const collapse_nights = 2
pub const loads_per_patch = 3

// `load` is the food that one forager brings home.
pub table Food | load: Int {
  moss         | 4
  sedge        | 5
  berries      | 7
}

pub type Loads = Int where 1 <= it <= loads_per_patch
pub data Patch { food: Food, loads_left: Loads = loads_per_patch }
pub data Collapse { crossing: Crossing, nights_left: Size }

pub type Field {
  // A tunnel is stored in the direction that it was dug, and can be walked in both.
  pub readonly tunnels: Set<(Crossing, Crossing)>,
  pub readonly collapses: List<Collapse>,
  pub readonly patches: Map<Crossing, Patch>,
}
  claim every tunnel in @tunnels { tunnel.0.distance(tunnel.1) == 1 }
  claim every collapse in @collapses { 1 <= collapse.nights_left <= 2 }
  // Every route to food has a crossing that the owl can strike, where it leaves the drift.
  claim every site, _ in @patches { not site.touches_drift() }

pub type BadStretch = too_long(steps: Int) | broken | out_of_reach | already_open

pub BadStretch is Shown {
  fn text(self) -> Text {
    match self {
      :too_long(steps) => "That's {steps} steps, and you can dig only {max_stretch_steps} a night."
      :broken => "A stretch has to be one unbroken line."
      :out_of_reach => "A stretch has to touch a crossing that you can walk to from the nest."
      :already_open => "That opens nothing new. Say where the stretch starts and where it ends."
    }
  }
}

pub fn Field.new(take patches: Map<Crossing, Patch>) -> Field {
  require patches.all((site, _) => not site.touches_drift())

  Field { tunnels: Set(), collapses: [], patches }
}

pub fn Field.has_tunnel(self, from: Crossing, to: Crossing) -> Bool {
  @tunnels.has((from, to)) or @tunnels.has((to, from))
}

pub fn Field.is_dug(self, crossing: Crossing) -> Bool {
  claim result == any tunnel in @tunnels { tunnel.0 == crossing or tunnel.1 == crossing }

  crossing.neighbors().any(next => @has_tunnel(crossing, next))
}

pub fn Field.is_collapsed(self, crossing: Crossing) -> Bool {
  @collapses.any(collapse => collapse.crossing == crossing)
}

// Unless it's dug out, the crossing will still be collapsed tomorrow night.
pub spec fn Field.is_freshly_collapsed(self, crossing: Crossing) -> Bool {
  any collapse in @collapses { collapse.crossing == crossing and collapse.nights_left > 1 }
}

pub fn Field.is_open(self, from: Crossing, to: Crossing) -> Bool {
  claim result
    == ((@tunnels.has((from, to)) or @tunnels.has((to, from)))
      and every collapse in @collapses { collapse.crossing != from and collapse.crossing != to })

  @has_tunnel(from, to) and not @is_collapsed(from) and not @is_collapsed(to)
}

// The owl can't strike through the drift, or through plants that are still standing.
pub fn Field.is_sheltered(self, crossing: Crossing) -> Bool {
  claim result == ((crossing.row == 2 and 3 <= crossing.column <= 5) or @patches.has(crossing))

  crossing.is_under_drift() or @patches.has(crossing)
}

pub fn Field.exits(self, from: Crossing) -> List<Crossing> {
  claim every to: Crossing { result.has(to) == @is_open(from, to) }

  from.neighbors().filter(to => @is_open(from, to))
}

// Crossings in the order that they're visited. Unlike the code's lists, it may be of any length.
spec data Walk { crossings: List<Crossing> }

spec fn Field.leads_to(self, walk: [Crossing], end: Crossing) -> Bool {
  walk.first() == nest
    and walk.last() == end
    and every i in 1..walk.size { @is_open(walk[i - 1], walk[i]) }
}

pub spec fn Field.can_walk_to(self, crossing: Crossing) -> Bool {
  opaque
  any walk: Walk { @leads_to(walk.crossings, crossing) }
}

// The crossings that a lemming can walk to from the nest.
pub fn Field.reachable(self) -> Set<Crossing> {
  claim every crossing: Crossing { result.has(crossing) == @can_walk_to(crossing) }

  found = graph.reachable([nest], from => @exits(from))
  prove every from in found.keys() {
    every to in @exits(from) { found.has(to) }
  }

  prove every from in found.keys() {
    every to: Crossing { @exits(from).has(to) == @is_open(from, to) }
  }

  prove is_in_search_order(self, found.keys())
  prove every from in found.keys() {
    every to: Crossing {
      if @is_open(from, to) { found.has(to) }
    }
  }

  proof search_matches_walks(self, found.keys())
  found
}

pub spec fn is_unbroken(line: [Crossing]) -> Bool {
  every i in 1..line.size { line[i - 1].distance(line[i]) == 1 }
}

// A stretch is one short, unbroken line that the lemmings can get to, and that opens something.
pub spec fn Field.is_legal_stretch(self, stretch: [Crossing]) -> Bool {
  stretch.size - 1 <= 6
    and is_unbroken(stretch)
    and any crossing in stretch { @can_walk_to(crossing) }
    and any i in 1..stretch.size { not @is_open(stretch[i - 1], stretch[i]) }
}

pub fn Field.stretch_fault(self, stretch: [Crossing]) -> BadStretch? {
  claim (result is none) == @is_legal_stretch(stretch)

  if stretch.size - 1 > max_stretch_steps { return :too_long(stretch.size - 1) }
  var opens_something = false
  for i in 1..stretch.size {
    if stretch[i - 1].distance(stretch[i]) != 1 { return :broken }
    if not @is_open(stretch[i - 1], stretch[i]) { opens_something = true }
  }

  if not opens_something { return :already_open }
  if not @reachable().has_any(Set.of(stretch)) { return :out_of_reach }
  none
}

// Opens a line of tunnels, and clears any collapse along it.
pub fn Field.dig(edit self, line: [Crossing]) {
  require every i in 1..line.size { line[i - 1].distance(line[i]) == 1 }
  claim every i in 1..line.size { @is_open(line[i - 1], line[i]) }
  claim every tunnel in @tunnels {
    (old @tunnels).has(tunnel) or any i in 1..line.size { tunnel == (line[i - 1], line[i]) }
  }

  claim @collapses == (old @collapses).filter(collapse => not line.has(collapse.crossing))

  for i in 1..line.size { @tunnels.add((line[i - 1], line[i])) }
  @collapses.retain(collapse => not line.has(collapse.crossing))
}

// Where there's no patch, there are no loads.
pub spec fn Field.loads_at(self, site: Crossing) -> Int { @patches.get(site)?.loads_left else 0 }

// No patch has appeared, or changed its kind of food.
pub spec fn Field.has_only_patches_of(self, before: Field) -> Bool {
  every site: Crossing {
    if @patches.get(site) is some(patch) { before.patches.get(site)?.food == patch.food }
  }
}

// Takes one load from a patch. A patch that's been picked bare is gone.
pub fn Field.harvest(edit self, crossing: Crossing) {
  require @patches.has(crossing)
  claim @has_only_patches_of(old self)
  claim every site: Crossing {
    @loads_at(site) == (old self).loads_at(site) - if site == crossing { 1 } else { 0 }
  }

  match Loads.of(@patches[crossing].loads_left - 1) {
    some(left) => @patches[crossing].loads_left = left
    none => @patches.retain((other, _) => other != crossing)
  }
}

// After a night, its pounces have two nights to go, and only the night before's have one.
pub spec fn Field.has_collapses_after(self, before: Field, pounces: [Crossing]) -> Bool {
  every crossing: Crossing {
    @is_freshly_collapsed(crossing) == pounces.has(crossing)
      and @is_collapsed(crossing)
        == (pounces.has(crossing) or before.is_freshly_collapsed(crossing))
  }
}

// Collapses the crossings that the owl struck, and brings older collapses a night nearer to
// opening.
pub fn Field.end_night(edit self, pounces: [Crossing]) {
  claim every crossing in pounces { @is_collapsed(crossing) }
  claim every collapse in @collapses {
    pounces.has(collapse.crossing) or (old self).is_collapsed(collapse.crossing)
  }

  claim @has_collapses_after(old self, pounces)

  older = @collapses
    .filter(collapse => collapse.nights_left > 1)
    .map(collapse => Collapse { ..collapse, nights_left: collapse.nights_left - 1 })
  @collapses = older + pounces.map(crossing => Collapse { crossing, nights_left: collapse_nights })
}
