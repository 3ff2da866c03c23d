// Puts the state of the game, and each night's results, into words.
import ./chart
import ./game { Ending, Game, Night, Side }
import ./grid { Crossing }
import ./habits
import ./hints { Hint, Remark }
import ./moves { Route, Trip }
import ./reckoning { Outlook, Reckoning }

const habits_listed = 3
const odds_listed = 6

pub fn names(crossings: [Crossing], separator: Str) -> Text {
  crossings.map(crossing => "{crossing}").join(separator)
}

pub fn dusk(state: Game) -> Text {
  pups = if state.meals_due() == 0 {
    "The pups are born on night {game.first_meal_night}."
  } else if state.store < state.meals_due() {
    "The pups will go hungry unless {state.meals_due() - state.store} food gets home tonight!"
  } else {
    "The store holds {state.store}, and the pups eat {state.meals_due()} tonight."
  }

  "\n══ Night {state.tonight()} of {game.winter_nights} ══ {pups}"
}

pub fn digging(stretch: [Crossing]) -> Text { "You hear digging along {names(stretch, "-")}." }

// The field, and beside it, on how many nights the player has used each crossing.
pub fn maps(state: Game, player: Side) -> Text {
  found = habits.of(state, player)
  var left = chart.draw(state.field, _ => none), right = List<Text>()
  left.insert(0, "   Under the snow")
  if not found.is_empty() {
    right = chart.draw(state.field, crossing => {
      found.first_where(habit => habit.crossing == crossing).map(habit => "[{habit.nights}]")
    })

    right.insert(0, "   Your crossings, by [nights used]")
  }

  var lines = chart.side_by_side(left, right)
  repeated = found.filter(habit => habit.nights > 1).map(habit => {
    "{habit.crossing} ({habit.nights} of {state.nights.size} nights, {habit.caught} caught)"
  })

  if not repeated.is_empty() {
    lines.push("\nMost predictable: {repeated.first_items(habits_listed).join(", ")}")
  }

  "\n{lines.join("\n")}\n"
}

pub fn food_in_reach(state: Game) -> Text {
  reachable = state.field.reachable()
  patches = state.field.patches
    .filter((site, _) => reachable.has(site))
    .map((site, patch) => "{site} ({patch.food.load})")
  "Food in reach: {if patches.is_empty() { "none" } else { patches.join(", ") }}."
}

fn trip_line(trip: Trip) -> Text {
  fate = match trip.caught_at {
    some(crossing) => "CAUGHT at {crossing}"
    none => "Home with {trip.food.load} {trip.food.name}"
  }

  "  {fate.pad_end(21)}{names(trip.route, "-")}"
}

fn pounce_line(night: Night) -> Text {
  if night.pounces.is_empty() { return "The owl only listened." }
  "The owl pounced on {names(night.pounces, " and ")}, and the snow fell in."
}

// The results of the night that was just played.
pub fn dawn(state: Game) -> Text {
  night = state.nights.last() else panic("dawn follows a night")
  var lines: List<Text> = ["\n── Dawn ──", pounce_line(night)]
  lines += night.trips.map(trip_line)
  if night.trips.is_empty() { lines.push("  No forager left the nest.") }
  lines.push("Store: {state.deliveries()} delivered - {state.meals()} eaten = {state.store}.")
  lines.push(
    "Score: lemmings {state.deliveries()} of {game.winter_food} food, "
      + "owl {state.catches()} of {game.catches_to_win} catches."
  )
  lines.join("\n")
}

// Says which crossings came up most in a plan, given the crossings of each of its moves.
fn chances(plan: [List<Crossing>]) -> Text {
  require not plan.is_empty()

  likeliest = grid.crossings()
    .map(crossing => (crossing, 100 * plan.count(move => move.has(crossing)) / plan.size))
    .filter(((_, percent)) => percent > 0)
    .sorted_by(((_, percent)) => -percent)
    .map(((crossing, percent)) => "{crossing} {percent}%")
  if likeliest.is_empty() { return "none." }
  ending = if likeliest.size > odds_listed { ", …" } else { "." }
  "{likeliest.first_items(odds_listed).join(", ")}{ending}"
}

// The computer's odds, at dawn.
pub fn odds(title: Str, plan: [List<Crossing>]) -> Text { "{title}: {chances(plan)}" }

// A command names every crossing of its move, which leaves no way for the program to fill in.
fn dig_command(stretch: List<Crossing>?) -> Text {
  if stretch is some(line) { "dig {names(line, "-")}" } else { "pass" }
}

fn send_command(routes: [Route]) -> Text {
  if routes.is_empty() { return "pass" }
  "send {routes.map(route => names(route, "-")).join(", ")}"
}

fn pounce_command(pounces: [Crossing]) -> Text {
  if pounces.is_empty() { "pass" } else { "pounce {names(pounces, " ")}" }
}

pub fn stretch_hint(stretch: List<Crossing>?) -> Text { "Hint: {dig_command(stretch)}" }

pub fn routes_hint(state: Game, hint: Hint<List<Route>>) -> Text {
  walked = hint.plan.map(routes => moves.exposed_crossings(state.field, routes))
  drawn_hint(send_command(hint.move), walked, hint.remark)
}

pub fn pounces_hint(hint: Hint<List<Crossing>>) -> Text {
  drawn_hint(pounce_command(hint.move), hint.plan, hint.remark)
}

fn drawn_hint(command: Str, plan: [List<Crossing>], remark: Remark?) -> Text {
  text = "Hint: {command}\nThe hint's odds: {chances(plan)}"
  if remark is some(found) { "{text}\n{words_for(found)}" } else { text }
}

table words_for(remark: Remark) -> Str {
  :certain_win        => "That wins wherever the owl pounces."
  :safety             => "That's safe tonight wherever the owl pounces."
  :risk_of_last_catch => "Careful: the owl could win tonight with its twelfth catch."
  :certain_owl_win    => "That wins wherever the foragers go."
}

fn figure(tenths: Int) -> Text { "{tenths / 10}.{tenths % 10}" }

fn expectation(outlook: Outlook) -> Text {
  "could expect {figure(outlook.food_tenths)} food and {figure(outlook.catch_tenths)} catches"
}

// Whether either of its figures prints as better for this side than the other's does.
fn looks_better(outlook: Outlook, other: Outlook, side: Side) -> Bool {
  match side {
    :lemmings =>
      outlook.food_tenths > other.food_tenths or outlook.catch_tenths < other.catch_tenths
    :owl => outlook.catch_tenths > other.catch_tenths or outlook.food_tenths < other.food_tenths
  }
}

fn comparison(side: Side, own: Outlook, title: Str, command: Str, best: Outlook) -> Text {
  figures = "{figure(best.food_tenths)} food, {figure(best.catch_tenths)} catches"
  named = if looks_better(best, own, side) { "{command} ({figures})" } else { "yours" }
  "Against those odds, your move {expectation(own)}.\n{title}: {named}."
}

pub fn routes_reckoning(reckoned: Reckoning<List<Route>>) -> Text {
  comparison(:lemmings, reckoned.own, "Most food", send_command(reckoned.best_move), reckoned.best)
}

pub fn pounces_reckoning(reckoned: Reckoning<List<Crossing>>) -> Text {
  comparison(:owl, reckoned.own, "Most catches", pounce_command(reckoned.best_move), reckoned.best)
}

// Takes the outlook for the player's move on each night.
pub fn winter(state: Game, outlooks: [Outlook]) -> Text {
  total = Outlook {
    food_tenths: outlooks.sum(outlook => outlook.food_tenths),
    catch_tenths: outlooks.sum(outlook => outlook.catch_tenths),
  }

  "Over the winter, your moves {expectation(total)}. "
    + "It came to {state.deliveries()} and {state.catches()}."
}

table story_of(ending: Ending) -> Str {
  :store_filled => "The store will last until the thaw, and the owl flies south."
  :hunted_out   => "Too few foragers are left, and the tunnels fall silent."
  :pups_hungry  => "The store is empty. Hunger drives the colony up onto the open snow."
  :thaw_came    => "The thaw has come before enough food was gathered, and the tunnels melt away."
}

pub fn verdict(ending: Ending, player: Side) -> Text {
  "{story_of(ending)}\n{if ending.winner == player { "You win!" } else { "You lose." }}"
}
