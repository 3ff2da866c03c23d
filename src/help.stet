// The rules, as the player reads them.
import ./field { Food }
import ./game { Meal, Side }
import ./moves

fn rules(meal: Meal) -> Text {
  // On full meals, lemmings who are short of their goal at the thaw have already gone hungry.
  thaw_rule = if meal == game.full_meal {
    ""
  } else {
    "\nIt also wins if the thaw comes first, after night {game.winter_nights}."
  }

  """
    The lemmings win by bringing home {game.winter_food} food, to feed their pups until the thaw.
    The owl wins by catching {game.catches_to_win} foragers first, or if the pups ever go short.{thaw_rule}
    The pups eat {meal} food a night, from night {game.first_meal_night}.

    Each night the lemmings dig one stretch of up to {field.max_stretch_steps} steps, in plain view. Then,
    in secret, they send up to {moves.max_foragers} foragers to different patches of food, and the owl
    picks up to {moves.max_pounces} crossings. A pounce catches every forager whose route runs through
    it, and collapses the crossing for {field.collapse_nights} nights, unless it's dug out sooner.

      N  the nest       M  moss, {Food.moss.load} food a load     X  collapsed for two nights
      ▒  deep drift     S  sedge, {Food.sedge.load}                x  collapsed for one more
      ·  undug snow     B  berries, {Food.berries.load}              (B2 has two loads left)

    The owl can't strike the nest, the drift, or a patch that still has food.
    At dawn you see the computer's move and the odds that it drew from, and it
    learns your habits.
    """
}

const owl_commands = """
  You are the owl. Watch where routes have to meet, and what leads to rich food.
    pounce c3 g4      strike two crossings
  """

const lemming_commands = """
  You are the lemmings. Separate ways to food keep the owl guessing.
    dig d3 d1 b1      dig from d3 up to d1, and then along to b1
    send c2, e4 d5    plan one forager to c2, and one to d5 by way of e4
    go                send them off
  """

const shared_commands = """
    pass              skip a move
    hint              see what the computer would do in your place
    map, help, quit
  """

pub fn text(side: Side, meal: Meal) -> Text {
  own_commands = match side {
    :owl => owl_commands
    :lemmings => lemming_commands
  }

  "\n{rules(meal)}\n\n{own_commands}\n{shared_commands}"
}
