# Notes

## Open questions
None.

## Rules that must always hold
1. A forager is caught only where its route meets a pounce, and there it never gets away.
2. A forager walks only through open tunnels, from the nest to food.
3. Stored food equals deliveries minus meals, and nobody eats food that isn't there.
4. The computer picks its routes or ambushes before it learns mine, and doesn't change them after.
   They stay unprinted until dawn, and the move that I typed is the one that's played.
5. A pounce collapses its crossing, and never lands on the nest or other shelter.
6. Tunnels come only from digging: one stretch a night, which the owl gets to see.
7. Every game has a winner by the thaw.
8. The computer's lemmings never pass up a certain win: legal routes that, after tonight's dig, would
   take the deliveries to 70 wherever the owl pounced. Every move in their plan is then such a win.
9. On a lean night, when the store holds less than the meal, they never risk losing that night if some
   legal routes, after tonight's dig, rule the loss out. Every move in their plan is then such a safe
   move: wherever the owl pounces, it doesn't win by hunger, by its twelfth catch or by the thaw.
10. Asking for a hint changes nothing: the same seed and moves give the same game, however often I ask.
11. The coach gives nothing of the computer's move away before dawn.
12. Every move that the coach names is legal for the night that it's about, and no legal move could
    expect more than the one named at dawn.
13. The pups never eat more than the meal (`--meal`, 1 to 7) in a night, and go short only when there's
    less than that to eat.
14. A game prints just the same with `--meal 7` as without `--meal`.
15. Neither the computer's owl nor a hint for the owl passes up a certain win: legal pounces that win
    tonight whatever legal routes are sent, or if none are. Every move in the plan is then such a win.
16. Neither the computer's lemmings nor hinted routes give up when they needn't, except to be safe on a
    lean night. A move gives up if, with all its foragers home, they'd still need more than 21 for each
    night that's left. If some safe routes don't give up, every move in the plan is one of those.
17. `go` never sends routes that were planned before a refused line.

## Other rules that a player would notice
- A collapse lasts two nights, unless it's dug out sooner.
- Each side learns the other's move at dawn. The odds shown are those of the plan that was drawn from.
  They name its six likeliest unsheltered crossings, rounded down, and none that's under 1%.
- The seed is printed only when the game is over.
- The map of habits counts a crossing once a night, along the whole of a route, even past where its
  forager was caught. It leaves out the route's own patch, and whatever is sheltered now. Up to three
  crossings that were used more than once are named as the most predictable. Each says how many foragers
  were reported caught there, even if that's 0. One whose route met both pounces counts at the first.
- The store starts empty. The pups eat one meal a night from night 3 to night 12, after that night's
  deliveries. If there's less, they eat it all and the owl wins.
- If night 12 ends short of 70 food, the owl wins. The verdict blames the thaw only if neither catches
  nor hunger ended the game. The printed rules mention this just when the meal is under 7.
- On night 12 only a certain win is safe, so a hint never calls a mere certain meal safe then.
- The computer weighs a forager's life by how far the deliveries are ahead of 7 a night, whatever the
  meal, since that's the pace that reaches 70 by the thaw. It gives it no weight on a lean night or the last.
- If both sides reach their goals on the same night, the lemmings win.
- Where no win is certain, the computer takes more risk for a load that would win than for an ordinary
  one, and as the owl it guards such a load more. Its foragers may still stay home if the owl can
  stop them all, unless that would be giving up.
- When staying home would be giving up, the lemmings still mix their good moves, even if the owl could
  stop them all. A certain win is one move, though. If every move gives up, they plan as on other nights.
- The owl's certain win is one move, with odds of 100%. It's a `pass` if the lemmings would lose anyway.
- The computer doesn't dig for a certain win, for safety or to avoid giving up, and may miss a stretch
  that would do it.
- Its lemmings keep to safe moves only on a lean night. On any other they may risk the twelfth catch, and
  where no move is safe they may pass up a certain meal.
- A field has three patches each of moss (4 food a load), sedge (5) and berries (7), the richer ones
  farther out. Only the moss has tunnels at first.
- A patch holds three loads, and takes one forager a night. A caught forager's load stays there.
- Routes may pass through a patch. Once it's picked bare, it no longer shelters its crossing.
- Up to three foragers go out each night, however many have been caught.
- A stretch has to touch a crossing that can be reached from the nest, and open something. Steps along
  old tunnels count toward its six. Between corners that don't line up, it runs along the row first.
- A route never visits a crossing twice. To each stop in turn, it takes the shortest way that leaves a
  way through the rest, so it's refused only if there's none. A stop named twice running counts once.
- The owl can strike only where there's a tunnel that hasn't already collapsed.
- A refused command costs no turn. At `Ready?` it drops the plan, and the question is where to forage
  again. A blank line, `hint`, `map` and `help` leave the plan standing.
- Hinted routes and pounces come with odds even for a `pass`.
- The warning of the twelfth catch is about the hinted routes alone, and not the rest of their plan. It
  doesn't change which routes are hinted, and there's none for hunger or the thaw.
- Every dawn has a reckoning, even if I passed. Moves are compared before rounding, but the best is
  called "yours" if neither of its figures prints as better for my side than mine does. Quitting prints
  no line about the winter.
- The end of the input quits the game. The exit code is 0 whoever wins.
