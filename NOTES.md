# Notes

## Open questions
None.

## Rules that must always hold
1. A forager is caught only where its route meets a pounce, and there it never gets away.
2. A forager walks only through open tunnels, from the nest to food.
3. Stored food equals deliveries minus meals, and nobody eats food that isn't there. The pups never eat
   more than the game's meal in a night, and go short only when there's less than that to eat.
4. A pounce collapses its crossing, and never lands on the nest or other shelter.
5. Tunnels come only from digging: one stretch a night, which the owl gets to see.
6. Every game has a winner by the thaw.
7. The computer picks its routes or ambushes before it learns the player's, and doesn't change them
   after. Nothing that's printed before dawn gives them away, not even a hint.
8. The move that's played is the one that the player typed, so `go` never sends routes that were planned
   before a refused line.
9. Neither the computer nor a hint throws the game away. After tonight's dig, every move in the plan is
   a certain win if there is one, for either side. Failing that, the lemmings' moves are all safe if the
   night is lean and any move is. Among the moves that this leaves, they give up only if all of them do.
   README.md defines these words.
10. Asking for a hint changes nothing: the same seed and moves give the same game.
11. Every move that the coach names is legal for the night that it's about, and no legal move could
    expect more than the one named at dawn.

## Other rules that a player would notice
- A field has three patches each of moss, sedge and berries, the richer ones farther out. Only the moss
  has tunnels at first. A patch holds three loads.
- Routes may pass through a patch. Once it's picked bare, it no longer shelters its crossing.
- Up to three foragers go out each night, however many have been caught. One whose route meets both
  pounces is caught at the first.
- Steps along old tunnels count toward a stretch's six. Between corners that don't line up, it runs along
  the row first.
- A route never visits a crossing twice. To each stop in turn, it takes the shortest way that leaves a
  way through the rest, so it's refused only if there's none. A stop named twice running counts once.
- The store starts empty, and the pups eat after the night's deliveries.
- The verdict blames the thaw only if neither catches nor hunger ended the game. The printed rules mention
  the thaw's win just when the meal is under 7.
- A refused command costs no turn. After one at `Ready?`, the question is where to forage again. A `pass`
  at `Ready?` sends nobody.
- The end of the input quits the game, and quitting prints no line about the winter. The exit code is 0
  whoever wins.
- Odds name a plan's six likeliest unsheltered crossings, rounded down, and none that's under 1%. Hinted
  routes and pounces come with odds even for a `pass`.
- The warning of the twelfth catch is about the hinted routes alone, and not the rest of their plan. It
  doesn't change which routes are hinted, and there's none for hunger or the thaw.
- Every dawn has a reckoning, even after a `pass`. The best move is picked before any rounding.
- The map of habits counts a crossing once a night, along the whole of a route, even past where its
  forager was caught. It leaves out the route's own patch, and whatever is sheltered now. Up to three
  crossings that were used more than once are named as the most predictable, even with no catch.
- The computer gives a forager's life no weight on a lean night or the last.
- Where no win is certain, the computer takes more risk for a load that would win than for an ordinary
  one, and as the owl it guards such a load more. Its foragers may still stay home if the owl can
  stop them all, unless that would be giving up.
- When staying home would be giving up, the lemmings still mix their good moves, even if the owl could
  stop them all. If every move gives up, they plan as on other nights.
- On a night that isn't lean, the computer's lemmings may risk the twelfth catch. Where no move is safe,
  they may pass up a certain meal.
- The owl's certain win is a `pass` if the lemmings would lose anyway.
