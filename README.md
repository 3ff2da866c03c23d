# Under the Owl's Snow

An ambush game for the terminal. Lemmings dig tunnels in plain view, and send foragers through them
in secret. The owl picks two crossings a night, catches whoever passes them, and collapses them. The
lemmings need 70 food to see their pups through the winter, and the owl needs 12 catches. You play
either side, and a game lasts about eight nights.

    stet build
    tmp/main                      # asks which side you'll play
    tmp/main owl
    tmp/main lemmings --seed 1    # the same seed and moves give the same game

## Playing
The game begins by printing its rules. It reads one command a line, and prints UTF-8.

| Type | To |
|-|-|
| `dig d3 a3 a2` | dig a stretch from d3 to a3, and on to a2 |
| `send a2, d1, e4 e5` | plan three foragers, the last to e5 by way of e4 |
| `go` | send them along the routes that were shown |
| `pounce d2 f4` | strike two crossings, as the owl |
| `pass`, `map`, `help`, `quit` | skip a move, see the maps or the rules again, or leave |

With `lemmings --seed 1`, the first three of those lines play this night:

       a   b   c   d   e   f   g   h   i
     1 ·   ·   ·   M3  ·   ·   S3  ·   ·
                   │
     2 B3  ·   ·   │   ·   ·   ·   ·   ·
       │           │
     3 └───────────▒───N───▒   ·   ·   S3
                       │   │
     4 B3  ·   ·   ·   │   └───M3  ·   ·
                       │
     5 ·   ·   S3  ·   M3  ·   ·   B3  ·

    ── Dawn ──
    The owl pounced on c3 and e4, and the snow fell in.
      CAUGHT at c3         e3-d3-c3-b3-a3-a2
      Home with 4 moss     e3-d3-d2-d1
      CAUGHT at e4         e3-e4-e5
    Store: 4 delivered - 0 eaten = 4.
    Score: lemmings 4 of 70 food, owl 2 of 12 catches.
    The owl's odds were: e4 45%, f4 45%, d2 43%, b3 23%, c3 22%, a3 20%.

From then on, a second map shows how many nights you've used each crossing, and names your most
predictable ones.

## The computer
Each night it keeps a list of moves for each side, and a thousand times over, adds to each list the
best reply to the other (src/strategy.stet). Then it adds a share of moves aimed at your past nights,
and draws its move from the list. Playing itself, it won 217 of 400 games as the lemmings.

A load that would win the game counts for far more than an ordinary one. And if, after their dig, the
computer's lemmings have routes that win wherever you pounce, those are their whole plan
(src/endgame.stet), so the odds at dawn are 100%.

A night is *lean* when the store holds less than its meal, and routes are *safe* if you can't win that
night wherever you pounce, by hunger or by a twelfth catch. On a lean night that has safe routes but
no certain win, the lemmings build their plan in the usual way, but each reply is the best of the safe
ones (src/teams.stet). They don't dig for safety or for a certain win.

## What's proved
The rules:
- A forager is caught exactly when its route meets a pounce, and at a crossing that's in both.
- The referee accepts a move exactly when it's legal:
  - Up to three routes run from the nest to different patches, through dug tunnels and no collapse.
  - Up to two pounces land on different dug crossings, and never on the nest, the drift, a patch or
    a collapse.
  - A stretch is an unbroken line of at most six steps. It opens something, and touches a crossing
    that can be walked to from the nest.
- The store equals deliveries minus meals, and is never negative. A forager that gets home delivers
  one load of its patch's food, and a caught one delivers nothing.
- A patch loses one load for each delivery from it, and at most one a night. Nothing else changes it.
- The pups eat 7 a night from the third night, or all that there is. They never go short while
  there's food in the store.
- Only a pounce collapses a crossing. That lasts two nights, unless a stretch digs it out.
- There's at most one dig a night, which the owl learns of before it chooses. It opens its stretch
  and adds no other tunnel, and the night adds none. No tunnel is ever lost.
- The lemmings win exactly when they've delivered 70. Otherwise the owl wins exactly when it has 12
  catches or the pups have gone short. The game stops then and no sooner, unless you leave, and
  that's by the twelfth night.

Fair play:
- The computer draws its routes or pounces once, before it asks for yours, and plays what it drew.
- From that draw until the night is played, only the code that asks for your move prints anything,
  and it's given just the game as it was before the draw.
- The dig, pounces or routes that are played for you are those of your command. `go` sends the
  routes of your latest `send`, and never an earlier one's, even if the latest was mistyped.
- The odds at dawn are worked out from the plan that the move was drawn from.
- The habits count just the nights on which a side used each unsheltered crossing, most used first.
- The computer's lemmings never pass up a certain win. If, after their dig, any legal routes would
  reach 70 food wherever you pounced, every move in their plan does, and they win that night.
- They never pass up safety on a lean night. If, after their dig, any legal routes are safe, every
  move in their plan is, and you don't win that night.

## Where the proofs stop
They don't rule out a crash or a hang. That the computer's moves are legal, and that a new field has
room for its patches, none next to the drift and no collapse, is checked at run time.

The rest is only tested:
- Reading a line as a command, filling in the way between its corners or stops, and that a legal
  `dig`, `send` or `go`, or the lemmings' `pass`, isn't met with the same question again.
- All that's printed, including the maps, the percentages in the odds and the words of the verdict,
  and that the seed is kept back until the end.
- That a move is drawn as often as its odds say.
- How a field is laid out, where the computer digs, and how well it plays when no win is certain.
- That the search for the best safe reply finds it, and doesn't crash, and that a safe plan is varied
  and learns your habits.

test/play.py plays whole games against the built program. It follows the tunnels, collapses, loads
and habits from the first map and the moves alone, and checks every later map, each night's results
and which moves are refused.
