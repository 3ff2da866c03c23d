# Under the Owl's Snow

An ambush game for the terminal. Lemmings dig tunnels in plain view, and send foragers through them
in secret. The owl picks two crossings a night, catches whoever passes them, and collapses them. The
lemmings need 70 food to see their pups through the winter, and the owl needs 12 catches. You play
either side, and a game lasts about eight nights.

    stet build
    tmp/main                      # asks which side you'll play
    tmp/main owl
    tmp/main lemmings --seed 1    # the same seed and moves give the same game
    tmp/main lemmings --meal 4    # a milder winter

## Playing
The game begins by printing its rules. It reads one command a line, and prints UTF-8.

| Type | To |
|-|-|
| `dig d3 a3 a2` | dig a stretch from d3 to a3, and on to a2 |
| `send a2, d1, e4 e5` | plan three foragers, the last to e5 by way of e4 |
| `go` | send them along the routes that were shown |
| `pounce d2 f4` | strike two crossings, as the owl |
| `hint` | see what the computer would do in your place |
| `pass`, `map`, `help`, `quit` | skip a move, see the maps or the rules again, or leave |

With `lemmings --seed 1`, the first three of those lines play this night:

       a   b   c   d   e   f   g   h   i
     1 ·   ·   ·   M3  ·   ·   S3  ·   ·
                   │
     2 B3  ·   ·   │   ·   ·   ·   ·   ·
       │           │
     3 └───────────▒───N───▒   ·   ·   S3
                       │   │
     4 B3  ·   ·   ·   │   └───M3  ·   ·
                       │
     5 ·   ·   S3  ·   M3  ·   ·   B3  ·

    ── Dawn ──
    The owl pounced on c3 and e4, and the snow fell in.
      CAUGHT at c3         e3-d3-c3-b3-a3-a2
      Home with 4 moss     e3-d3-d2-d1
      CAUGHT at e4         e3-e4-e5
    Store: 4 delivered - 0 eaten = 4.
    Score: lemmings 4 of 70 food, owl 2 of 12 catches.
    The owl's odds were: e4 45%, f4 45%, d2 43%, b3 23%, c3 22%, a3 20%.
    Against those odds, your move could expect 6.8 food and 1.5 catches.
    Most food: yours.

From then on, a second map shows how many nights you've used each crossing, and names your most
predictable ones, with how many foragers were caught at each.

## A milder winter
The pups eat 7 food a night from night 3, and the owl wins if they go short. `--meal N` makes that any
whole number from 1 to 7, whichever side you play. A seed lays out the same field, and the last line
says how to play the game again:

    To play this winter again, use --seed 1 --meal 4.

The goals stay at 70 food and 12 catches, so keeping the pups fed isn't enough. If the lemmings are
still short of 70 when the thaw comes, after night 12, the owl wins.

## The coach
`hint` works at every question of a night, and costs no turn. It gives the move that the computer would
choose in your seat, as a command that you can type back. Routes and pounces are drawn from a plan, so
they come with its odds. Here's the same night, with `dig d3 a3 a2` between two hints:

    > Where will you dig? (dig FROM TO, or pass)
    hint
    Hint: dig g5-h5-h4-h3-g3-f3-e3
    …
    > Where will you forage? (send PATCH, PATCH, PATCH, or pass)
    hint
    Hint: send e3-e4-e5, e3-d3-c3-b3-a3-a2, e3-f3-f4-g4
    The hint's odds: d2 83%, e4 82%, f4 81%, a3 52%, b3 52%, c3 52%.

A hint says when its routes win wherever the owl pounces, or else are safe on a lean night (see below),
and when its pounces win wherever the foragers go. It depends only on the seed and the moves played, so
asking again repeats it. Hinted routes may be worth a risk, and if some pounces against them would win
by the twelfth catch, the hint ends with:

    Careful: the owl could win tonight with its twelfth catch.

Dawn tells a bad move from bad luck. What a move can *expect* is its food and catches, averaged over the
computer's whole plan, on the field as it was when you chose. Had you sent just one forager, to a2:

    Against those odds, your move could expect 2.4 food and 0.7 catches.
    Most food: send e3-d3-c3-b3-a3-a2, e3-d3-d2-d1, e3-f3-f4-g4 (6.8 food, 1.5 catches).

The owl is shown the move with the `Most catches`. That move is picked knowing the computer's plan,
which a hint never does. It's called `yours` unless one of its figures prints as better for your side.
Just before the verdict, the figures printed for your moves are added up:

    Over the winter, your moves could expect 70.9 food and 16.0 catches. It came to 74 and 13.

## The computer
Each night it keeps a list of moves for each side, and a thousand times over, adds to each list the
best reply to the other (src/strategy.stet). Then it adds a share of moves aimed at your past nights,
and draws its move from the list. Playing itself, it won 217 of 400 games as the lemmings.

A load that would win the game counts for far more than an ordinary one. And if, after their dig, the
computer's lemmings have routes that win wherever you pounce, those are their whole plan
(src/endgame.stet), so the odds at dawn are 100%. Its owl does the same with pounces that win wherever
your foragers go, by leaving too little food in reach on a lean night or the last.

A night is *lean* when the store holds less than its meal, and routes are *safe* if you can't win that
night wherever you pounce, by hunger, a twelfth catch or the thaw. So on night 12, only a certain win is
safe. On a lean night that has safe routes but no certain win, the lemmings build their plan in the usual
way, but each reply is the best of the safe ones (src/teams.stet).

A night brings 21 food at most, so a move *gives up* if, even with all its foragers home, the lemmings
would need more than 21 for each night that's left. On night 12, that's any move short of 70. If they
needn't give up, each reply is the best of those that don't, though safety on a lean night comes first.
They don't dig for any of this.

The lemmings grow more careful as they get ahead of 7 food a night, the pace that reaches 70 by the thaw.
Smaller meals don't change that pace, so they hurry just as much.

## What's proved
The rules:
- A forager is caught exactly when its route meets a pounce, and at a crossing that's in both.
- The referee accepts a move exactly when it's legal:
  - Up to three routes run from the nest to different patches, through dug tunnels and no collapse.
  - Up to two pounces land on different dug crossings, and never on the nest, the drift, a patch or
    a collapse.
  - A stretch is an unbroken line of at most six steps. It opens something, and touches a crossing
    that can be walked to from the nest.
- The store equals deliveries minus meals, and is never negative. A forager that gets home delivers
  one load of its patch's food, and a caught one delivers nothing.
- A patch loses one load for each delivery from it, and at most one a night. Nothing else changes it.
- From the third night the pups eat the game's meal, or all that there is if that's less. The meal
  stays the same all winter, and they never go short while there's food in the store.
- Only a pounce collapses a crossing. That lasts two nights, unless a stretch digs it out.
- There's at most one dig a night, which the owl learns of before it chooses. It opens its stretch
  and adds no other tunnel, and the night adds none. No tunnel is ever lost.
- The lemmings win exactly when they've delivered 70. Otherwise the owl wins exactly when it has 12
  catches, the pups have gone short or the twelfth night is over. The game stops then and no sooner,
  unless you leave. With a meal of 7, the thaw alone never decides it.

Fair play:
- The computer's digs, and all the routes and pounces in its plans, are legal.
- The computer draws its routes or pounces once, before it asks for yours, and plays what it drew.
- Nothing that's printed before dawn is made from the move that it drew. The code that asks for your
  move is given just the game as it was before the draw, and the random numbers for your hints.
- The dig, pounces or routes that are played for you are those of your command.
- `go` sends the routes of the latest line whose first word is `send`. If that line or any after it was
  refused, such as `sned e5`, there's nothing to send.
- The odds at dawn are worked out from the plan that the move was drawn from.
- The habits count just the nights on which a side used each unsheltered crossing, most used first.
- The computer's lemmings never pass up a certain win. If, after their dig, any legal routes would
  reach 70 food wherever you pounced, every move in their plan does, and they win that night.
- They never pass up safety on a lean night. If, after their dig, any legal routes are safe, every
  move in their plan is, and you don't win that night.
- They never give up when they needn't. If, after their dig, any legal routes don't give up, no move in
  their plan does. The one exception is a lean night that has safe routes, all of which give up.
- The computer's owl never passes up a certain win. If, after your dig, any legal pounces would win that
  night whatever routes you sent, or if you sent none, every move in its plan does.

The coach:
- A hint is made from just the game that you can see, the seed and the number of the night, and never
  from the computer's move. Asking for one changes nothing.
- Every move that's chosen for a hint, or as the best at dawn, is legal for its night.
- After your dig, hinted routes never pass up a certain win, nor safety on a lean night, and give up
  only when the computer's lemmings may. A hinted dig is only proved to be legal, and may miss a stretch
  that would do better.
- Hinted pounces never pass up a certain win, and the coach finds them to be one exactly when they are.
- The coach finds its routes to be a certain win exactly when they are. Failing that, on a lean night,
  it finds them safe exactly when they are.
- The coach finds a risk of the twelfth catch exactly when some legal pounces against its routes would
  bring the owl to 12 catches or more, and leave the lemmings short of 70.
- The figures at dawn are for your move and the best one, against the plan that the computer drew from,
  on the field that you chose on. They average what the referee would record, to the nearest tenth,
  with halves rounded up.
- No legal routes could expect more food than the best, or as much with fewer catches. No legal pounces
  could expect more catches than the best, or as many with less food.
- A habit's catches are the foragers that the referee recorded as caught at that crossing.

## Where the proofs stop
They don't rule out a crash or a hang. That a new field has room for its patches, none next to the drift
and no collapse, is checked at run time.

The rest is only tested:
- Reading `--meal` and the other options.
- Reading a line as a command, filling in the way between its corners or stops, and that a legal
  `dig`, `send` or `go`, or the lemmings' `pass`, isn't met with the same question again.
- All that's printed, including the maps, the percentages in the odds and the words of the verdict,
  and that the seed is kept back until the end.
- The coach's words, that its commands mean just its moves when typed back, the winter's totals, and
  that a `send` stands after a blank line, `hint`, `map` or `help`. That a hint's random numbers are
  unrelated to the computer's.
- That a move is drawn as often as its odds say.
- How a field is laid out, and where the computer digs.
- How good the computer's moves and the hints are, beyond certain wins, safety on a lean night and not
  giving up.
- That the searches for the best reply that's safe, or that doesn't give up, find it and don't crash.
  That such plans are varied, and that a safe plan learns your habits.

test/play.py plays whole games against the built program. It follows the tunnels, collapses, loads
and habits from the first map and the moves alone, and checks every later map, each night's results
and which moves are refused. It does that with every meal.

test/coach.py types back every hint in 400 games on each side, and wins 238 as the lemmings and 187 as
the owl. It checks each hinted route for the warning, and replays some nights with the move that dawn
named.
