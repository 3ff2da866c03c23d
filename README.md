# Under the Owl's Snow

This is an ambush game for the terminal, which you play against the computer. Lemmings dig tunnels in
plain view, and send foragers through them in secret. A snowy owl picks two crossings a night, catches
whoever passes them, and collapses them. You can play either side, and a game lasts about eight nights.

## A first game
Paste this to build the game, and to play one night as the lemmings:

```sh
stet build
printf '%s\n' 'dig d3 a3 a2' 'send a2, d1, e4 e5' 'go' | tmp/main lemmings --seed 1
```

The first line that it types digs from d3 to a3, and on to the berries at a2. The second plans three
foragers, the last of them to e5 by way of e4, and the third sends them off. After the rules and the
first map, the game prints this:

```
   Under the snow
   a   b   c   d   e   f   g   h   i
 1 ·   ·   ·   M3  ·   ·   S3  ·   ·
               │
 2 B3  ·   ·   │   ·   ·   ·   ·   ·
   │           │
 3 └───────────▒───N───▒   ·   ·   S3
                   │   │
 4 B3  ·   ·   ·   │   └───M3  ·   ·
                   │
 5 ·   ·   S3  ·   M3  ·   ·   B3  ·

The owl has chosen where to strike.
Food in reach: a2 (7), d1 (4), e5 (4), g4 (4).
> Where will you forage? (send PATCH, PATCH, PATCH, or pass)
  e3-d3-c3-b3-a3-a2
  e3-d3-d2-d1
  e3-e4-e5
> Ready? (go, or send again to change the routes)

── Dawn ──
The owl pounced on c3 and e4, and the snow fell in.
  CAUGHT at c3         e3-d3-c3-b3-a3-a2
  Home with 4 moss     e3-d3-d2-d1
  CAUGHT at e4         e3-e4-e5
Store: 4 delivered - 0 eaten = 4.
Score: lemmings 4 of 70 food, owl 2 of 12 catches.
The owl's odds were: e4 45%, f4 45%, d2 43%, b3 23%, c3 22%, a3 20%.
Against those odds, your move could expect 6.8 food and 1.5 catches.
Most food: yours.
```

`N` is the nest, and `▒` is the deep drift beside it. `M`, `S` and `B` are patches of moss, sedge and
berries, with the number of loads that each has left. The game begins night 2 and then stops, since its
input has ended. To play a whole game, start it in one of these ways, and answer its questions yourself:

```sh
tmp/main                      # It asks which side you'll play.
tmp/main owl
tmp/main lemmings --seed 1    # The same seed and moves give the same game.
tmp/main lemmings --meal 4    # The pups eat less.
```

## How to play
Each night the lemmings may dig one stretch of up to six steps. Then, in secret, they send up to three
foragers to different patches, and the owl pounces on up to two crossings. At dawn you see both moves.
A forager who gets home brings one load, which is 4 food from moss, 5 from sedge and 7 from berries.

The lemmings win by bringing home 70 food. The owl wins by catching 12 foragers first, or if the pups go
short, or if the thaw comes, after night 12. The pups eat 7 food a night from night 3. `--meal` makes that
any whole number from 1 to 7, but a seed lays out the same field, and the goals stay the same.

The game reads one command a line, and prints UTF-8.

| Type | To |
|-|-|
| `dig d3 a3 a2` | dig a stretch from d3 to a3, and on to a2 |
| `send a2, d1, e4 e5` | plan three foragers, the last to e5 by way of e4 |
| `go` | send them along the routes that were shown |
| `pounce d2 f4` | strike two crossings, as the owl |
| `hint` | see what the computer would do in your place |
| `pass`, `map`, `help`, `quit` | skip a move, see the maps or the rules again, or leave |

Once you've made a move, a second map shows on how many nights you've used each crossing. It names
your most predictable ones, with how many foragers were caught at each. When the game is over, its last
line gives the seed, so that you can play that winter again.

## The coach
`hint` works at every question of a night, and costs no turn. It gives the move that the computer would
choose in your seat, as a command that you can type back, and asking again repeats it. This plays the
same night as above, but asks for a hint after the dig, and then sends just one forager:

```sh
printf '%s\n' 'dig d3 a3 a2' 'hint' 'send a2' 'go' | tmp/main lemmings --seed 1 |
  grep -E 'Hint|hint.s odds|Against|Most'
```
```
Hint: send e3-e4-e5, e3-d3-c3-b3-a3-a2, e3-f3-f4-g4
The hint's odds: d2 83%, e4 82%, f4 81%, a3 52%, b3 52%, c3 52%.
Against those odds, your move could expect 2.4 food and 0.7 catches.
Most food: send e3-d3-c3-b3-a3-a2, e3-d3-d2-d1, e3-f3-f4-g4 (6.8 food, 1.5 catches).
```

The first two lines are the hint. Routes and pounces are drawn from a plan, so they come with its odds.
A third line may say that the move is a certain win or is safe, as the next section defines them, or warn
that the owl could win with its twelfth catch.

The last two lines come at dawn, and tell a bad move from bad luck. What a move can *expect* is its food
and catches, averaged over the computer's whole plan. The lemmings are then shown the move with the most
food, and the owl the one with the most catches. That move is picked knowing the computer's plan, which
a hint never does. It's called `yours` unless one of its figures prints as better for your side.

At the end, the figures for your moves are added up. Here's another game, in which the owl only passes:

```sh
yes pass | tmp/main owl --seed 1 --meal 4 | tail -n 4
```
```
Over the winter, your moves could expect 75.8 food and 0.0 catches. It came to 72 and 0.
The store will last until the thaw, and the owl flies south.
You lose.
To play this winter again, use --seed 1 --meal 4.
```

## The computer
Each night it keeps a list of moves for each side, and a thousand times over, adds to each list the
best reply to the other (src/strategy.stet). Then it adds a share of moves aimed at your past nights.
That list is its plan, and it draws its move from it. Playing itself, it won 217 of 400 games as the
lemmings. They grow more careful as they get ahead of 7 food a night, the pace that reaches 70 by the
thaw. Smaller meals don't change that pace, so they hurry just as much.

Three priorities come before those odds, in this order. The computer doesn't dig for them, but once the
night's dig is done, they hold for every move in its plan, and for hints too.

1. **It takes a certain win,** if it has one. For the lemmings, that's routes that reach 70 food wherever
   the owl pounces. For the owl, it's pounces that win tonight whatever routes are sent, or if none are.
2. **The lemmings play safe on a lean night,** if they can. A night is *lean* when the store holds less
   than its meal. Routes are *safe* if the owl can't win that night wherever it pounces, by hunger, a
   twelfth catch or the thaw. So on night 12, only a certain win is safe.
3. **The lemmings don't give up,** unless every move does, or on a lean night, every safe one. A night
   brings 21 food at most. So a move *gives up* if, even with all its foragers home, the lemmings would
   need more than 21 for each night that's left.

A certain win is a plan of just one move, so its odds are 100%.

## What's proved
The compiler proves these statements for every game.

### The rules
- A forager is caught exactly when its route meets a pounce, and at a crossing that's in both.
- The referee accepts a move exactly when it's legal:
  - Up to three routes run from the nest to different patches, through dug tunnels and no collapse.
  - Up to two pounces land on different dug crossings, and never on the nest, the drift, a patch or
    a collapse.
  - A stretch is an unbroken line of at most six steps. It opens something, and touches a crossing
    that can be walked to from the nest.
- The store equals deliveries minus meals, and is never negative. A forager that gets home delivers
  one load of its patch's food, and a caught one delivers nothing.
- A patch loses one load for each delivery from it, and at most one a night. Nothing else changes it.
- From the third night the pups eat the game's meal, or all that there is if that's less. The meal
  stays the same all winter, and they never go short while there's food in the store.
- Only a pounce collapses a crossing. That lasts two nights, unless a stretch digs it out.
- There's at most one dig a night, which the owl learns of before it chooses. It opens its stretch
  and adds no other tunnel, and the night adds none. No tunnel is ever lost.
- The lemmings win exactly when they've delivered 70. Otherwise the owl wins exactly when it has 12
  catches, the pups have gone short or the twelfth night is over. The game stops then and no sooner,
  unless you leave. With a meal of 7, the thaw alone never decides it.

### Fair play
- The computer's digs, and all the routes and pounces in its plans, are legal.
- The computer draws its routes or pounces once, before it asks for yours, and plays what it drew.
- Nothing that's printed before dawn is made from the move that it drew. The code that asks for your
  move is given just the game as it was before the draw, and the random numbers for your hints.
- The dig, pounces or routes that are played for you are those of your command.
- `go` sends the routes of the latest line whose first word is `send`. If that line or any after it was
  refused, such as `sned e5`, there's nothing to send.
- The odds at dawn are worked out from the plan that the move was drawn from.
- The habits count just the nights on which a side used each unsheltered crossing, most used first.
- Every move in the computer's plan keeps to the three priorities above, and so do hinted routes and
  pounces. A certain win does win that night, and after safe routes, the owl hasn't won.

### The coach
- A hint is made from just the game that you can see, the seed and the number of the night, and never
  from the computer's move. Asking for one changes nothing.
- Every move that's chosen for a hint, or as the best at dawn, is legal for its night.
- A hinted dig is only proved to be legal, and may miss a stretch that would do better.
- The coach finds its move to be a certain win exactly when it is. Failing that, on a lean night, it
  finds its routes safe exactly when they are.
- The coach finds a risk of the twelfth catch exactly when some legal pounces against its routes would
  bring the owl to 12 catches or more, and leave the lemmings short of 70.
- The figures at dawn are for your move and the best one, against the plan that the computer drew from,
  on the field that you chose on. They average what the referee would record, to the nearest tenth,
  with halves rounded up.
- No legal routes could expect more food than the best, or as much with fewer catches. No legal pounces
  could expect more catches than the best, or as many with less food.
- A habit's catches are the foragers that the referee recorded as caught at that crossing.

## What's only tested
The proofs don't rule out a crash or a hang. That a new field has room for its patches, none next to the
drift and no collapse, is checked at run time. These things are only tested:
- The options are read correctly, including `--meal`.
- A line is read as the right command, and the way between its corners or stops is filled in.
- A legal `dig`, `send` or `go`, or the lemmings' `pass`, isn't met with the same question again. A `send`
  stands after a blank line, `hint`, `map` or `help`.
- All that's printed is right, including the maps, the percentages in the odds, the coach's words, the
  winter's totals and the verdict. The seed is kept back until the end.
- The coach's commands mean just its moves when they're typed back, and a hint's random numbers are
  unrelated to the computer's.
- A move is drawn as often as its odds say.
- A new field has enough food, with the moss in reach, and the computer digs its way to more.
- A certain win has odds of 100%. Beyond the three priorities, the computer's moves and the hints are
  good ones.
- The searches for the best reply that's safe, or that doesn't give up, find it and don't crash. Such
  plans are varied, and a safe plan learns your habits.

`stet prove` checks the proofs, and `stet test --scripts` runs all the tests. Each module's tests are
beside it, and those in src/end_to_end type games into the whole program.

test/play.py plays whole games against the built program. It follows the tunnels, collapses, loads
and habits from the first map and the moves alone, and checks every later map, each night's results
and which moves are refused. It does that with every meal.

test/coach.py types back every hint in 400 games on each side, and wins 238 as the lemmings and 187 as
the owl. It checks each hinted route for the warning, and replays some nights with the move that dawn
named.
