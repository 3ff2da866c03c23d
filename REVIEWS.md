# Reviews

## 2027-01-08, at 4c6021d
Tried, through the built program:
- About 6,000 whole games, on both sides and with meals from 1 to 7, against a separate referee for the
  routes, catches, store and ending. Hundreds lasted to night 12.
- The hints' "wins" and "safe" promises, against a separate search for three routes that share no
  unsheltered crossing. They agreed on every night.
- 6,360 `send`s with several stops, against a search of all walks. Also the slowest hints and `send`s that
  I could find on fields with up to 72 of the 76 tunnels dug. None took over 0.2 s.
- Odd values of `--meal` and `--seed`, capitals, CRLF and mistyped commands.

I saw no crash, no wrong count and no false promise. There's one bug.

### Bug: on night 12, the hint can be a move that loses whatever the owl does, when another could win
Run `lemmings --seed 278 --meal 1`, and type these, one night to a line here:

    dig e3 e1 a1; send f3-f2-f1, e2-e1-d1-c1-b1, e4-e5; go
    dig c2 d2 d1 f1 f2 e2; pass
    dig b5 b3 e3 e4; pass
    dig b5 b3 c3 c2 d2 d3; pass
    dig b1 b3 e3 e4; send d3-c3-b3-b2-b1, d3-c3-b3-b4-b5, f3-f2-f1; go
    dig f2 b2 b3 c3; send e2-e1-d1-c1-b1, f3-f2-f1, d3-c3-b3-b4-b5; go
    dig b2 d2 d3 c3 c4 d4; send e2-e1-d1-c1-b1, f3-f2-f1, e4-e5; go
    dig f3 f5 b5; send f3-f4-f5-e5-d5-c5-b5, d3-d2-c2, d3-d2-d1-c1-b1; go
    dig b2 a2 a3 d3 d2; send e4-e5-d5-c5-b5, d3-d2-c2-b2-b1, e4-e5; go
    dig g5 g3 c3; pass
    dig i5 e5 e4 f4; pass
    dig h5 e5 e3 d3; hint

- **Right answer:** routes whose loads add up to 15 or more. It's the last night and the lemmings have 55
  of 70, so any less is a certain loss. In reach are b5 (7), i5 (7), a3 (5), g5 (5), f1 (4) and c2 (4).
  `send c2, f1, i5` and `go` wins this game. It could expect 0.4 catches, so it wins more often than not.
- **What it did:** `Hint: send e3-f3-f2-f1, e3-f3-g3-g4-g5, e3-d3-d2-c2`, which is 13 food, with no warning.
  Typed back, all three foragers get home, and the game ends at 68 with `You lose.`
- **How often:** I followed the hints, but passed on some nights when the store covered the meal. With
  `--meal 1` or `4`, 367 games came to night 12 with 70 still in reach. In 73 the hint couldn't reach it,
  and in 13 of those a plain `send` to other patches won. It didn't happen in 110 such games with a meal of 7.

### For the owner to decide
NOTES.md allows each of these, but each can cost a player the game, or hand it to them.
1. **The computer's lemmings may stay home when that's a certain loss.** Run `owl --seed 166 --meal 1`, and
   pounce on `d2 c3` three times, `g2 c3`, `b2 d2`, `d2 c3` three times, `d2 b4` and `d2 c3`. Then pass twice.
   On night 11 they have 46, and nobody goes out, though one night can bring only 21. They end on 65.
   That's rare, and I saw it only by playing an owl who knew their routes.
2. **A hinted dig can miss safety or a certain win.** Run `lemmings --seed 71`, and type `dig a2 e2 e4`,
   `send g2, f5, g4`, `go`, `dig i2 i3 f3 f4 e4`, `send a2, g4, f5` and `go`. Following both hints starves the
   pups on night 3, but after `dig c2 h1` the hint is safe. In 400 games played by the hints, one straight or
   once-bent stretch would have done better in this way on 13 nights, and 3 of those nights lost the game.
3. **Hints risk the twelfth catch without a warning.** Of those 400 games, 115 were lost to it on a night
   when the store covered the meal, so that passing was safe for that night.
4. **A slip in the word `send` leaves the old plan standing.** After `send d1`, type `sned e5` or `send,e5`.
   It's refused, but `go` then sends the forager to d1. README.md said that this couldn't happen even with
   a mistyped `send`, and I've corrected it.

## 2027-01-08, at 97fe413
The review above judged the lemmings' moves, so this one looked at the owl's. Tried, through the built program:
- About 11,000 games, asking on each night whether some pounces would win wherever the foragers went.
- 1,600 games with a meal of 7, against a build from before `--meal`. They printed just the same, and
  asking for hints, maps or help changed no dawn.
- The odds at dawn and the winter's expectations in those games, against what came up. They agreed.
- Random bytes, a byte-order mark, lines of 200,000 stops, the program piped into itself, a closed input,
  a full output, and Ctrl-C and Ctrl-D at a terminal.
- Apart from the program, all 106,040 ways to lay out the patches. There's always room for them.

I saw no crash and no wrong count. There's one new bug. The code hasn't changed, so the one above still stands.

### Bug: the owl's hints, and the computer's owl, pass up a certain win
No written rule covers the owl here. I count it since the coach's advice can turn a won game into a lost one,
and the owner has had the same fault mended in the lemmings ("a win that the computer hands me is worth nothing").

1. **A hint on a lean night.** Run `owl --seed 555`, pounce on `d2 c3`, `d2 b3` three times and `b3 a4`, and
   type `hint`. It's night 6, and the pups need 4 more food.
   - **Right answer:** a pair such as `pounce c3 d4`. With d2 collapsed, every way to food runs through one
     of those two, so the pups starve whatever the lemmings chose. Typed in, it prints `You win!`
   - **What it did:** `Hint: pounce c1 c3`. Typed back, all three foragers get home by d4, with 17 food.
     The next three hints (`b2 f5`, `g1 c5` and `e1 d2`) then end in `You lose.`
2. **A hint on night 12.** Run `owl --seed 686 --meal 3`, and pounce on `d4 e4`, `d4 e5` six times, `g3 d4`,
   `g2 d4`, `d4 f4` and `d4 e5`. Then type `hint`. The lemmings have 51, and need 19.
   - **Right answer:** a move such as `pounce b4`. That cuts off a4, and leaves at most 7 + 5 + 5. It wins.
   - **What it did:** `Hint: pounce d4 i4`. Typed back, the lemmings reach exactly 70, and `You lose.`
3. **The computer's own owl.** Run `lemmings --seed 29`, and type these, one night to a line here:

       dig f3 a3 a2; send h3, a2, f4 g4; go
       dig g4 g3 b3; pass
       dig c5 c3 g3; send h3, c5, f4 g4; go
       dig b3 b4 g4; send g3 g4, h3; go

   - **Right answer:** on night 4 the pups need 6. Pounces on g3 and f4 leave only c5, which gives 5.
   - **What it did:** it pounced on c3 and f4, both foragers got home, and the game went on. It isn't a
     freak draw, since its odds for g3 were only 54%.

**How often:** in 1,500 games with a meal of 7, I played an owl who cuts off the richest food, and takes
the hint on lean nights and from night 10. Of 167 lean nights with a certain win, the hint missed it on 17.
The lemmings survived 9 of those, and went on to win 4. The computer's owl seldom misses one on a lean night
(3 of 1,620), but on night 12, with `--meal 1` or `4`, it missed 44 of 62, and lost 6 of those games.

README.md says that the computer's moves and the hints are only tested "beyond certain wins". A reader
could take that to cover the owl's certain wins too, but only the lemmings' are proved.
