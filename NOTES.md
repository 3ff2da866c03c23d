# Notes

## Open questions
SPEC.md is a brief. These were decided without its owner.
- **How long does a collapse last?** Two nights, unless it's dug out sooner. The owl pounces twice a
  night and the lemmings dig once, so lasting collapses would leave them no network to route through.
- **Do routes stay secret for good?** No. Each side learns the other's move at dawn, and the computer
  uses your past nights against you. That's what makes a predictable crossing costly.
- **Who wins?** The lemmings, once the store will feed their pups until the thaw. The owl, if it
  catches enough foragers first, or if the pups go hungry.

## Rules that must always hold
1. A forager is caught only where its route meets a pounce, and there it never gets away.
2. A forager walks only through open tunnels, from the nest to food.
3. Stored food equals deliveries minus meals, and nobody eats food that isn't there.
4. The computer picks its routes or ambushes before it learns mine, and doesn't change them after.
5. A pounce collapses its crossing, and never lands on the nest or other shelter.
6. Tunnels come only from digging: one stretch a night, which the owl gets to see.
7. Every game has a winner by the thaw.
