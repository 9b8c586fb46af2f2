# Notes

## Open questions
- Should the 1,000 throws that it takes to miss leave out the rerolled ones? They count now, as the
  ticket asked. So if nearly every throw is rerolled, a few kept ones can still condemn a fair die.

## Rules that must always hold
1. Every throw is counted once, either for the face that it rests on or as unsettled.
2. A seed gives exactly the counts of the plain version, which rolls one die at a time.
3. A throw is only counted for a face that the die would stay on.
4. The table only pushes a die that touches it, and never makes it livelier.
5. A fair die comes out fair, and a share's margin of error is honest.
6. A shape that isn't a convex solid is refused, and not thrown as some other shape.
7. Every report says that real materials may behave differently.
8. A face is only marked "tips over" if the die can't stand on it.
9. A die that has stopped on a face is counted for it, unless the report says that it barely stands.
10. On each of a game's tables, every throw counts once: for one result, as rerolled, or as
    unsettled.
11. Each table's face counts are exactly those of a run on it without `--game`, and of the plain
    version.
12. "Meets" and "misses" are only said if no way of landing the unsettled throws would change them.
13. With `--up-to`, the report is exactly that of a run without it whose `--throws` is the final
    total.
14. `--up-to N` never goes past N throws on a table, and only ends on "can't tell" at N.
15. A flat face is never divided. It's either a face by itself, or joined whole to its neighbors.
16. No result is too high or too low with fewer than 1,000 throws on each table.
17. Below N, `--up-to N` only stops on a verdict that ranges with z = 4.5 would give too.
18. On the default table, without `--fine`, a die with up to twenty corners leaves at most 10 throws
    in 10,000 unsettled, unless a face barely stands.

## Other rules
- A corner's name has only ASCII letters, digits and underscores, and no two are the same.
- A coordinate is from -1e30 to 1e30, and a die is at least 1e-30 long, so that floats can hold its
  inertia. Its length is the longest side of the box around its coordinates.
- A die is refused if, laid on some face, it's less than 1/200 as high as it is long, or if a corner
  is inside it by more than 1/1000 of its length. A corner that's repeated, or is on an edge or a
  face, is accepted.
- A face may be bent by about one degree. It may also be out of flat by 1/1000 of the die's length,
  if its edges are three times as sharp as its bend. Beyond that it's reported as several faces.
- Rounded coordinates bend every face a little. One counts as flat if it's bent by under a degree,
  and by at most a third of its angle to any other. Faces that are just one degree apart may be
  joined or not, as the rounding falls.
- A bevel or tip that's narrower than 1/667 of the die's length may be joined to a face beside it.
- A die may have several ways to lie on a bent face. The face barely stands if the die barely stands
  in any of them. Rocking over a ridge to another of them isn't tipping off the face, and balancing
  on a tiny bevel or tip that's part of the face doesn't count.
- Throws on a face that barely stands are still counted, down to a tilt of about 0.06 degrees.
- A face whose edge is right below the die's center is marked "tips over", and gets no throws.
- A face's share is out of all the throws, including the unsettled ones. A result's is out of those
  that weren't rerolled.
- With no friction a die slides for ever, so every throw is unsettled.
- `--max-steps` is rounded up to a multiple of 32. A time step of a die that's nearly still uses
  four of them.
- A slender or finely balanced die gets shorter time steps, so it takes longer to simulate.
- `--fine` gives any die the shortest time steps that a finely balanced die of its size and inertia
  could get. Those of a nearly still die, and the default `--max-steps`, are the same with it.
- A game names corners as the report does, so a spare corner that's in no face's name matches no
  face. Two faces with the same name can only be listed by `*`.
- A game's face that repeats a corner, such as `A B C A`, is a mistake.
- A `reroll` line needs at least one face, or `*`.
- Of a game's mistakes, the first bad line is reported, or else that no result has any weight, or
  else all the faces that are left out. A face that's listed twice is the later line's mistake.
- A bad shape is reported before the game is read, and a bad game before its clash with `--bounce`
  or `--friction`. The game can't come from standard input.
- A bad `--up-to` is reported before any file is read. If it's both too low and without `--game`,
  the message is about `--game`. Like `--throws`, it has to be below 2^63.
