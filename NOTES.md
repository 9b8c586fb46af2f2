# Notes

## Rules that must always hold
1. Every throw is counted once, either for the face that it rests on or as unsettled. On each of a
   game's tables, it also counts once: for one result, as rerolled, or as unsettled.
2. A seed gives exactly the counts of the plain version, which rolls one die at a time. On each of a
   game's tables, they're also exactly those of a run on it without `--game`.
3. A throw is only counted for a face that the die would stay on. A die that has stopped on a face
   is counted for it, unless the report says that it barely stands.
4. On the default table, without `--fine`, a die with up to twenty corners leaves at most 10 throws
   in 10,000 unsettled, unless a face barely stands.
5. The table only pushes a die that touches it, and never makes it livelier.
6. A shape that isn't a solid, or has a corner inside it, is refused. But a notch that runs right
   through a die isn't noticed, and the die is thrown as if it were filled in, with no warning.
7. A flat face is never divided. It's either a face by itself, or joined whole to its neighbors.
8. A face is only marked "tips over" if the die can't stand on it.
9. A fair die comes out fair, and a share's margin of error is honest.
10. Every report says that real materials may behave differently.
11. "Meets" and "misses" are only said if no way of landing the unsettled throws would change them.
12. No result is too high or too low with fewer than 1,000 throws on each table, counting the
    rerolled and unsettled ones.
13. `--up-to N` never goes past N throws on a table. Below N, it only stops on "meets" or "misses",
    and only if ranges with z = 4.5 would give that too. Its report is exactly that of a run without
    it whose `--throws` is the final total.

## Other rules
- A corner's name has only ASCII letters, digits and underscores, and no two are the same.
- A coordinate is from -1e30 to 1e30, and a die is at least 1e-30 long, so that floats can hold its
  inertia. Its length is the longest side of the box around its coordinates.
- A corner counts as inside a die if it's in by more than 1/1000 of the die's length. One that's
  repeated, or is on an edge or a face, is accepted.
- A face that's bent by more than a degree is still one face if it's out of flat by at most 1/1000
  of the die's length, and its edges are three times as sharp as its bend. Beyond that it's reported
  as several faces.
- Rounded coordinates bend every face a little. One counts as flat if it's bent by under a degree,
  and by at most a third of its angle to any other. Faces that are just one degree apart may be
  joined or not, as the rounding falls.
- A die may have several ways to lie on a bent face. The face barely stands if the die barely stands
  in any of them. Rocking over a ridge to another of them isn't tipping off the face, and balancing
  on a tiny bevel or tip that's part of the face doesn't count.
- Throws on a face that barely stands are still counted, down to a tilt of about 0.06 degrees.
- A face whose edge is right below the die's center is marked "tips over", and gets no throws.
- A face's share is out of all the throws, including the unsettled ones.
- With no friction a die slides for ever, so every throw is unsettled.
- `--max-steps` is rounded up to a multiple of 32. A time step of a die that's nearly still uses
  four of them.
- A slender or finely balanced die gets shorter time steps, so it takes longer to simulate.
- A game names corners as the report does, so a spare corner that's in no face's name matches no
  face. Two faces with the same name can only be listed by `*`.
- A `reroll` line needs at least one face, or `*`.
- Of a game's mistakes, the first bad line is reported, or else that no result has any weight, or
  else all the faces that are left out. A face that's listed twice is the later line's mistake.
- A bad shape is reported before the game is read, and a bad game before its clash with `--bounce`
  or `--friction`. The game can't come from standard input.
- A bad `--up-to` is reported before any file is read. If it's both too low and without `--game`,
  the message is about `--game`. Like `--throws`, it has to be below 2^63.
