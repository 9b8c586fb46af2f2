# Reviews

## 2027-01-07, at 1540d30

### Bug: a slender die with a short ridge leaves many of its throws unsettled
Run `odds roof.die`, with no options, on this die, which is 20 by 2 by 1:
```
A -10    0 0
B  10    0 0
C   0    1 0
D   0   -1 0
E  -0.1  0 1
F   0.1  0 1
```
- **The right answer** has at most 10 unsettled throws. NOTES.md promises that on the default table
  for a die with up to twenty corners, unless a face barely stands, and none is marked so here. With
  `--max-steps 600000` every throw settles, and `C E F` and `D E F` get 27.35% and 27.18%.
- **The program** leaves 4,683 of the 10,000 unsettled, and gives those faces 3.76% and 3.94%.
  `--plain` does the same. The report does advise a higher `--max-steps`.
- **Others like it:** with C and D at y = ±1.9, and E and F at x = ±0.19 and z = 1.8, it leaves 952.
  With ±0.15, ±0.01 and 2, it leaves 9,757.

### For the owner to decide
These follow the tickets or a stated limit, but could hurt a user. The first two give no warning.

1. **A fair die can be said to miss, if the run starts with few throws.** Take a regular d20, with
   corners at (0, ±1, ±1.618034) and its cyclic shifts, and a game with a result of weight 1 for
   each face. `--throws 1 --up-to 1000000` stops after one throw with "misses the wanted odds", on
   all 100 seeds that were tried. The face that came up gets a range of 8.45% to 100%, against a
   wanted 5%. From the default 10,000 throws, the die meets the odds. Other fair dice, in such games:

   | Die | Tolerance | `--throws` | Seeds of 100 that miss, with `--up-to 2000` |
   |-|-|-|-|
   | d20 | 2 | 2 | 29 |
   | d30 | 2 | 10 | 11 |
   | d60 | 0.5 | 100 | 8 |
   | d120 | 0.25 | 100 | 34 |

   None missed from 1,000 throws. The ranges are the ones that the ticket asks for, but they're far
   from 99.9% sure when a result is expected less than once or so. That goes against rule 5 in
   NOTES.md, and isn't the case near the tolerance's edge that README.md warns of. Should a verdict
   need a minimum number of throws?
2. **An L-shaped block is thrown as the convex solid around it.** Give the outline (0, 0), (20, 0),
   (20, 8), (8, 8), (8, 20), (0, 20) at z = 0 and at z = 10. The report has a volume of 3280, where
   the block's is 2560, and a center at 8.68, 8.68, where the block's is at 7.75, 7.75. The two inner
   corners lie on the top and bottom faces, and NOTES.md accepts a corner on a face, though its rule
   6 says that a shape which isn't convex is refused. Should a corner in the middle of a face be
   refused, or get a warning?
3. **Nearly level sides are joined unevenly,** as README.md says, and the report doesn't mention it.
   A hexagonal prism of radius 10 and height 6, with a pyramid 0.15 high on each end, has twelve
   equal end faces. They're reported as six, with shares from 7.5% to 23.2%.

### What was tried, and held
- Seventeen fair dice, from a d4 to a d120, turned and shuffled, and given to 2 to 9 decimals. All
  came out fair at a radius of about 10 with three decimals or more.
- Beveled and rounded cubes, coins, cones and balls with up to 2,048 corners, cubes with a mesh of
  spare corners, and the wedge scaled by 1e-30 and 1e28 and moved far from the origin.
- About 18,000 drawn dice, many of them thin, blunt or with nearly repeated corners, each compared
  with `--plain` on a drawn table. None differed or panicked. Two showed the bug above.
- 150 drawn runs with `--up-to`, against fresh runs at each total. All gave the same report, and
  stopped at the first clear total. A share just inside the tolerance got no false verdict on 500
  seeds, from 10,000 throws up to 320,000.
- Options at the ends of their ranges, mistakes in games, CRLF, tabs, a byte order mark, a file given
  twice, a report as input and a full disk. Forty million throws took 3.3 MB.
