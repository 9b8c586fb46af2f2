# Reviews

## 2027-01-07, at 1540d30

### Bug: a slender die with a short ridge leaves many of its throws unsettled
Run `odds roof.die`, with no options, on this die, which is 20 by 2 by 1:
```
A -10    0 0
B  10    0 0
C   0    1 0
D   0   -1 0
E  -0.1  0 1
F   0.1  0 1
```
- **The right answer** has at most 10 unsettled throws. NOTES.md promises that on the default table
  for a die with up to twenty corners, unless a face barely stands, and none is marked so here. With
  `--max-steps 600000` every throw settles, and `C E F` and `D E F` get 27.35% and 27.18%.
- **The program** leaves 4,683 of the 10,000 unsettled, and gives those faces 3.76% and 3.94%.
  `--plain` does the same. The report does advise a higher `--max-steps`.
- **Others like it:** with C and D at y = ±1.9, and E and F at x = ±0.19 and z = 1.8, it leaves 952.
  With ±0.15, ±0.01 and 2, it leaves 9,757.

### For the owner to decide
These follow the tickets or a stated limit, but could hurt a user. The first two give no warning.

1. **A fair die can be said to miss, if the run starts with few throws.** Take a regular d20, with
   corners at (0, ±1, ±1.618034) and its cyclic shifts, and a game with a result of weight 1 for
   each face. `--throws 1 --up-to 1000000` stops after one throw with "misses the wanted odds", on
   all 100 seeds that were tried. The face that came up gets a range of 8.45% to 100%, against a
   wanted 5%. From the default 10,000 throws, the die meets the odds. Other fair dice, in such games:

   | Die | Tolerance | `--throws` | Seeds of 100 that miss, with `--up-to 2000` |
   |-|-|-|-|
   | d20 | 2 | 2 | 29 |
   | d30 | 2 | 10 | 11 |
   | d60 | 0.5 | 100 | 8 |
   | d120 | 0.25 | 100 | 34 |

   None missed from 1,000 throws. The ranges are the ones that the ticket asks for, but they're far
   from 99.9% sure when a result is expected less than once or so. That goes against rule 5 in
   NOTES.md, and isn't the case near the tolerance's edge that README.md warns of. Should a verdict
   need a minimum number of throws?
2. **An L-shaped block is thrown as the convex solid around it.** Give the outline (0, 0), (20, 0),
   (20, 8), (8, 8), (8, 20), (0, 20) at z = 0 and at z = 10. The report has a volume of 3280, where
   the block's is 2560, and a center at 8.68, 8.68, where the block's is at 7.75, 7.75. The two inner
   corners lie on the top and bottom faces, and NOTES.md accepts a corner on a face, though its rule
   6 says that a shape which isn't convex is refused. Should a corner in the middle of a face be
   refused, or get a warning?
3. **Nearly level sides are joined unevenly,** as README.md says, and the report doesn't mention it.
   A hexagonal prism of radius 10 and height 6, with a pyramid 0.15 high on each end, has twelve
   equal end faces. They're reported as six, with shares from 7.5% to 23.2%.

### What was tried, and held
- Seventeen fair dice, from a d4 to a d120, turned and shuffled, and given to 2 to 9 decimals. All
  came out fair at a radius of about 10 with three decimals or more.
- Beveled and rounded cubes, coins, cones and balls with up to 2,048 corners, cubes with a mesh of
  spare corners, and the wedge scaled by 1e-30 and 1e28 and moved far from the origin.
- About 18,000 drawn dice, many of them thin, blunt or with nearly repeated corners, each compared
  with `--plain` on a drawn table. None differed or panicked. Two showed the bug above.
- 150 drawn runs with `--up-to`, against fresh runs at each total. All gave the same report, and
  stopped at the first clear total. A share just inside the tolerance got no false verdict on 500
  seeds, from 10,000 throws up to 320,000.
- Options at the ends of their ranges, mistakes in games, CRLF, tabs, a byte order mark, a file given
  twice, a report as input and a full disk. Forty million throws took 3.3 MB.

## 2027-01-07, at 3ba1c74
The code hasn't changed since the review above, so its bug and its questions are still open.

### Bug: a flat face is cut in two, and one half is said to tip over
Run `odds barrel3.die` on this three-sided barrel. It has a mold's draft of half a degree each way
from its middle, so the upper and lower faces of each side are one degree apart.
```
A  9.860370  0        -8
B -4.930185  8.539331 -8
C -4.930185 -8.539331 -8
D 10         0         0
E -5         8.660254  0
F -5        -8.660254  0
G  9.860370  0         8
H -4.930185  8.539331  8
I -4.930185 -8.539331  8
```
- **The right answer** keeps `A B D E` whole, since it's flat to 0.0000002, and NOTES.md says that a
  flat face is never divided. It may be a face of its own with about 14%, as with a draft of 0.54
  degrees, or be joined to `D E G H` with about 29%, as with 0.47. The same goes for `A C D F`.
- **The program** cuts both along a diagonal. It reports `A B D (tips over)` with 0%, and
  `B D E G H` with 28.79%, and likewise `A C D` and `C D F G I`. The third side, which is the same
  shape, gets `B C E F` and `E F H I`, with 14% each. `--plain` does the same. A game with
  `result a 1: A B D E` is refused, with "no face has all of the corners".
- **Others like it:** six-sided barrels with that draft, given to 3, 4 or 6 decimals, and a 16 mm
  cube with it, in about half of 20 drawn orientations, at 2 to 12 decimals. With three decimals or
  more, the cube was never cut at a draft of 0.49 or 0.51 degrees. A turned prism with 360 sides,
  given to 12 decimals, had 71 of them cut. README.md warns that nearly level sides are joined
  unevenly, but not that they're cut.

### For the owner to decide
1. **The time step's error can decide a verdict, even on the default table.** README.md gives 0.7 of
   a point for the samples, and over two points only "on other tables". Take this die, and a game
   with `result hit 14: A C F` and `result miss 86: *`, at `--throws 400000`:
   ```
   A   9.4 -0.3 -4.6
   B   0.5 -7.2 -5.4
   C -10.2  0.7  3.9
   D  -7.0 -1.3 -6.0
   E   3.9  9.9 -0.5
   F   8.2  7.3 -1.7
   ```
   `hit` gets 17.28%, with a 99.9% range of 17.08% to 17.48%, and the die "misses the wanted odds".
   Now file 0.02 mm off one tip, by replacing D with these:
   ```
   D1 -6.9771 -1.2986 -5.9980
   D2 -6.9679 -1.3253 -5.9974
   D3 -7.0212 -1.2867 -5.9343
   D4 -6.9854 -1.2850 -5.9926
   D5 -6.9821 -1.2899 -5.9949
   ```
   `hit` gets 13.92%, and the die "meets" them. The tiny new face is finely balanced, which earns
   shorter steps. A scratch build with steps a quarter as long gives the two dice 14.36% and 13.68%,
   and both meet the odds. Of 663 drawn dice with 4 to 12 corners, those steps moved a share by over
   a point in at least 20, and by about two or more in 5. The report does say that it leaves out the
   model's error, so this isn't counted as a bug. Should a verdict allow for it, or should README.md
   give about three points for the default table?
2. **`--up-to` keeps doubling when unsettled throws rule out any verdict.** Give the wedge a game
   with `table ice 0.4 0`, where nothing settles. It takes 25 s to reach 40,000 throws, so about ten
   minutes for a million, and prints nothing until it ends on "can't tell". The ticket asks for
   that. Should it stop early, or say why it's still going?
3. **A finely divided cylinder is slow, and leaves many throws unsettled.** With a radius of 8, a
   height of 12 and 360 sides, a default run takes 48 s and leaves 3,967. With 1,000 sides it takes
   138 s and leaves 6,417. Up to 180 sides, none left over 10. That's far beyond the spec's dozen
   corners, and the report advises more steps, but a CAD program could export such a shape.

### What was tried, and held
- About 8,000 drawn dice with whole-number corners, against a separate working of their faces,
  volume, center, inertia and marks. A tenth had faces joined, and their marks weren't compared.
- Fourteen dice on five tables, against a separate simulation with another contact model and shorter
  steps. Shares agreed to within 4 points, or 9 with bounce 0.8 and friction 1.
- Six fair dice on four tables, with up to two million throws, all came out fair. Over 3,000 seeds,
  including negative and huge ones, the counts varied as much as the standard error says.
- 1,147 drawn games, with shuffled lines, rerolls, several tables and unsettled throws. Each count,
  range, mark and verdict matched one that was worked out from runs without `--game`.
- Bipyramids, trapezohedra, prisms, antiprisms and pyramids, from nearly flat to slender, and 2,099
  drawn dice with a tip filed off. A rounded cube with 10,608 corners takes 21 s.
- The sample die and game cut short at every byte, links, pipes, folders, UTF-16, bare carriage
  returns, odd ways of writing a number, and two dice in one file. None panicked.
