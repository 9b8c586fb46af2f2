# Odds for Odd Dice

This command-line tool estimates how often an oddly shaped die lands on each face, so that a
board-game maker can find out before paying for a mold. It takes the corners of a solid convex die,
works out its center of mass and inertia, and simulates thousands of throws onto a table. It can
also judge whether a die gives the odds that a game needs. Read [Limits](#limits) before you rely on
an answer.

## Running it
From the project's folder, build the tool and throw the sample wedge:
```
stet build -o tmp/odds
tmp/odds dice/wedge.die
```
```
A die with 6 corners and 5 faces
Volume: 2688
Center of mass: 8.00, 8.00, 4.67
Principal moments of inertia, per unit of mass: 28.69, 42.89, 56.87

10,000 throws, with bounce 0.4, friction 0.4 and seed 1

Throws   Share  Std. error      95% interval  Face down
 3,804  38.04%       0.49%  37.09% to 39.00%  A B C D
   615   6.15%       0.24%   5.70% to  6.64%  A B E
   629   6.29%       0.24%   5.83% to  6.78%  A D E F
 4,319  43.19%       0.50%  42.22% to 44.16%  B C E F
   633   6.33%       0.24%   5.87% to  6.82%  C D F
     0   0.00%       0.00%   0.00% to  0.04%  (unsettled)

Real materials may behave differently. These are the odds of a rigid die of even density, with
sharp corners, on a simulated table. The errors above are only those of sampling, and leave out
the model's own, so roll a prototype before you pay for a mold.
```
A face is named by its corners, and it's the one that's **down**. One that the die can't stand on
is marked "tips over". If the die stands on a face, but a tilt of less than a quarter of a degree
would tip it off, the face is marked "barely stands". A throw that doesn't come to rest in time is
unsettled. The 95% interval is Wilson's.

Options change the table and the throws:
```
tmp/odds dice/crystal.die --throws 100000 --bounce 0.6 --friction 0.3 --seed 7
```

| Option | Default | Meaning |
|-|-|-|
| `-n`, `--throws` | 10000 | How many times to throw the die |
| `--bounce` | 0.4 | The share of its speed that a corner keeps in a bounce, from 0 to 1 |
| `--friction` | 0.4 | The coefficient of friction, 0 or more |
| `--seed` | 1 | The same seed gives the same throws |
| `--max-steps` | 300000 | A throw is unsettled after this many moves and impulses |
| `--fine` | | Take the shortest time steps, which is slower but more exact, to confirm a verdict |
| `--plain` | | Roll one die at a time, which is slower and gives the same counts |
| `--game` | | A file with the odds that a game needs, to judge the die against |
| `--up-to` | | With `--game`, double the throws until the verdict is clear, or they reach this many |

The tool exits with 1 for a bad shape or game, with 2 for a bad option or a file that can't be read,
and with 3 if the report can't be written.

## Describing a die
Write a line for each corner, with a name and three coordinates in any unit of length. The faces
are worked out from the corners. `#` starts a comment, and `-` as the file reads standard input.
There are more samples in dice/, and some that are hard to settle in dice/awkward/. This is
dice/wedge.die:
```
# A wedge, like a doorstop: 24 mm long, 16 mm wide, and 14 mm high at its thick end.
A  0  0  0
B 24  0  0
C 24 16  0
D  0 16  0
E  0  0 14
F  0 16 14
```

## Judging a die against a game
A game says what each face means, and how often each result should come up. This is dice/wedge.game:
```
result hit 2: A B C D
result miss 3: B C E, A B E
reroll: *
table felt 0.2 0.6
tolerance 3
```

| Line | How many | What it gives |
|-|-|-|
| `result` | One or more | A name, a whole-number weight from 0 to 1,000,000, and faces. Its wanted share is its weight over all the weights, whose sum has to be positive |
| `reroll` | At most one | The faces on which players throw again |
| `table` | Any number | A name, a bounce and a friction. With none, the options' table is used. With any, `--bounce` and `--friction` are refused |
| `tolerance` | At most one | How many percentage points a result may be off, above 0 and up to 100. The default is 2 |

- Lines come in any order. Comments, blank lines and names are as in a shape's file. No two results,
  and no two tables, share a name.
- A face is three or more different corners, in any order. It means the face with exactly those
  corners, or else the only one that has them all.
- `*`, alone after the colon and on one line at most, means all the faces that aren't listed.
- Every face is listed exactly once, but one that tips over may be left out.

To judge the wedge against that game, run:
```
tmp/odds dice/wedge.die --game dice/wedge.game
```
Each table gets all the throws, with the same seed and step limit. Its faces are reported as usual,
and then its results. The verdict comes after the last table.
```
Throws   Share  Wanted       99.9% range  Verdict  Result
 3,817  43.80%  40.00%  42.06% to 45.56%  unsure   hit
 4,897  56.20%  60.00%  54.44% to 57.94%  unsure   miss
Rerolled: 1,286
Unsettled: 0

Verdict: can't tell from these throws
```
A result's share is out of the throws that weren't rerolled, including the unsettled ones. Its range
runs from the low end of Wilson's 99.9% interval for its count, to the high end for its count plus
the unsettled. Before rounding, it's `within` if its whole range is within the tolerance of its
wanted share, `too high` or `too low` if its whole range is beyond that, and otherwise `unsure`.
With fewer than 1,000 throws on each table, counting the rerolled and unsettled ones, a result that
would be `too high` or `too low` is `unsure` too. More throws narrow the range.

The die **misses** the wanted odds if any result on any table is too high or too low, and **meets**
them if all are within. Otherwise the report can't tell. All three exit with 0.

### Throwing until there's a verdict
```
tmp/odds dice/wedge.die --game dice/wedge.game --up-to 1000000
```
This starts with `--throws` throws on each table, and doubles that total until the verdict is
"meets" or "misses". Each total is another chance for a 99.9% range to be wrong. So below the limit,
it stops only if the verdict would still be clear with the wider ranges of z = 4.5, in place of
3.290527. A doubling that would pass the limit goes to the limit instead, and the run ends there
with the usual verdict, even if that's "can't tell".

Every table gets the same total. There's one report, with the usual ranges, which is exactly that of
a run whose `--throws` is the final total: here, 80,000. The limit is a whole number that's no less
than `--throws`.

Each doubling keeps the throws so far, so a long run takes about as long as one run of its final
total.

## Limits
**Real materials may behave differently.** The tool throws a rigid die of even density, with sharp
corners, onto a table with no walls and no air. Use it to compare shapes, and then roll a prototype.

### Shares and verdicts
- **The time step has an error of its own,** which the report's errors and ranges leave out. Without
  `--fine`, even on the default table, about one die in 25 has a share that's over a percentage
  point out, and four and a half points has been seen. That can be enough to decide a verdict, so
  **confirm a verdict with `--fine`.**
- A die that's still rocking after 131,072 steps is slowed down. By then its face is usually
  decided, but if it's still rocking across several, their shares can move by a few points.
- Rerolled throws count toward the 1,000 that it takes to miss. So a game that rerolls nearly every
  throw can be said to miss on a few kept ones, even if the die has the wanted odds.

### Shapes
- A notch that runs right through a die, as in an L-shaped block, isn't noticed. The die is thrown
  as if the notch were filled in, with no warning, so check the volume in the report.
- Nearly level sides are joined into one face, so that a slightly wrong corner doesn't split a face.
  Sides that are under a degree apart, or narrower than 1/667 of the die's length, may be joined in
  uneven groups. So a fair die, such as a 360-sided coin or a nearly flat pyramid, can look unfair.
  A flat face is always joined whole.
- For a die with dozens of sides, give at least five significant digits, or rounding may split or
  join its faces. Check the number of faces in the report's first line.
- A die has to be at least 1/200 as thick as it is long, measured as it lies on a face. So a twisted
  wafer with four corners is accepted at about 1/400 between its crossed edges, and its two faces
  have the same name.

### Unsettled throws and slow runs
- Throws that lie on a face that barely stands may be left unsettled, however many steps you allow,
  so its share may be too low.
- With `--fine`, a throw uses more of its `--max-steps`, so a slender die may leave more throws
  unsettled unless you raise that too.
- A cylinder with hundreds of sides is slow, and may leave throws unsettled. With 360 sides, a run
  takes most of a minute. Finely balanced dice often take several times as long as others.
- If the throws don't settle, as on a table with no friction, no total gives a verdict. `--up-to`
  still goes on to its limit, and prints nothing until then. Those throws use all their steps, so a
  million can take ten minutes. Try the game without `--up-to` first.
- Each doubling of `--up-to` waits for its slowest throw on each table, which shows if the totals
  are small. On 1,000 tables, going from 100 throws to 3,200 takes 7 s, against 4 s for 3,200 at
  once.

## The model
- **Faces.** The corners are wrapped in triangles, and those that are in one plane, or nearly so,
  are joined into a face (src/faces.stet).
- **A throw** starts in a uniformly random orientation, with a random spin. For a die that's 20 mm
  across, it's 5 to 10 cm up, moving sideways at 0.3 to 0.9 m/s and turning 2.5 to 15 times a
  second. The throw scales with the die, so only its shape matters.
- **Contact.** When a corner is about to enter the table, it gets an upward impulse, and then one
  for Coulomb friction. Otherwise the die flies freely for a time step of about a millisecond.
  src/plain.stet is the definition.
- **Rest.** A die has come to rest once it has less than half of the energy that it would need to
  tip off the face below it. On a slightly bent face, that goes by the corners that it lies on.
- **Settling.** Impulses at one corner at a time leave a lying die with a tremor, which is too much
  for a finely balanced face. So once a die is nearly still, the impulses at all its corners are
  solved together, until it stops or tips away (src/settling.stet). Friction then also slows a die
  that spins on the spot, as if a corner touched a patch a hundredth of the die's radius in size.
- **Lingering.** A die can rock on a short ridge like a seesaw, and lose almost nothing in each
  swing. So once a throw has taken 131,072 steps, a die that's slowly rocking or wobbling has its
  spin halved every 2,048 (src/lingering.stet). A die that has stopped with its center right above
  an edge is tipped over it then, unless one of its faces barely stands.
- **Fine steps.** `--fine` throws any die with the shortest steps that a finely balanced die of its
  size and inertia gets, which are up to eight times shorter, until the die is nearly still. It
  works with every other option, and the report doesn't mention it.

## Speed
Throws run side by side, one in each vector lane, with exactly the plain version's results. Each
core has four racks of lanes, and a die moves between them as it goes (src/lanes.stet):

| Rack | What it does |
|-|-|
| Airborne | It only moves dice that are too high to touch the table (src/vector_dice.stet) |
| Tumbling | It applies impulses only in the lanes that touch the table, by a mask, and moves the others |
| Lying | It guesses each die's contacts and checks them. After a wrong guess, the die has that round again in the tumbling rack (src/lying.stet) |
| Settling | It solves the contacts of nearly still dice (src/vector_settling.stet) |

On four cores with AVX-512, 10,000 throws of the twelve-cornered crystal take 0.016 s, and 0.2 s
with `--plain`. Two million take about 3 s, or 5 s with only AVX2. A run needs about 3 MB, however
many throws it makes.

## What's proved and what's tested
**These are proved,** for any run that ends in a report:
- Every throw is counted exactly once, for the face that the simulation gave it or as unsettled, and
  the counts add up to the throws that were asked for. That holds with or without `--plain`, and on
  any number of cores.
- No throw is lost or doubled as it moves between racks, and none is left behind at the end.
- The lanes' quick test for rest (src/zones.stet) misses no die that the plain version would count
  or start to settle, unless that die's energy of rocking is NaN. The two agree on which dice are
  nearly still.
- On each of a game's tables, every throw counts once: for one result, as rerolled, or as unsettled.
  A result's count is the sum of its faces' counts, and so is the rerolled count.
- The verdict is "meets" just when every result is marked `within`, and "misses" just when one is
  marked `too high` or `too low`. A result would keep any of those three marks if its range were
  narrower, as measured in points from its wanted share. Working out those points, and that they
  give a result the right mark, is only tested.
- With fewer than 1,000 throws on a table, no result there is marked `too high` or `too low`.
- With `--up-to`, every table ends on the same total, and each of those throws is counted once. The
  total never passes the limit, and the run only ends on "can't tell" at the limit. Below the limit,
  it only ends on a verdict that the wider ranges give too. Working out a range is only tested.
- Every report ends with the warning about real materials.

The proofs don't say that the odds are right. They follow each throw by its number, and which face
it gets, or whether it settles, is only tested. So is the code around them, which reads the files
and options, passes on every table's results, and prints the counts and the verdict.

**These are checked as it runs:**
- The batches that come back from the cores cover each throw's number once. Handing out,
  running and collecting a job are each proved to lose or double none, but the prover can't see
  inside the library that runs the jobs. If this check ever failed, the run would be counted again,
  one die at a time, so the proof above doesn't assume that it passes.
- The die's resting heights are in the range for which the quick test for rest is proved.
- No throw rested on a face that a game left out. The die has no way to lie on one, but if this
  check ever failed, the run would stop with no report.
- No index is out of range and no integer overflows, wherever that isn't proved.

**These are only tested:**
- A run ends, and the report prints the counts as they are.
- Every rack matches the plain version exactly, and so a seed gives its counts on any number of
  cores. That's tried on stout, thin and slender dice, and at the ends of the ranges of bounce and
  friction. Two shortcuts have no proof, and are also tried at their edges: the airborne rack's
  margin, on dice as low as it allows, and the lying rack's guesses, on corners that all but tie.
- A die stays on the face that it was counted for. The table only pushes a die that touches it, and
  adds no energy beyond a time step's error. Flight, bounce and friction match textbook cases.
- `--fine` gives a die the steps that it would get if it were balanced finely enough.
- A die that has stopped on a face is counted for it, unless the face barely stands. The marks
  "tips over" and "barely stands" agree with setting the die down on each three of a face's corners.
- A die that's tilted and let go never rocks higher.
- On the default table, without `--fine`, a die with up to twenty corners leaves at most 10 throws
  in 10,000 unsettled, unless a face barely stands. That's tried on finely balanced dice, on slender
  spikes, and on dice that rock or spin on a short keel, or stop with their center above an edge.
- The faces, center of mass and inertia match known solids. Prisms and cut-off pyramids with up to
  120 sides get exactly their own faces, and a spare corner on an edge doesn't change how a die can
  lie.
- A flat face is never divided. That's tried on turned barrels with four decimals or more, whose
  faces are often just one degree apart.
- A shape is refused if it's flat, or has a corner inside it.
- Each of a game's tables has the face counts of a run without `--game`, and of the plain version.
- `--up-to` stops at the first of its totals whose verdict is clear with the wider ranges, and keeps
  the earlier throws. Its report is exactly that of a run whose `--throws` is that total.
- However the unsettled throws land, even as rerolls, no result's range widens, and "meets" or
  "misses" stays the same. That's tried in every way for a few throws, and on drawn long runs.
- A game's mistakes are refused, and a range that ends exactly the tolerance away is within it.
- A cube and a dodecahedron come out fair, and the intervals match published ones.

Run the scripts in test/ with `stet test --thorough --scripts`. Without `--thorough` they get an
unoptimized build, which is far too slow for them. `stet prove` checks the proofs.
