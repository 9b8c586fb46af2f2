#!/bin/sh
# Whole reports with --up-to, which take too many throws for an unoptimized test.
set -eu
. "$(dirname "$0")/helpers.sh"

# The sample game can't be told until its third doubling.
"$PROGRAM" "$dice/wedge.die" --game "$dice/wedge.game" --up-to 1000000 > report
"$PROGRAM" "$dice/wedge.die" --game "$dice/wedge.game" -n 80000 | diff - report

# A long run, from one throw, of a die that's hard to settle. Its tolerance is too fine to tell.
printf 'result hit 1: A D G\nreroll: *\ntolerance 0.0001\n' > odds.game
"$PROGRAM" "$dice/awkward/shard.die" --game odds.game -n 1 --up-to 300001 > report
"$PROGRAM" "$dice/awkward/shard.die" --game odds.game -n 300001 | diff - report

# A plain answer doesn't wait for a large limit.
cat > odds.game <<'END'
result hit 1: A B C D
result miss 2: B C E, A B E
reroll: *
END
expect_report "$dice/wedge.die" --game odds.game --up-to 1000000000 <<'END'
A die with 6 corners and 5 faces
Volume: 2688
Center of mass: 8.00, 8.00, 4.67
Principal moments of inertia, per unit of mass: 28.69, 42.89, 56.87

10,000 throws, with bounce 0.4, friction 0.4 and seed 1

Throws   Share  Std. error      95% interval  Face down
 3,804  38.04%       0.49%  37.09% to 39.00%  A B C D
   615   6.15%       0.24%   5.70% to  6.64%  A B E
   629   6.29%       0.24%   5.83% to  6.78%  A D E F
 4,319  43.19%       0.50%  42.22% to 44.16%  B C E F
   633   6.33%       0.24%   5.87% to  6.82%  C D F
     0   0.00%       0.00%   0.00% to  0.04%  (unsettled)

Throws   Share  Wanted       99.9% range  Verdict   Result
 3,804  43.53%  33.33%  41.80% to 45.29%  too high  hit
 4,934  56.47%  66.67%  54.71% to 58.20%  too low   miss
Rerolled: 1,262
Unsettled: 0

Verdict: misses the wanted odds
END

# It stops at the first total whose verdict is clear with the wider ranges.
cat > odds.game <<'END'
result low 1: A B C, A B F, A D H
result high 1: *
tolerance 7
END
expect_report "$dice/cube.die" --game odds.game -n 300 --up-to 1000000 --seed 182 <<'END'
A die with 8 corners and 6 faces
Volume: 4096
Center of mass: 8.00, 8.00, 8.00
Principal moments of inertia, per unit of mass: 42.67, 42.67, 42.67

2,400 throws, with bounce 0.4, friction 0.4 and seed 182

Throws   Share  Std. error      95% interval  Face down
   408  17.00%       0.77%  15.55% to 18.56%  A B C D
   399  16.63%       0.76%  15.19% to 18.17%  A B E F
   394  16.42%       0.76%  14.99% to 17.95%  A D E H
   405  16.88%       0.76%  15.43% to 18.43%  B C F G
   414  17.25%       0.77%  15.79% to 18.81%  C D G H
   380  15.83%       0.75%  14.43% to 17.35%  E F G H
     0   0.00%       0.00%   0.00% to  0.16%  (unsettled)

Throws   Share  Wanted       99.9% range  Verdict  Result
 1,201  50.04%  50.00%  46.69% to 53.39%  within   low
 1,199  49.96%  50.00%  46.61% to 53.31%  within   high
Rerolled: 0
Unsettled: 0

Verdict: meets the wanted odds
END

# The last doubling is cut short, and a table that's within gets the same total.
cat > odds.game <<'END'
result side 1: A B E, C D F, A D E F
result broad 4: *
table felt 0.2 0.6
table glass 0.6 0.3
tolerance 6
END
expect_report "$dice/wedge.die" --game odds.game -n 500 --up-to 7000 <<'END'
A die with 6 corners and 5 faces
Volume: 2688
Center of mass: 8.00, 8.00, 4.67
Principal moments of inertia, per unit of mass: 28.69, 42.89, 56.87

Table felt: 7,000 throws, with bounce 0.2, friction 0.6 and seed 1

Throws   Share  Std. error      95% interval  Face down
 2,669  38.13%       0.58%  37.00% to 39.27%  A B C D
   464   6.63%       0.30%   6.07% to  7.24%  A B E
   475   6.79%       0.30%   6.22% to  7.40%  A D E F
 2,932  41.89%       0.59%  40.73% to 43.05%  B C E F
   460   6.57%       0.30%   6.01% to  7.18%  C D F
     0   0.00%       0.00%   0.00% to  0.05%  (unsettled)

Throws   Share  Wanted       99.9% range  Verdict  Result
 1,399  19.99%  20.00%  18.46% to 21.60%  within   side
 5,601  80.01%  80.00%  78.40% to 81.54%  within   broad
Rerolled: 0
Unsettled: 0

Table glass: 7,000 throws, with bounce 0.6, friction 0.3 and seed 1

Throws   Share  Std. error      95% interval  Face down
 2,508  35.83%       0.57%  34.71% to 36.96%  A B C D
   545   7.79%       0.32%   7.18% to  8.44%  A B E
   635   9.07%       0.34%   8.42% to  9.77%  A D E F
 2,764  39.49%       0.58%  38.35% to 40.64%  B C E F
   548   7.83%       0.32%   7.22% to  8.48%  C D F
     0   0.00%       0.00%   0.00% to  0.05%  (unsettled)

Throws   Share  Wanted       99.9% range  Verdict  Result
 1,728  24.69%  20.00%  23.03% to 26.42%  unsure   side
 5,272  75.31%  80.00%  73.58% to 76.97%  unsure   broad
Rerolled: 0
Unsettled: 0

Verdict: can't tell from these throws
END

# The plain version doubles too.
cat > odds.game <<'END'
result hit 1: A B C D
result miss 1: *
tolerance 2
END
expect_report "$dice/wedge.die" --game odds.game -n 150 --up-to 50000 --seed 429 --plain <<'END'
A die with 6 corners and 5 faces
Volume: 2688
Center of mass: 8.00, 8.00, 4.67
Principal moments of inertia, per unit of mass: 28.69, 42.89, 56.87

1,200 throws, with bounce 0.4, friction 0.4 and seed 429

Throws   Share  Std. error      95% interval  Face down
   433  36.08%       1.39%  33.41% to 38.84%  A B C D
    81   6.75%       0.72%   5.46% to  8.31%  A B E
    81   6.75%       0.72%   5.46% to  8.31%  A D E F
   520  43.33%       1.43%  40.56% to 46.15%  B C E F
    85   7.08%       0.74%   5.76% to  8.68%  C D F
     0   0.00%       0.00%   0.00% to  0.32%  (unsettled)

Throws   Share  Wanted       99.9% range  Verdict   Result
   433  36.08%  50.00%  31.66% to 40.75%  too low   hit
   767  63.92%  50.00%  59.25% to 68.34%  too high  miss
Rerolled: 0
Unsettled: 0

Verdict: misses the wanted odds
END

# Unsettled throws can keep it from telling, however many there are.
cat > odds.game <<'END'
result broad 4: A B C D, B C E F
result side 1: *
END
expect_report "$dice/wedge.die" --game odds.game -n 1000 --up-to 5000 --max-steps 640 <<'END'
A die with 6 corners and 5 faces
Volume: 2688
Center of mass: 8.00, 8.00, 4.67
Principal moments of inertia, per unit of mass: 28.69, 42.89, 56.87

5,000 throws, with bounce 0.4, friction 0.4 and seed 1

Throws   Share  Std. error      95% interval  Face down
   989  19.78%       0.56%  18.70% to 20.91%  A B C D
    78   1.56%       0.18%   1.25% to  1.94%  A B E
    91   1.82%       0.19%   1.48% to  2.23%  A D E F
 1,098  21.96%       0.59%  20.83% to 23.13%  B C E F
    82   1.64%       0.18%   1.32% to  2.03%  C D F
 2,662  53.24%       0.71%  51.86% to 54.62%  (unsettled)

Some throws didn't come to rest in time, so the faces' shares may be too low. Try more friction,
less bounce or a higher --max-steps.

Throws   Share  Wanted       99.9% range  Verdict  Result
 2,087  41.74%  80.00%  39.47% to 95.90%  unsure   broad
   251   5.02%  20.00%   4.10% to 60.53%  unsure   side
Rerolled: 0
Unsettled: 2,662

Verdict: can't tell from these throws
END

# `low` is just within its tolerance. At 8,000 throws, its usual range happens to be beyond it.
cat > odds.game <<'END'
result low 2: A B C, A B F, A D H
result high 3: *
tolerance 10
END
expect_report "$dice/cube.die" --game odds.game -n 1000 --up-to 32000 --seed 1151 <<'END'
A die with 8 corners and 6 faces
Volume: 4096
Center of mass: 8.00, 8.00, 8.00
Principal moments of inertia, per unit of mass: 42.67, 42.67, 42.67

32,000 throws, with bounce 0.4, friction 0.4 and seed 1151

Throws   Share  Std. error      95% interval  Face down
 5,389  16.84%       0.21%  16.43% to 17.25%  A B C D
 5,424  16.95%       0.21%  16.54% to 17.37%  A B E F
 5,409  16.90%       0.21%  16.50% to 17.32%  A D E H
 5,151  16.10%       0.21%  15.70% to 16.50%  B C F G
 5,296  16.55%       0.21%  16.15% to 16.96%  C D G H
 5,331  16.66%       0.21%  16.26% to 17.07%  E F G H
     0   0.00%       0.00%   0.00% to  0.01%  (unsettled)

Throws   Share  Wanted       99.9% range  Verdict  Result
16,222  50.69%  40.00%  49.77% to 51.61%  unsure   low
15,778  49.31%  60.00%  48.39% to 50.23%  unsure   high
Rerolled: 0
Unsettled: 0

Verdict: can't tell from these throws
END

# If that's the limit, the usual verdict stands.
"$PROGRAM" "$dice/cube.die" --game odds.game -n 1000 --up-to 8000 --seed 1151 > report
"$PROGRAM" "$dice/cube.die" --game odds.game -n 8000 --seed 1151 | diff - report
grep -q '^Verdict: misses' report
