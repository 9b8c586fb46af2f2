#!/bin/sh
# Whole reports on games, which take too many throws for an unoptimized test.
set -eu
. "$(dirname "$0")/helpers.sh"

expect_report "$dice/wedge.die" --game "$dice/wedge.game" <<'END'
A die with 6 corners and 5 faces
Volume: 2688
Center of mass: 8.00, 8.00, 4.67
Principal moments of inertia, per unit of mass: 28.69, 42.89, 56.87

Table felt: 10,000 throws, with bounce 0.2, friction 0.6 and seed 1

Throws   Share  Std. error      95% interval  Face down
 3,817  38.17%       0.49%  37.22% to 39.13%  A B C D
   678   6.78%       0.25%   6.30% to  7.29%  A B E
   645   6.45%       0.25%   5.99% to  6.95%  A D E F
 4,219  42.19%       0.49%  41.23% to 43.16%  B C E F
   641   6.41%       0.24%   5.95% to  6.91%  C D F
     0   0.00%       0.00%   0.00% to  0.04%  (unsettled)

Throws   Share  Wanted       99.9% range  Verdict  Result
 3,817  43.80%  40.00%  42.06% to 45.56%  unsure   hit
 4,897  56.20%  60.00%  54.44% to 57.94%  unsure   miss
Rerolled: 1,286
Unsettled: 0

Verdict: can't tell from these throws
END

cat > odds.game <<'END'
# The ends are blanks.
table felt 0.2 0.6
table glass 0.6 0.25

result sword 2: *
result blank 2: C B A, G I K  # both ends
result shield 1: A B G H, J K D E
tolerance 5
END
expect_report "$dice/barrel.die" --game odds.game <<'END'
A die with 12 corners and 8 faces
Volume: 2524
Center of mass: 0.00, 0.00, 6.00
Principal moments of inertia, per unit of mass: 28.86, 28.87, 33.73

Table felt: 10,000 throws, with bounce 0.2, friction 0.6 and seed 1

Throws   Share  Std. error      95% interval  Face down
 2,026  20.26%       0.40%  19.48% to 21.06%  A B C D E F
   996   9.96%       0.30%   9.39% to 10.56%  A B G H
   981   9.81%       0.30%   9.24% to 10.41%  A F G L
 1,047  10.47%       0.31%   9.89% to 11.09%  B C H I
   975   9.75%       0.30%   9.18% to 10.35%  C D I J
 1,030  10.30%       0.30%   9.72% to 10.91%  D E J K
   984   9.84%       0.30%   9.27% to 10.44%  E F K L
 1,961  19.61%       0.40%  18.84% to 20.40%  G H I J K L
     0   0.00%       0.00%   0.00% to  0.04%  (unsettled)

Throws   Share  Wanted       99.9% range  Verdict  Result
 3,987  39.87%  40.00%  38.27% to 41.49%  within   sword
 3,987  39.87%  40.00%  38.27% to 41.49%  within   blank
 2,026  20.26%  20.00%  18.97% to 21.61%  within   shield
Rerolled: 0
Unsettled: 0

Table glass: 10,000 throws, with bounce 0.6, friction 0.25 and seed 1

Throws   Share  Std. error      95% interval  Face down
 2,189  21.89%       0.41%  21.09% to 22.71%  A B C D E F
   910   9.10%       0.29%   8.55% to  9.68%  A B G H
   947   9.47%       0.29%   8.91% to 10.06%  A F G L
   940   9.40%       0.29%   8.84% to  9.99%  B C H I
   961   9.61%       0.29%   9.05% to 10.20%  C D I J
 1,011  10.11%       0.30%   9.53% to 10.72%  D E J K
   932   9.32%       0.29%   8.77% to  9.91%  E F K L
 2,110  21.10%       0.41%  20.31% to 21.91%  G H I J K L
     0   0.00%       0.00%   0.00% to  0.04%  (unsettled)

Throws   Share  Wanted       99.9% range  Verdict  Result
 3,780  37.80%  40.00%  36.22% to 39.41%  within   sword
 4,299  42.99%  40.00%  41.37% to 44.63%  within   blank
 1,921  19.21%  20.00%  17.95% to 20.54%  within   shield
Rerolled: 0
Unsettled: 0

Verdict: meets the wanted odds
END

cat > odds.game <<'END'
result rare 14: tip I J
result common 86: *
table felt 0.2 0.6
table glass 0.6 0.25
END
expect_report "$dice/crystal.die" --game odds.game -n 100000 <<'END'
A die with 12 corners and 15 faces
Volume: 2363
Center of mass: 0.15, -0.01, 0.81
Principal moments of inertia, per unit of mass: 20.57, 36.11, 36.87

Table felt: 100,000 throws, with bounce 0.2, friction 0.6 and seed 1

Throws    Share  Std. error        95% interval  Face down
15,443  15.443%      0.114%  15.220% to 15.668%  A B F G
   925   0.925%      0.030%   0.868% to  0.986%  A B foot
22,986  22.986%      0.133%  22.726% to 23.248%  A E F J
   143   0.143%      0.012%   0.121% to  0.168%  A E foot
22,130  22.130%      0.131%  21.874% to 22.388%  B C G H
   636   0.636%      0.025%   0.589% to  0.687%  B C foot
10,038  10.038%      0.095%   9.853% to 10.226%  C D H I
   170   0.170%      0.013%   0.146% to  0.198%  C D foot
 8,648   8.648%      0.089%   8.475% to  8.824%  D E I J
    17   0.017%      0.004%   0.011% to  0.027%  D E foot
     0   0.000%      0.000%   0.000% to  0.004%  F G tip (tips over)
     0   0.000%      0.000%   0.000% to  0.004%  F J tip (tips over)
     0   0.000%      0.000%   0.000% to  0.004%  G H tip (tips over)
 4,820   4.820%      0.068%   4.689% to  4.954%  H I tip
14,044  14.044%      0.110%  13.830% to 14.261%  I J tip
     0   0.000%      0.000%   0.000% to  0.004%  (unsettled)

Throws    Share   Wanted         99.9% range  Verdict  Result
14,044  14.044%  14.000%  13.686% to 14.409%  within   rare
85,956  85.956%  86.000%  85.591% to 86.314%  within   common
Rerolled: 0
Unsettled: 0

Table glass: 100,000 throws, with bounce 0.6, friction 0.25 and seed 1

Throws    Share  Std. error        95% interval  Face down
15,230  15.230%      0.114%  15.009% to 15.454%  A B F G
   899   0.899%      0.030%   0.842% to  0.959%  A B foot
22,556  22.556%      0.132%  22.298% to 22.816%  A E F J
 1,085   1.085%      0.033%   1.023% to  1.151%  A E foot
20,793  20.793%      0.128%  20.543% to 21.046%  B C G H
 1,725   1.725%      0.041%   1.646% to  1.808%  B C foot
11,883  11.883%      0.102%  11.684% to 12.085%  C D H I
   266   0.266%      0.016%   0.236% to  0.300%  C D foot
12,560  12.560%      0.105%  12.356% to 12.767%  D E I J
   241   0.241%      0.016%   0.212% to  0.273%  D E foot
     0   0.000%      0.000%   0.000% to  0.004%  F G tip (tips over)
     0   0.000%      0.000%   0.000% to  0.004%  F J tip (tips over)
     0   0.000%      0.000%   0.000% to  0.004%  G H tip (tips over)
 3,497   3.497%      0.058%   3.385% to  3.613%  H I tip
 9,265   9.265%      0.092%   9.087% to  9.446%  I J tip
     0   0.000%      0.000%   0.000% to  0.004%  (unsettled)

Throws    Share   Wanted         99.9% range  Verdict   Result
 9,265   9.265%  14.000%   8.968% to  9.571%  too low   rare
90,735  90.735%  86.000%  90.429% to 91.032%  too high  common
Rerolled: 0
Unsettled: 0

Verdict: misses the wanted odds
END

cat > odds.game <<'END'
result broad 5: A D E H, B C F G
result narrow 1: A B E F, C D G H
result never 0: A B C D
END
expect_report "$dice/leaning.die" --game odds.game -n 2000 --max-steps 640 \
  --bounce 0.3 --seed 7 --plain <<'END'
A die with 8 corners and 6 faces
Volume: 1920
Center of mass: 12.00, 6.00, 8.00
Principal moments of inertia, per unit of mass: 16.26, 46.00, 53.74

2,000 throws, with bounce 0.3, friction 0.4 and seed 7

Throws   Share  Std. error      95% interval  Face down
     0   0.00%       0.00%   0.00% to  0.19%  A B C D (tips over)
    37   1.85%       0.30%   1.35% to  2.54%  A B E F
   304  15.20%       0.80%  13.69% to 16.84%  A D E H
   318  15.90%       0.82%  14.36% to 17.57%  B C F G
    39   1.95%       0.31%   1.43% to  2.65%  C D G H
     0   0.00%       0.00%   0.00% to  0.19%  E F G H (tips over)
 1,302  65.10%       1.07%  62.98% to 67.16%  (unsettled)

Some throws didn't come to rest in time, so the faces' shares may be too low. Try more friction,
less bounce or a higher --max-steps.

Throws   Share  Wanted       99.9% range  Verdict  Result
   622  31.10%  83.33%  27.80% to 97.38%  unsure   broad
    76   3.80%  16.67%   2.62% to 72.20%  unsure   narrow
     0   0.00%   0.00%   0.00% to 68.52%  unsure   never
Rerolled: 0
Unsettled: 1,302

Verdict: can't tell from these throws
END

cat > odds.game <<'END'
reroll: A B C, A B E, A D E, B C F, C D G, E F G
result any 1: *
END
expect_report "$dice/cube.die" --game odds.game -n 20 <<'END'
A die with 8 corners and 6 faces
Volume: 4096
Center of mass: 8.00, 8.00, 8.00
Principal moments of inertia, per unit of mass: 42.67, 42.67, 42.67

20 throws, with bounce 0.4, friction 0.4 and seed 1

Throws   Share  Std. error     95% interval  Face down
     4  20.00%       8.94%  8.07% to 41.60%  A B C D
     4  20.00%       8.94%  8.07% to 41.60%  A B E F
     2  10.00%       6.71%  2.79% to 30.10%  A D E H
     3  15.00%       7.98%  5.24% to 36.04%  B C F G
     4  20.00%       8.94%  8.07% to 41.60%  C D G H
     3  15.00%       7.98%  5.24% to 36.04%  E F G H
     0   0.00%       0.00%  0.00% to 16.11%  (unsettled)

Throws  Share   Wanted       99.9% range  Verdict  Result
     0  0.00%  100.00%  0.00% to 100.00%  unsure   any
Rerolled: 20
Unsettled: 0

Verdict: can't tell from these throws
END

# One throw can't show that a fair die is unfair.
cat > odds.game <<'END'
result r1 1: A B C
result r2 1: A B H
result r3 1: A C G
result r4 1: A F G
result r5 1: A F H
result r6 1: B C I
result r7 1: B D H
result r8 1: B D I
result r9 1: C E G
result r10 1: C E I
result r11 1: D H L
result r12 1: D I J
result r13 1: D J L
result r14 1: E G K
result r15 1: E I J
result r16 1: E J K
result r17 1: F G K
result r18 1: F H L
result r19 1: F K L
result r20 1: J K L
END
expect_report "$dice/d20.die" --game odds.game -n 1 <<'END'
A die with 12 corners and 20 faces
Volume: 17.45
Center of mass: 0.000, 0.000, 0.000
Principal moments of inertia, per unit of mass: 1.047, 1.047, 1.047

1 throw, with bounce 0.4, friction 0.4 and seed 1

Throws    Share  Std. error       95% interval  Face down
     1  100.00%       0.00%  20.65% to 100.00%  A B C
     0    0.00%       0.00%    0.00% to 79.35%  A B H
     0    0.00%       0.00%    0.00% to 79.35%  A C G
     0    0.00%       0.00%    0.00% to 79.35%  A F G
     0    0.00%       0.00%    0.00% to 79.35%  A F H
     0    0.00%       0.00%    0.00% to 79.35%  B C I
     0    0.00%       0.00%    0.00% to 79.35%  B D H
     0    0.00%       0.00%    0.00% to 79.35%  B D I
     0    0.00%       0.00%    0.00% to 79.35%  C E G
     0    0.00%       0.00%    0.00% to 79.35%  C E I
     0    0.00%       0.00%    0.00% to 79.35%  D H L
     0    0.00%       0.00%    0.00% to 79.35%  D I J
     0    0.00%       0.00%    0.00% to 79.35%  D J L
     0    0.00%       0.00%    0.00% to 79.35%  E G K
     0    0.00%       0.00%    0.00% to 79.35%  E I J
     0    0.00%       0.00%    0.00% to 79.35%  E J K
     0    0.00%       0.00%    0.00% to 79.35%  F G K
     0    0.00%       0.00%    0.00% to 79.35%  F H L
     0    0.00%       0.00%    0.00% to 79.35%  F K L
     0    0.00%       0.00%    0.00% to 79.35%  J K L
     0    0.00%       0.00%    0.00% to 79.35%  (unsettled)

Throws    Share  Wanted       99.9% range  Verdict  Result
     1  100.00%   5.00%  8.45% to 100.00%  unsure   r1
     0    0.00%   5.00%   0.00% to 91.55%  unsure   r2
     0    0.00%   5.00%   0.00% to 91.55%  unsure   r3
     0    0.00%   5.00%   0.00% to 91.55%  unsure   r4
     0    0.00%   5.00%   0.00% to 91.55%  unsure   r5
     0    0.00%   5.00%   0.00% to 91.55%  unsure   r6
     0    0.00%   5.00%   0.00% to 91.55%  unsure   r7
     0    0.00%   5.00%   0.00% to 91.55%  unsure   r8
     0    0.00%   5.00%   0.00% to 91.55%  unsure   r9
     0    0.00%   5.00%   0.00% to 91.55%  unsure   r10
     0    0.00%   5.00%   0.00% to 91.55%  unsure   r11
     0    0.00%   5.00%   0.00% to 91.55%  unsure   r12
     0    0.00%   5.00%   0.00% to 91.55%  unsure   r13
     0    0.00%   5.00%   0.00% to 91.55%  unsure   r14
     0    0.00%   5.00%   0.00% to 91.55%  unsure   r15
     0    0.00%   5.00%   0.00% to 91.55%  unsure   r16
     0    0.00%   5.00%   0.00% to 91.55%  unsure   r17
     0    0.00%   5.00%   0.00% to 91.55%  unsure   r18
     0    0.00%   5.00%   0.00% to 91.55%  unsure   r19
     0    0.00%   5.00%   0.00% to 91.55%  unsure   r20
Rerolled: 0
Unsettled: 0

Verdict: can't tell from these throws
END

# It takes 1,000 throws to say that a die misses, however far off it is.
cat > odds.game <<'END'
result hit 1: A B C D
result miss 1: *
END
expect_report "$dice/wedge.die" --game odds.game -n 999 <<'END'
A die with 6 corners and 5 faces
Volume: 2688
Center of mass: 8.00, 8.00, 4.67
Principal moments of inertia, per unit of mass: 28.69, 42.89, 56.87

999 throws, with bounce 0.4, friction 0.4 and seed 1

Throws   Share  Std. error      95% interval  Face down
   375  37.54%       1.53%  34.59% to 40.58%  A B C D
    61   6.11%       0.76%   4.78% to  7.77%  A B E
    83   8.31%       0.87%   6.75% to 10.18%  A D E F
   412  41.24%       1.56%  38.23% to 44.32%  B C E F
    68   6.81%       0.80%   5.40% to  8.54%  C D F
     0   0.00%       0.00%   0.00% to  0.38%  (unsettled)

Throws   Share  Wanted       99.9% range  Verdict  Result
   375  37.54%  50.00%  32.66% to 42.69%  unsure   hit
   624  62.46%  50.00%  57.31% to 67.34%  unsure   miss
Rerolled: 0
Unsettled: 0

Verdict: can't tell from these throws
END
expect_report "$dice/wedge.die" --game odds.game -n 1000 <<'END'
A die with 6 corners and 5 faces
Volume: 2688
Center of mass: 8.00, 8.00, 4.67
Principal moments of inertia, per unit of mass: 28.69, 42.89, 56.87

1,000 throws, with bounce 0.4, friction 0.4 and seed 1

Throws   Share  Std. error      95% interval  Face down
   376  37.60%       1.53%  34.65% to 40.64%  A B C D
    61   6.10%       0.76%   4.78% to  7.76%  A B E
    83   8.30%       0.87%   6.75% to 10.17%  A D E F
   412  41.20%       1.56%  38.19% to 44.28%  B C E F
    68   6.80%       0.80%   5.40% to  8.53%  C D F
     0   0.00%       0.00%   0.00% to  0.38%  (unsettled)

Throws   Share  Wanted       99.9% range  Verdict   Result
   376  37.60%  50.00%  32.72% to 42.75%  too low   hit
   624  62.40%  50.00%  57.25% to 67.28%  too high  miss
Rerolled: 0
Unsettled: 0

Verdict: misses the wanted odds
END

# Rerolled throws count toward the 1,000, so a die can miss on the few that are kept.
cat > odds.game <<'END'
result hit 1: A B E
result miss 9: C D F
reroll: *
END
expect_report "$dice/wedge.die" --game odds.game -n 1000 <<'END'
A die with 6 corners and 5 faces
Volume: 2688
Center of mass: 8.00, 8.00, 4.67
Principal moments of inertia, per unit of mass: 28.69, 42.89, 56.87

1,000 throws, with bounce 0.4, friction 0.4 and seed 1

Throws   Share  Std. error      95% interval  Face down
   376  37.60%       1.53%  34.65% to 40.64%  A B C D
    61   6.10%       0.76%   4.78% to  7.76%  A B E
    83   8.30%       0.87%   6.75% to 10.17%  A D E F
   412  41.20%       1.56%  38.19% to 44.28%  B C E F
    68   6.80%       0.80%   5.40% to  8.53%  C D F
     0   0.00%       0.00%   0.00% to  0.38%  (unsettled)

Throws   Share  Wanted       99.9% range  Verdict   Result
    61  47.29%  10.00%  33.60% to 61.39%  too high  hit
    68  52.71%  90.00%  38.61% to 66.40%  too low   miss
Rerolled: 871
Unsettled: 0

Verdict: misses the wanted odds
END
