#!/bin/sh
# With --fine, a die and the same die with 0.02 mm off one tip get the same odds.
set -eu
. "$(dirname "$0")/helpers.sh"

cat > flint.die <<'END'
A 9.4 -0.3 -4.6
B 0.5 -7.2 -5.4
C -10.2 0.7 3.9
D -7.0 -1.3 -6.0
E 3.9 9.9 -0.5
F 8.2 7.3 -1.7
END
cat > filed.die <<'END'
A 9.4 -0.3 -4.6
B 0.5 -7.2 -5.4
C -10.2 0.7 3.9
E 3.9 9.9 -0.5
F 8.2 7.3 -1.7
D1 -6.9771 -1.2986 -5.9980
D2 -6.9679 -1.3253 -5.9974
D3 -7.0212 -1.2867 -5.9343
D4 -6.9854 -1.2850 -5.9926
D5 -6.9821 -1.2899 -5.9949
END
cat > odds.game <<'END'
result hit 14: A C F
result miss 86: *
END

expect_report flint.die --game odds.game -n 20000 --fine <<'END'
A die with 6 corners and 8 faces
Volume: 486.3
Center of mass: -0.92, 0.88, -2.19
Principal moments of inertia, per unit of mass: 10.25, 16.74, 24.27

20,000 throws, with bounce 0.4, friction 0.4 and seed 1

Throws   Share  Std. error      95% interval  Face down
 6,562  32.81%       0.33%  32.16% to 33.46%  A B C
     0   0.00%       0.00%   0.00% to  0.02%  A B D (tips over)
 2,781  13.91%       0.24%  13.43% to 14.39%  A C F
 7,033  35.16%       0.34%  34.51% to 35.83%  A D F
   334   1.67%       0.09%   1.50% to  1.86%  B C D
 3,290  16.45%       0.26%  15.94% to 16.97%  C D E
     0   0.00%       0.00%   0.00% to  0.02%  C E F (tips over)
     0   0.00%       0.00%   0.00% to  0.02%  D E F (tips over)
     0   0.00%       0.00%   0.00% to  0.02%  (unsettled)

Throws   Share  Wanted       99.9% range  Verdict  Result
 2,781  13.91%  14.00%  13.12% to 14.73%  within   hit
17,219  86.09%  86.00%  85.27% to 86.88%  within   miss
Rerolled: 0
Unsettled: 0

Verdict: meets the wanted odds
END

expect_report filed.die --game odds.game -n 2000 --fine --plain <<'END'
A die with 10 corners and 9 faces
Volume: 486.3
Center of mass: -0.92, 0.88, -2.19
Principal moments of inertia, per unit of mass: 10.25, 16.74, 24.27

2,000 throws, with bounce 0.4, friction 0.4 and seed 1

Throws   Share  Std. error      95% interval  Face down
   610  30.50%       1.03%  28.52% to 32.55%  A B C
     0   0.00%       0.00%   0.00% to  0.19%  A B D1 D2 (tips over)
   272  13.60%       0.77%  12.17% to 15.17%  A C F
   726  36.30%       1.08%  34.22% to 38.43%  A F D1 D5
    34   1.70%       0.29%   1.22% to  2.37%  B C D2 D3
     0   0.00%       0.00%   0.00% to  0.19%  C E F (tips over)
   358  17.90%       0.86%  16.28% to 19.64%  C E D1 D3 D4 D5
     0   0.00%       0.00%   0.00% to  0.19%  E F D4 D5 (tips over)
     0   0.00%       0.00%   0.00% to  0.19%  D1 D2 D3 D4 (barely stands)
     0   0.00%       0.00%   0.00% to  0.19%  (unsettled)

Throws   Share  Wanted       99.9% range  Verdict  Result
   272  13.60%  14.00%  11.27% to 16.32%  unsure   hit
 1,728  86.40%  86.00%  83.68% to 88.73%  unsure   miss
Rerolled: 0
Unsettled: 0

Verdict: can't tell from these throws
END

# The filed die is so finely balanced that it has the shortest steps anyway.
"$PROGRAM" filed.die > report
"$PROGRAM" filed.die --fine | diff report -

# The throws that --up-to adds have fine steps too.
"$PROGRAM" flint.die --game odds.game --fine -n 100 --up-to 1500 > report
"$PROGRAM" flint.die --game odds.game --fine -n 1500 --plain | diff report -
