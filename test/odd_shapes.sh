#!/bin/sh
# Whole reports on dice whose faces are hard to tell apart, or whose throws linger.
set -eu
. "$(dirname "$0")/helpers.sh"

# Each side's two halves are one degree apart, and are joined.
cat > drafted.die <<'END'
A 9.860370 0 -8
B -4.930185 8.539331 -8
C -4.930185 -8.539331 -8
D 10 0 0
E -5 8.660254 0
F -5 -8.660254 0
G 9.860370 0 8
H -4.930185 8.539331 8
I -4.930185 -8.539331 8
END
expect_report drafted.die -n 1000 <<'END'
A die with 9 corners and 5 faces
Volume: 2050
Center of mass: 0.00, 0.00, 0.00
Principal moments of inertia, per unit of mass: 24.65, 33.51, 33.51

1,000 throws, with bounce 0.4, friction 0.4 and seed 1

Throws   Share  Std. error      95% interval  Face down
    78   7.80%       0.85%   6.29% to  9.63%  A B C
   301  30.10%       1.45%  27.34% to 33.01%  A B D E G H
   283  28.30%       1.42%  25.60% to 31.17%  A C D F G I
   275  27.50%       1.41%  24.82% to 30.35%  B C E F H I
    63   6.30%       0.77%   4.95% to  7.98%  G H I
     0   0.00%       0.00%   0.00% to  0.38%  (unsettled)
END

# An L-shaped block is thrown as if its notch were filled in. Its own volume is 2560.
cat > notched.die <<'END'
A 0 0 0
B 20 0 0
C 20 8 0
D 8 8 0
E 8 20 0
F 0 20 0
G 0 0 10
H 20 0 10
I 20 8 10
J 8 8 10
K 8 20 10
L 0 20 10
END
expect_report notched.die -n 1000 <<'END'
A die with 12 corners and 7 faces
Volume: 3280
Center of mass: 8.68, 8.68, 5.00
Principal moments of inertia, per unit of mass: 28.83, 46.35, 58.51

1,000 throws, with bounce 0.4, friction 0.4 and seed 1

Throws   Share  Std. error      95% interval  Face down
   410  41.00%       1.56%  37.99% to 44.08%  A B C D E F
    53   5.30%       0.71%   4.07% to  6.87%  A B G H
    59   5.90%       0.75%   4.60% to  7.54%  A F G L
     0   0.00%       0.00%   0.00% to  0.38%  B C H I (tips over)
   104  10.40%       0.97%   8.66% to 12.45%  C E I K
     0   0.00%       0.00%   0.00% to  0.38%  E F K L (tips over)
   374  37.40%       1.53%  34.45% to 40.44%  G H I J K L
     0   0.00%       0.00%   0.00% to  0.38%  (unsettled)
END

# These throws run out of steps soon after they're first hurried, when only some have come to rest.
expect_report "$dice/awkward/roof.die" -n 200 --max-steps 134000 <<'END'
A die with 6 corners and 7 faces
Volume: 6.733
Center of mass: 0.00, 0.00, 0.25
Principal moments of inertia, per unit of mass: 0.1382, 10.04, 10.10

200 throws, with bounce 0.4, friction 0.4 and seed 1

Throws   Share  Std. error      95% interval  Face down
   100  50.00%       3.54%  43.14% to 56.86%  A B C D
     0   0.00%       0.00%   0.00% to  1.88%  A C E (tips over)
     0   0.00%       0.00%   0.00% to  1.88%  A D E (tips over)
     0   0.00%       0.00%   0.00% to  1.88%  B C F (tips over)
     0   0.00%       0.00%   0.00% to  1.88%  B D F (tips over)
    40  20.00%       2.83%  15.05% to 26.09%  C E F
    33  16.50%       2.62%  12.00% to 22.27%  D E F
    27  13.50%       2.42%   9.45% to 18.93%  (unsettled)

Some throws didn't come to rest in time, so the faces' shares may be too low. Try more friction,
less bounce or a higher --max-steps.
END

# A throw that stops with its center right above an edge is tipped over it.
cat > balanced.die <<'END'
A 0 10 1
B 20 10 0
C 10 5 1
D 10 10 0
END
expect_report balanced.die -n 500 <<'END'
A die with 4 corners and 4 faces
Volume: 8.333
Center of mass: 10.00, 8.75, 0.50
Principal moments of inertia, per unit of mass: 0.9624, 10.03, 10.98

500 throws, with bounce 0.4, friction 0.4 and seed 1

Throws   Share  Std. error      95% interval  Face down
   259  51.80%       2.23%  47.42% to 56.15%  A B C
     0   0.00%       0.00%   0.00% to  0.76%  A B D (tips over)
   241  48.20%       2.23%  43.85% to 52.58%  A C D
     0   0.00%       0.00%   0.00% to  0.76%  B C D (tips over)
     0   0.00%       0.00%   0.00% to  0.76%  (unsettled)
END
