# A regular dodecahedron, in millimeters. Each face should get a twelfth of the throws.
A  -6.00  -6.00  -6.00
B  -6.00  -6.00   6.00
C  -6.00   6.00  -6.00
D  -6.00   6.00   6.00
E   6.00  -6.00  -6.00
F   6.00  -6.00   6.00
G   6.00   6.00  -6.00
H   6.00   6.00   6.00
I   0.00  -3.71  -9.71
J  -3.71  -9.71   0.00
K  -9.71   0.00  -3.71
L   0.00  -3.71   9.71
M  -3.71   9.71   0.00
N   9.71   0.00  -3.71
O   0.00   3.71  -9.71
P   3.71  -9.71   0.00
Q  -9.71   0.00   3.71
R   0.00   3.71   9.71
S   3.71   9.71   0.00
T   9.71   0.00   3.71
