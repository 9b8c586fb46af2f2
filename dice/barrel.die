# A six-sided barrel, 12 mm tall and 18 mm across its corners. Does it land on an end or a side?
A  9.00  0.00  0
B  4.50  7.79  0
C -4.50  7.79  0
D -9.00  0.00  0
E -4.50 -7.79  0
F  4.50 -7.79  0
G  9.00  0.00 12
H  4.50  7.79 12
I -4.50  7.79 12
J -9.00  0.00 12
K -4.50 -7.79 12
L  4.50 -7.79 12
