# A block that leans so far that it can't stand on either end, in millimeters.
A  0  0  0
B 10  0  0
C 10 12  0
D  0 12  0
E 14  0 16
F 24  0 16
G 24 12 16
H 14 12 16
