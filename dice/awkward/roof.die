# On C E F or D E F, it rocks like a seesaw on the short ridge from E to F.
A -10    0 0
B  10    0 0
C   0    1 0
D   0   -1 0
E  -0.1  0 1
F   0.1  0 1
