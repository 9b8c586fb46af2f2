# Often lands on A F G, from which a tilt of 1.4 degrees would tip it.
A -6 -1 -1
B -3 3 -4
C -1 -4 -5
D -1 4 4
E 0 5 4
F 1 -5 -3
G 5 -2 3
