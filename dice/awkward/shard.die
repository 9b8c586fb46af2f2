# Often lands on A D G, from which a tilt of 0.41 degrees would tip it.
A -7 5 -6
B -6 -7 -5
C -4 4 8
D -3 5 8
E 1 -6 -8
F 2 -10 -2
G 7 -7 3
