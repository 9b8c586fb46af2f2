# Often lands on G H L, from which a tilt of 0.08 degrees would tip it.
A 9.6 3.3 1.3
B 7.8 -7.3 0.3
C 0.7 -11.4 3.1
D -1.5 -9.0 -10.4
E -1.8 -2.4 16.2
F -8.7 -1.4 8.0
G -4.9 2.8 -14.1
H -3.6 3.6 14.7
I 5.7 -9.4 2.9
J -5.3 -9.9 -0.9
K 1.6 -10.8 -5.8
L 3.6 9.8 -6.5
