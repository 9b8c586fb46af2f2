# A lopsided crystal with twelve corners, in millimeters: a five-sided shaft, which has a long
# point at one end and a short one at the other.
A   8  0  -6
B   3  7  -5
C  -6  5  -4
D  -7 -4  -7
E   2 -8  -5
F   8  0   5
G   3  7   7
H  -6  5   6
I  -7 -4   3
J   2 -8   4
tip   2  1  16
foot -1 -1 -11
