# About as slender as a die may be. It can spin like a propeller while it lies on a face.
A 0.4255 0.0 0
B -0.2127 0.3685 0
C -0.2127 -0.3685 0
D 0 0 50
E 0 0 -49.06
