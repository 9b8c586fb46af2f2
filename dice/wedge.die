# A wedge, like a doorstop: 24 mm long, 16 mm wide, and 14 mm high at its thick end.
A  0  0  0
B 24  0  0
C 24 16  0
D  0 16  0
E  0  0 14
F  0 16 14
