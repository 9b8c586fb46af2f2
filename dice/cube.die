# An ordinary die, 16 mm on a side. Each face should get a sixth of the throws.
A  0  0  0
B 16  0  0
C 16 16  0
D  0 16  0
E  0  0 16
F 16  0 16
G 16 16 16
H  0 16 16
