# A B G H is slightly bent. The die lies on A, B and G, with H just off the table.
A -4 4 14
B -2 1 -18
C -1 -8 -12
D -1 3 19
E 0 -4 -18
F 1 -4 18
G 1 7 -13
H 1 10 3
I 4 -7 7
J 4 1 14
K 4 4 -11
