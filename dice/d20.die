# A regular icosahedron, which has to come out fair.
A 0 1 1.618034
B 1 1.618034 0
C 1.618034 0 1
D 0 1 -1.618034
E 1 -1.618034 0
F -1.618034 0 1
G 0 -1 1.618034
H -1 1.618034 0
I 1.618034 0 -1
J 0 -1 -1.618034
K -1 -1.618034 0
L -1.618034 0 -1
