# Two very shallow pyramids, base to base. It can spin on either point for a long time.
A  50.0   0.0  0
B  25.0  43.3  0
C -25.0  43.3  0
D -50.0   0.0  0
E -25.0 -43.3  0
F  25.0 -43.3  0
G   0.0   0.0  0.96
H   0.0   0.0 -0.66
