corner
C8
D8
E8
F8
F7
F6
F5
F4
F3
F2
F1
G1
H1
I1
J1
K1
K2
K3
K4
K5
K6
K7
K8
