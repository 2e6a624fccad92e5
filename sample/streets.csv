from,to,kind,name
A1,B1,street,Av. Hidalgo
B1,C1,street,Av. Hidalgo
C1,D1,street,Av. Hidalgo
D1,E1,street,Av. Hidalgo
E1,F1,street,Av. Hidalgo
F1,G1,street,Av. Hidalgo
G1,H1,street,Av. Hidalgo
H1,I1,street,Av. Hidalgo
I1,J1,street,Av. Hidalgo
J1,K1,street,Av. Hidalgo
K1,L1,street,Av. Hidalgo
A2,B2,street,Fresno
B2,C2,street,Fresno
C2,D2,street,Fresno
D2,E2,street,Fresno
E2,F2,street,Fresno
G2,H2,street,Dalia
H2,I2,street,Dalia
I2,J2,street,Dalia
J2,K2,street,Dalia
K2,L2,street,Dalia
A3,B3,street,Encino
B3,C3,street,Encino
C3,D3,street,Encino
D3,E3,street,Encino
E3,F3,street,Encino
G3,H3,street,Nardo
H3,I3,street,Nardo
I3,J3,street,Nardo
J3,K3,street,Nardo
K3,L3,street,Nardo
A4,B4,street,Pirul
B4,C4,street,Pirul
C4,D4,street,Pirul
D4,E4,street,Pirul
E4,F4,street,Pirul
G4,H4,street,Azucena
H4,I4,street,Azucena
J4,K4,street,Azucena
K4,L4,street,Azucena
A5,B5,street,Capulín
B5,C5,street,Capulín
C5,D5,street,Capulín
D5,E5,street,Capulín
E5,F5,street,Capulín
G5,H5,street,Bugambilia
H5,I5,street,Bugambilia
I5,J5,street,Bugambilia
J5,K5,street,Bugambilia
K5,L5,stairs,Bugambilia
A6,B6,street,Tejocote
B6,C6,street,Tejocote
C6,D6,street,Tejocote
D6,E6,stairs,Tejocote
E6,F6,street,Tejocote
G6,H6,street,Jacaranda
H6,I6,street,Jacaranda
J6,K6,street,Jacaranda
K6,L6,street,Jacaranda
A7,B7,street,Oyamel
C7,D7,street,Oyamel
D7,E7,stairs,Oyamel
E7,F7,street,Oyamel
G7,H7,street,Magnolia
H7,I7,street,Magnolia
I7,J7,street,Magnolia
J7,K7,stairs,Magnolia
K7,L7,street,Magnolia
A8,B8,street,Ocote
B8,C8,street,Ocote
C8,D8,street,Ocote
D8,E8,street,Ocote
E8,F8,street,Ocote
G8,H8,street,Cempasúchil
H8,I8,street,Cempasúchil
I8,J8,street,Cempasúchil
J8,K8,street,Cempasúchil
K8,L8,street,Cempasúchil
A1,A2,street,Cima
A2,A3,street,Cima
A4,A5,street,Cima
A5,A6,stairs,Cima
A6,A7,street,Cima
A7,A8,street,Cima
B1,B2,street,Allende
B2,B3,street,Allende
B3,B4,stairs,Allende
B4,B5,street,Allende
B5,B6,stairs,Allende
B6,B7,street,Allende
B7,B8,street,Allende
C1,C2,street,Aldama
C2,C3,street,Aldama
C3,C4,stairs,Aldama
C4,C5,street,Aldama
C6,C7,street,Aldama
C7,C8,street,Aldama
D1,D2,street,Guerrero
D3,D4,street,Guerrero
D4,D5,street,Guerrero
D5,D6,stairs,Guerrero
D6,D7,street,Guerrero
D7,D8,street,Guerrero
E1,E2,street,Morelos
E2,E3,street,Morelos
E3,E4,street,Morelos
E4,E5,street,Morelos
E5,E6,street,Morelos
E6,E7,street,Morelos
E7,E8,street,Morelos
F1,F2,street,Camino Real
F2,F3,street,Camino Real
F3,F4,street,Camino Real
F4,F5,street,Camino Real
F5,F6,street,Camino Real
F6,F7,street,Camino Real
F7,F8,street,Camino Real
G1,G2,street,Orilla
G3,G4,street,Orilla
G4,G5,street,Orilla
G5,G6,stairs,Orilla
G6,G7,street,Orilla
G7,G8,street,Orilla
H1,H2,street,Juárez
H2,H3,stairs,Juárez
H3,H4,street,Juárez
H5,H6,stairs,Juárez
H6,H7,street,Juárez
H7,H8,street,Juárez
I1,I2,street,Zapata
I3,I4,street,Zapata
I4,I5,street,Zapata
I5,I6,stairs,Zapata
I6,I7,street,Zapata
I7,I8,stairs,Zapata
J1,J2,street,Madero
J2,J3,street,Madero
J3,J4,street,Madero
J4,J5,street,Madero
J5,J6,street,Madero
J6,J7,street,Madero
J7,J8,street,Madero
K1,K2,street,Av. Las Torres
K2,K3,street,Av. Las Torres
K3,K4,street,Av. Las Torres
K4,K5,street,Av. Las Torres
K5,K6,street,Av. Las Torres
K6,K7,street,Av. Las Torres
K7,K8,street,Av. Las Torres
L1,L2,street,Peñón
L2,L3,street,Peñón
L3,L4,street,Peñón
L4,L5,street,Peñón
L5,L6,street,Peñón
L7,L8,street,Peñón
F8,Vado,stairs,Bajada del Vado
Vado,G7,stairs,Bajada del Vado
