name,corner
La Capilla,F7
Mercado,F4
El Puente,F1
Lechería,J1
Secundaria,K4
