name,corner
El Tanque,C8
Clínica,H1
Las Canchas,K6
Mirador,K8
