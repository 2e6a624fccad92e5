id,residents,corners
M01,99,A1 B1 B2 A2
M02,126,B1 C1 C2 B2
M03,118,C1 D1 D2 C2
M04,69,D1 E1 E2 D2
M05,68,E1 F1 F2 E2
M06,145,G1 H1 H2 G2
M07,104,H1 I1 I2 H2
M08,122,I1 J1 J2 I2
M09,65,J1 K1 K2 J2
M10,106,K1 L1 L2 K2
M11,114,A2 B2 B3 A3
M12,122,B2 C2 C3 B3
M13,70,C2 D2 D3 C3
M14,110,D2 E2 E3 D3
M15,106,E2 F2 F3 E3
M16,112,G2 H2 H3 G3
M17,194,H2 I2 I3 H3
M18,204,I2 J2 J3 I3
M19,75,J2 K2 K3 J3
M20,126,K2 L2 L3 K3
M21,87,A3 B3 B4 A4
M22,94,B3 C3 C4 B4
M23,129,C3 D3 D4 C4
M24,118,D3 E3 E4 D4
M25,71,E3 F3 F4 E4
M26,144,G3 H3 H4 G4
M27,153,H3 I3 I4 H4
M28,133,I3 J3 J4 I4
M29,73,J3 K3 K4 J4
M30,82,K3 L3 L4 K4
M31,110,A4 B4 B5 A5
M32,61,B4 C4 C5 B5
M33,98,C4 D4 D5 C5
M34,90,D4 E4 E5 D5
M35,61,E4 F4 F5 E5
M36,133,G4 H4 H5 G5
M37,165,H4 I4 I5 H5
M38,153,I4 J4 J5 I5
M39,64,J4 K4 K5 J5
M40,128,K4 L4 L5 K5
M41,115,A5 B5 B6 A6
M42,128,B5 C5 C6 B6
M43,67,C5 D5 D6 C6
M44,78,D5 E5 E6 D6
M45,62,E5 F5 F6 E6
M46,183,G5 H5 H6 G6
M47,126,H5 I5 I6 H6
M48,110,I5 J5 J6 I6
M49,89,J5 K5 K6 J6
M50,123,K5 L5 L6 K6
M51,117,A6 B6 B7 A7
M52,78,B6 C6 C7 B7
M53,70,C6 D6 D7 C7
M54,124,D6 E6 E7 D7
M55,99,E6 F6 F7 E7
M56,174,G6 H6 H7 G7
M57,106,H6 I6 I7 H7
M58,102,I6 J6 J7 I7
M59,108,J6 K6 K7 J7
M60,89,K6 L6 L7 K7
M61,65,A7 B7 B8 A8
M62,125,B7 C7 C8 B8
M63,104,C7 D7 D8 C8
M64,116,D7 E7 E8 D8
M65,65,E7 F7 F8 E8
M66,191,G7 H7 H8 G8
M67,103,H7 I7 I8 H8
M68,192,I7 J7 J8 I8
M69,91,J7 K7 K8 J8
M70,83,K7 L7 L8 K8
