id,x,y,elevation
A1,474068,2138997,2319.8
B1,474157,2139000,2317.6
C1,474249,2139000,2315.3
D1,474345,2138996,2313.8
E1,474437,2139003,2312.2
F1,474527,2139001,2312.2
G1,474671,2138999,2312.2
H1,474757,2139004,2312.5
I1,474850,2138996,2314.2
J1,474950,2138997,2316.4
K1,475040,2138999,2318.0
L1,475125,2138996,2319.0
A2,474080,2139096,2332.1
B2,474174,2139098,2329.8
C2,474272,2139103,2327.4
D2,474365,2139105,2326.5
E2,474462,2139106,2324.4
F2,474550,2139112,2321.7
G2,474690,2139113,2320.3
H2,474785,2139111,2323.6
I2,474876,2139103,2326.1
J2,474961,2139102,2327.9
K2,475053,2139103,2330.1
L2,475140,2139092,2332.9
A3,474084,2139197,2346.0
B3,474177,2139193,2342.9
C3,474271,2139196,2339.0
D3,474370,2139195,2337.4
E3,474467,2139201,2333.8
F3,474573,2139204,2331.1
G3,474710,2139212,2331.8
H3,474800,2139201,2333.8
I3,474881,2139203,2337.8
J3,474965,2139193,2339.1
K3,475053,2139194,2342.7
L3,475140,2139187,2345.2
A4,474081,2139288,2359.2
B4,474182,2139289,2355.1
C4,474279,2139287,2352.2
D4,474378,2139298,2348.6
E4,474470,2139298,2343.7
F4,474570,2139299,2340.2
G4,474705,2139300,2340.8
H4,474790,2139294,2343.8
I4,474877,2139293,2347.0
J4,474973,2139293,2350.7
K4,475053,2139287,2354.6
L4,475138,2139290,2359.2
A5,474077,2139382,2370.3
B5,474168,2139382,2366.7
C5,474272,2139383,2362.2
D5,474368,2139390,2358.4
E5,474459,2139389,2355.1
F5,474559,2139402,2351.5
G5,474690,2139397,2350.4
H5,474785,2139394,2355.6
I5,474869,2139387,2359.7
J5,474966,2139390,2363.7
K5,475053,2139386,2366.6
L5,475138,2139380,2370.2
A6,474064,2139475,2383.6
B6,474164,2139483,2379.4
C6,474259,2139486,2375.8
D6,474344,2139482,2369.7
E6,474433,2139486,2365.9
F6,474534,2139496,2361.0
G6,474671,2139496,2360.2
H6,474763,2139493,2366.2
I6,474856,2139484,2369.6
J6,474949,2139480,2375.5
K6,475043,2139478,2379.3
L6,475135,2139479,2383.4
A7,474057,2139568,2397.8
B7,474154,2139570,2392.4
C7,474245,2139578,2386.3
D7,474328,2139576,2380.4
E7,474422,2139585,2376.2
F7,474510,2139587,2371.7
G7,474649,2139585,2370.5
H7,474738,2139581,2376.3
I7,474833,2139579,2380.6
J7,474936,2139575,2386.5
K7,475028,2139578,2391.6
L7,475127,2139572,2397.0
A8,474058,2139662,2409.8
B8,474140,2139664,2404.7
C8,474227,2139671,2398.7
D8,474318,2139673,2392.5
E8,474405,2139681,2385.9
F8,474492,2139681,2380.5
G8,474634,2139683,2381.0
H8,474731,2139683,2386.6
I8,474827,2139675,2392.5
J8,474925,2139671,2398.4
K8,475020,2139673,2404.5
L8,475122,2139671,2409.4
Vado,474559,2139640,2338
