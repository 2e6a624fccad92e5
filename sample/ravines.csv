name,x,y
Barranca del Tecolote,474588,2138960
Barranca del Tecolote,474603,2139010
Barranca del Tecolote,474618,2139060
Barranca del Tecolote,474630,2139110
Barranca del Tecolote,474639,2139160
Barranca del Tecolote,474644,2139210
Barranca del Tecolote,474644,2139260
Barranca del Tecolote,474640,2139310
Barranca del Tecolote,474630,2139360
Barranca del Tecolote,474618,2139410
Barranca del Tecolote,474603,2139460
Barranca del Tecolote,474589,2139510
Barranca del Tecolote,474575,2139560
Barranca del Tecolote,474564,2139610
Barranca del Tecolote,474557,2139660
Barranca del Tecolote,474555,2139710
Barranca del Tecolote,474558,2139760
