time,j1,j2,j3,j4,j5,j6
0.0,0,-178.5,90,-30,90,0
0.1,0,178.5,90,-30,90,0
