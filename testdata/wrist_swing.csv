time,j1,j2,j3,j4,j5,j6
0.0,0,-60,90,-30,5.25,0
0.1,0,-60,90,-30,-4.75,0
