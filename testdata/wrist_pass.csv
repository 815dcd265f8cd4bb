time,j1,j2,j3,j4,j5,j6
0.0,0,-60,90,-30,10,176
0.1,0,-60,90,-30,1.5,178
0.2,0,-60,90,-30,1,180
0.3,0,-60,90,-30,0.2,182
0.4,0,-60,90,-30,-1,184
0.5,0,-60,90,-30,-10,186
0.6,0,-60,172,-30,-20,188
