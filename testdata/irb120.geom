# An ABB IRB 120, in millimeters and degrees. Its last joint is at a half turn when its angle is 0.
reach 580

#     a    alpha  d    offset  low   high
joint 0    -90    290  0       -165  165
joint 270  0      0    -90     -110  110
joint 70   -90    0    0       -110  70
joint 0    90     302  0       -160  160
joint 0    -90    0    0       -120  120
joint 0    0      72   180     -400  400
