# The arm of ur5.geom, in millimeters.
reach 850
joint 0        90   89.159  0  -360  360
joint -425     0    0       0  -360  360
joint -392.25  0    0       0  -170  170
joint 0        90   109.15  0  -360  360
joint 0        -90  94.65   0  -360  360
joint 0        0    82.3    0  -360  360
