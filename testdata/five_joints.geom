# The last joint is missing.
reach 0.85

#     a         alpha  d         offset  low   high
joint 0         90     0.089159  0       -360  360
joint -0.425    0      0         0       -360  360
joint -0.39225  0      0         0       -170  170
joint 0         90     0.10915   0       -360  360
joint 0         -90    0.09465   0       -360  360
