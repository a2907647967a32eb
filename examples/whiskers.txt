# At six inches, the two whiskers are too thin to hold their labels.
block 48 24
brow:         0,0 48,0 48,6 0,12
top whisker:  0,12 48,6 48,7
cheek:        0,12 48,7 48,17
low whisker:  0,12 48,17 48,18
chin:         0,12 48,18 48,24 0,24
