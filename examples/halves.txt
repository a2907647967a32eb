# At 16 inches, each of these two triangular sections leaves a sheet of its grid blank.
block 6 6
tip:   0,0 2,0 2,2
upper: 2,0 4,0 4,4 2,2
right: 4,0 6,0 6,6 4,4
left:  0,0 3,3 0,3
lower: 0,3 3,3 6,6 0,6
