# Four strips chase each other round a center, so no order of straight seams makes them.
block 4 4
border: 0,3 4,3 4,4 0,4
top:    0,0 3,0 3,1 0,1
right:  3,0 4,0 4,2 3,2
bottom: 1,2 4,2 4,3 1,3
left:   0,1 1,1 1,3 0,3
center: 1,1 3,1 3,2 1,2
