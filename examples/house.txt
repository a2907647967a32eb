# A house with a chimney, which needs several sections.
block 12 12

chimney:       8,0 10,0 10,2 8,2
high sky:      0,0 8,0 8,2 0,2
corner sky:    10,0 12,0 12,2 10,2

gable:         0,6 3,2 6,6
roof:          3,2 10,2 12,6 6,6
left sky:      0,2 3,2 0,6
right sky:     10,2 12,2 12,6

door:          2,8 4,8 4,12 2,12
lintel:        2,6 4,6 4,8 2,8
left wall:     0,6 2,6 2,12 0,12
middle wall:   4,6 7,6 7,12 4,12

window:        7,8 10,8 10,10 7,10
above window:  7,6 10,6 10,8 7,8
below window:  7,10 10,10 10,12 7,12
right wall:    10,6 12,6 12,12 10,12
