# A lopsided flying goose, which is sewn on one paper.
block 6 3
goose:     0,3 2,0 6,3
left sky:  0,0 2,0 0,3
right sky: 2,0 6,0 6,3
