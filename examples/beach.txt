# The surf and the reef are too thin to label on the front view.
block 120 120
leaves: 0,0 30,0 30,40 0,40
trunk: 0,40 30,40 30,120 0,120
sky: 30,0 90,0 90,60 30,60
cloud: 90,0 120,0 120,60 90,60
surf: 30,60 75,60 75,61 30,61
reef: 75,60 120,60 120,61 75,61
sand: 30,61 60,61 60,120 30,120
sea: 60,61 120,61 120,120 60,120
