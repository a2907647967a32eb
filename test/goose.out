Block 6 by 3: 3 patches in 1 section.
The patterns are mirrored. Points are squares across,down from the pattern's top left.

Section A
    +-------------------------------+---------------+
    |                            -'  \              |
    |                         .-'      \            |
    |                      .-'          \           |
    |          3         -'              \     2    |
    |                 .-'                  \        |
    |              .-'                      \       |
    |            -'                          \      |
    |         .-'              1               \    |
    |      .-'                                  \   |
    |    -'                                      \  |
    | .-'                                          \|
    +-----------------------------------------------+
    Patch      Seam           Corners
A1  goose      (place first)  6,3 4,0 0,3
A2  left sky   4,0 to 6,3     6,0 4,0 6,3
A3  right sky  0,3 to 4,0     4,0 0,0 0,3
