Block 6 by 3: 3 patches in 1 section.
The patterns are mirrored. Points are squares across,down from the pattern's top left.

Section A
    +-------------------------------+---------------+
    |                            -'  \              |
    |                         .-'      \            |
    |                      .-'          \           |
    |          1         -'              \     3    |
    |                 .-'                  \        |
    |              .-'                      \       |
    |            -'                          \      |
    |         .-'              2               \    |
    |      .-'                                  \   |
    |    -'                                      \  |
    | .-'                                          \|
    +-----------------------------------------------+
    Patch     Seam           Corners
A1  -sky      (place first)  4,0 0,0 0,3
A2  goose     0,3 to 4,0     6,3 4,0 0,3
A3  left sky  4,0 to 6,3     6,0 4,0 6,3
