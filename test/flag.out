Block 4 by 2: 2 patches in 1 section.
The patterns are mirrored. Points are squares across,down from the pattern's top left.

Section A
    +-----------------------+-------+
    |                        \      |
    |                         \     |
    |                          \ 1  |
    |             2             \   |
    |                            \  |
    |                             \ |
    |                              \|
    +-------------------------------+
    Patch  Seam           Corners
A1  red    (place first)  3,0 4,2 4,0
A2  blue   3,0 to 4,2     3,0 0,0 0,2 4,2
