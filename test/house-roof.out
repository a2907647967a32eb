Block 12 by 12: 15 patches in 4 sections.
The patterns are mirrored. Points are squares across,down from the pattern's top left.

Section A
    +-------+-------+-------------------------------+
    |       |       |                               |
    |   3   |   1   |               2               |
    |       |       |                               |
    +-------+-------+-------------------------------+
    Patch       Seam           Corners
A1  chimney     (place first)  4,0 2,0 2,2 4,2
A2  high sky    4,0 to 4,2     12,0 4,0 4,2 12,2
A3  corner sky  2,0 to 2,2     2,0 0,0 0,2 2,2

Section B
    +-------+---------------------------+-----------+
    |      /                           /  \         |
    |     /                          /     \        |
    |  4 /                          /        \  3   |
    |   /            1            /           \     |
    |  /                         /      2       \   |
    | /                        /                 \  |
    |/                        /                    \|
    +-----------------------+-----------------------+
    Patch      Seam           Corners
B1  roof       (place first)  9,2 2,2 0,6 6,6
B2  gable      6,6 to 9,2     12,6 9,2 6,6
B3  left sky   9,2 to 12,6    12,2 9,2 12,6
B4  right sky  0,6 to 2,2     2,2 0,2 0,6

Section C
    +-----------+-------+-------+
    |           |       |       |
    |           |   2   |       |
    |           |       |       |
    |           +-------+       |
    |           |       |       |
    |     4     |       |   3   |
    |           |       |       |
    |           |   1   |       |
    |           |       |       |
    |           |       |       |
    |           |       |       |
    +-----------+-------+-------+
    Patch        Seam           Corners
C1  door         (place first)  10,8 8,8 8,12 10,12
C2  lintel       8,8 to 10,8    10,6 8,6 8,8 10,8
C3  left wall    10,6 to 10,12  12,6 10,6 10,12 12,12
C4  middle wall  8,6 to 8,12    8,6 5,6 5,12 8,12

Section D
    +-------+-----------+
    |       |           |
    |       |     2     |
    |       |           |
    |       +-----------+
    |       |           |
    |   4   |     1     |
    |       |           |
    |       +-----------+
    |       |           |
    |       |     3     |
    |       |           |
    +-------+-----------+
    Patch         Seam           Corners
D1  window        (place first)  5,8 2,8 2,10 5,10
D2  above window  2,8 to 5,8     5,6 2,6 2,8 5,8
D3  below window  2,10 to 5,10   5,10 2,10 2,12 5,12
D4  right wall    2,6 to 2,12    2,6 0,6 0,12 2,12

Joining order
1. Sew C to D, from 5,6 to 5,12.
2. Sew B to C-D, from 0,6 to 12,6.
3. Sew A to B-D, from 0,2 to 12,2.
