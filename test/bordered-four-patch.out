Block 3 by 3: 6 patches in 3 sections.
The patterns are mirrored. Points are squares across,down from the pattern's top left.

Section A
    +-------+
    |       |
    |   1   |
    |       |
    +-------+
    |       |
    |   2   |
    |       |
    +-------+
    Patch  Seam           Corners
A1  red    (place first)  3,0 2,0 2,1 3,1
A2  cream  2,1 to 3,1     3,1 2,1 2,2 3,2

Section B
    +-------+-------+
    |       |       |
    |       |   1   |
    |       |       |
    |   3   +-------+
    |       |       |
    |       |   2   |
    |       |       |
    +-------+-------+
    Patch  Seam           Corners
B1  white  (place first)  2,0 1,0 1,1 2,1
B2  blue   1,1 to 2,1     2,1 1,1 1,2 2,2
B3  side   1,0 to 1,2     1,0 0,0 0,2 1,2

Section C
    +-----------------------+
    |                       |
    |           1           |
    |                       |
    +-----------------------+
    Patch  Seam           Corners
C1  foot   (place first)  3,2 0,2 0,3 3,3

Joining order
1. Sew A to B, from 2,0 to 2,2.
2. Sew A-B to C, from 0,2 to 3,2.
