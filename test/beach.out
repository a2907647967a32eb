Block 120 by 120: 8 patches in 4 sections.
The patterns are mirrored. Points are squares across,down from the pattern's top left.

Section A
    +-----------------+
    |                 |
    |                 |
    |                 |
    |                 |
    |                 |
    |        1        |
    |                 |
    |                 |
    |                 |
    |                 |
    |                 |
    +-----------------+
    |                 |
    |                 |
    |                 |
    |                 |
    |                 |
    |                 |
    |                 |
    |                 |
    |                 |
    |                 |
    |                 |
    |        2        |
    |                 |
    |                 |
    |                 |
    |                 |
    |                 |
    |                 |
    |                 |
    |                 |
    |                 |
    |                 |
    |                 |
    +-----------------+
    Patch   Seam             Corners
A1  leaves  (place first)    120,0 90,0 90,40 120,40
A2  trunk   90,40 to 120,40  120,40 90,40 90,120 120,120

Section B
    +-----------------------+-----------------------------------------------+
    |                       |                                               |
    |                       |                                               |
    |                       |                                               |
    |                       |                                               |
    |                       |                                               |
    |                       |                                               |
    |                       |                                               |
    |                       |                                               |
    |                       |                                               |
    |                       |                                               |
    |                       |                                               |
    |           2           |                       1                       |
    |                       |                                               |
    |                       |                                               |
    |                       |                                               |
    |                       |                                               |
    |                       |                                               |
    |                       |                                               |
    |                       |                                               |
    |                       |                                               |
    |                       |                                               |
    |                       |                                               |
    |                       |                                               |
    +-----------------------+-----------------------------------------------+
    Patch  Seam           Corners
B1  sky    (place first)  90,0 30,0 30,60 90,60
B2  cloud  30,0 to 30,60  30,0 0,0 0,60 30,60

Section C
    +-----------------------------------+-----------------------------------+
    Patch  Seam            Corners
C1  surf   (place first)   90,60 45,60 45,61 90,61
C2  reef   45,60 to 45,61  45,60 0,60 0,61 45,61

Section D
    +-----------------------------------------------+-----------------------+
    |                                               |                       |
    |                                               |                       |
    |                                               |                       |
    |                                               |                       |
    |                                               |                       |
    |                                               |                       |
    |                                               |                       |
    |                                               |                       |
    |                                               |                       |
    |                                               |                       |
    |                                               |                       |
    |                       2                       |           1           |
    |                                               |                       |
    |                                               |                       |
    |                                               |                       |
    |                                               |                       |
    |                                               |                       |
    |                                               |                       |
    |                                               |                       |
    |                                               |                       |
    |                                               |                       |
    |                                               |                       |
    |                                               |                       |
    +-----------------------------------------------+-----------------------+
    Patch  Seam             Corners
D1  sand   (place first)    90,61 60,61 60,120 90,120
D2  sea    60,61 to 60,120  60,61 0,61 0,120 60,120

Joining order
1. Sew C to D, from 0,61 to 90,61.
2. Sew B to C-D, from 0,60 to 90,60.
3. Sew A to B-D, from 90,0 to 90,120.
