Block 20 by 2: 50 patches in 10 sections.
The patterns are mirrored. Points are squares across,down from the pattern's top left.

Section A
        +-+
      + 1 +
    +-+-+-+
    Patch  Seam           Corners
A1  p0     (place first)  19,0 18,1 19,2 20,1
A2  p1     19,0 to 20,1   20,0 19,0 20,1
A3  p3     18,1 to 19,2   18,1 18,2 19,2
A4  p4     19,2 to 20,1   20,1 19,2 20,2
A5  p9     18,1 to 18,2   18,1 17,2 18,2

Section B
        +-+-+
      + 3 +
    +-+-+
    Patch  Seam           Corners
B1  p2     (place first)  19,0 18,0 18,1
B2  p6     18,0 to 18,1   18,0 17,0 18,1
B3  p5     17,0 to 18,1   17,0 16,1 17,2 18,1
B4  p8     16,1 to 17,2   16,1 16,2 17,2
B5  p14    16,1 to 16,2   16,1 15,2 16,2

Section C
        +-+-+
      + 3 +
    +-+-+
    Patch  Seam           Corners
C1  p7     (place first)  17,0 16,0 16,1
C2  p11    16,0 to 16,1   16,0 15,0 16,1
C3  p10    15,0 to 16,1   15,0 14,1 15,2 16,1
C4  p13    14,1 to 15,2   14,1 14,2 15,2
C5  p19    14,1 to 14,2   14,1 13,2 14,2

Section D
        +-+-+
      + 3 +
    +-+-+
    Patch  Seam           Corners
D1  p12    (place first)  15,0 14,0 14,1
D2  p16    14,0 to 14,1   14,0 13,0 14,1
D3  p15    13,0 to 14,1   13,0 12,1 13,2 14,1
D4  p18    12,1 to 13,2   12,1 12,2 13,2
D5  p24    12,1 to 12,2   12,1 11,2 12,2

Section E
        +-+-+
      + 3 +
    +-+-+
    Patch  Seam           Corners
E1  p17    (place first)  13,0 12,0 12,1
E2  p21    12,0 to 12,1   12,0 11,0 12,1
E3  p20    11,0 to 12,1   11,0 10,1 11,2 12,1
E4  p23    10,1 to 11,2   10,1 10,2 11,2
E5  p29    10,1 to 10,2   10,1 9,2 10,2

Section F
        +-+-+
      + 3 +
    +-+-+
    Patch  Seam           Corners
F1  p22    (place first)  11,0 10,0 10,1
F2  p26    10,0 to 10,1   10,0 9,0 10,1
F3  p25    9,0 to 10,1    9,0 8,1 9,2 10,1
F4  p28    8,1 to 9,2     8,1 8,2 9,2
F5  p34    8,1 to 8,2     8,1 7,2 8,2

Section G
        +-+-+
      + 3 +
    +-+-+
    Patch  Seam           Corners
G1  p27    (place first)  9,0 8,0 8,1
G2  p31    8,0 to 8,1     8,0 7,0 8,1
G3  p30    7,0 to 8,1     7,0 6,1 7,2 8,1
G4  p33    6,1 to 7,2     6,1 6,2 7,2
G5  p39    6,1 to 6,2     6,1 5,2 6,2

Section H
        +-+-+
      + 3 +
    +-+-+
    Patch  Seam           Corners
H1  p32    (place first)  7,0 6,0 6,1
H2  p36    6,0 to 6,1     6,0 5,0 6,1
H3  p35    5,0 to 6,1     5,0 4,1 5,2 6,1
H4  p38    4,1 to 5,2     4,1 4,2 5,2
H5  p44    4,1 to 4,2     4,1 3,2 4,2

Section I
        +-+-+
      + 3 +
    +-+-+
    Patch  Seam           Corners
I1  p37    (place first)  5,0 4,0 4,1
I2  p41    4,0 to 4,1     4,0 3,0 4,1
I3  p40    3,0 to 4,1     3,0 2,1 3,2 4,1
I4  p43    2,1 to 3,2     2,1 2,2 3,2
I5  p49    2,1 to 2,2     2,1 1,2 2,2

Section J
    +-+-+-+
    + 3 +
    +-+
    Patch  Seam           Corners
J1  p42    (place first)  3,0 2,0 2,1
J2  p46    2,0 to 2,1     2,0 1,0 2,1
J3  p45    1,0 to 2,1     1,0 0,1 1,2 2,1
J4  p47    0,1 to 1,0     1,0 0,0 0,1
J5  p48    0,1 to 1,2     0,1 0,2 1,2

Joining order
1. Sew I to J, from 1,2 to 3,0.
2. Sew H to I-J, from 3,2 to 5,0.
3. Sew G to H-J, from 5,2 to 7,0.
4. Sew F to G-J, from 7,2 to 9,0.
5. Sew E to F-J, from 9,2 to 11,0.
6. Sew D to E-J, from 11,2 to 13,0.
7. Sew C to D-J, from 13,2 to 15,0.
8. Sew B to C-J, from 15,2 to 17,0.
9. Sew A to B-J, from 17,2 to 19,0.
