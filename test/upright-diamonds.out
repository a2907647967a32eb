Block 2 by 20: 50 patches in 10 sections.
The patterns are mirrored. Points are squares across,down from the pattern's top left.

Section A
    +-+-+
    + 1 +
      +-+
        +
    Patch  Seam           Corners
A1  p0     (place first)  1,0 0,1 1,2 2,1
A2  p1     1,0 to 2,1     2,0 1,0 2,1
A3  p2     0,1 to 1,0     1,0 0,0 0,1
A4  p4     1,2 to 2,1     2,1 1,2 2,2
A5  p6     1,2 to 2,2     2,2 1,2 2,3

Section B
    +
    +-+
    + 3 +
      +-+
        +
    Patch  Seam           Corners
B1  p3     (place first)  0,1 0,2 1,2
B2  p7     0,2 to 1,2     1,2 0,2 0,3
B3  p5     0,3 to 1,2     1,2 0,3 1,4 2,3
B4  p9     1,4 to 2,3     2,3 1,4 2,4
B5  p11    1,4 to 2,4     2,4 1,4 2,5

Section C
    +
    +-+
    + 3 +
      +-+
        +
    Patch  Seam           Corners
C1  p8     (place first)  0,3 0,4 1,4
C2  p12    0,4 to 1,4     1,4 0,4 0,5
C3  p10    0,5 to 1,4     1,4 0,5 1,6 2,5
C4  p14    1,6 to 2,5     2,5 1,6 2,6
C5  p16    1,6 to 2,6     2,6 1,6 2,7

Section D
    +
    +-+
    + 3 +
      +-+
        +
    Patch  Seam           Corners
D1  p13    (place first)  0,5 0,6 1,6
D2  p17    0,6 to 1,6     1,6 0,6 0,7
D3  p15    0,7 to 1,6     1,6 0,7 1,8 2,7
D4  p19    1,8 to 2,7     2,7 1,8 2,8
D5  p21    1,8 to 2,8     2,8 1,8 2,9

Section E
    +
    +-+
    + 3 +
      +-+
        +
    Patch  Seam           Corners
E1  p18    (place first)  0,7 0,8 1,8
E2  p22    0,8 to 1,8     1,8 0,8 0,9
E3  p20    0,9 to 1,8     1,8 0,9 1,10 2,9
E4  p24    1,10 to 2,9    2,9 1,10 2,10
E5  p26    1,10 to 2,10   2,10 1,10 2,11

Section F
    +
    +-+
    + 3 +
      +-+
        +
    Patch  Seam           Corners
F1  p23    (place first)  0,9 0,10 1,10
F2  p27    0,10 to 1,10   1,10 0,10 0,11
F3  p25    0,11 to 1,10   1,10 0,11 1,12 2,11
F4  p29    1,12 to 2,11   2,11 1,12 2,12
F5  p31    1,12 to 2,12   2,12 1,12 2,13

Section G
    +
    +-+
    + 3 +
      +-+
        +
    Patch  Seam           Corners
G1  p28    (place first)  0,11 0,12 1,12
G2  p32    0,12 to 1,12   1,12 0,12 0,13
G3  p30    0,13 to 1,12   1,12 0,13 1,14 2,13
G4  p34    1,14 to 2,13   2,13 1,14 2,14
G5  p36    1,14 to 2,14   2,14 1,14 2,15

Section H
    +
    +-+
    + 3 +
      +-+
        +
    Patch  Seam           Corners
H1  p33    (place first)  0,13 0,14 1,14
H2  p37    0,14 to 1,14   1,14 0,14 0,15
H3  p35    0,15 to 1,14   1,14 0,15 1,16 2,15
H4  p39    1,16 to 2,15   2,15 1,16 2,16
H5  p41    1,16 to 2,16   2,16 1,16 2,17

Section I
    +
    +-+
    + 3 +
      +-+
        +
    Patch  Seam           Corners
I1  p38    (place first)  0,15 0,16 1,16
I2  p42    0,16 to 1,16   1,16 0,16 0,17
I3  p40    0,17 to 1,16   1,16 0,17 1,18 2,17
I4  p44    1,18 to 2,17   2,17 1,18 2,18
I5  p46    1,18 to 2,18   2,18 1,18 2,19

Section J
    +
    +-+
    + 3 +
    +-+-+
    Patch  Seam           Corners
J1  p43    (place first)  0,17 0,18 1,18
J2  p47    0,18 to 1,18   1,18 0,18 0,19
J3  p45    0,19 to 1,18   1,18 0,19 1,20 2,19
J4  p48    0,19 to 1,20   0,19 0,20 1,20
J5  p49    1,20 to 2,19   2,19 1,20 2,20

Joining order
1. Sew I to J, from 0,17 to 2,19.
2. Sew H to I-J, from 0,15 to 2,17.
3. Sew G to H-J, from 0,13 to 2,15.
4. Sew F to G-J, from 0,11 to 2,13.
5. Sew E to F-J, from 0,9 to 2,11.
6. Sew D to E-J, from 0,7 to 2,9.
7. Sew C to D-J, from 0,5 to 2,7.
8. Sew B to C-J, from 0,3 to 2,5.
9. Sew A to B-J, from 0,1 to 2,3.
