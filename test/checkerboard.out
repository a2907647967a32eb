Block 12 by 24: 180 patches in 38 sections.
The patterns are mirrored. Points are squares across,down from the pattern's top left.

Section A
    +---+---+
      +2| 1 |
        +---+
          +5|
            +
    Patch  Seam           Corners
A1  p0     (place first)  12,0 10,0 10,2 12,2
A2  p4     10,0 to 10,2   10,2 10,0 9,1
A3  p1     9,1 to 10,0    10,0 8,0 9,1
A4  p15    10,2 to 12,2   12,2 10,2 11,3
A5  p18    11,3 to 12,2   12,4 12,2 11,3

Section B
    +---+
    | 2 |1+
    +---+
    |4+
    +
    Patch  Seam           Corners
B1  p2     (place first)  8,0 8,2 9,1
B2  p5     8,0 to 8,2     8,0 6,0 6,2 8,2
B3  p20    6,2 to 8,2     8,2 6,2 7,3
B4  p21    6,2 to 7,3     6,2 6,4 7,3

Section C
          +
        +---+
      +5| 2 |3+
    +---+---+---+
    Patch  Seam           Corners
C1  p3     (place first)  8,2 10,2 9,1
C2  p19    8,2 to 10,2    10,2 8,2 8,4 10,4
C3  p16    10,2 to 10,4   10,2 10,4 11,3
C4  p17    10,4 to 11,3   10,4 12,4 11,3
C5  p23    8,2 to 8,4     8,4 8,2 7,3
C6  p22    7,3 to 8,4     6,4 8,4 7,3

Section D
    +---+---+
      +2| 1 |
        +---+
          +5|
            +
    Patch  Seam           Corners
D1  p30    (place first)  12,4 10,4 10,6 12,6
D2  p34    10,4 to 10,6   10,6 10,4 9,5
D3  p31    9,5 to 10,4    10,4 8,4 9,5
D4  p45    10,6 to 12,6   12,6 10,6 11,7
D5  p48    11,7 to 12,6   12,8 12,6 11,7

Section E
    +---+
    | 2 |1+
    +---+
    |4+
    +
    Patch  Seam           Corners
E1  p32    (place first)  8,4 8,6 9,5
E2  p35    8,4 to 8,6     8,4 6,4 6,6 8,6
E3  p50    6,6 to 8,6     8,6 6,6 7,7
E4  p51    6,6 to 7,7     6,6 6,8 7,7

Section F
          +
        +---+
      +5| 2 |3+
    +---+---+---+
    Patch  Seam           Corners
F1  p33    (place first)  8,6 10,6 9,5
F2  p49    8,6 to 10,6    10,6 8,6 8,8 10,8
F3  p46    10,6 to 10,8   10,6 10,8 11,7
F4  p47    10,8 to 11,7   10,8 12,8 11,7
F5  p53    8,6 to 8,8     8,8 8,6 7,7
F6  p52    7,7 to 8,8     6,8 8,8 7,7

Section G
    +---+---+
      +2| 1 |
        +---+
          +5|
            +
    Patch  Seam            Corners
G1  p60    (place first)   12,8 10,8 10,10 12,10
G2  p64    10,8 to 10,10   10,10 10,8 9,9
G3  p61    9,9 to 10,8     10,8 8,8 9,9
G4  p75    10,10 to 12,10  12,10 10,10 11,11
G5  p78    11,11 to 12,10  12,12 12,10 11,11

Section H
    +---+
    | 2 |1+
    +---+
    |4+
    +
    Patch  Seam           Corners
H1  p62    (place first)  8,8 8,10 9,9
H2  p65    8,8 to 8,10    8,8 6,8 6,10 8,10
H3  p80    6,10 to 8,10   8,10 6,10 7,11
H4  p81    6,10 to 7,11   6,10 6,12 7,11

Section I
          +
        +---+
      +5| 2 |3+
    +---+---+---+
    Patch  Seam            Corners
I1  p63    (place first)   8,10 10,10 9,9
I2  p79    8,10 to 10,10   10,10 8,10 8,12 10,12
I3  p76    10,10 to 10,12  10,10 10,12 11,11
I4  p77    10,12 to 11,11  10,12 12,12 11,11
I5  p83    8,10 to 8,12    8,12 8,10 7,11
I6  p82    7,11 to 8,12    6,12 8,12 7,11

Section J
    +---+---+
      +2| 1 |
        +---+
          +5|
            +
    Patch  Seam            Corners
J1  p90    (place first)   12,12 10,12 10,14 12,14
J2  p94    10,12 to 10,14  10,14 10,12 9,13
J3  p91    9,13 to 10,12   10,12 8,12 9,13
J4  p105   10,14 to 12,14  12,14 10,14 11,15
J5  p108   11,15 to 12,14  12,16 12,14 11,15

Section K
    +---+
    | 2 |1+
    +---+
    |4+
    +
    Patch  Seam           Corners
K1  p92    (place first)  8,12 8,14 9,13
K2  p95    8,12 to 8,14   8,12 6,12 6,14 8,14
K3  p110   6,14 to 8,14   8,14 6,14 7,15
K4  p111   6,14 to 7,15   6,14 6,16 7,15

Section L
          +
        +---+
      +5| 2 |3+
    +---+---+---+
    Patch  Seam            Corners
L1  p93    (place first)   8,14 10,14 9,13
L2  p109   8,14 to 10,14   10,14 8,14 8,16 10,16
L3  p106   10,14 to 10,16  10,14 10,16 11,15
L4  p107   10,16 to 11,15  10,16 12,16 11,15
L5  p113   8,14 to 8,16    8,16 8,14 7,15
L6  p112   7,15 to 8,16    6,16 8,16 7,15

Section M
    +---+---+
      +2| 1 |
        +---+
          +5|
            +
    Patch  Seam            Corners
M1  p120   (place first)   12,16 10,16 10,18 12,18
M2  p124   10,16 to 10,18  10,18 10,16 9,17
M3  p121   9,17 to 10,16   10,16 8,16 9,17
M4  p135   10,18 to 12,18  12,18 10,18 11,19
M5  p138   11,19 to 12,18  12,20 12,18 11,19

Section N
    +
    |1+
    +---+
    | 3 |
    +---+
      +
    Patch  Seam           Corners
N1  p122   (place first)  8,16 8,18 9,17
N2  p123   8,18 to 9,17   8,18 10,18 9,17
N3  p139   8,18 to 10,18  10,18 8,18 8,20 10,20
N4  p151   8,20 to 10,20  10,20 8,20 9,21

Section O
    +---+
    | 1 |
    +---+
      +3|
        +
    Patch  Seam           Corners
O1  p125   (place first)  8,16 6,16 6,18 8,18
O2  p140   6,18 to 8,18   8,18 6,18 7,19
O3  p143   7,19 to 8,18   8,20 8,18 7,19

Section P
    +
    |1+
    +---+
    | 3 |4+
    +---+
    |6+
    +
    Patch  Seam           Corners
P1  p141   (place first)  6,18 6,20 7,19
P2  p142   6,20 to 7,19   6,20 8,20 7,19
P3  p155   6,20 to 8,20   8,20 6,20 6,22 8,22
P4  p152   8,20 to 8,22   8,20 8,22 9,21
P5  p170   6,22 to 8,22   8,22 6,22 7,23
P6  p171   6,22 to 7,23   6,22 6,24 7,23

Section Q
            +
          +2|
        +---+
      +4| 3 |
    +---+---+
    Patch  Seam           Corners
Q1  p153   (place first)  8,22 10,22 9,21
Q2  p154   9,21 to 10,22  10,22 10,20 9,21
Q3  p169   8,22 to 10,22  10,22 8,22 8,24 10,24
Q4  p173   8,22 to 8,24   8,24 8,22 7,23
Q5  p172   7,23 to 8,24   6,24 8,24 7,23

Section R
    +
    |1+
    +---+
    | 3 |
    +---+
    |5+
    +
    Patch  Seam            Corners
R1  p136   (place first)   10,18 10,20 11,19
R2  p137   10,20 to 11,19  10,20 12,20 11,19
R3  p150   10,20 to 12,20  12,20 10,20 10,22 12,22
R4  p165   10,22 to 12,22  12,22 10,22 11,23
R5  p166   10,22 to 11,23  10,22 10,24 11,23

Section S
    +---+---+
    | 3 |2+
    +---+
    |5+
    +
    Patch  Seam           Corners
S1  p6     (place first)  6,0 4,0 5,1
S2  p7     4,0 to 5,1     4,0 4,2 5,1
S3  p10    4,0 to 4,2     4,0 2,0 2,2 4,2
S4  p25    2,2 to 4,2     4,2 2,2 3,3
S5  p26    2,2 to 3,3     2,2 2,4 3,3

Section T
        +
      +2|
    +---+
    | 3 |
    +---+
    Patch  Seam           Corners
T1  p13    (place first)  0,2 2,2 1,1
T2  p14    1,1 to 2,2     2,2 2,0 1,1
T3  p29    0,2 to 2,2     2,2 0,2 0,4 2,4

Section U
            +
          +2|
        +---+
      +4| 3 |
    +---+---+
    Patch  Seam           Corners
U1  p8     (place first)  4,2 6,2 5,1
U2  p9     5,1 to 6,2     6,2 6,0 5,1
U3  p24    4,2 to 6,2     6,2 4,2 4,4 6,4
U4  p28    4,2 to 4,4     4,4 4,2 3,3
U5  p27    3,3 to 4,4     2,4 4,4 3,3

Section V
    +---+---+---+
      +4| 3 |2+
        +---+
          +
    Patch  Seam           Corners
V1  p36    (place first)  6,4 4,4 5,5
V2  p37    4,4 to 5,5     4,4 4,6 5,5
V3  p40    4,4 to 4,6     4,4 2,4 2,6 4,6
V4  p44    2,4 to 2,6     2,6 2,4 1,5
V5  p41    1,5 to 2,4     2,4 0,4 1,5
V6  p55    2,6 to 4,6     4,6 2,6 3,7

Section W
    +
    |1+
    +---+
    | 3 |4+
    +---+
    Patch  Seam           Corners
W1  p42    (place first)  0,4 0,6 1,5
W2  p43    0,6 to 1,5     0,6 2,6 1,5
W3  p59    0,6 to 2,6     2,6 0,6 0,8 2,8
W4  p56    2,6 to 2,8     2,6 2,8 3,7

Section X
            +
          +2|
        +---+
      +4| 3 |
    +---+---+
    Patch  Seam           Corners
X1  p38    (place first)  4,6 6,6 5,5
X2  p39    5,5 to 6,6     6,6 6,4 5,5
X3  p54    4,6 to 6,6     6,6 4,6 4,8 6,8
X4  p58    4,6 to 4,8     4,8 4,6 3,7
X5  p57    3,7 to 4,8     2,8 4,8 3,7

Section Y
    +---+---+---+
      +4| 3 |2+
        +---+
          +
    Patch  Seam           Corners
Y1  p66    (place first)  6,8 4,8 5,9
Y2  p67    4,8 to 5,9     4,8 4,10 5,9
Y3  p70    4,8 to 4,10    4,8 2,8 2,10 4,10
Y4  p74    2,8 to 2,10    2,10 2,8 1,9
Y5  p71    1,9 to 2,8     2,8 0,8 1,9
Y6  p85    2,10 to 4,10   4,10 2,10 3,11

Section Z
    +
    |1+
    +---+
    | 3 |4+
    +---+
    Patch  Seam           Corners
Z1  p72    (place first)  0,8 0,10 1,9
Z2  p73    0,10 to 1,9    0,10 2,10 1,9
Z3  p89    0,10 to 2,10   2,10 0,10 0,12 2,12
Z4  p86    2,10 to 2,12   2,10 2,12 3,11

Section AA
            +
          +2|
        +---+
      +4| 3 |
    +---+---+
     Patch  Seam           Corners
AA1  p68    (place first)  4,10 6,10 5,9
AA2  p69    5,9 to 6,10    6,10 6,8 5,9
AA3  p84    4,10 to 6,10   6,10 4,10 4,12 6,12
AA4  p88    4,10 to 4,12   4,12 4,10 3,11
AA5  p87    3,11 to 4,12   2,12 4,12 3,11

Section AB
    +---+---+---+
      +4| 3 |2+
        +---+
          +
     Patch  Seam           Corners
AB1  p96    (place first)  6,12 4,12 5,13
AB2  p97    4,12 to 5,13   4,12 4,14 5,13
AB3  p100   4,12 to 4,14   4,12 2,12 2,14 4,14
AB4  p104   2,12 to 2,14   2,14 2,12 1,13
AB5  p101   1,13 to 2,12   2,12 0,12 1,13
AB6  p115   2,14 to 4,14   4,14 2,14 3,15

Section AC
    +
    |1+
    +---+
    | 3 |4+
    +---+
     Patch  Seam           Corners
AC1  p102   (place first)  0,12 0,14 1,13
AC2  p103   0,14 to 1,13   0,14 2,14 1,13
AC3  p119   0,14 to 2,14   2,14 0,14 0,16 2,16
AC4  p116   2,14 to 2,16   2,14 2,16 3,15

Section AD
            +
          +2|
        +---+
      +4| 3 |
    +---+---+
     Patch  Seam           Corners
AD1  p98    (place first)  4,14 6,14 5,13
AD2  p99    5,13 to 6,14   6,14 6,12 5,13
AD3  p114   4,14 to 6,14   6,14 4,14 4,16 6,16
AD4  p118   4,14 to 4,16   4,16 4,14 3,15
AD5  p117   3,15 to 4,16   2,16 4,16 3,15

Section AE
    +---+---+---+
      +4| 3 |2+
        +---+
          +
     Patch  Seam           Corners
AE1  p126   (place first)  6,16 4,16 5,17
AE2  p127   4,16 to 5,17   4,16 4,18 5,17
AE3  p130   4,16 to 4,18   4,16 2,16 2,18 4,18
AE4  p134   2,16 to 2,18   2,18 2,16 1,17
AE5  p131   1,17 to 2,16   2,16 0,16 1,17
AE6  p145   2,18 to 4,18   4,18 2,18 3,19

Section AF
    +
    |1+
    +---+
    | 3 |4+
    +---+
     Patch  Seam           Corners
AF1  p132   (place first)  0,16 0,18 1,17
AF2  p133   0,18 to 1,17   0,18 2,18 1,17
AF3  p149   0,18 to 2,18   2,18 0,18 0,20 2,20
AF4  p146   2,18 to 2,20   2,18 2,20 3,19

Section AG
            +
          +2|
        +---+
      +4| 3 |
    +---+---+
     Patch  Seam           Corners
AG1  p128   (place first)  4,18 6,18 5,17
AG2  p129   5,17 to 6,18   6,18 6,16 5,17
AG3  p144   4,18 to 6,18   6,18 4,18 4,20 6,20
AG4  p148   4,18 to 4,20   4,20 4,18 3,19
AG5  p147   3,19 to 4,20   2,20 4,20 3,19

Section AH
    +---+---+---+
      +4| 3 |2+
        +---+
          +
     Patch  Seam           Corners
AH1  p156   (place first)  6,20 4,20 5,21
AH2  p157   4,20 to 5,21   4,20 4,22 5,21
AH3  p160   4,20 to 4,22   4,20 2,20 2,22 4,22
AH4  p164   2,20 to 2,22   2,22 2,20 1,21
AH5  p161   1,21 to 2,20   2,20 0,20 1,21
AH6  p175   2,22 to 4,22   4,22 2,22 3,23

Section AI
          +
        +2|
      +---+
    +4| 3 |
      +---+
     Patch  Seam           Corners
AI1  p158   (place first)  4,22 6,22 5,21
AI2  p159   5,21 to 6,22   6,22 6,20 5,21
AI3  p174   4,22 to 6,22   6,22 4,22 4,24 6,24
AI4  p178   4,22 to 4,24   4,24 4,22 3,23

Section AJ
        +
      +2|
    +---+
     Patch  Seam            Corners
AJ1  p167   (place first)   10,24 12,24 11,23
AJ2  p168   11,23 to 12,24  12,24 12,22 11,23

Section AK
    +---+
    |2+
    +
     Patch  Seam           Corners
AK1  p11    (place first)  2,0 0,0 1,1
AK2  p12    0,0 to 1,1     0,0 0,2 1,1

Section AL
    +
    |1+
    +---+
    | 3 |4+
    +---+---+
     Patch  Seam           Corners
AL1  p162   (place first)  0,20 0,22 1,21
AL2  p163   0,22 to 1,21   0,22 2,22 1,21
AL3  p179   0,22 to 2,22   2,22 0,22 0,24 2,24
AL4  p176   2,22 to 2,24   2,22 2,24 3,23
AL5  p177   2,24 to 3,23   2,24 4,24 3,23

Joining order
1. Sew N to O, from 8,16 to 8,20.
2. Sew N-O to P, from 6,18 to 9,21.
3. Sew N-P to Q, from 6,24 to 10,20.
4. Sew N-Q to R, from 10,18 to 10,24.
5. Sew M to N-R, from 8,16 to 12,20.
6. Sew L to M-R, from 6,16 to 12,16.
7. Sew K to L-R, from 6,16 to 9,13.
8. Sew J to K-R, from 8,12 to 12,16.
9. Sew I to J-R, from 6,12 to 12,12.
10. Sew H to I-R, from 6,12 to 9,9.
11. Sew G to H-R, from 8,8 to 12,12.
12. Sew F to G-R, from 6,8 to 12,8.
13. Sew E to F-R, from 6,8 to 9,5.
14. Sew D to E-R, from 8,4 to 12,8.
15. Sew C to D-R, from 6,4 to 12,4.
16. Sew B to C-R, from 6,4 to 9,1.
17. Sew S to T, from 2,0 to 2,4.
18. Sew S-T to U, from 2,4 to 6,0.
19. Sew S-U to V, from 0,4 to 6,4.
20. Sew S-V to W, from 0,4 to 3,7.
21. Sew S-W to X, from 2,8 to 6,4.
22. Sew S-X to Y, from 0,8 to 6,8.
23. Sew S-Y to Z, from 0,8 to 3,11.
24. Sew S-Z to AA, from 2,12 to 6,8.
25. Sew S-AA to AB, from 0,12 to 6,12.
26. Sew S-AB to AC, from 0,12 to 3,15.
27. Sew S-AC to AD, from 2,16 to 6,12.
28. Sew S-AD to AE, from 0,16 to 6,16.
29. Sew S-AE to AF, from 0,16 to 3,19.
30. Sew S-AF to AG, from 2,20 to 6,16.
31. Sew S-AG to AH, from 0,20 to 6,20.
32. Sew S-AH to AI, from 3,23 to 6,20.
33. Sew B-R to S-AI, from 6,0 to 6,24.
34. Sew B-AI to AJ, from 10,24 to 12,22.
35. Sew B-AJ to AK, from 0,2 to 2,0.
36. Sew B-AK to AL, from 0,20 to 4,24.
37. Sew A to B-AL, from 8,0 to 12,4.
