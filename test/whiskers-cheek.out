Block 48 by 24: 5 patches in 1 section.
The patterns are mirrored. Points are squares across,down from the pattern's top left.

Section A
    +-----------------------------------------------------------------------+
    |                                                                       |
    |                                                                       |
    |                                   3                                   |
    |                                                                       |
    +'''''-----.....                                                        |
    |    '''''''----''''''-----.....                                        |
    |                       '''''''-''''''-----.....                        |
    |                                           ''''''''''-----.....        |
    |                       1                                      .......--+
    |                                           ..........-----''''''       |
    |                        ......--.....-----''''''                       |
    |    .......-----.....-----''''''                                       |
    +.....-----''''''                                                       |
    +                                                                       |
    |                                   5                                   |
    |                                                                       |
    |                                                                       |
    +-----------------------------------------------------------------------+
    Patch        Seam           Corners
A1  cheek        (place first)  48,12 0,7 0,17
A2  top whisker  0,7 to 48,12   48,12 0,6 0,7
A3  brow         0,6 to 48,12   48,0 0,0 0,6 48,12
A4  low whisker  0,17 to 48,12  48,12 0,17 0,18
A5  chin         0,18 to 48,12  48,12 0,18 0,24 48,24

Sheets to print
A: 1 sheet, turned
