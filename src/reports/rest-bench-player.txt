Runs gained by each single swap in the starting lineup
Swap with        2        3        4        5        6        7        8        9
1 Ames     +0.0008  +0.0108  +0.0076  +0.0132  +0.0385  +0.0652  -0.0031  +0.0055
2 Boyd              +0.0025  +0.0020  +0.0071  +0.0258  +0.0488  -0.0108  -0.0069
3 Cruz                       +0.0052  -0.0036  -0.0078  +0.0248  -0.0172  -0.0333
4 Diaz                                -0.0124  -0.0045  +0.0459  -0.0143  -0.0192
5 Egan                                         +0.0049  +0.0244  -0.0053  -0.0003
6 Ford                                                  -0.0127  -0.0279  -0.0321
7 Gray                                                           -0.0210  -0.0375
8 Hale                                                                    +0.0019

Runs gained by each single substitution in the starting lineup
Put in at       1        2       3        4       5        6       7        8        9
Jung        field  +0.2549   field  +0.0683   field  -0.0751   field  +0.3373  +0.2674
Lund       rested   rested  rested   rested  rested   rested  rested   rested   rested
Moss        field  +0.3715   field    field   field  +0.0276   field    field  +0.3660

Changes to make, in order       Gain    Runs
Sub at 2: Moss for Boyd      +0.3715  4.6854
Sub at 8: Jung for Hale      +0.3501  5.0355
Swap 1 and 7: Ames and Gray  +0.0771  5.1126
Sub at 9: Boyd for Kemp      +0.0454  5.1580
Swap 6 and 9: Ford and Boyd  +0.0161  5.1742
Swap 6 and 8: Boyd and Jung  +0.0012  5.1754
Swap 5 and 6: Egan and Jung  +0.0083  5.1837
Swap 4 and 5: Diaz and Jung  +0.0048  5.1885
Swap 3 and 4: Cruz and Jung  +0.0008  5.1893

Position       Starting  Recommended
1              Ames      Gray
2              Boyd      Moss
3              Cruz      Jung
4              Diaz      Cruz
5              Egan      Diaz
6              Ford      Egan
7              Gray      Ames
8              Hale      Boyd
9              Kemp      Ford
Expected runs  4.3139    5.1893
Difference               +0.8754

Fielding  Starting  Recommended
C         Hale      Jung
1B        Diaz      Diaz
2B        Ford      Ford
3B        Egan      Egan
SS        Boyd      Boyd
LF        Gray      Gray
CF        Ames      Ames
RF        Cruz      Cruz
DH        Kemp      Moss

Chance of runs    Starting  Recommended
0                   0.0716       0.0456
1                   0.1095       0.0805
2                   0.1356       0.1072
3                   0.1409       0.1208
4                   0.1297       0.1224
5                   0.1100       0.1147
6                   0.0879       0.1006
7                   0.0671       0.0832
8                   0.0492       0.0653
9                   0.0347       0.0489
10                  0.0235       0.0354
11                  0.0154       0.0250
12                  0.0097       0.0173
13                  0.0060       0.0118
14                  0.0037       0.0079
15                  0.0022       0.0051
16                  0.0013       0.0032
17                  0.0008       0.0020
18                  0.0004       0.0012
19                  0.0002       0.0007
20                  0.0001       0.0004
21 or more          0.0002       0.0006
Lost to cut-off  1.128e-25    2.753e-24
