Runs gained by each single swap in the starting lineup
Swap with        2        3        4        5        6        7        8        9
1 Ames     +0.0008  +0.0108  +0.0076  +0.0132  +0.0385  +0.0652  -0.0031  +0.0055
2 Boyd              +0.0025  +0.0020  +0.0071  +0.0258  +0.0488  -0.0108  -0.0069
3 Cruz                       +0.0052  -0.0036  -0.0078  +0.0248  -0.0172  -0.0333
4 Diaz                                -0.0124  -0.0045  +0.0459  -0.0143  -0.0192
5 Egan                                         +0.0049  +0.0244  -0.0053  -0.0003
6 Ford                                                  -0.0127  -0.0279  -0.0321
7 Gray                                                           -0.0210  -0.0375
8 Hale                                                                    +0.0019

Runs gained by each single substitution in the starting lineup
Put in at        1        2        3        4       5        6        7        8        9
Jung         field  +0.2549    field  +0.0683   field  -0.0751    field  +0.3373  +0.2674
Lund       +0.4895  +0.4029  +0.1226    field   field  +0.0553  -0.1590    field  +0.3926
Moss         field  +0.3715    field    field   field  +0.0276    field    field  +0.3660

Changes to make, in order       Gain    Runs
Sub at 1: Lund for Ames      +0.4895  4.8034
Sub at 2: Moss for Boyd      +0.3970  5.2004
Sub at 8: Jung for Hale      +0.3723  5.5727
Sub at 9: Boyd for Kemp      +0.0473  5.6199
Swap 4 and 7: Diaz and Gray  +0.0241  5.6440
Swap 5 and 8: Egan and Jung  +0.0297  5.6737
Swap 3 and 6: Cruz and Ford  +0.0282  5.7019
Swap 1 and 3: Lund and Ford  +0.0089  5.7108
Swap 2 and 4: Moss and Gray  +0.0044  5.7152

Position       Starting  Recommended
1              Ames      Ford
2              Boyd      Gray
3              Cruz      Lund
4              Diaz      Moss
5              Egan      Jung
6              Ford      Cruz
7              Gray      Diaz
8              Hale      Egan
9              Kemp      Boyd
Expected runs  4.3139    5.7152
Difference               +1.4013

Fielding  Starting  Recommended
C         Hale      Jung
1B        Diaz      Diaz
2B        Ford      Ford
3B        Egan      Egan
SS        Boyd      Boyd
LF        Gray      Lund
CF        Ames      Cruz
RF        Cruz      Gray
DH        Kemp      Moss

Chance of runs    Starting  Recommended
0                   0.0716       0.0354
1                   0.1095       0.0654
2                   0.1356       0.0928
3                   0.1409       0.1099
4                   0.1297       0.1158
5                   0.1100       0.1127
6                   0.0879       0.1028
7                   0.0671       0.0888
8                   0.0492       0.0730
9                   0.0347       0.0574
10                  0.0235       0.0434
11                  0.0154       0.0319
12                  0.0097       0.0228
13                  0.0060       0.0160
14                  0.0037       0.0111
15                  0.0022       0.0075
16                  0.0013       0.0049
17                  0.0008       0.0032
18                  0.0004       0.0020
19                  0.0002       0.0013
20                  0.0001       0.0008
21                  0.0001       0.0005
22 or more          0.0001       0.0007
Lost to cut-off  1.128e-25    1.828e-23
