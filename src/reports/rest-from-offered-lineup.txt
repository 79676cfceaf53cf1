Runs gained by each single swap in the starting lineup
Swap with        2        3        4        5        6        7        8        9
1 Ford     -0.0124  -0.0180  -0.0287  -0.0470  -0.0967  -0.1053  -0.1325  -0.0907
2 Gray              -0.0017  -0.0064  -0.0316  -0.0857  -0.1187  -0.1576  -0.1322
3 Lund                       -0.0016  -0.0154  -0.0522  -0.0770  -0.1078  -0.0854
4 Moss                                -0.0079  -0.0361  -0.0616  -0.0928  -0.0743
5 Cruz                                         -0.0153  -0.0325  -0.0613  -0.0497
6 Diaz                                                  -0.0050  -0.0306  -0.0419
7 Egan                                                           -0.0031  -0.0121
8 Hale                                                                    -0.0065

Runs gained by each single substitution in the starting lineup
Put in at        1        2        3        4        5       6       7       8        9
Ames         field  -0.7218  -0.5272  -0.4858  -0.3669   field   field   field    field
Kemp       -0.4473    field    field  -0.4585    field   field   field   field  -0.0443
Jung        rested   rested   rested   rested   rested  rested  rested  rested   rested

Keep the starting lineup: no allowed change improves it.

Position       Starting  Recommended
1              Ford      Ford
2              Gray      Gray
3              Lund      Lund
4              Moss      Moss
5              Cruz      Cruz
6              Diaz      Diaz
7              Egan      Egan
8              Hale      Hale
9              Boyd      Boyd
Expected runs  5.3576    5.3576
Difference               0.0000

Fielding  Starting  Recommended
C         Hale      Hale
1B        Diaz      Diaz
2B        Ford      Ford
3B        Egan      Egan
SS        Boyd      Boyd
LF        Lund      Lund
CF        Cruz      Cruz
RF        Gray      Gray
DH        Moss      Moss

Chance of runs    Starting  Recommended
0                   0.0420       0.0420
1                   0.0752       0.0752
2                   0.1027       0.1027
3                   0.1174       0.1174
4                   0.1202       0.1202
5                   0.1138       0.1138
6                   0.1013       0.1013
7                   0.0854       0.0854
8                   0.0683       0.0683
9                   0.0522       0.0522
10                  0.0383       0.0383
11                  0.0272       0.0272
12                  0.0189       0.0189
13                  0.0129       0.0129
14                  0.0087       0.0087
15                  0.0058       0.0058
16                  0.0037       0.0037
17                  0.0023       0.0023
18                  0.0014       0.0014
19                  0.0009       0.0009
20                  0.0005       0.0005
21 or more          0.0007       0.0007
Lost to cut-off  3.391e-24    3.391e-24
