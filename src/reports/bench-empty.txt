Runs gained by each single swap in the starting lineup
Swap with        2        3        4        5        6        7        8        9
1 Ford     -0.0076  -0.0150  -0.0324  -0.0321  -0.0480  -0.0666  -0.0780  -0.0869
2 Gray              -0.0008  -0.0171  -0.0407  -0.0748  -0.1023  -0.1170  -0.1252
3 Cruz                       -0.0027  -0.0153  -0.0378  -0.0568  -0.0669  -0.0725
4 Diaz                                -0.0116  -0.0293  -0.0436  -0.0513  -0.0581
5 Egan                                         -0.0041  -0.0105  -0.0147  -0.0221
6 Boyd                                                  -0.0016  -0.0034  -0.0073
7 Kemp                                                           -0.0004  -0.0019
8 Ames                                                                    -0.0005

Keep the starting lineup: no allowed change improves it.

Position       Starting  Recommended
1              Ford      Ford
2              Gray      Gray
3              Cruz      Cruz
4              Diaz      Diaz
5              Egan      Egan
6              Boyd      Boyd
7              Kemp      Kemp
8              Ames      Ames
9              Hale      Hale
Expected runs  0.6243    0.6243
Difference               0.0000

Fielding  Starting  Recommended
C         Hale      Hale
1B        Diaz      Diaz
2B        Ford      Ford
3B        Egan      Egan
SS        Boyd      Boyd
LF        Gray      Gray
CF        Ames      Ames
RF        Cruz      Cruz
DH        Kemp      Kemp

Chance of runs    Starting  Recommended
0                   0.6794       0.6794
1                   0.1394       0.1394
2                   0.1022       0.1022
3                   0.0509       0.0509
4                   0.0190       0.0190
5                   0.0057       0.0057
6                   0.0018       0.0018
7                   0.0009       0.0009
8 or more           0.0008       0.0008
Lost to cut-off  1.741e-26    1.741e-26
