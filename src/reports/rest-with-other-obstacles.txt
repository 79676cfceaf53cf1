Runs gained by each single swap in the starting lineup
Swap with       2        3        4        5        6        7        8        9
1 Ames     pinned  +0.0108  +0.0064  +0.0126  +0.0408  +0.0691  -0.0034  +0.0054
2 Boyd              pinned   pinned   pinned   pinned   pinned   pinned   pinned
3 Cruz                      +0.0048  -0.0038  -0.0066  +0.0245  -0.0211  -0.0346
4 Diaz                               -0.0116  -0.0031  +0.0423  -0.0182  -0.0220
5 Egan                                        +0.0062  +0.0255  -0.0070  -0.0021
6 Ford                                                 -0.0091  -0.0247  -0.0289
7 Gray                                                          -0.0179  -0.0331
8 Hale                                                                   +0.0016

Runs gained by each single substitution in the starting lineup
Put in at        1       2        3       4       5        6        7       8        9
Jung        rested  rested   rested  rested  rested   rested   rested  rested   rested
Lund       +0.3894  pinned  +0.0960   field   field  +0.0425  -0.1218    kept  +0.2975
Moss        rested  rested   rested  rested  rested   rested   rested  rested   rested

Changes to make, in order       Gain    Runs
Sub at 1: Lund for Ames      +0.3894  3.7419
Swap 4 and 7: Diaz and Gray  +0.0406  3.7825
Swap 3 and 6: Cruz and Ford  +0.0194  3.8019
Swap 5 and 6: Egan and Cruz  +0.0155  3.8174
Swap 1 and 3: Lund and Ford  +0.0040  3.8214
Swap 6 and 7: Egan and Diaz  +0.0030  3.8244

Position       Starting  Recommended
1              Ames      Ford
2              Boyd      Boyd
3              Cruz      Lund
4              Diaz      Gray
5              Egan      Cruz
6              Ford      Diaz
7              Gray      Egan
8              Hale      Hale
9              Kemp      Kemp
Expected runs  3.3525    3.8244
Difference               +0.4719

Fielding  Starting  Recommended
C         Hale      Hale
1B        Diaz      Diaz
2B        Ford      Ford
3B        Egan      Egan
SS        Boyd      Boyd
LF        Gray      Lund
CF        Ames      Cruz
RF        Cruz      Gray
DH        Kemp      Kemp

Chance of runs    Starting  Recommended
0                   0.1292       0.1024
1                   0.1541       0.1335
2                   0.1635       0.1478
3                   0.1475       0.1412
4                   0.1199       0.1235
5                   0.0917       0.1014
6                   0.0668       0.0789
7                   0.0467       0.0582
8                   0.0313       0.0407
9                   0.0200       0.0271
10                  0.0122       0.0174
11                  0.0073       0.0109
12                  0.0042       0.0067
13                  0.0025       0.0042
14                  0.0014       0.0025
15                  0.0008       0.0015
16                  0.0004       0.0009
17                  0.0002       0.0005
18 or more          0.0003       0.0006
Lost to cut-off  8.743e-26    6.129e-25
