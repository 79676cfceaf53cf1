Runs gained by each single swap in the starting lineup
Swap with       2        3        4        5        6        7        8       9
1 Ames     pinned  +0.0108  +0.0064  +0.0126  +0.0408  +0.0691  -0.0034  pinned
2 Boyd              pinned   pinned   pinned   pinned   pinned   pinned  pinned
3 Cruz                      +0.0048  -0.0038  -0.0066  +0.0245  -0.0211  pinned
4 Diaz                               -0.0116  -0.0031  +0.0423  -0.0182  pinned
5 Egan                                        +0.0062  +0.0255  -0.0070  pinned
6 Ford                                                 -0.0091  -0.0247  pinned
7 Gray                                                          -0.0179  pinned
8 Hale                                                                   pinned

Runs gained by each single substitution in the starting lineup
Put in at        1       2        3        4       5        6        7       8       9
Jung         field  pinned    field  +0.0531   field  -0.0580    field    kept  pinned
Lund       +0.3894  pinned  +0.0960    field   field  +0.0425  -0.1218    kept  pinned
Moss         field  pinned    field    field   field  +0.0211    field    kept  pinned

Changes to make, in order       Gain    Runs
Sub at 1: Lund for Ames      +0.3894  3.7419
Sub at 4: Jung for Diaz      +0.0593  3.8012
Swap 5 and 7: Egan and Gray  +0.0368  3.8380
Sub at 6: Moss for Ford      +0.0282  3.8662
Swap 3 and 6: Cruz and Moss  +0.0116  3.8778
Swap 4 and 5: Jung and Gray  +0.0115  3.8893

Position       Starting  Recommended
1              Ames      Lund
2              Boyd      Boyd
3              Cruz      Moss
4              Diaz      Gray
5              Egan      Jung
6              Ford      Cruz
7              Gray      Egan
8              Hale      Hale
9              Kemp      Kemp
Expected runs  3.3525    3.8893
Difference               +0.5368

Fielding  Starting  Recommended
C         Hale      Hale
1B        Diaz      Jung
2B        Ford      Boyd
3B        Egan      Egan
SS        Boyd      Kemp
LF        Gray      Lund
CF        Ames      Cruz
RF        Cruz      Gray
DH        Kemp      Moss

Chance of runs    Starting  Recommended
0                   0.1292       0.0978
1                   0.1541       0.1303
2                   0.1635       0.1461
3                   0.1475       0.1413
4                   0.1199       0.1246
5                   0.0917       0.1030
6                   0.0668       0.0804
7                   0.0467       0.0594
8                   0.0313       0.0417
9                   0.0200       0.0279
10                  0.0122       0.0180
11                  0.0073       0.0114
12                  0.0042       0.0071
13                  0.0025       0.0044
14                  0.0014       0.0027
15                  0.0008       0.0016
16                  0.0004       0.0009
17                  0.0002       0.0005
18 or more          0.0003       0.0006
Lost to cut-off  8.743e-26    1.105e-24
