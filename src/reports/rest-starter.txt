Runs gained by each single swap in the starting lineup
Swap with        2        3        4        5        6        7        8        9
1 Ames     +0.0011  +0.0088  +0.0037  +0.0128  +0.0525  +0.0895  -0.0044  +0.0055
2 Boyd              +0.0035  +0.0017  +0.0062  +0.0358  +0.0715  -0.0143  -0.0082
3 Cruz                       +0.0036  -0.0069  -0.0032  +0.0311  -0.0383  -0.0427
4 Diaz                                -0.0113  +0.0010  +0.0418  -0.0322  -0.0309
5 Egan                                         +0.0107  +0.0334  -0.0124  -0.0060
6 Ford                                                  -0.0008  -0.0193  -0.0200
7 Gray                                                           -0.0107  -0.0183
8 Hale                                                                    +0.0007

Runs gained by each single substitution in the starting lineup
Put in at        1        2        3        4       5        6        7        8        9
Jung         field  +0.0983    field  +0.0232   field  -0.0234    field  +0.0940  +0.0723
Lund       +0.1928  +0.1559  +0.0445    field   field  +0.0162  -0.0454    field  +0.1060
Moss         field  +0.1440    field    field   field  +0.0075    field    field  +0.0986

Changes to make, in order       Gain    Runs
Sub at 1: Lund for Ames      +0.1928  1.6180
Sub at 2: Moss for Boyd      +0.1527  1.7707
Sub at 8: Jung for Hale      +0.1033  1.8740
Swap 4 and 7: Diaz and Gray  +0.0381  1.9121
Swap 5 and 8: Egan and Jung  +0.0248  1.9369
Sub at 9: Boyd for Kemp      +0.0122  1.9491
Swap 3 and 6: Cruz and Ford  +0.0109  1.9600
Swap 1 and 3: Lund and Ford  +0.0089  1.9689
Swap 2 and 4: Moss and Gray  +0.0051  1.9740
Swap 5 and 6: Jung and Cruz  +0.0002  1.9742
Sub at 2: Ames for Gray      -0.2856  1.6886
Swap 2 and 6: Ames and Jung  +0.0378  1.7264
Swap 6 and 7: Ames and Diaz  +0.0080  1.7344
Swap 2 and 4: Jung and Moss  +0.0045  1.7389
Swap 7 and 8: Ames and Egan  +0.0030  1.7418
Swap 2 and 3: Moss and Lund  +0.0022  1.7440
Swap 4 and 5: Jung and Cruz  +0.0017  1.7458
Swap 8 and 9: Ames and Boyd  +0.0001  1.7459

Position       Starting  Recommended
1              Ames      Ford
2              Boyd      Lund
3              Cruz      Moss
4              Diaz      Cruz
5              Egan      Jung
6              Ford      Diaz
7              Gray      Egan
8              Hale      Boyd
9              Kemp      Ames
Expected runs  1.4252    1.7459
Difference               +0.3207

Fielding  Starting  Recommended
C         Hale      Jung
1B        Diaz      Diaz
2B        Ford      Ford
3B        Egan      Egan
SS        Boyd      Boyd
LF        Gray      Lund
CF        Ames      Ames
RF        Cruz      Cruz
DH        Kemp      Moss

Chance of runs    Starting  Recommended
0                   0.4320       0.3567
1                   0.1983       0.2022
2                   0.1481       0.1599
3                   0.0962       0.1098
4                   0.0559       0.0731
5                   0.0329       0.0451
6                   0.0183       0.0256
7                   0.0096       0.0133
8                   0.0046       0.0067
9                   0.0021       0.0036
10                  0.0010       0.0020
11                  0.0005       0.0010
12                  0.0002       0.0005
13 or more          0.0002       0.0005
Lost to cut-off  3.663e-26    5.885e-25
