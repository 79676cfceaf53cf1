Runs gained by each single swap in the starting lineup
Swap with        2        3        4        5        6        7        8        9
1 Ames     -0.0002  -0.0079  -0.0063  +0.0110  +0.0554  +0.0983  -0.0051  +0.0057
2 Boyd              -0.0040  -0.0026  +0.0054  +0.0439  +0.0898  -0.0182  -0.0098
3 Cruz                       -0.0013  -0.0169  +0.0029  +0.0485  -0.0666  -0.0630
4 Diaz                                -0.0127  +0.0031  +0.0480  -0.0497  -0.0439
5 Egan                                         +0.0112  +0.0407  -0.0175  -0.0102
6 Ford                                                  +0.0058  -0.0212  -0.0198
7 Gray                                                           -0.0114  -0.0141
8 Hale                                                                    +0.0007

Runs gained by each single substitution in the starting lineup
Put in at        1        2        3        4       5        6        7        8        9
Jung         field  +0.0471    field  +0.0070   field  -0.0048    field  +0.0055  +0.0016
Lund       +0.0881  +0.0754  +0.0233    field   field  +0.0030  -0.0048    field  +0.0023
Moss         field  +0.0699    field    field   field  +0.0008    field    field  +0.0021

Changes to make, in order       Gain    Runs
Swap 1 and 7: Ames and Gray  +0.0983  0.5703
Sub at 2: Lund for Boyd      +0.0772  0.6475
Sub at 3: Moss for Cruz      +0.0199  0.6674
Sub at 7: Cruz for Ames      +0.0137  0.6810
Swap 5 and 7: Egan and Cruz  +0.0202  0.7013
Sub at 4: Jung for Diaz      +0.0108  0.7121
Swap 4 and 6: Jung and Ford  +0.0075  0.7196
Swap 1 and 4: Gray and Ford  +0.0127  0.7324
Sub at 8: Diaz for Hale      +0.0061  0.7384
Swap 3 and 4: Moss and Gray  +0.0033  0.7417
Swap 7 and 8: Egan and Diaz  +0.0029  0.7446
Sub at 9: Boyd for Kemp      +0.0004  0.7450

Position       Starting  Recommended
1              Ames      Ford
2              Boyd      Lund
3              Cruz      Gray
4              Diaz      Moss
5              Egan      Cruz
6              Ford      Jung
7              Gray      Diaz
8              Hale      Egan
9              Kemp      Boyd
Expected runs  0.4719    0.7450
Difference               +0.2731

Fielding  Starting  Recommended
C         Hale      Jung
1B        Diaz      Diaz
2B        Ford      Ford
3B        Egan      Egan
SS        Boyd      Boyd
LF        Gray      Lund
CF        Ames      Cruz
RF        Cruz      Gray
DH        Kemp      Moss

Chance of runs    Starting  Recommended
0                   0.7686       0.6502
1                   0.0965       0.1422
2                   0.0733       0.1041
3                   0.0357       0.0561
4                   0.0136       0.0253
5                   0.0082       0.0140
6                   0.0029       0.0053
7                   0.0008       0.0016
8                   0.0002       0.0007
9 or more           0.0002       0.0007
Lost to cut-off  1.214e-26    2.863e-24
