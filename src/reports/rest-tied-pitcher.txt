Runs gained by each single swap in the starting lineup
Swap with        2        3        4        5        6        7        8        9
1 Ames     +0.0010  +0.0069  +0.0024  +0.0118  +0.0517  +0.0862  -0.0052  -0.0831
2 Boyd              +0.0028  +0.0010  +0.0054  +0.0364  +0.0703  -0.0164  -0.0854
3 Cruz                       +0.0038  -0.0067  -0.0002  +0.0328  -0.0397  -0.0995
4 Diaz                                -0.0106  +0.0059  +0.0477  -0.0294  -0.1008
5 Egan                                         +0.0123  +0.0356  -0.0133  -0.0654
6 Ford                                                  -0.0016  -0.0251  -0.0410
7 Gray                                                           -0.0134  -0.0291
8 Hale                                                                    -0.0088

Runs gained by each single substitution in the starting lineup
Put in at        1       2        3       4       5       6        7       8        9
Ruiz        rested  rested   rested  rested  rested  rested   rested  rested   rested
Shaw         field   field    field   field   field   field    field   field  +0.1915
Lund       +0.1820   field  +0.0420   field   field   field  -0.0428   field    field

Changes to make, in order       Gain    Runs
Sub at 9: Shaw for Park      +0.1915  1.4840
Sub at 1: Lund for Ames      +0.1959  1.6799
Swap 2 and 7: Boyd and Gray  +0.0776  1.7575
Swap 5 and 9: Egan and Shaw  +0.0136  1.7711
Swap 4 and 6: Diaz and Ford  +0.0123  1.7834
Swap 1 and 4: Lund and Ford  +0.0137  1.7971
Swap 7 and 9: Boyd and Egan  +0.0049  1.8020
Swap 3 and 4: Cruz and Lund  +0.0033  1.8053

Position       Starting  Recommended
1              Ames      Ford
2              Boyd      Gray
3              Cruz      Lund
4              Diaz      Cruz
5              Egan      Shaw
6              Ford      Diaz
7              Gray      Egan
8              Hale      Hale
9              Park      Boyd
Expected runs  1.2925    1.8053
Difference               +0.5128

Fielding  Starting  Recommended
C         Hale      Hale
1B        Diaz      Diaz
2B        Ford      Ford
3B        Egan      Egan
SS        Boyd      Boyd
LF        Gray      Lund
CF        Ames      Cruz
RF        Cruz      Gray
P         Park      Shaw

Chance of runs    Starting  Recommended
0                   0.4629       0.3418
1                   0.1974       0.2017
2                   0.1420       0.1648
3                   0.0892       0.1135
4                   0.0508       0.0756
5                   0.0292       0.0467
6                   0.0153       0.0266
7                   0.0074       0.0139
8                   0.0033       0.0071
9                   0.0014       0.0039
10                  0.0006       0.0022
11                  0.0003       0.0012
12                  0.0001       0.0006
13 or more          0.0001       0.0005
Lost to cut-off  5.767e-28    7.442e-25
