Runs gained by each single swap in the starting lineup
Swap with        2        3        4        5        6        7        8        9
1 Ames     +0.0010  +0.0074  +0.0029  +0.0121  +0.0522  +0.0874  -0.0051  -0.0690
2 Boyd              +0.0029  +0.0012  +0.0055  +0.0366  +0.0709  -0.0162  -0.0732
3 Cruz                       +0.0038  -0.0068  -0.0006  +0.0327  -0.0396  -0.0910
4 Diaz                                -0.0107  +0.0053  +0.0469  -0.0298  -0.0905
5 Egan                                         +0.0121  +0.0354  -0.0132  -0.0560
6 Ford                                                  -0.0015  -0.0242  -0.0375
7 Gray                                                           -0.0130  -0.0275
8 Hale                                                                    -0.0077

Runs gained by each single substitution in the starting lineup
Put in at        1       2        3       4       5       6        7       8        9
Moss         field   field    field   field   field   field    field   field    field
Nash       +0.0844   field  -0.0480   field   field   field  -0.1037   field  +0.1594

Changes to make, in order       Gain    Runs
Sub at 9: Nash for Ito       +0.1594  1.4712
Swap 1 and 7: Ames and Gray  +0.0892  1.5605
Swap 2 and 6: Boyd and Ford  +0.0475  1.6080
Swap 6 and 9: Boyd and Nash  +0.0073  1.6153
Swap 1 and 2: Gray and Ford  +0.0065  1.6218
Swap 5 and 6: Egan and Nash  +0.0062  1.6279
Swap 7 and 8: Ames and Hale  +0.0010  1.6289

Position       Starting  Recommended
1              Ames      Ford
2              Boyd      Gray
3              Cruz      Cruz
4              Diaz      Diaz
5              Egan      Nash
6              Ford      Egan
7              Gray      Hale
8              Hale      Ames
9              Ito       Boyd
Expected runs  1.3119    1.6289
Difference               +0.3170

Fielding  Starting  Recommended
C         Hale      Hale
1B        Diaz      Diaz
2B        Ford      Ford
3B        Egan      Egan
SS        Boyd      Boyd
LF        Gray      Gray
CF        Ames      Ames
RF        Cruz      Cruz
P         Ito       Nash

Chance of runs    Starting  Recommended
0                   0.4586       0.3753
1                   0.1973       0.2000
2                   0.1429       0.1628
3                   0.0902       0.1115
4                   0.0516       0.0690
5                   0.0297       0.0392
6                   0.0158       0.0208
7                   0.0077       0.0104
8                   0.0035       0.0052
9                   0.0015       0.0027
10                  0.0007       0.0015
11                  0.0003       0.0008
12 or more          0.0003       0.0007
Lost to cut-off  1.504e-27    8.784e-26
