Runs gained by each single swap in the starting lineup
Swap with        2        3        4        5        6        7        8        9
1 Ford     -0.0119  -0.0170  -0.0252  -0.0315  -0.0480  -0.0957  -0.0965  -0.0909
2 Gray              -0.0015  -0.0044  -0.0213  -0.0448  -0.0928  -0.1197  -0.1311
3 Lund                       -0.0010  -0.0100  -0.0206  -0.0527  -0.0735  -0.0851
4 Moss                                -0.0064  -0.0117  -0.0391  -0.0608  -0.0757
5 Jung                                         -0.0004  -0.0224  -0.0344  -0.0454
6 Cruz                                                  -0.0101  -0.0215  -0.0342
7 Diaz                                                           -0.0083  -0.0298
8 Egan                                                                    -0.0058

Runs gained by each single substitution in the starting lineup
Put in at       1       2       3       4       5       6       7       8       9
Ames       rested  rested  rested  rested  rested  rested  rested  rested  rested
Hale       rested  rested  rested  rested  rested  rested  rested  rested  rested
Kemp       rested  rested  rested  rested  rested  rested  rested  rested  rested

Keep the starting lineup: no allowed change improves it.

Position       Starting  Recommended
1              Ford      Ford
2              Gray      Gray
3              Lund      Lund
4              Moss      Moss
5              Jung      Jung
6              Cruz      Cruz
7              Diaz      Diaz
8              Egan      Egan
9              Boyd      Boyd
Expected runs  5.7152    5.7152
Difference               0.0000

Fielding  Starting  Recommended
C         Jung      Jung
1B        Diaz      Diaz
2B        Ford      Ford
3B        Egan      Egan
SS        Boyd      Boyd
LF        Lund      Lund
CF        Cruz      Cruz
RF        Gray      Gray
DH        Moss      Moss

Chance of runs    Starting  Recommended
0                   0.0354       0.0354
1                   0.0654       0.0654
2                   0.0928       0.0928
3                   0.1099       0.1099
4                   0.1158       0.1158
5                   0.1127       0.1127
6                   0.1028       0.1028
7                   0.0888       0.0888
8                   0.0730       0.0730
9                   0.0574       0.0574
10                  0.0434       0.0434
11                  0.0319       0.0319
12                  0.0228       0.0228
13                  0.0160       0.0160
14                  0.0111       0.0111
15                  0.0075       0.0075
16                  0.0049       0.0049
17                  0.0032       0.0032
18                  0.0020       0.0020
19                  0.0013       0.0013
20                  0.0008       0.0008
21                  0.0005       0.0005
22 or more          0.0007       0.0007
Lost to cut-off  1.828e-23    1.828e-23
