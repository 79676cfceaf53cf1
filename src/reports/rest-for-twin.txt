Runs gained by each single swap in the starting lineup
Swap with       2       3       4       5       6       7       8       9
1 A        0.0000  0.0000  0.0000  0.0000  0.0000  0.0000  0.0000  0.0000
2 B                0.0000  0.0000  0.0000  0.0000  0.0000  0.0000  0.0000
3 C                        0.0000  0.0000  0.0000  0.0000  0.0000  0.0000
4 D                                0.0000  0.0000  0.0000  0.0000  0.0000
5 E                                        0.0000  0.0000  0.0000  0.0000
6 F                                                0.0000  0.0000  0.0000
7 G                                                        0.0000  0.0000
8 H                                                                0.0000

Runs gained by each single substitution in the starting lineup
Put in at       1       2       3       4       5       6       7       8       9
Twin       0.0000   field   field   field   field   field   field   field  0.0000

Changes to make, in order    Gain    Runs
Sub at 1: Twin for A       0.0000  4.1947

Position       Starting  Recommended
1              A         Twin
2              B         B
3              C         C
4              D         D
5              E         E
6              F         F
7              G         G
8              H         H
9              I         I
Expected runs  4.1947    4.1947
Difference               0.0000

Fielding  Starting  Recommended
C         A         Twin
1B        B         B
2B        C         C
3B        D         D
SS        E         E
LF        F         F
CF        G         G
RF        H         H
DH        I         I

Chance of runs    Starting  Recommended
0                   0.0715       0.0715
1                   0.1144       0.1144
2                   0.1398       0.1398
3                   0.1439       0.1439
4                   0.1320       0.1320
5                   0.1111       0.1111
6                   0.0876       0.0876
7                   0.0654       0.0654
8                   0.0466       0.0466
9                   0.0320       0.0320
10                  0.0212       0.0212
11                  0.0136       0.0136
12                  0.0085       0.0085
13                  0.0052       0.0052
14                  0.0031       0.0031
15                  0.0018       0.0018
16                  0.0010       0.0010
17                  0.0006       0.0006
18 or more          0.0007       0.0007
Lost to cut-off  9.595e-27    9.595e-27
