Runs gained by each single swap in the starting lineup
Swap with       2       3       4       5       6       7       8        9
1 A        0.0000  0.0000  0.0000  0.0000  0.0000  0.0000  0.0000  +0.5000
2 C                0.0000  0.0000  0.0000  0.0000  0.0000  0.0000  +0.5000
3 B                        0.0000  0.0000  0.0000  0.0000  0.0000  +0.5000
4 E                                0.0000  0.0000  0.0000  0.0000   0.0000
5 F                                        0.0000  0.0000  0.0000   0.0000
6 G                                                0.0000  0.0000   0.0000
7 H                                                        0.0000   0.0000
8 I                                                                 0.0000

Runs gained by each single substitution in the starting lineup
Put in at        1        2        3       4       5       6       7       8       9
Zed        +0.5000  +0.5000  +0.5000   field   field   field   field  0.0000   field
Yan        +0.5000  +0.5000  +0.5000   field   field   field   field  0.0000   field

Changes to make, in order     Gain    Runs
Swap 1 and 9: A and D      +0.5000  0.5000
Sub at 2: Zed for C        +0.5000  1.0000

Position       Starting  Recommended
1              A         D
2              C         Zed
3              B         B
4              E         E
5              F         F
6              G         G
7              H         H
8              I         I
9              D         A
Expected runs  0.0000    1.0000
Difference               +1.0000

Fielding  Starting  Recommended
C         A         A
1B        B         B
2B        C         Zed
3B        D         D
SS        E         E
LF        F         F
CF        G         G
RF        H         H
DH        I         I

Chance of runs   Starting  Recommended
0                  1.0000       0.2500
1                  0.0000       0.5000
2                  0.0000       0.2500
3 or more          0.0000       0.0000
Lost to cut-off         0            0
