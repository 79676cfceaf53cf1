Runs gained by each single swap in the starting lineup
Swap with       2       3       4       5       6        7       8       9
1 A        0.0000  0.0000  0.0000  0.0000  0.0000  +0.3333  0.0000  0.0000
2 B                0.0000  0.0000  0.0000  0.0000  +0.3333  0.0000  0.0000
3 C                        0.0000  0.0000  0.0000  +0.3333  0.0000  0.0000
4 D                                0.0000  0.0000   0.0000  0.0000  0.0000
5 E                                        0.0000   0.0000  0.0000  0.0000
6 F                                                 0.0000  0.0000  0.0000
7 G                                                         0.0000  0.0000
8 H                                                                 0.0000

Runs gained by each single substitution in the starting lineup
Put in at       1       2       3       4       5       6       7       8       9
J           field   field   field  0.0000   field   field   field   field  0.0000

Changes to make, in order     Gain    Runs
Swap 1 and 7: A and G      +0.3333  0.3333

Position       Starting  Recommended
1              A         G
2              B         B
3              C         C
4              D         D
5              E         E
6              F         F
7              G         A
8              H         H
9              I         I
Expected runs  0.0000    0.3333
Difference               +0.3333

Fielding  Starting  Recommended
C         A         A
1B        B         B
2B        C         C
3B        D         D
SS        E         E
LF        F         F
CF        G         G
RF        H         H
DH        I         I

Chance of runs   Starting  Recommended
0                  1.0000       0.6667
1                  0.0000       0.3333
2 or more          0.0000       0.0000
Lost to cut-off         0            0

Enough was cut off from a change that was tried that its gain may be too low.
A higher --max-batters cuts off less.
