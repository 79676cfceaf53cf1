Runs gained by each single swap in the starting lineup
Swap with       2       3       4       5       6       7        8        9
1 A        pinned  0.0000  0.0000  0.0000  0.0000  pinned  +1.0000  +0.5000
2 W                pinned  pinned  pinned  pinned  pinned   pinned   pinned
3 B                        0.0000  0.0000  0.0000  pinned  +2.0000  +1.0000
4 C                                0.0000  0.0000  pinned  +2.0000  +1.0000
5 D                                        0.0000  pinned   0.0000   0.0000
6 E                                                pinned   0.0000   0.0000
7 F                                                         pinned   pinned
8 S                                                                  0.0000

Changes to make, in order     Gain    Runs
Swap 3 and 8: B and S      +2.0000  2.0000
Swap 1 and 9: A and Coin   +0.5000  2.5000

Position       Starting  Recommended
1              A         Coin
2              W         W
3              B         S
4              C         C
5              D         D
6              E         E
7              F         F
8              S         B
9              Coin      A
Expected runs  0.0000    2.5000
Difference               +2.5000

Chance of runs   Starting  Recommended
0                  1.0000       0.0000
1                  0.0000       0.0000
2                  0.0000       0.5000
3                  0.0000       0.5000
4 or more          0.0000       0.0000
Lost to cut-off         0            0
