Runs gained by each single swap in the starting lineup
Swap with       2       3       4       5       6       7       8       9
1 A        pinned  pinned  pinned  pinned  pinned  pinned  pinned  pinned
2 B                0.0000  0.0000  0.0000  0.0000  0.0000  0.0000  0.0000
3 C                        0.0000  0.0000  0.0000  0.0000  0.0000  0.0000
4 D                                0.0000  0.0000  0.0000  0.0000  0.0000
5 E                                        0.0000  0.0000  0.0000  0.0000
6 F                                                0.0000  0.0000  0.0000
7 G                                                        0.0000  0.0000
8 H                                                                0.0000

Keep the starting lineup: no allowed swap improves it.

Position       Starting  Recommended
1              A         A
2              B         B
3              C         C
4              D         D
5              E         E
6              F         F
7              G         G
8              H         H
9              I         I
Expected runs  0.2500    0.2500
Difference               0.0000

Chance of runs   Starting  Recommended
0                  0.7500       0.7500
1                  0.2500       0.2500
2 or more          0.0000       0.0000
Lost to cut-off         0            0

Enough was cut off from a swap that was tried that its gain may be too low.
A higher --max-batters cuts off less.
