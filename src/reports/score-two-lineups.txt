Position       Lineup 1  Lineup 2
1              S         W
2              W         Coin
3              A         A
4              B         B
5              C         C
6              D         D
7              E         E
8              F         F
9              G         S
Expected runs  1.0000    1.0000
Difference               0.0000

Chance of runs   Lineup 1  Lineup 2
0                  0.0000    0.5000
1                  1.0000    0.0000
2                  0.0000    0.5000
3 or more          0.0000    0.0000
Lost to cut-off         0         0
