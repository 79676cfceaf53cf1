Position       Lineup 1
1              Ames
2              Boyd
3              Cruz
4              Diaz
5              Egan
6              Ford
7              Gray
8              Hale
9              Ito
Expected runs  0.8867

Chance of runs   Lineup 1
0                  0.5642
1                  0.1876
2                  0.1289
3                  0.0629
4                  0.0182
5                  0.0073
6                  0.0019
7 or more          0.0010
Lost to cut-off   0.02798

Enough was cut off that the runs may be too low, and lineups misranked.
A higher --max-batters cuts off less.
