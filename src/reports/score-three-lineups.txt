Position       Lineup 1  Lineup 2  Lineup 3
1              Ames      Ford      Ito
2              Boyd      Gray      Kemp
3              Cruz      Cruz      Hale
4              Diaz      Diaz      Ames
5              Egan      Egan      Boyd
6              Ford      Boyd      Egan
7              Gray      Hale      Diaz
8              Hale      Jung      Cruz
9              Ito       Ames      Gray
Expected runs  3.0419    3.6957    2.6510
Difference               +0.6538   -0.3910

Chance of runs    Lineup 1   Lineup 2   Lineup 3
0                   0.1507     0.1091     0.1849
1                   0.1697     0.1366     0.1890
2                   0.1723     0.1504     0.1803
3                   0.1481     0.1441     0.1478
4                   0.1149     0.1254     0.1085
5                   0.0843     0.1014     0.0731
6                   0.0591     0.0769     0.0466
7                   0.0397     0.0548     0.0290
8                   0.0254     0.0371     0.0176
9                   0.0155     0.0242     0.0105
10                  0.0090     0.0154     0.0060
11                  0.0051     0.0097     0.0033
12                  0.0028     0.0061     0.0017
13                  0.0016     0.0037     0.0009
14                  0.0009     0.0022     0.0004
15                  0.0005     0.0012     0.0002
16                  0.0002     0.0007     0.0001
17 or more          0.0002     0.0008     0.0001
Lost to cut-off  3.541e-27  2.691e-25  4.934e-28
