Runs gained by each single swap in the starting lineup
Swap with       2       3       4       5       6       7        8        9
1 Ames     pinned  pinned  pinned  pinned  pinned  pinned   pinned   pinned
2 Boyd             pinned  pinned  pinned  pinned  pinned   pinned   pinned
3 Cruz                     pinned  pinned  pinned  pinned   pinned   pinned
4 Diaz                             pinned  pinned  pinned   pinned   pinned
5 Egan                                     pinned  pinned   pinned   pinned
6 Lund                                             pinned   pinned   pinned
7 Gray                                                     -0.0107  -0.0067
8 Hale                                                              +0.0032

Changes to make, in order       Gain    Runs
Swap 8 and 9: Hale and Jung  +0.0032  0.4797

Position       Starting  Recommended
1              Ames      Ames
2              Boyd      Boyd
3              Cruz      Cruz
4              Diaz      Diaz
5              Egan      Egan
6              Lund      Lund
7              Gray      Gray
8              Hale      Jung
9              Jung      Hale
Expected runs  0.4765    0.4797
Difference               +0.0032

Chance of runs    Starting  Recommended
0                   0.7689       0.7689
1                   0.0965       0.0965
2                   0.0721       0.0714
3                   0.0342       0.0337
4                   0.0156       0.0160
5                   0.0084       0.0086
6                   0.0027       0.0034
7                   0.0012       0.0011
8 or more           0.0005       0.0005
Lost to cut-off  2.569e-26    2.569e-26
