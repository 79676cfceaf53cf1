// These tests run the real main on a simulated machine.
import shlex
import server/scenarios { CommandResult, run_command, start_command, write_file }

// Every result is certain: W walks, S hits a home run, and the others are out.
const sure_things = """
  name,walk,single,double,triple,home_run,out
  S,0,0,0,0,1,0
  W,1,0,0,0,0,0
  A,0,0,0,0,0,1
  B,0,0,0,0,0,1
  C,0,0,0,0,0,1
  D,0,0,0,0,0,1
  E,0,0,0,0,0,1
  F,0,0,0,0,0,1
  G,0,0,0,0,0,1
  Coin,0,0,0,0,.5,.5
  Million,1,0,0,0,0,999999
  Oftener,1,0,0,0,0,999998
  """

const otters: Str = embed "../examples/otters-bench.csv"

fn with_tool(scene: fn()) {
  files = [("sure.csv", sure_things), ("bad.csv", "name,walk\n"), ("otters.csv", otters)]
  scenarios.run(main, autostart: false, files: files.map(x => (x.0, x.1.bytes)), scene)
}

fn printed(text: Str) -> CommandResult { CommandResult { stdout: "{text}\n" } }

fn refused(exit_code: u8, message: Str) -> CommandResult {
  CommandResult { exit_code, stderr: "lineup: {message}\n" }
}

test "score sets lineups side by side" with scenarios {
  expected = """
    Position       Lineup 1  Lineup 2
    1              S         W
    2              W         Coin
    3              A         A
    4              B         B
    5              C         C
    6              D         D
    7              E         E
    8              F         F
    9              G         S
    Expected runs  1.0000    1.0000
    Difference               0.0000

    Chance of runs   Lineup 1  Lineup 2
    0                  0.0000    0.5000
    1                  1.0000    0.0000
    2                  0.0000    0.5000
    3 or more          0.0000    0.0000
    Lost to cut-off         0         0
    """
  with_tool(() => {
    expect run_command("score sure.csv --innings 1 -l S,W,A,B,C,D,E,F,G -l W,Coin,A,B,C,D,E,F,S")
      == printed(expected)
  })
}

test "score takes the first nine if no lineup is given" with scenarios {
  with_tool(() => {
    expect run_command("score sure.csv") == run_command("score sure.csv -l S,W,A,B,C,D,E,F,G")
    expect run_command("score sure.csv").stdout.contains("\nExpected runs  4.0000\n")
  })
}

test "what a cut-off loses is reported" with scenarios {
  expected = """
    Expected runs  0.5000

    Chance of runs   Lineup 1
    0                  0.5000
    1 or more          0.0000
    Lost to cut-off       0.5

    Enough was cut off that the runs may be too low, and lineups misranked.
    A higher --max-batters cuts off less.
    """
  with_tool(() => {
    result = run_command("score sure.csv --innings 1 --max-batters 3 -l Coin,A,B,C,D,E,F,G,S")
    expect result.exit_code == 0 and result.stdout.ends_with("{expected}\n")
  })
}

// With three batters allowed, a game is cut off just when its first batter walks.
test "the warning starts just above one game in a million, for any lineup" with scenarios {
  (at_limit, over_limit) = ("-l Million,A,B,C,D,E,F,G,S", "-l Oftener,A,B,C,D,E,F,G,S")
  with_tool(() => {
    for (command, is_warned) in [
      ("score {at_limit}", false),
      ("score {over_limit}", true),
      ("score {at_limit} {over_limit}", true),
      ("score {over_limit} {at_limit}", true),
      ("improve {at_limit} -p 1 -p 2 -p 3", false),
      ("improve {over_limit} -p 1 -p 2 -p 3", true),
    ] {
      stdout = run_command("{command} sure.csv --innings 1 --max-batters 3").stdout
      expect stdout.contains(" 1e-06\n")
      expect stdout.contains("Enough was cut off") == is_warned
    }
  })
}

// Swapping W up to the top would gain two runs, but S would then be the fourth batter.
test "improve warns if only a swap that it tried is cut off" with scenarios {
  with_tool(() => {
    command = "improve sure.csv --innings 1 -l A,B,C,S,D,E,F,G,W -p 4"
    expect run_command(command).stdout.contains("\nSwap 1 and 9: A and W      +2.0000  2.0000\n")
    expect run_command("{command} --max-batters 3").stdout
      .ends_with("\nA higher --max-batters cuts off less.\n")
  })
}

// The one swap that's allowed brings up the last player, who is cut off just when he walks.
test "the warning for a swap starts just above one game in a million too" with scenarios {
  pins = "-p 2 -p 3 -p 4 -p 5 -p 6 -p 7 -p 8"
  with_tool(() => {
    for (last, is_warned) in [("Million", false), ("Oftener", true)] {
      command = "improve sure.csv --innings 1 --max-batters 3 -l A,B,C,D,E,F,G,S,{last} {pins}"
      expect run_command(command).stdout.contains("cut off from a swap") == is_warned
    }
  })
}

test "improve prints each swap's value, the changes and the result" with scenarios {
  expected = """
    Runs gained by each single swap in the starting lineup
    Swap with       2       3       4       5       6       7        8        9
    1 A        pinned  0.0000  0.0000  0.0000  0.0000  pinned  +1.0000  +0.5000
    2 W                pinned  pinned  pinned  pinned  pinned   pinned   pinned
    3 B                        0.0000  0.0000  0.0000  pinned  +2.0000  +1.0000
    4 C                                0.0000  0.0000  pinned  +2.0000  +1.0000
    5 D                                        0.0000  pinned   0.0000   0.0000
    6 E                                                pinned   0.0000   0.0000
    7 F                                                         pinned   pinned
    8 S                                                                  0.0000

    Changes to make, in order     Gain    Runs
    Swap 3 and 8: B and S      +2.0000  2.0000
    Swap 1 and 9: A and Coin   +0.5000  2.5000

    Position       Starting  Recommended
    1              A         Coin
    2              W         W
    3              B         S
    4              C         C
    5              D         D
    6              E         E
    7              F         F
    8              S         B
    9              Coin      A
    Expected runs  0.0000    2.5000
    Difference               +2.5000

    Chance of runs   Starting  Recommended
    0                  1.0000       0.0000
    1                  0.0000       0.0000
    2                  0.0000       0.5000
    3                  0.0000       0.5000
    4 or more          0.0000       0.0000
    Lost to cut-off         0            0
    """
  with_tool(() => {
    result = run_command("improve sure.csv --innings 1 -l A,W,B,C,D,E,F,S,Coin -p 2 --pin 7")
    expect result == printed(expected)
  })
}

test "improve says so if it has nothing better" with scenarios {
  with_tool(() => {
    stdout = run_command("improve sure.csv --innings 1 --pin 1").stdout
    expect stdout.contains("\nKeep the starting lineup: no allowed swap improves it.\n")
    expect stdout.contains("\nExpected runs  1.0000    1.0000\n")
  })
}

test "each mistake has its message and exit code" with scenarios {
  with_tool(() => {
    expect run_command("score bad.csv") == refused(1, "line 1: there's no column called single")
    expect run_command("score sure.csv -l S,W,A,B,C,D,E,F,S")
      == refused(1, "S is in the lineup twice")
    expect run_command("score x") == refused(2, "\"x\": no such file or folder")
    expect run_command("improve sure.csv --pin {each(0, 10)}").exit_code == 2
    for option in ["--innings 0", "--innings 21", "--max-batters 2", "--max-batters 301"] {
      expect run_command("score sure.csv {option}").exit_code == 2
    }
  })
}

test "a roster's name is refused if it's likely to be a mistake" with scenarios {
  with_tool(() => {
    hint = "For a file with that name, write ./- (see --help)"
    expect run_command("score -")
      == refused(2, "ROSTER: - isn't accepted in place of a file. {hint}")
    expect run_command("score -3")
      == refused(2, "unknown option -3. To pass it as an argument, put -- before it (see --help)")
    expect run_command("score -- -3") == refused(2, "\"-3\": no such file or folder")
    expect run_command("--innings=1 score sure.csv") == run_command("score sure.csv --innings 1")
  })
}

test "a reader that goes away ends the tool with 141" with scenarios {
  with_tool(() => {
    process = start_command("score sure.csv")
    process.close_output()
    expect process.wait_for_exit(1m) == 141
  })
}

test "improve --bench prints the substitutions and who fields where" with scenarios {
  expected = """
    Runs gained by each single swap in the starting lineup
    Swap with        2        3        4        5        6        7        8        9
    1 Ames     +0.0008  +0.0108  +0.0076  +0.0132  +0.0385  +0.0652  -0.0031  +0.0055
    2 Boyd              +0.0025  +0.0020  +0.0071  +0.0258  +0.0488  -0.0108  -0.0069
    3 Cruz                       +0.0052  -0.0036  -0.0078  +0.0248  -0.0172  -0.0333
    4 Diaz                                -0.0124  -0.0045  +0.0459  -0.0143  -0.0192
    5 Egan                                         +0.0049  +0.0244  -0.0053  -0.0003
    6 Ford                                                  -0.0127  -0.0279  -0.0321
    7 Gray                                                           -0.0210  -0.0375
    8 Hale                                                                    +0.0019

    Runs gained by each single substitution in the starting lineup
    Put in at        1        2        3        4       5        6        7        8        9
    Jung         field  +0.2549    field  +0.0683   field  -0.0751    field  +0.3373  +0.2674
    Lund       +0.4895  +0.4029  +0.1226    field   field  +0.0553  -0.1590    field  +0.3926
    Moss         field  +0.3715    field    field   field  +0.0276    field    field  +0.3660

    Changes to make, in order       Gain    Runs
    Sub at 1: Lund for Ames      +0.4895  4.8034
    Sub at 2: Moss for Boyd      +0.3970  5.2004
    Sub at 8: Jung for Hale      +0.3723  5.5727
    Sub at 9: Boyd for Kemp      +0.0473  5.6199
    Swap 4 and 7: Diaz and Gray  +0.0241  5.6440
    Swap 5 and 8: Egan and Jung  +0.0297  5.6737
    Swap 3 and 6: Cruz and Ford  +0.0282  5.7019
    Swap 1 and 3: Lund and Ford  +0.0089  5.7108
    Swap 2 and 4: Moss and Gray  +0.0044  5.7152

    Position       Starting  Recommended
    1              Ames      Ford
    2              Boyd      Gray
    3              Cruz      Lund
    4              Diaz      Moss
    5              Egan      Jung
    6              Ford      Cruz
    7              Gray      Diaz
    8              Hale      Egan
    9              Kemp      Boyd
    Expected runs  4.3139    5.7152
    Difference               +1.4013

    Fielding  Starting  Recommended
    C         Hale      Jung
    1B        Diaz      Diaz
    2B        Ford      Ford
    3B        Egan      Egan
    SS        Boyd      Boyd
    LF        Gray      Lund
    CF        Ames      Cruz
    RF        Cruz      Gray
    DH        Kemp      Moss

    Chance of runs    Starting  Recommended
    0                   0.0716       0.0354
    1                   0.1095       0.0654
    2                   0.1356       0.0928
    3                   0.1409       0.1099
    4                   0.1297       0.1158
    5                   0.1100       0.1127
    6                   0.0879       0.1028
    7                   0.0671       0.0888
    8                   0.0492       0.0730
    9                   0.0347       0.0574
    10                  0.0235       0.0434
    11                  0.0154       0.0319
    12                  0.0097       0.0228
    13                  0.0060       0.0160
    14                  0.0037       0.0111
    15                  0.0022       0.0075
    16                  0.0013       0.0049
    17                  0.0008       0.0032
    18                  0.0004       0.0020
    19                  0.0002       0.0013
    20                  0.0001       0.0008
    21                  0.0001       0.0005
    22 or more          0.0001       0.0007
    Lost to cut-off  1.128e-25    1.828e-23
    """
  with_tool(() => {
    expect run_command("improve otters.csv --bench") == printed(expected)
  })
}

test "each mistake with the bench has its message and exit code" with scenarios {
  with_tool(() => {
    expect run_command("improve sure.csv --bench")
      == refused(1, "--bench needs a roster with a fielding column")
    expect run_command("improve otters.csv --bench --keep Ames --keep lund")
      == refused(1, "Lund can't be kept, since he doesn't start")
    expect run_command("improve otters.csv --bench --keep Zed")
      == refused(1, "\"Zed\" isn't in the roster")

    gap = "the starters can't cover the field: nobody is left to play"
    expect run_command("improve otters.csv --bench -l Ames,Boyd,Cruz,Diaz,Egan,Lund,Gray,Hale,Jung")
      == refused(1, "{gap} SS")
    expect run_command("improve otters.csv --bench --no-dh") == refused(1, "{gap} P")

    expect run_command("improve otters.csv --keep Ames")
      == refused(2, "--keep needs --bench (see --help)")
    expect run_command("improve otters.csv --no-dh")
      == refused(2, "--no-dh needs --bench (see --help)")
    expect run_command("score otters.csv --bench").exit_code == 2
  })
}

test "either command refuses a bad fielding cell" with scenarios {
  reason = "OF isn't one of C, 1B, 2B, 3B, SS, LF, CF, RF, DH, P"
  with_tool(() => {
    write_file("team.csv", otters.replace("190,LF", "190,LF/OF"))
    for command in ["score", "improve", "improve --bench"] {
      expect run_command("{command} team.csv")
        == refused(1, "line 12: in the fielding \"LF/OF\", {reason}")
    }
  })
}

fn expect_report(team: Str, command: Str, expected: Str) {
  with_tool(() => {
    write_file("team.csv", team)
    expect run_command(command) == printed(expected)
  })
}

test "pins and kept players stay, though they may change places in the field" with scenarios {
  team = otters.replace("SS/2B", "ss / 2b").replace("C/1B", " c/1B ")
  command = "improve team.csv --bench --pin 9 --keep hale --keep Kemp --pin 2 --innings 7"
  expected = """
    Runs gained by each single swap in the starting lineup
    Swap with       2        3        4        5        6        7        8       9
    1 Ames     pinned  +0.0108  +0.0064  +0.0126  +0.0408  +0.0691  -0.0034  pinned
    2 Boyd              pinned   pinned   pinned   pinned   pinned   pinned  pinned
    3 Cruz                      +0.0048  -0.0038  -0.0066  +0.0245  -0.0211  pinned
    4 Diaz                               -0.0116  -0.0031  +0.0423  -0.0182  pinned
    5 Egan                                        +0.0062  +0.0255  -0.0070  pinned
    6 Ford                                                 -0.0091  -0.0247  pinned
    7 Gray                                                          -0.0179  pinned
    8 Hale                                                                   pinned

    Runs gained by each single substitution in the starting lineup
    Put in at        1       2        3        4       5        6        7       8       9
    Jung         field  pinned    field  +0.0531   field  -0.0580    field    kept  pinned
    Lund       +0.3894  pinned  +0.0960    field   field  +0.0425  -0.1218    kept  pinned
    Moss         field  pinned    field    field   field  +0.0211    field    kept  pinned

    Changes to make, in order       Gain    Runs
    Sub at 1: Lund for Ames      +0.3894  3.7419
    Sub at 4: Jung for Diaz      +0.0593  3.8012
    Swap 5 and 7: Egan and Gray  +0.0368  3.8380
    Sub at 6: Moss for Ford      +0.0282  3.8662
    Swap 3 and 6: Cruz and Moss  +0.0116  3.8778
    Swap 4 and 5: Jung and Gray  +0.0115  3.8893

    Position       Starting  Recommended
    1              Ames      Lund
    2              Boyd      Boyd
    3              Cruz      Moss
    4              Diaz      Gray
    5              Egan      Jung
    6              Ford      Cruz
    7              Gray      Egan
    8              Hale      Hale
    9              Kemp      Kemp
    Expected runs  3.3525    3.8893
    Difference               +0.5368

    Fielding  Starting  Recommended
    C         Hale      Hale
    1B        Diaz      Jung
    2B        Ford      Boyd
    3B        Egan      Egan
    SS        Boyd      Kemp
    LF        Gray      Lund
    CF        Ames      Cruz
    RF        Cruz      Gray
    DH        Kemp      Moss

    Chance of runs    Starting  Recommended
    0                   0.1292       0.0978
    1                   0.1541       0.1303
    2                   0.1635       0.1461
    3                   0.1475       0.1413
    4                   0.1199       0.1246
    5                   0.0917       0.1030
    6                   0.0668       0.0804
    7                   0.0467       0.0594
    8                   0.0313       0.0417
    9                   0.0200       0.0279
    10                  0.0122       0.0180
    11                  0.0073       0.0114
    12                  0.0042       0.0071
    13                  0.0025       0.0044
    14                  0.0014       0.0027
    15                  0.0008       0.0016
    16                  0.0004       0.0009
    17                  0.0002       0.0005
    18 or more          0.0003       0.0006
    Lost to cut-off  8.743e-26    1.105e-24
    """
  expect_report(team, command, expected)
}

test "with no DH, someone has to pitch" with scenarios {
  team = """
    name,walk,single,double,triple,home_run,out,fielding
    Ames,31,112,20,8,3,436,CF/LF
    Boyd,42,104,24,3,8,419,SS/2B
    Cruz,58,92,33,2,27,408,RF/CF
    Diaz,44,71,26,1,36,422,1B
    Egan,39,88,27,2,17,407,3B/1B
    Ford,88,101,31,3,14,363,2B/SS
    Gray,96,90,36,2,38,368,LF/RF
    Hale,27,76,17,1,9,360,C
    Ito,3,9,1,0,0,62,P
    Moss,30,35,11,0,12,150,DH
    Nash,6,15,4,0,2,55,RF/P
    """
  command = "improve team.csv --bench --no-dh --innings 3"
  expected = """
    Runs gained by each single swap in the starting lineup
    Swap with        2        3        4        5        6        7        8        9
    1 Ames     +0.0010  +0.0074  +0.0029  +0.0121  +0.0522  +0.0874  -0.0051  -0.0690
    2 Boyd              +0.0029  +0.0012  +0.0055  +0.0366  +0.0709  -0.0162  -0.0732
    3 Cruz                       +0.0038  -0.0068  -0.0006  +0.0327  -0.0396  -0.0910
    4 Diaz                                -0.0107  +0.0053  +0.0469  -0.0298  -0.0905
    5 Egan                                         +0.0121  +0.0354  -0.0132  -0.0560
    6 Ford                                                  -0.0015  -0.0242  -0.0375
    7 Gray                                                           -0.0130  -0.0275
    8 Hale                                                                    -0.0077

    Runs gained by each single substitution in the starting lineup
    Put in at        1       2        3       4       5       6        7       8        9
    Moss         field   field    field   field   field   field    field   field    field
    Nash       +0.0844   field  -0.0480   field   field   field  -0.1037   field  +0.1594

    Changes to make, in order       Gain    Runs
    Sub at 9: Nash for Ito       +0.1594  1.4712
    Swap 1 and 7: Ames and Gray  +0.0892  1.5605
    Swap 2 and 6: Boyd and Ford  +0.0475  1.6080
    Swap 6 and 9: Boyd and Nash  +0.0073  1.6153
    Swap 1 and 2: Gray and Ford  +0.0065  1.6218
    Swap 5 and 6: Egan and Nash  +0.0062  1.6279
    Swap 7 and 8: Ames and Hale  +0.0010  1.6289

    Position       Starting  Recommended
    1              Ames      Ford
    2              Boyd      Gray
    3              Cruz      Cruz
    4              Diaz      Diaz
    5              Egan      Nash
    6              Ford      Egan
    7              Gray      Hale
    8              Hale      Ames
    9              Ito       Boyd
    Expected runs  1.3119    1.6289
    Difference               +0.3170

    Fielding  Starting  Recommended
    C         Hale      Hale
    1B        Diaz      Diaz
    2B        Ford      Ford
    3B        Egan      Egan
    SS        Boyd      Boyd
    LF        Gray      Gray
    CF        Ames      Ames
    RF        Cruz      Cruz
    P         Ito       Nash

    Chance of runs    Starting  Recommended
    0                   0.4586       0.3753
    1                   0.1973       0.2000
    2                   0.1429       0.1628
    3                   0.0902       0.1115
    4                   0.0516       0.0690
    5                   0.0297       0.0392
    6                   0.0158       0.0208
    7                   0.0077       0.0104
    8                   0.0035       0.0052
    9                   0.0015       0.0027
    10                  0.0007       0.0015
    11                  0.0003       0.0008
    12 or more          0.0003       0.0007
    Lost to cut-off  1.504e-27    8.784e-26
    """
  expect_report(team, command, expected)
}

test "ties are settled for changes and for fielders" with scenarios {
  team = """
    name,walk,single,double,triple,home_run,out,fielding
    A,0,0,0,0,0,1,C
    B,0,0,0,0,0,1,1B/2B
    C,0,0,0,0,0,1,1B/2B
    D,0,0,0,0,1,1,3B
    E,0,0,0,0,0,1,SS
    F,0,0,0,0,0,1,LF
    G,0,0,0,0,0,1,CF/RF
    H,0,0,0,0,0,1,RF/CF
    I,0,0,0,0,0,1,C
    Zed,0,0,0,0,1,1,2B/C
    Yan,0,0,0,0,1,1,2B/C
    """
  command = "improve team.csv --bench --innings 1 -l A,C,B,E,F,G,H,I,D"
  expected = """
    Runs gained by each single swap in the starting lineup
    Swap with       2       3       4       5       6       7       8        9
    1 A        0.0000  0.0000  0.0000  0.0000  0.0000  0.0000  0.0000  +0.5000
    2 C                0.0000  0.0000  0.0000  0.0000  0.0000  0.0000  +0.5000
    3 B                        0.0000  0.0000  0.0000  0.0000  0.0000  +0.5000
    4 E                                0.0000  0.0000  0.0000  0.0000   0.0000
    5 F                                        0.0000  0.0000  0.0000   0.0000
    6 G                                                0.0000  0.0000   0.0000
    7 H                                                        0.0000   0.0000
    8 I                                                                 0.0000

    Runs gained by each single substitution in the starting lineup
    Put in at        1        2        3       4       5       6       7       8       9
    Zed        +0.5000  +0.5000  +0.5000   field   field   field   field  0.0000   field
    Yan        +0.5000  +0.5000  +0.5000   field   field   field   field  0.0000   field

    Changes to make, in order     Gain    Runs
    Swap 1 and 9: A and D      +0.5000  0.5000
    Sub at 2: Zed for C        +0.5000  1.0000

    Position       Starting  Recommended
    1              A         D
    2              C         Zed
    3              B         B
    4              E         E
    5              F         F
    6              G         G
    7              H         H
    8              I         I
    9              D         A
    Expected runs  0.0000    1.0000
    Difference               +1.0000

    Fielding  Starting  Recommended
    C         A         A
    1B        B         B
    2B        C         Zed
    3B        D         D
    SS        E         E
    LF        F         F
    CF        G         G
    RF        H         H
    DH        I         I

    Chance of runs   Starting  Recommended
    0                  1.0000       0.2500
    1                  0.0000       0.5000
    2                  0.0000       0.2500
    3 or more          0.0000       0.0000
    Lost to cut-off         0            0
    """
  expect_report(team, command, expected)
}

test "improve --bench warns if only a substitution that it tried is cut off" with scenarios {
  team = """
    name,walk,single,double,triple,home_run,out,fielding
    A,0,0,0,0,1,1,C
    B,0,0,0,0,0,1,1B
    C,0,0,0,0,0,1,2B
    D,0,0,0,0,0,1,3B
    E,0,0,0,0,0,1,SS
    F,0,0,0,0,0,1,LF
    G,0,0,0,0,0,1,CF
    H,0,0,0,0,0,1,RF
    I,0,0,0,0,0,1,
    W,1,0,0,0,0,0,1B
    """
  command = "improve team.csv --bench --innings 1 --max-batters 4 --pin 1"
  expected = """
    Runs gained by each single swap in the starting lineup
    Swap with       2       3       4       5       6       7       8       9
    1 A        pinned  pinned  pinned  pinned  pinned  pinned  pinned  pinned
    2 B                0.0000  0.0000  0.0000  0.0000  0.0000  0.0000  0.0000
    3 C                        0.0000  0.0000  0.0000  0.0000  0.0000  0.0000
    4 D                                0.0000  0.0000  0.0000  0.0000  0.0000
    5 E                                        0.0000  0.0000  0.0000  0.0000
    6 F                                                0.0000  0.0000  0.0000
    7 G                                                        0.0000  0.0000
    8 H                                                                0.0000

    Runs gained by each single substitution in the starting lineup
    Put in at       1       2       3       4       5       6       7       8       9
    W          pinned  0.0000   field   field   field   field   field   field  0.0000

    Keep the starting lineup: no allowed change improves it.

    Position       Starting  Recommended
    1              A         A
    2              B         B
    3              C         C
    4              D         D
    5              E         E
    6              F         F
    7              G         G
    8              H         H
    9              I         I
    Expected runs  0.5000    0.5000
    Difference               0.0000

    Fielding  Starting  Recommended
    C         A         A
    1B        B         B
    2B        C         C
    3B        D         D
    SS        E         E
    LF        F         F
    CF        G         G
    RF        H         H
    DH        I         I

    Chance of runs   Starting  Recommended
    0                  0.5000       0.5000
    1                  0.5000       0.5000
    2 or more          0.0000       0.0000
    Lost to cut-off         0            0

    Enough was cut off from a change that was tried that its gain may be too low.
    A higher --max-batters cuts off less.
    """
  expect_report(team, command, expected)
}

test "without --bench, the field needn't be covered" with scenarios {
  pins = "-p 1 -p 2 -p 3 -p 4 -p 5 -p 6"
  command = "improve team.csv -l Ames,Boyd,Cruz,Diaz,Egan,Lund,Gray,Hale,Jung --innings 1 {pins}"
  expected = """
    Runs gained by each single swap in the starting lineup
    Swap with       2       3       4       5       6       7        8        9
    1 Ames     pinned  pinned  pinned  pinned  pinned  pinned   pinned   pinned
    2 Boyd             pinned  pinned  pinned  pinned  pinned   pinned   pinned
    3 Cruz                     pinned  pinned  pinned  pinned   pinned   pinned
    4 Diaz                             pinned  pinned  pinned   pinned   pinned
    5 Egan                                     pinned  pinned   pinned   pinned
    6 Lund                                             pinned   pinned   pinned
    7 Gray                                                     -0.0107  -0.0067
    8 Hale                                                              +0.0032

    Changes to make, in order       Gain    Runs
    Swap 8 and 9: Hale and Jung  +0.0032  0.4797

    Position       Starting  Recommended
    1              Ames      Ames
    2              Boyd      Boyd
    3              Cruz      Cruz
    4              Diaz      Diaz
    5              Egan      Egan
    6              Lund      Lund
    7              Gray      Gray
    8              Hale      Jung
    9              Jung      Hale
    Expected runs  0.4765    0.4797
    Difference               +0.0032

    Chance of runs    Starting  Recommended
    0                   0.7689       0.7689
    1                   0.0965       0.0965
    2                   0.0721       0.0714
    3                   0.0342       0.0337
    4                   0.0156       0.0160
    5                   0.0084       0.0086
    6                   0.0027       0.0034
    7                   0.0012       0.0011
    8 or more           0.0005       0.0005
    Lost to cut-off  2.569e-26    2.569e-26
    """
  expect_report(otters, command, expected)
}

test "with nobody on the bench, there's no table of substitutions" with scenarios {
  with_tool(() => {
    write_file("team.csv", otters.cut_text("Jung").0)
    stdout = run_command("improve team.csv --bench").stdout
    expect stdout.contains("+0.0019\n\nChanges to make")
    expect stdout.contains("\n\nFielding  Starting  Recommended\nC         Hale      Hale\n")
  })
}

test "each mistake with --rest has its message and exit code" with scenarios {
  with_tool(() => {
    expect run_command("improve otters.csv --bench --rest Lund --rest Nash")
      == refused(1, "\"Nash\" isn't in the roster")
    expect run_command("improve otters.csv --bench --rest -3")
      == refused(1, "\"-3\" isn't in the roster")
    expect run_command("improve otters.csv --rest Lund")
      == refused(2, "--rest needs --bench (see --help)")
    expect run_command("score otters.csv --rest Lund").exit_code == 2
    expect run_command("improve --help").stdout.contains("--rest NAME")
  })
}

test "a rested starter is taken out, even if he's the best hitter" with scenarios {
  with_tool(() => {
    stdout = run_command("improve otters.csv --bench --rest Gray").stdout
    (changes, some(lineups)) = stdout.cut_text("\nPosition ") else panic("there's a report")
    expect changes.contains(" for Gray  ") and not changes.contains(": Gray for ")

    // He's only in the starting column, of the lineups and of the fielding.
    expect lineups.count("Gray") == 2 and not lineups.contains("Gray\n")
    expect lineups.contains("\nDifference               +")
  })
}

test "a rested starter is refused if another rule would have to give way" with scenarios {
  command = "improve otters.csv --bench"
  with_tool(() => {
    expect run_command("{command} --rest hale --pin 8")
      == refused(1, "Hale can't rest, since he's pinned")
    expect run_command("{command} --rest hale --keep Hale")
      == refused(1, "Hale can't rest, since he's kept")
    expect run_command("{command} --rest Jung --rest Hale")
      == refused(1, "the field can't be covered without Hale and Jung: nobody is left to play C")

    expect run_command("{command} -l {best_nine} --rest Jung --rest Moss --rest jung")
      == scores_less(
        "Moss and Jung",
        "4.9362 against 5.7152",
        "Ford,Gray,Lund,Cruz,Diaz,Egan,Hale,Boyd,Kemp",
      )
  })
}

test "a refusal for the field names everyone who rests, and the open place" with scenarios {
  with_tool(() => {
    expect run_command("improve otters.csv --bench --rest {each("Kemp", "Boyd")}").exit_code == 0
    for (rests, names, code) in [
      ("--rest Kemp --rest Boyd", "Boyd and Kemp", "SS"),
      ("--rest Egan", "Egan", "3B"),
      ("--rest Moss --rest egan --rest Ames --rest EGAN", "Ames and Egan and Moss", "3B"),
    ] {
      expect run_command("improve otters.csv --bench {rests}")
        == refused(1, "the field can't be covered without {names}: nobody is left to play {code}")
    }
  })
}

const best_nine = "Ford,Gray,Lund,Moss,Jung,Cruz,Diaz,Egan,Boyd"

fn scores_less(rested: Str, runs: Str, offered: Str) -> CommandResult {
  reason = "no lineup was found that rests {rested} and scores as much as the start."
  advice = "The best found scores {runs}. To start from it, give this as --lineup:"
  refused(1, "{reason}\n{advice}\n{offered}")
}

test "resting one of the best nine is refused, with a lineup to start from" with scenarios {
  offered = "Ford,Gray,Lund,Moss,Cruz,Diaz,Egan,Hale,Boyd"
  with_tool(() => {
    expect run_command("improve otters.csv --bench --rest Jung --lineup {best_nine}")
      == scores_less("Jung", "5.3576 against 5.7152", offered)
  })

  expected = """
    Runs gained by each single swap in the starting lineup
    Swap with        2        3        4        5        6        7        8        9
    1 Ford     -0.0124  -0.0180  -0.0287  -0.0470  -0.0967  -0.1053  -0.1325  -0.0907
    2 Gray              -0.0017  -0.0064  -0.0316  -0.0857  -0.1187  -0.1576  -0.1322
    3 Lund                       -0.0016  -0.0154  -0.0522  -0.0770  -0.1078  -0.0854
    4 Moss                                -0.0079  -0.0361  -0.0616  -0.0928  -0.0743
    5 Cruz                                         -0.0153  -0.0325  -0.0613  -0.0497
    6 Diaz                                                  -0.0050  -0.0306  -0.0419
    7 Egan                                                           -0.0031  -0.0121
    8 Hale                                                                    -0.0065

    Runs gained by each single substitution in the starting lineup
    Put in at        1        2        3        4        5       6       7       8        9
    Ames         field  -0.7218  -0.5272  -0.4858  -0.3669   field   field   field    field
    Kemp       -0.4473    field    field  -0.4585    field   field   field   field  -0.0443
    Jung        rested   rested   rested   rested   rested  rested  rested  rested   rested

    Keep the starting lineup: no allowed change improves it.

    Position       Starting  Recommended
    1              Ford      Ford
    2              Gray      Gray
    3              Lund      Lund
    4              Moss      Moss
    5              Cruz      Cruz
    6              Diaz      Diaz
    7              Egan      Egan
    8              Hale      Hale
    9              Boyd      Boyd
    Expected runs  5.3576    5.3576
    Difference               0.0000

    Fielding  Starting  Recommended
    C         Hale      Hale
    1B        Diaz      Diaz
    2B        Ford      Ford
    3B        Egan      Egan
    SS        Boyd      Boyd
    LF        Lund      Lund
    CF        Cruz      Cruz
    RF        Gray      Gray
    DH        Moss      Moss

    Chance of runs    Starting  Recommended
    0                   0.0420       0.0420
    1                   0.0752       0.0752
    2                   0.1027       0.1027
    3                   0.1174       0.1174
    4                   0.1202       0.1202
    5                   0.1138       0.1138
    6                   0.1013       0.1013
    7                   0.0854       0.0854
    8                   0.0683       0.0683
    9                   0.0522       0.0522
    10                  0.0383       0.0383
    11                  0.0272       0.0272
    12                  0.0189       0.0189
    13                  0.0129       0.0129
    14                  0.0087       0.0087
    15                  0.0058       0.0058
    16                  0.0037       0.0037
    17                  0.0023       0.0023
    18                  0.0014       0.0014
    19                  0.0009       0.0009
    20                  0.0005       0.0005
    21 or more          0.0007       0.0007
    Lost to cut-off  3.391e-24    3.391e-24
    """
  expect_report(otters, "improve team.csv --bench --rest Jung --lineup {offered}", expected)
}

test "the lineup that's offered keeps the other options' rules" with scenarios {
  command = "improve team.csv --bench --rest lund --rest Kemp --pin 9 --keep Moss --innings 7"
  offered = `Ford,"Gray,Jr",Moss,Cruz,Jung,Diaz,Egan,Ames,Boyd`
  with_tool(() => {
    write_file("team.csv", otters.replace("Gray", `"Gray,Jr"`))
    expect run_command("{command} -l '{best_nine.replace("Gray", `"Gray,Jr"`)}'")
      == scores_less("Lund", "4.0888 against 4.4648", offered)
    expect run_command("{command} -l '{offered}'").exit_code == 0
  })
}

// Each cell is how both the roster and the list have to write the leadoff's name.
test "the lineup that's offered is accepted, however odd a name is" with scenarios {
  command = "improve team.csv --bench --rest Jung"
  with_tool(() => {
    for cell in ["Peña", `"-x"`, `"O""Neil"`, "\"a\r\nb\"", "a\tb", "a\u{200e}", "a\u{1b}b"] {
      write_file("team.csv", otters.replace("Ford", cell))
      offered = "{cell},Gray,Lund,Moss,Cruz,Diaz,Egan,Hale,Boyd"
      expect run_command("{command} -l {shlex.quote(best_nine.replace("Ford", cell))}")
        == scores_less("Jung", "5.3576 against 5.7152", offered)
      expect run_command("{command} -l {shlex.quote(offered)}").exit_code == 0
    }
  })
}

test "a refusal for scoring less warns of the cut-off" with scenarios {
  command = "improve otters.csv --bench --rest Diaz -l Cruz,Kemp,Moss,Gray,Diaz,Jung,Lund,Egan,Boyd"
  offered = "Lund,Gray,Moss,Cruz,Egan,Hale,Ford,Jung,Boyd"
  warning = """
    Enough was cut off that the runs may be too low, and lineups misranked.
    A higher --max-batters cuts off less.
    """
  with_tool(() => {
    expect run_command(command).stdout.contains("\nDifference               +0.2235\n")
    expect run_command("{command} --max-batters 6")
      == scores_less("Diaz", "3.0869 against 3.0974", "{offered}\n{warning}")
    expect run_command("{command} --max-batters 6 --keep Diaz")
      == refused(1, "Diaz can't rest, since he's kept")
  })
}

// With three batters allowed, a game is cut off just when its leadoff is safe. Only A or Sub leads
// off, and a walk there scores nothing.
test "a refusal warns if either the start or the best found is cut off" with scenarios {
  codes = "1B,2B,3B,SS,LF,CF,RF,DH".split(',').list()
  pins = "-p 2 -p 3 -p 4 -p 5 -p 6 -p 7 -p 8 -p 9"
  with_tool(() => {
    for (starter, substitute, is_warned) in [
      ("0,0,0,0,1,1999999", "0,0,0,0,0,1", false),
      ("0,0,0,0,1,999", "0,0,0,0,0,1", true),
      ("0,0,0,0,1,1999999", "1,0,0,0,0,999", true),
    ] {
      var team = "name,walk,single,double,triple,home_run,out,fielding\nA,{starter},C\n"
      for code in codes { team.add("{code},0,0,0,0,0,1,{code}\n") }
      write_file("team.csv", "{team}Sub,{substitute},C\n")
      stderr =
        run_command("improve team.csv --bench --rest A --innings 1 --max-batters 3 {pins}").stderr
      expect stderr.contains("\nSub,1B,2B,3B,SS,LF,CF,RF,DH\n")
      expect stderr.contains("DH\nEnough was cut off that the runs may be too low") == is_warned
    }
  })
}

test "a rested player keeps his row, and doesn't come in" with scenarios {
  command = "improve team.csv --bench --rest Lund"
  expected = """
    Runs gained by each single swap in the starting lineup
    Swap with        2        3        4        5        6        7        8        9
    1 Ames     +0.0008  +0.0108  +0.0076  +0.0132  +0.0385  +0.0652  -0.0031  +0.0055
    2 Boyd              +0.0025  +0.0020  +0.0071  +0.0258  +0.0488  -0.0108  -0.0069
    3 Cruz                       +0.0052  -0.0036  -0.0078  +0.0248  -0.0172  -0.0333
    4 Diaz                                -0.0124  -0.0045  +0.0459  -0.0143  -0.0192
    5 Egan                                         +0.0049  +0.0244  -0.0053  -0.0003
    6 Ford                                                  -0.0127  -0.0279  -0.0321
    7 Gray                                                           -0.0210  -0.0375
    8 Hale                                                                    +0.0019

    Runs gained by each single substitution in the starting lineup
    Put in at       1        2       3        4       5        6       7        8        9
    Jung        field  +0.2549   field  +0.0683   field  -0.0751   field  +0.3373  +0.2674
    Lund       rested   rested  rested   rested  rested   rested  rested   rested   rested
    Moss        field  +0.3715   field    field   field  +0.0276   field    field  +0.3660

    Changes to make, in order       Gain    Runs
    Sub at 2: Moss for Boyd      +0.3715  4.6854
    Sub at 8: Jung for Hale      +0.3501  5.0355
    Swap 1 and 7: Ames and Gray  +0.0771  5.1126
    Sub at 9: Boyd for Kemp      +0.0454  5.1580
    Swap 6 and 9: Ford and Boyd  +0.0161  5.1742
    Swap 6 and 8: Boyd and Jung  +0.0012  5.1754
    Swap 5 and 6: Egan and Jung  +0.0083  5.1837
    Swap 4 and 5: Diaz and Jung  +0.0048  5.1885
    Swap 3 and 4: Cruz and Jung  +0.0008  5.1893

    Position       Starting  Recommended
    1              Ames      Gray
    2              Boyd      Moss
    3              Cruz      Jung
    4              Diaz      Cruz
    5              Egan      Diaz
    6              Ford      Egan
    7              Gray      Ames
    8              Hale      Boyd
    9              Kemp      Ford
    Expected runs  4.3139    5.1893
    Difference               +0.8754

    Fielding  Starting  Recommended
    C         Hale      Jung
    1B        Diaz      Diaz
    2B        Ford      Ford
    3B        Egan      Egan
    SS        Boyd      Boyd
    LF        Gray      Gray
    CF        Ames      Ames
    RF        Cruz      Cruz
    DH        Kemp      Moss

    Chance of runs    Starting  Recommended
    0                   0.0716       0.0456
    1                   0.1095       0.0805
    2                   0.1356       0.1072
    3                   0.1409       0.1208
    4                   0.1297       0.1224
    5                   0.1100       0.1147
    6                   0.0879       0.1006
    7                   0.0671       0.0832
    8                   0.0492       0.0653
    9                   0.0347       0.0489
    10                  0.0235       0.0354
    11                  0.0154       0.0250
    12                  0.0097       0.0173
    13                  0.0060       0.0118
    14                  0.0037       0.0079
    15                  0.0022       0.0051
    16                  0.0013       0.0032
    17                  0.0008       0.0020
    18                  0.0004       0.0012
    19                  0.0002       0.0007
    20                  0.0001       0.0004
    21 or more          0.0002       0.0006
    Lost to cut-off  1.128e-25    2.753e-24
    """
  expect_report(otters, command, expected)
}

test "--rest matches names as --keep does, and goes ahead of the other obstacles" with scenarios {
  command = "improve team.csv --rest ' MOSS ' --bench --pin 2 --keep Hale --rest jung --rest Moss --innings 7"
  expected = """
    Runs gained by each single swap in the starting lineup
    Swap with       2        3        4        5        6        7        8        9
    1 Ames     pinned  +0.0108  +0.0064  +0.0126  +0.0408  +0.0691  -0.0034  +0.0054
    2 Boyd              pinned   pinned   pinned   pinned   pinned   pinned   pinned
    3 Cruz                      +0.0048  -0.0038  -0.0066  +0.0245  -0.0211  -0.0346
    4 Diaz                               -0.0116  -0.0031  +0.0423  -0.0182  -0.0220
    5 Egan                                        +0.0062  +0.0255  -0.0070  -0.0021
    6 Ford                                                 -0.0091  -0.0247  -0.0289
    7 Gray                                                          -0.0179  -0.0331
    8 Hale                                                                   +0.0016

    Runs gained by each single substitution in the starting lineup
    Put in at        1       2        3       4       5        6        7       8        9
    Jung        rested  rested   rested  rested  rested   rested   rested  rested   rested
    Lund       +0.3894  pinned  +0.0960   field   field  +0.0425  -0.1218    kept  +0.2975
    Moss        rested  rested   rested  rested  rested   rested   rested  rested   rested

    Changes to make, in order       Gain    Runs
    Sub at 1: Lund for Ames      +0.3894  3.7419
    Swap 4 and 7: Diaz and Gray  +0.0406  3.7825
    Swap 3 and 6: Cruz and Ford  +0.0194  3.8019
    Swap 5 and 6: Egan and Cruz  +0.0155  3.8174
    Swap 1 and 3: Lund and Ford  +0.0040  3.8214
    Swap 6 and 7: Egan and Diaz  +0.0030  3.8244

    Position       Starting  Recommended
    1              Ames      Ford
    2              Boyd      Boyd
    3              Cruz      Lund
    4              Diaz      Gray
    5              Egan      Cruz
    6              Ford      Diaz
    7              Gray      Egan
    8              Hale      Hale
    9              Kemp      Kemp
    Expected runs  3.3525    3.8244
    Difference               +0.4719

    Fielding  Starting  Recommended
    C         Hale      Hale
    1B        Diaz      Diaz
    2B        Ford      Ford
    3B        Egan      Egan
    SS        Boyd      Boyd
    LF        Gray      Lund
    CF        Ames      Cruz
    RF        Cruz      Gray
    DH        Kemp      Kemp

    Chance of runs    Starting  Recommended
    0                   0.1292       0.1024
    1                   0.1541       0.1335
    2                   0.1635       0.1478
    3                   0.1475       0.1412
    4                   0.1199       0.1235
    5                   0.0917       0.1014
    6                   0.0668       0.0789
    7                   0.0467       0.0582
    8                   0.0313       0.0407
    9                   0.0200       0.0271
    10                  0.0122       0.0174
    11                  0.0073       0.0109
    12                  0.0042       0.0067
    13                  0.0025       0.0042
    14                  0.0014       0.0025
    15                  0.0008       0.0015
    16                  0.0004       0.0009
    17                  0.0002       0.0005
    18 or more          0.0003       0.0006
    Lost to cut-off  8.743e-26    6.129e-25
    """
  expect_report(otters, command, expected)
}

test "the table of substitutions is printed even if the whole bench rests" with scenarios {
  command = "improve team.csv --bench -l Ford,Gray,Lund,Moss,Jung,Cruz,Diaz,Egan,Boyd --rest Ames --rest Hale --rest Kemp"
  expected = """
    Runs gained by each single swap in the starting lineup
    Swap with        2        3        4        5        6        7        8        9
    1 Ford     -0.0119  -0.0170  -0.0252  -0.0315  -0.0480  -0.0957  -0.0965  -0.0909
    2 Gray              -0.0015  -0.0044  -0.0213  -0.0448  -0.0928  -0.1197  -0.1311
    3 Lund                       -0.0010  -0.0100  -0.0206  -0.0527  -0.0735  -0.0851
    4 Moss                                -0.0064  -0.0117  -0.0391  -0.0608  -0.0757
    5 Jung                                         -0.0004  -0.0224  -0.0344  -0.0454
    6 Cruz                                                  -0.0101  -0.0215  -0.0342
    7 Diaz                                                           -0.0083  -0.0298
    8 Egan                                                                    -0.0058

    Runs gained by each single substitution in the starting lineup
    Put in at       1       2       3       4       5       6       7       8       9
    Ames       rested  rested  rested  rested  rested  rested  rested  rested  rested
    Hale       rested  rested  rested  rested  rested  rested  rested  rested  rested
    Kemp       rested  rested  rested  rested  rested  rested  rested  rested  rested

    Keep the starting lineup: no allowed change improves it.

    Position       Starting  Recommended
    1              Ford      Ford
    2              Gray      Gray
    3              Lund      Lund
    4              Moss      Moss
    5              Jung      Jung
    6              Cruz      Cruz
    7              Diaz      Diaz
    8              Egan      Egan
    9              Boyd      Boyd
    Expected runs  5.7152    5.7152
    Difference               0.0000

    Fielding  Starting  Recommended
    C         Jung      Jung
    1B        Diaz      Diaz
    2B        Ford      Ford
    3B        Egan      Egan
    SS        Boyd      Boyd
    LF        Lund      Lund
    CF        Cruz      Cruz
    RF        Gray      Gray
    DH        Moss      Moss

    Chance of runs    Starting  Recommended
    0                   0.0354       0.0354
    1                   0.0654       0.0654
    2                   0.0928       0.0928
    3                   0.1099       0.1099
    4                   0.1158       0.1158
    5                   0.1127       0.1127
    6                   0.1028       0.1028
    7                   0.0888       0.0888
    8                   0.0730       0.0730
    9                   0.0574       0.0574
    10                  0.0434       0.0434
    11                  0.0319       0.0319
    12                  0.0228       0.0228
    13                  0.0160       0.0160
    14                  0.0111       0.0111
    15                  0.0075       0.0075
    16                  0.0049       0.0049
    17                  0.0032       0.0032
    18                  0.0020       0.0020
    19                  0.0013       0.0013
    20                  0.0008       0.0008
    21                  0.0005       0.0005
    22 or more          0.0007       0.0007
    Lost to cut-off  1.828e-23    1.828e-23
    """
  expect_report(otters, command, expected)
}

test "a rested pitcher doesn't win a tie" with scenarios {
  team = """
    name,walk,single,double,triple,home_run,out,fielding
    Ames,31,112,20,8,3,436,CF/LF
    Boyd,42,104,24,3,8,419,SS/2B
    Cruz,58,92,33,2,27,408,RF/CF
    Diaz,44,71,26,1,36,422,1B
    Egan,39,88,27,2,17,407,3B/1B
    Ford,88,101,31,3,14,363,2B/SS
    Gray,96,90,36,2,38,368,LF/RF
    Hale,27,76,17,1,9,360,C
    Park,2,7,1,0,0,58,P
    Ruiz,6,14,4,0,2,50,P
    Shaw,6,14,4,0,2,50,P
    Lund,40,48,15,1,14,190,LF
    """
  command = "improve team.csv --bench --no-dh --innings 3 --rest Ruiz"
  expected = """
    Runs gained by each single swap in the starting lineup
    Swap with        2        3        4        5        6        7        8        9
    1 Ames     +0.0010  +0.0069  +0.0024  +0.0118  +0.0517  +0.0862  -0.0052  -0.0831
    2 Boyd              +0.0028  +0.0010  +0.0054  +0.0364  +0.0703  -0.0164  -0.0854
    3 Cruz                       +0.0038  -0.0067  -0.0002  +0.0328  -0.0397  -0.0995
    4 Diaz                                -0.0106  +0.0059  +0.0477  -0.0294  -0.1008
    5 Egan                                         +0.0123  +0.0356  -0.0133  -0.0654
    6 Ford                                                  -0.0016  -0.0251  -0.0410
    7 Gray                                                           -0.0134  -0.0291
    8 Hale                                                                    -0.0088

    Runs gained by each single substitution in the starting lineup
    Put in at        1       2        3       4       5       6        7       8        9
    Ruiz        rested  rested   rested  rested  rested  rested   rested  rested   rested
    Shaw         field   field    field   field   field   field    field   field  +0.1915
    Lund       +0.1820   field  +0.0420   field   field   field  -0.0428   field    field

    Changes to make, in order       Gain    Runs
    Sub at 9: Shaw for Park      +0.1915  1.4840
    Sub at 1: Lund for Ames      +0.1959  1.6799
    Swap 2 and 7: Boyd and Gray  +0.0776  1.7575
    Swap 5 and 9: Egan and Shaw  +0.0136  1.7711
    Swap 4 and 6: Diaz and Ford  +0.0123  1.7834
    Swap 1 and 4: Lund and Ford  +0.0137  1.7971
    Swap 7 and 9: Boyd and Egan  +0.0049  1.8020
    Swap 3 and 4: Cruz and Lund  +0.0033  1.8053

    Position       Starting  Recommended
    1              Ames      Ford
    2              Boyd      Gray
    3              Cruz      Lund
    4              Diaz      Cruz
    5              Egan      Shaw
    6              Ford      Diaz
    7              Gray      Egan
    8              Hale      Hale
    9              Park      Boyd
    Expected runs  1.2925    1.8053
    Difference               +0.5128

    Fielding  Starting  Recommended
    C         Hale      Hale
    1B        Diaz      Diaz
    2B        Ford      Ford
    3B        Egan      Egan
    SS        Boyd      Boyd
    LF        Gray      Lund
    CF        Ames      Cruz
    RF        Cruz      Gray
    P         Park      Shaw

    Chance of runs    Starting  Recommended
    0                   0.4629       0.3418
    1                   0.1974       0.2017
    2                   0.1420       0.1648
    3                   0.0892       0.1135
    4                   0.0508       0.0756
    5                   0.0292       0.0467
    6                   0.0153       0.0266
    7                   0.0074       0.0139
    8                   0.0033       0.0071
    9                   0.0014       0.0039
    10                  0.0006       0.0022
    11                  0.0003       0.0012
    12                  0.0001       0.0006
    13 or more          0.0001       0.0005
    Lost to cut-off  5.767e-28    7.442e-25
    """
  expect_report(team, command, expected)
}

test "a rested player doesn't cause the cut-off warning" with scenarios {
  team = """
    name,walk,single,double,triple,home_run,out,fielding
    A,0,0,0,0,1,2,C
    B,0,0,0,0,0,1,1B
    C,0,0,0,0,0,1,2B
    D,0,0,0,0,0,1,3B
    E,0,0,0,0,0,1,SS
    F,0,0,0,0,0,1,LF
    G,0,0,0,0,0,1,CF
    H,0,0,0,0,0,1,RF
    I,0,0,0,0,0,1,DH
    J,1,0,0,0,0,3,1B
    """
  command = "improve team.csv --bench --innings 1 --max-batters 4 --rest J"
  expected = """
    Runs gained by each single swap in the starting lineup
    Swap with       2       3        4        5        6        7        8        9
    1 A        0.0000  0.0000  -0.3333  -0.3333  -0.3333  -0.3333  -0.3333  -0.3333
    2 B                0.0000   0.0000   0.0000   0.0000   0.0000   0.0000   0.0000
    3 C                         0.0000   0.0000   0.0000   0.0000   0.0000   0.0000
    4 D                                  0.0000   0.0000   0.0000   0.0000   0.0000
    5 E                                           0.0000   0.0000   0.0000   0.0000
    6 F                                                    0.0000   0.0000   0.0000
    7 G                                                             0.0000   0.0000
    8 H                                                                      0.0000

    Runs gained by each single substitution in the starting lineup
    Put in at       1       2       3       4       5       6       7       8       9
    J          rested  rested  rested  rested  rested  rested  rested  rested  rested

    Keep the starting lineup: no allowed change improves it.

    Position       Starting  Recommended
    1              A         A
    2              B         B
    3              C         C
    4              D         D
    5              E         E
    6              F         F
    7              G         G
    8              H         H
    9              I         I
    Expected runs  0.3333    0.3333
    Difference               0.0000

    Fielding  Starting  Recommended
    C         A         A
    1B        B         B
    2B        C         C
    3B        D         D
    SS        E         E
    LF        F         F
    CF        G         G
    RF        H         H
    DH        I         I

    Chance of runs   Starting  Recommended
    0                  0.6667       0.6667
    1                  0.3333       0.3333
    2 or more          0.0000       0.0000
    Lost to cut-off         0            0
    """
  expect_report(team, command, expected)
}

test "a substitute with the same chances isn't worse for being written as counts" with scenarios {
  team = """
    name,walk,single,double,triple,home_run,out,fielding
    A,.072,.143,.047,.010,.033,.695,C
    B,.072,.143,.047,.010,.033,.695,1B
    C,.072,.143,.047,.010,.033,.695,2B
    D,.072,.143,.047,.010,.033,.695,3B
    E,.072,.143,.047,.010,.033,.695,SS
    F,.072,.143,.047,.010,.033,.695,LF
    G,.072,.143,.047,.010,.033,.695,CF
    H,.072,.143,.047,.010,.033,.695,RF
    I,.072,.143,.047,.010,.033,.695,DH
    Twin,72,143,47,10,33,695,C
    """
  expected = """
    Runs gained by each single swap in the starting lineup
    Swap with       2       3       4       5       6       7       8       9
    1 A        0.0000  0.0000  0.0000  0.0000  0.0000  0.0000  0.0000  0.0000
    2 B                0.0000  0.0000  0.0000  0.0000  0.0000  0.0000  0.0000
    3 C                        0.0000  0.0000  0.0000  0.0000  0.0000  0.0000
    4 D                                0.0000  0.0000  0.0000  0.0000  0.0000
    5 E                                        0.0000  0.0000  0.0000  0.0000
    6 F                                                0.0000  0.0000  0.0000
    7 G                                                        0.0000  0.0000
    8 H                                                                0.0000

    Runs gained by each single substitution in the starting lineup
    Put in at       1       2       3       4       5       6       7       8       9
    Twin       0.0000   field   field   field   field   field   field   field  0.0000

    Changes to make, in order    Gain    Runs
    Sub at 1: Twin for A       0.0000  4.1947

    Position       Starting  Recommended
    1              A         Twin
    2              B         B
    3              C         C
    4              D         D
    5              E         E
    6              F         F
    7              G         G
    8              H         H
    9              I         I
    Expected runs  4.1947    4.1947
    Difference               0.0000

    Fielding  Starting  Recommended
    C         A         Twin
    1B        B         B
    2B        C         C
    3B        D         D
    SS        E         E
    LF        F         F
    CF        G         G
    RF        H         H
    DH        I         I

    Chance of runs    Starting  Recommended
    0                   0.0715       0.0715
    1                   0.1144       0.1144
    2                   0.1398       0.1398
    3                   0.1439       0.1439
    4                   0.1320       0.1320
    5                   0.1111       0.1111
    6                   0.0876       0.0876
    7                   0.0654       0.0654
    8                   0.0466       0.0466
    9                   0.0320       0.0320
    10                  0.0212       0.0212
    11                  0.0136       0.0136
    12                  0.0085       0.0085
    13                  0.0052       0.0052
    14                  0.0031       0.0031
    15                  0.0018       0.0018
    16                  0.0010       0.0010
    17                  0.0006       0.0006
    18 or more          0.0007       0.0007
    Lost to cut-off  9.595e-27    9.595e-27
    """
  expect_report(team, "improve team.csv --bench --rest A", expected)
}

test "a spreadsheet's empty rows are skipped" with scenarios {
  rows = otters.replace("Diaz", ",,,,,,,\nDiaz").replace("Jung", " , ,\"\",,,,, \nJung")
  team = "{rows},,,,,,,\n,,,,,,,\n".replace("\n", "\r\n")
  expected = """
    Runs gained by each single swap in the starting lineup
    Swap with        2        3        4        5        6        7        8        9
    1 Ames     -0.0002  -0.0079  -0.0063  +0.0110  +0.0554  +0.0983  -0.0051  +0.0057
    2 Boyd              -0.0040  -0.0026  +0.0054  +0.0439  +0.0898  -0.0182  -0.0098
    3 Cruz                       -0.0013  -0.0169  +0.0029  +0.0485  -0.0666  -0.0630
    4 Diaz                                -0.0127  +0.0031  +0.0480  -0.0497  -0.0439
    5 Egan                                         +0.0112  +0.0407  -0.0175  -0.0102
    6 Ford                                                  +0.0058  -0.0212  -0.0198
    7 Gray                                                           -0.0114  -0.0141
    8 Hale                                                                    +0.0007

    Runs gained by each single substitution in the starting lineup
    Put in at        1        2        3        4       5        6        7        8        9
    Jung         field  +0.0471    field  +0.0070   field  -0.0048    field  +0.0055  +0.0016
    Lund       +0.0881  +0.0754  +0.0233    field   field  +0.0030  -0.0048    field  +0.0023
    Moss         field  +0.0699    field    field   field  +0.0008    field    field  +0.0021

    Changes to make, in order       Gain    Runs
    Swap 1 and 7: Ames and Gray  +0.0983  0.5703
    Sub at 2: Lund for Boyd      +0.0772  0.6475
    Sub at 3: Moss for Cruz      +0.0199  0.6674
    Sub at 7: Cruz for Ames      +0.0137  0.6810
    Swap 5 and 7: Egan and Cruz  +0.0202  0.7013
    Sub at 4: Jung for Diaz      +0.0108  0.7121
    Swap 4 and 6: Jung and Ford  +0.0075  0.7196
    Swap 1 and 4: Gray and Ford  +0.0127  0.7324
    Sub at 8: Diaz for Hale      +0.0061  0.7384
    Swap 3 and 4: Moss and Gray  +0.0033  0.7417
    Swap 7 and 8: Egan and Diaz  +0.0029  0.7446
    Sub at 9: Boyd for Kemp      +0.0004  0.7450

    Position       Starting  Recommended
    1              Ames      Ford
    2              Boyd      Lund
    3              Cruz      Gray
    4              Diaz      Moss
    5              Egan      Cruz
    6              Ford      Jung
    7              Gray      Diaz
    8              Hale      Egan
    9              Kemp      Boyd
    Expected runs  0.4719    0.7450
    Difference               +0.2731

    Fielding  Starting  Recommended
    C         Hale      Jung
    1B        Diaz      Diaz
    2B        Ford      Ford
    3B        Egan      Egan
    SS        Boyd      Boyd
    LF        Gray      Lund
    CF        Ames      Cruz
    RF        Cruz      Gray
    DH        Kemp      Moss

    Chance of runs    Starting  Recommended
    0                   0.7686       0.6502
    1                   0.0965       0.1422
    2                   0.0733       0.1041
    3                   0.0357       0.0561
    4                   0.0136       0.0253
    5                   0.0082       0.0140
    6                   0.0029       0.0053
    7                   0.0008       0.0016
    8                   0.0002       0.0007
    9 or more           0.0002       0.0007
    Lost to cut-off  1.214e-26    2.863e-24
    """
  with_tool(() => {
    write_file("team.csv", team)
    expect run_command("improve team.csv --bench --innings 1") == printed(expected)
    for command in ["score", "improve"] {
      expect run_command("{command} team.csv") == run_command("{command} otters.csv")
    }
  })
}
