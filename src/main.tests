// These tests run the real main on a simulated machine.
import server/scenarios { CommandResult, run_command, start_command, write_file }

// Every result is certain: W walks, S hits a home run, and the others are out.
const sure_things = """
  name,walk,single,double,triple,home_run,out
  S,0,0,0,0,1,0
  W,1,0,0,0,0,0
  A,0,0,0,0,0,1
  B,0,0,0,0,0,1
  C,0,0,0,0,0,1
  D,0,0,0,0,0,1
  E,0,0,0,0,0,1
  F,0,0,0,0,0,1
  G,0,0,0,0,0,1
  Coin,0,0,0,0,.5,.5
  Million,1,0,0,0,0,999999
  Oftener,1,0,0,0,0,999998
  """

const otters: Str = embed "../examples/otters-bench.csv"

fn with_tool(scene: fn()) {
  files = [("sure.csv", sure_things), ("bad.csv", "name,walk\n"), ("otters.csv", otters)]
  scenarios.run(main, autostart: false, files: files.map(x => (x.0, x.1.bytes)), scene)
}

fn printed(text: Str) -> CommandResult { CommandResult { stdout: "{text}\n" } }

fn refused(exit_code: u8, message: Str) -> CommandResult {
  CommandResult { exit_code, stderr: "lineup: {message}\n" }
}

test "score sets lineups side by side" with scenarios {
  expected = """
    Position       Lineup 1  Lineup 2
    1              S         W
    2              W         Coin
    3              A         A
    4              B         B
    5              C         C
    6              D         D
    7              E         E
    8              F         F
    9              G         S
    Expected runs  1.0000    1.0000
    Difference               0.0000

    Chance of runs   Lineup 1  Lineup 2
    0                  0.0000    0.5000
    1                  1.0000    0.0000
    2                  0.0000    0.5000
    3 or more          0.0000    0.0000
    Lost to cut-off         0         0
    """
  with_tool(() => {
    expect run_command("score sure.csv --innings 1 -l S,W,A,B,C,D,E,F,G -l W,Coin,A,B,C,D,E,F,S")
      == printed(expected)
  })
}

test "score takes the first nine if no lineup is given" with scenarios {
  with_tool(() => {
    expect run_command("score sure.csv") == run_command("score sure.csv -l S,W,A,B,C,D,E,F,G")
    expect run_command("score sure.csv").stdout.contains("\nExpected runs  4.0000\n")
  })
}

test "what a cut-off loses is reported" with scenarios {
  expected = """
    Expected runs  0.5000

    Chance of runs   Lineup 1
    0                  0.5000
    1 or more          0.0000
    Lost to cut-off       0.5

    Enough was cut off that the runs may be too low, and lineups misranked.
    A higher --max-batters cuts off less.
    """
  with_tool(() => {
    result = run_command("score sure.csv --innings 1 --max-batters 3 -l Coin,A,B,C,D,E,F,G,S")
    expect result.exit_code == 0 and result.stdout.ends_with("{expected}\n")
  })
}

// With three batters allowed, a game is cut off just when its first batter walks.
test "the warning starts just above one game in a million, for any lineup" with scenarios {
  (at_limit, over_limit) = ("-l Million,A,B,C,D,E,F,G,S", "-l Oftener,A,B,C,D,E,F,G,S")
  with_tool(() => {
    for (command, is_warned) in [
      ("score {at_limit}", false),
      ("score {over_limit}", true),
      ("score {at_limit} {over_limit}", true),
      ("score {over_limit} {at_limit}", true),
      ("improve {at_limit} -p 1 -p 2 -p 3", false),
      ("improve {over_limit} -p 1 -p 2 -p 3", true),
    ] {
      stdout = run_command("{command} sure.csv --innings 1 --max-batters 3").stdout
      expect stdout.contains(" 1e-06\n")
      expect stdout.contains("Enough was cut off") == is_warned
    }
  })
}

// Swapping W up to the top would gain two runs, but S would then be the fourth batter.
test "improve warns if only a swap that it tried is cut off" with scenarios {
  with_tool(() => {
    command = "improve sure.csv --innings 1 -l A,B,C,S,D,E,F,G,W -p 4"
    expect run_command(command).stdout.contains("\nSwap 1 and 9: A and W      +2.0000  2.0000\n")
    expect run_command("{command} --max-batters 3").stdout
      .ends_with("\nA higher --max-batters cuts off less.\n")
  })
}

// The one swap that's allowed brings up the last player, who is cut off just when he walks.
test "the warning for a swap starts just above one game in a million too" with scenarios {
  pins = "-p 2 -p 3 -p 4 -p 5 -p 6 -p 7 -p 8"
  with_tool(() => {
    for (last, is_warned) in [("Million", false), ("Oftener", true)] {
      command = "improve sure.csv --innings 1 --max-batters 3 -l A,B,C,D,E,F,G,S,{last} {pins}"
      expect run_command(command).stdout.contains("cut off from a swap") == is_warned
    }
  })
}

test "improve prints each swap's value, the changes and the result" with scenarios {
  expected = """
    Runs gained by each single swap in the starting lineup
    Swap with       2       3       4       5       6       7        8        9
    1 A        pinned  0.0000  0.0000  0.0000  0.0000  pinned  +1.0000  +0.5000
    2 W                pinned  pinned  pinned  pinned  pinned   pinned   pinned
    3 B                        0.0000  0.0000  0.0000  pinned  +2.0000  +1.0000
    4 C                                0.0000  0.0000  pinned  +2.0000  +1.0000
    5 D                                        0.0000  pinned   0.0000   0.0000
    6 E                                                pinned   0.0000   0.0000
    7 F                                                         pinned   pinned
    8 S                                                                  0.0000

    Changes to make, in order     Gain    Runs
    Swap 3 and 8: B and S      +2.0000  2.0000
    Swap 1 and 9: A and Coin   +0.5000  2.5000

    Position       Starting  Recommended
    1              A         Coin
    2              W         W
    3              B         S
    4              C         C
    5              D         D
    6              E         E
    7              F         F
    8              S         B
    9              Coin      A
    Expected runs  0.0000    2.5000
    Difference               +2.5000

    Chance of runs   Starting  Recommended
    0                  1.0000       0.0000
    1                  0.0000       0.0000
    2                  0.0000       0.5000
    3                  0.0000       0.5000
    4 or more          0.0000       0.0000
    Lost to cut-off         0            0
    """
  with_tool(() => {
    result = run_command("improve sure.csv --innings 1 -l A,W,B,C,D,E,F,S,Coin -p 2 --pin 7")
    expect result == printed(expected)
  })
}

test "improve says so if it has nothing better" with scenarios {
  with_tool(() => {
    stdout = run_command("improve sure.csv --innings 1 --pin 1").stdout
    expect stdout.contains("\nKeep the starting lineup: no allowed swap improves it.\n")
    expect stdout.contains("\nExpected runs  1.0000    1.0000\n")
  })
}

test "each mistake has its message and exit code" with scenarios {
  with_tool(() => {
    expect run_command("score bad.csv") == refused(1, "line 1: there's no column called single")
    expect run_command("score sure.csv -l S,W,A,B,C,D,E,F,S")
      == refused(1, "S is in the lineup twice")
    expect run_command("score x") == refused(2, "\"x\": no such file or folder")
    expect run_command("improve sure.csv --pin {each(0, 10)}").exit_code == 2
    for option in ["--innings 0", "--innings 21", "--max-batters 2", "--max-batters 301"] {
      expect run_command("score sure.csv {option}").exit_code == 2
    }
  })
}

test "a roster's name is refused if it's likely to be a mistake" with scenarios {
  with_tool(() => {
    hint = "For a file with that name, write ./- (see --help)"
    expect run_command("score -")
      == refused(2, "ROSTER: - isn't accepted in place of a file. {hint}")
    expect run_command("score -3")
      == refused(2, "unknown option -3. To pass it as an argument, put -- before it (see --help)")
    expect run_command("score -- -3") == refused(2, "\"-3\": no such file or folder")
    expect run_command("--innings=1 score sure.csv") == run_command("score sure.csv --innings 1")
  })
}

test "a reader that goes away ends the tool with 141" with scenarios {
  with_tool(() => {
    process = start_command("score sure.csv")
    process.close_output()
    expect process.wait_for_exit(1m) == 141
  })
}

test "improve --bench prints the substitutions and who fields where" with scenarios {
  expected = """
    Runs gained by each single swap in the starting lineup
    Swap with        2        3        4        5        6        7        8        9
    1 Ames     +0.0008  +0.0108  +0.0076  +0.0132  +0.0385  +0.0652  -0.0031  +0.0055
    2 Boyd              +0.0025  +0.0020  +0.0071  +0.0258  +0.0488  -0.0108  -0.0069
    3 Cruz                       +0.0052  -0.0036  -0.0078  +0.0248  -0.0172  -0.0333
    4 Diaz                                -0.0124  -0.0045  +0.0459  -0.0143  -0.0192
    5 Egan                                         +0.0049  +0.0244  -0.0053  -0.0003
    6 Ford                                                  -0.0127  -0.0279  -0.0321
    7 Gray                                                           -0.0210  -0.0375
    8 Hale                                                                    +0.0019

    Runs gained by each single substitution in the starting lineup
    Put in at        1        2        3        4       5        6        7        8        9
    Jung         field  +0.2549    field  +0.0683   field  -0.0751    field  +0.3373  +0.2674
    Lund       +0.4895  +0.4029  +0.1226    field   field  +0.0553  -0.1590    field  +0.3926
    Moss         field  +0.3715    field    field   field  +0.0276    field    field  +0.3660

    Changes to make, in order       Gain    Runs
    Sub at 1: Lund for Ames      +0.4895  4.8034
    Sub at 2: Moss for Boyd      +0.3970  5.2004
    Sub at 8: Jung for Hale      +0.3723  5.5727
    Sub at 9: Boyd for Kemp      +0.0473  5.6199
    Swap 4 and 7: Diaz and Gray  +0.0241  5.6440
    Swap 5 and 8: Egan and Jung  +0.0297  5.6737
    Swap 3 and 6: Cruz and Ford  +0.0282  5.7019
    Swap 1 and 3: Lund and Ford  +0.0089  5.7108
    Swap 2 and 4: Moss and Gray  +0.0044  5.7152

    Position       Starting  Recommended
    1              Ames      Ford
    2              Boyd      Gray
    3              Cruz      Lund
    4              Diaz      Moss
    5              Egan      Jung
    6              Ford      Cruz
    7              Gray      Diaz
    8              Hale      Egan
    9              Kemp      Boyd
    Expected runs  4.3139    5.7152
    Difference               +1.4013

    Fielding  Starting  Recommended
    C         Hale      Jung
    1B        Diaz      Diaz
    2B        Ford      Ford
    3B        Egan      Egan
    SS        Boyd      Boyd
    LF        Gray      Lund
    CF        Ames      Cruz
    RF        Cruz      Gray
    DH        Kemp      Moss

    Chance of runs    Starting  Recommended
    0                   0.0716       0.0354
    1                   0.1095       0.0654
    2                   0.1356       0.0928
    3                   0.1409       0.1099
    4                   0.1297       0.1158
    5                   0.1100       0.1127
    6                   0.0879       0.1028
    7                   0.0671       0.0888
    8                   0.0492       0.0730
    9                   0.0347       0.0574
    10                  0.0235       0.0434
    11                  0.0154       0.0319
    12                  0.0097       0.0228
    13                  0.0060       0.0160
    14                  0.0037       0.0111
    15                  0.0022       0.0075
    16                  0.0013       0.0049
    17                  0.0008       0.0032
    18                  0.0004       0.0020
    19                  0.0002       0.0013
    20                  0.0001       0.0008
    21                  0.0001       0.0005
    22 or more          0.0001       0.0007
    Lost to cut-off  1.128e-25    1.828e-23
    """
  with_tool(() => {
    expect run_command("improve otters.csv --bench") == printed(expected)
  })
}

test "each mistake with the bench has its message and exit code" with scenarios {
  with_tool(() => {
    expect run_command("improve sure.csv --bench")
      == refused(1, "--bench needs a roster with a fielding column")
    expect run_command("improve otters.csv --bench --keep Ames --keep lund")
      == refused(1, "Lund can't be kept, since he doesn't start")
    expect run_command("improve otters.csv --bench --keep Zed")
      == refused(1, "\"Zed\" isn't in the roster")

    gap = "the starters can't cover the field: nobody is left to play"
    expect run_command("improve otters.csv --bench -l Ames,Boyd,Cruz,Diaz,Egan,Lund,Gray,Hale,Jung")
      == refused(1, "{gap} SS")
    expect run_command("improve otters.csv --bench --no-dh") == refused(1, "{gap} P")

    expect run_command("improve otters.csv --keep Ames")
      == refused(2, "--keep needs --bench (see --help)")
    expect run_command("improve otters.csv --no-dh")
      == refused(2, "--no-dh needs --bench (see --help)")
    expect run_command("score otters.csv --bench").exit_code == 2
  })
}

test "either command refuses a bad fielding cell" with scenarios {
  reason = "OF isn't one of C, 1B, 2B, 3B, SS, LF, CF, RF, DH, P"
  with_tool(() => {
    write_file("team.csv", otters.replace("190,LF", "190,LF/OF"))
    for command in ["score", "improve", "improve --bench"] {
      expect run_command("{command} team.csv")
        == refused(1, "line 12: in the fielding \"LF/OF\", {reason}")
    }
  })
}
