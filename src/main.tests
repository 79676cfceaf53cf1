// These tests run the real main on a simulated machine.
import server/scenarios { CommandResult, run_command, start_command }

// Every result is certain: W walks, S hits a home run, and the others are out.
const sure_things = """
  name,walk,single,double,triple,home_run,out
  S,0,0,0,0,1,0
  W,1,0,0,0,0,0
  A,0,0,0,0,0,1
  B,0,0,0,0,0,1
  C,0,0,0,0,0,1
  D,0,0,0,0,0,1
  E,0,0,0,0,0,1
  F,0,0,0,0,0,1
  G,0,0,0,0,0,1
  Coin,0,0,0,0,.5,.5
  Million,1,0,0,0,0,999999
  Oftener,1,0,0,0,0,999998
  """

fn with_tool(scene: fn()) {
  files = [("sure.csv", sure_things), ("bad.csv", "name,walk\n")]
  scenarios.run(main, autostart: false, files: files.map(x => (x.0, x.1.bytes)), scene)
}

fn printed(text: Str) -> CommandResult { CommandResult { stdout: "{text}\n" } }

fn refused(exit_code: u8, message: Str) -> CommandResult {
  CommandResult { exit_code, stderr: "lineup: {message}\n" }
}

test "score sets lineups side by side" with scenarios {
  expected = """
    Position       Lineup 1  Lineup 2
    1              S         W
    2              W         Coin
    3              A         A
    4              B         B
    5              C         C
    6              D         D
    7              E         E
    8              F         F
    9              G         S
    Expected runs  1.0000    1.0000
    Difference               0.0000

    Chance of runs   Lineup 1  Lineup 2
    0                  0.0000    0.5000
    1                  1.0000    0.0000
    2                  0.0000    0.5000
    3 or more          0.0000    0.0000
    Lost to cut-off         0         0
    """
  with_tool(() => {
    expect run_command("score sure.csv --innings 1 -l S,W,A,B,C,D,E,F,G -l W,Coin,A,B,C,D,E,F,S")
      == printed(expected)
  })
}

test "score takes the first nine if no lineup is given" with scenarios {
  with_tool(() => {
    expect run_command("score sure.csv") == run_command("score sure.csv -l S,W,A,B,C,D,E,F,G")
    expect run_command("score sure.csv").stdout.contains("\nExpected runs  4.0000\n")
  })
}

test "what a cut-off loses is reported" with scenarios {
  expected = """
    Expected runs  0.5000

    Chance of runs   Lineup 1
    0                  0.5000
    1 or more          0.0000
    Lost to cut-off       0.5

    Enough was cut off that the runs may be too low, and lineups misranked.
    A higher --max-batters cuts off less.
    """
  with_tool(() => {
    result = run_command("score sure.csv --innings 1 --max-batters 3 -l Coin,A,B,C,D,E,F,G,S")
    expect result.exit_code == 0 and result.stdout.ends_with("{expected}\n")
  })
}

// With three batters allowed, a game is cut off just when its first batter walks.
test "the warning starts just above one game in a million, for any lineup" with scenarios {
  (at_limit, over_limit) = ("-l Million,A,B,C,D,E,F,G,S", "-l Oftener,A,B,C,D,E,F,G,S")
  with_tool(() => {
    for (command, is_warned) in [
      ("score {at_limit}", false),
      ("score {over_limit}", true),
      ("score {at_limit} {over_limit}", true),
      ("score {over_limit} {at_limit}", true),
      ("improve {at_limit} -p 1 -p 2 -p 3", false),
      ("improve {over_limit} -p 1 -p 2 -p 3", true),
    ] {
      stdout = run_command("{command} sure.csv --innings 1 --max-batters 3").stdout
      expect stdout.contains(" 1e-06\n")
      expect stdout.contains("Enough was cut off") == is_warned
    }
  })
}

// Swapping W up to the top would gain two runs, but S would then be the fourth batter.
test "improve warns if only a swap that it tried is cut off" with scenarios {
  with_tool(() => {
    command = "improve sure.csv --innings 1 -l A,B,C,S,D,E,F,G,W -p 4"
    expect run_command(command).stdout.contains("\nSwap 1 and 9: A and W      +2.0000  2.0000\n")
    expect run_command("{command} --max-batters 3").stdout
      .ends_with("\nA higher --max-batters cuts off less.\n")
  })
}

// The one swap that's allowed brings up the last player, who is cut off just when he walks.
test "the warning for a swap starts just above one game in a million too" with scenarios {
  pins = "-p 2 -p 3 -p 4 -p 5 -p 6 -p 7 -p 8"
  with_tool(() => {
    for (last, is_warned) in [("Million", false), ("Oftener", true)] {
      command = "improve sure.csv --innings 1 --max-batters 3 -l A,B,C,D,E,F,G,S,{last} {pins}"
      expect run_command(command).stdout.contains("cut off from a swap") == is_warned
    }
  })
}

test "improve prints each swap's value, the changes and the result" with scenarios {
  expected = """
    Runs gained by each single swap in the starting lineup
    Swap with       2       3       4       5       6       7        8        9
    1 A        pinned  0.0000  0.0000  0.0000  0.0000  pinned  +1.0000  +0.5000
    2 W                pinned  pinned  pinned  pinned  pinned   pinned   pinned
    3 B                        0.0000  0.0000  0.0000  pinned  +2.0000  +1.0000
    4 C                                0.0000  0.0000  pinned  +2.0000  +1.0000
    5 D                                        0.0000  pinned   0.0000   0.0000
    6 E                                                pinned   0.0000   0.0000
    7 F                                                         pinned   pinned
    8 S                                                                  0.0000

    Changes to make, in order     Gain    Runs
    Swap 3 and 8: B and S      +2.0000  2.0000
    Swap 1 and 9: A and Coin   +0.5000  2.5000

    Position       Starting  Recommended
    1              A         Coin
    2              W         W
    3              B         S
    4              C         C
    5              D         D
    6              E         E
    7              F         F
    8              S         B
    9              Coin      A
    Expected runs  0.0000    2.5000
    Difference               +2.5000

    Chance of runs   Starting  Recommended
    0                  1.0000       0.0000
    1                  0.0000       0.0000
    2                  0.0000       0.5000
    3                  0.0000       0.5000
    4 or more          0.0000       0.0000
    Lost to cut-off         0            0
    """
  with_tool(() => {
    result = run_command("improve sure.csv --innings 1 -l A,W,B,C,D,E,F,S,Coin -p 2 --pin 7")
    expect result == printed(expected)
  })
}

test "improve says so if it has nothing better" with scenarios {
  with_tool(() => {
    stdout = run_command("improve sure.csv --innings 1 --pin 1").stdout
    expect stdout.contains("\nKeep the starting lineup: no allowed swap improves it.\n")
    expect stdout.contains("\nExpected runs  1.0000    1.0000\n")
  })
}

test "each mistake has its message and exit code" with scenarios {
  with_tool(() => {
    expect run_command("score bad.csv") == refused(1, "line 1: there's no column called single")
    expect run_command("score sure.csv -l S,W,A,B,C,D,E,F,S")
      == refused(1, "S is in the lineup twice")
    expect run_command("score x") == refused(2, "\"x\": no such file or folder")
    expect run_command("improve sure.csv --pin {each(0, 10)}").exit_code == 2
    for option in ["--innings 0", "--innings 21", "--max-batters 2", "--max-batters 301"] {
      expect run_command("score sure.csv {option}").exit_code == 2
    }
  })
}

test "a roster's name is refused if it's likely to be a mistake" with scenarios {
  with_tool(() => {
    hint = "For a file with that name, write ./- (see --help)"
    expect run_command("score -")
      == refused(2, "ROSTER: - isn't accepted in place of a file. {hint}")
    expect run_command("score -3")
      == refused(2, "unknown option -3. To pass it as an argument, put -- before it (see --help)")
    expect run_command("score -- -3") == refused(2, "\"-3\": no such file or folder")
    expect run_command("--innings=1 score sure.csv") == run_command("score sure.csv --innings 1")
  })
}

test "a reader that goes away ends the tool with 141" with scenarios {
  with_tool(() => {
    process = start_command("score sure.csv")
    process.close_output()
    expect process.wait_for_exit(1m) == 141
  })
}
