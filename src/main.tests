// These tests run the real main on a simulated machine. They're grouped by subject, and each whole
// report that they expect is a file in reports/.
import shlex
import server/scenarios { CommandResult, run_command, start_command, write_file }

// Every result is certain: W walks, S hits a home run, and the others are out.
const sure_things = """
  name,walk,single,double,triple,home_run,out
  S,0,0,0,0,1,0
  W,1,0,0,0,0,0
  A,0,0,0,0,0,1
  B,0,0,0,0,0,1
  C,0,0,0,0,0,1
  D,0,0,0,0,0,1
  E,0,0,0,0,0,1
  F,0,0,0,0,0,1
  G,0,0,0,0,0,1
  Coin,0,0,0,0,.5,.5
  Million,1,0,0,0,0,999999
  Oftener,1,0,0,0,0,999998
  """

const otters: Str = embed "../examples/otters-bench.csv"
const otters_without_fielding: Str = embed "../examples/otters.csv"

const reports = embed "reports/"

// What `--bench` recommends for the otters.
const best_nine = "Ford,Gray,Lund,Moss,Jung,Cruz,Diaz,Egan,Boyd"

fn with_tool(scene: fn()) {
  files = [("sure.csv", sure_things), ("bad.csv", "name,walk\n"), ("otters.csv", otters)]
  scenarios.run(main, autostart: false, files: files.map(x => (x.0, x.1.bytes)), scene)
}

// The result of a command that prints just what this file in reports/ has.
fn printed(file: Str) -> CommandResult {
  (_, report) = reports.first_where(((name, _)) => name == file) else panic("no such report")
  CommandResult { stdout: report.utf8_lossy() }
}

fn refused(exit_code: u8, message: Str) -> CommandResult {
  CommandResult { exit_code, stderr: "lineup: {message}\n" }
}

fn scores_less(rested: Str, runs: Str, offered: Str) -> CommandResult {
  reason = "no lineup was found that rests {rested} and scores as much as the start."
  advice = "The best found scores {runs}. To start from it, give this as --lineup:"
  refused(1, "{reason}\n{advice}\n{offered}")
}

fn expect_report(team: Str, command: Str, file: Str) {
  with_tool(() => {
    write_file("team.csv", team)
    expect run_command(command) == printed(file)
  })
}

// ---- Scoring lineups ----

test "score sets lineups side by side" with scenarios {
  with_tool(() => {
    expect run_command("score sure.csv --innings 1 -l S,W,A,B,C,D,E,F,G -l W,Coin,A,B,C,D,E,F,S")
      == printed("score-two-lineups.txt")
  })
}

test "score compares each lineup with the first, from a roster in any order" with scenarios {
  team = """
    Out,name,home_run,triple,double,single,walk
    436,Ames,3,8,20,112,31
    0.695,Boyd,0.013,0.005,0.04,0.173,0.07
    408,Cruz,27,2,33,92,58
    422,Diaz,36,1,26,71,44
    407,Egan,17,2,27,88,39
    363,Ford,14,3,31,101,88
    368,Gray,38,2,36,90,96
    360,Hale,9,1,17,76,27
    62,Ito,0,0,1,9,3
    163,Jung,9,1,12,41,24
    127,Kemp,1,2,6,33,11
    """
  command = "score team.csv --innings 7 --lineup Ames,Boyd,Cruz,Diaz,Egan,Ford,Gray,Hale,Ito"
    + " --lineup Ford,Gray,Cruz,Diaz,Egan,Boyd,Hale,Jung,Ames"
    + " --lineup Ito,Kemp,Hale,Ames,Boyd,Egan,Diaz,Cruz,Gray"
  expect_report(team, command, "score-three-lineups.txt")
}

test "score takes the first nine if no lineup is given" with scenarios {
  with_tool(() => {
    expect run_command("score sure.csv") == run_command("score sure.csv -l S,W,A,B,C,D,E,F,G")
    expect run_command("score sure.csv").stdout.contains("\nExpected runs  4.0000\n")
  })
}

// ---- Improving the order ----

test "improve prints each swap's value, the changes and the result" with scenarios {
  with_tool(() => {
    result = run_command("improve sure.csv --innings 1 -l A,W,B,C,D,E,F,S,Coin -p 2 --pin 7")
    expect result == printed("improve.txt")
  })
}

test "improve says so if it has nothing better" with scenarios {
  with_tool(() => {
    stdout = run_command("improve sure.csv --innings 1 --pin 1").stdout
    expect stdout.contains("\nKeep the starting lineup: no allowed swap improves it.\n")
    expect stdout.contains("\nExpected runs  1.0000    1.0000\n")
  })
}

test "without --bench, the field needn't be covered" with scenarios {
  pins = "-p 1 -p 2 -p 3 -p 4 -p 5 -p 6"
  command = "improve team.csv -l Ames,Boyd,Cruz,Diaz,Egan,Lund,Gray,Hale,Jung --innings 1 {pins}"
  expect_report(otters, command, "improve-field-uncovered.txt")
}

// ---- Choosing the nine ----

test "improve --bench prints the substitutions and who fields where" with scenarios {
  with_tool(() => {
    expect run_command("improve otters.csv --bench") == printed("bench.txt")
  })
}

test "with nobody on the bench, there's no table of substitutions" with scenarios {
  with_tool(() => {
    write_file("team.csv", otters.cut_text("Jung").0)
    stdout = run_command("improve team.csv --bench").stdout
    expect stdout.contains("+0.0019\n\nChanges to make")
    expect stdout.contains("\n\nFielding  Starting  Recommended\nC         Hale      Hale\n")
  })
}

test "with nobody on the bench, a swap is still called a change" with scenarios {
  lineup = "Ford,Gray,Cruz,Diaz,Egan,Boyd,Kemp,Ames,Hale"
  command = "improve team.csv --bench --innings 1 --lineup {lineup}"
  expect_report(otters.cut_text("Jung").0, command, "bench-empty.txt")
}

test "pins and kept players stay, though they may change places in the field" with scenarios {
  team = otters.replace("SS/2B", "ss / 2b").replace("C/1B", " c/1B ")
  command = "improve team.csv --bench --pin 9 --keep hale --keep Kemp --pin 2 --innings 7"
  expect_report(team, command, "bench-pinned-and-kept.txt")
}

test "with no DH, someone has to pitch" with scenarios {
  team = """
    name,walk,single,double,triple,home_run,out,fielding
    Ames,31,112,20,8,3,436,CF/LF
    Boyd,42,104,24,3,8,419,SS/2B
    Cruz,58,92,33,2,27,408,RF/CF
    Diaz,44,71,26,1,36,422,1B
    Egan,39,88,27,2,17,407,3B/1B
    Ford,88,101,31,3,14,363,2B/SS
    Gray,96,90,36,2,38,368,LF/RF
    Hale,27,76,17,1,9,360,C
    Ito,3,9,1,0,0,62,P
    Moss,30,35,11,0,12,150,DH
    Nash,6,15,4,0,2,55,RF/P
    """
  command = "improve team.csv --bench --no-dh --innings 3"
  expect_report(team, command, "bench-no-dh.txt")
}

test "ties are settled for changes and for fielders" with scenarios {
  team = """
    name,walk,single,double,triple,home_run,out,fielding
    A,0,0,0,0,0,1,C
    B,0,0,0,0,0,1,1B/2B
    C,0,0,0,0,0,1,1B/2B
    D,0,0,0,0,1,1,3B
    E,0,0,0,0,0,1,SS
    F,0,0,0,0,0,1,LF
    G,0,0,0,0,0,1,CF/RF
    H,0,0,0,0,0,1,RF/CF
    I,0,0,0,0,0,1,C
    Zed,0,0,0,0,1,1,2B/C
    Yan,0,0,0,0,1,1,2B/C
    """
  command = "improve team.csv --bench --innings 1 -l A,C,B,E,F,G,H,I,D"
  expect_report(team, command, "bench-ties.txt")
}

// ---- A day off ----

test "a rested player keeps his row, and doesn't come in" with scenarios {
  command = "improve team.csv --bench --rest Lund"
  expect_report(otters, command, "rest-bench-player.txt")
}

test "--rest matches names as --keep does, and goes ahead of the other obstacles" with scenarios {
  command = "improve team.csv --rest ' MOSS ' --bench --pin 2 --keep Hale --rest jung --rest Moss --innings 7"
  expect_report(otters, command, "rest-with-other-obstacles.txt")
}

test "the table of substitutions is printed even if the whole bench rests" with scenarios {
  command = "improve team.csv --bench -l Ford,Gray,Lund,Moss,Jung,Cruz,Diaz,Egan,Boyd --rest Ames --rest Hale --rest Kemp"
  expect_report(otters, command, "rest-whole-bench.txt")
}

test "a rested pitcher doesn't win a tie" with scenarios {
  team = """
    name,walk,single,double,triple,home_run,out,fielding
    Ames,31,112,20,8,3,436,CF/LF
    Boyd,42,104,24,3,8,419,SS/2B
    Cruz,58,92,33,2,27,408,RF/CF
    Diaz,44,71,26,1,36,422,1B
    Egan,39,88,27,2,17,407,3B/1B
    Ford,88,101,31,3,14,363,2B/SS
    Gray,96,90,36,2,38,368,LF/RF
    Hale,27,76,17,1,9,360,C
    Park,2,7,1,0,0,58,P
    Ruiz,6,14,4,0,2,50,P
    Shaw,6,14,4,0,2,50,P
    Lund,40,48,15,1,14,190,LF
    """
  command = "improve team.csv --bench --no-dh --innings 3 --rest Ruiz"
  expect_report(team, command, "rest-tied-pitcher.txt")
}

test "a rested starter is taken out, even if he's the best hitter" with scenarios {
  with_tool(() => {
    stdout = run_command("improve otters.csv --bench --rest Gray").stdout
    (changes, some(lineups)) = stdout.cut_text("\nPosition ") else panic("there's a report")
    expect changes.contains(" for Gray  ") and not changes.contains(": Gray for ")

    // He's only in the starting column, of the lineups and of the fielding.
    expect lineups.count("Gray") == 2 and not lineups.contains("Gray\n")
    expect lineups.contains("\nDifference               +")
  })
}

test "a rested starter leaves once nothing gains, and then the search goes on" with scenarios {
  expect_report(otters, "improve team.csv --bench --rest Gray --innings 3", "rest-starter.txt")
}

test "a substitute with the same chances isn't worse for being written as counts" with scenarios {
  team = """
    name,walk,single,double,triple,home_run,out,fielding
    A,.072,.143,.047,.010,.033,.695,C
    B,.072,.143,.047,.010,.033,.695,1B
    C,.072,.143,.047,.010,.033,.695,2B
    D,.072,.143,.047,.010,.033,.695,3B
    E,.072,.143,.047,.010,.033,.695,SS
    F,.072,.143,.047,.010,.033,.695,LF
    G,.072,.143,.047,.010,.033,.695,CF
    H,.072,.143,.047,.010,.033,.695,RF
    I,.072,.143,.047,.010,.033,.695,DH
    Twin,72,143,47,10,33,695,C
    """
  expect_report(team, "improve team.csv --bench --rest A", "rest-for-twin.txt")
}

// ---- A day off that's refused ----

test "a rested starter is refused if another rule would have to give way" with scenarios {
  command = "improve otters.csv --bench"
  with_tool(() => {
    expect run_command("{command} --rest hale --pin 8")
      == refused(1, "Hale can't rest, since he's pinned")
    expect run_command("{command} --rest hale --keep Hale")
      == refused(1, "Hale can't rest, since he's kept")
    expect run_command("{command} --rest Jung --rest Hale")
      == refused(1, "the field can't be covered without Hale and Jung: nobody is left to play C")

    expect run_command("{command} -l {best_nine} --rest Jung --rest Moss --rest jung")
      == scores_less(
        "Moss and Jung",
        "4.9362 against 5.7152",
        "Ford,Gray,Lund,Cruz,Diaz,Egan,Hale,Boyd,Kemp",
      )
  })
}

test "a rested starter who is both pinned and kept is refused for the pin" with scenarios {
  with_tool(() => {
    expect run_command("improve otters.csv --bench --rest Hale --keep Hale --pin 8")
      == refused(1, "Hale can't rest, since he's pinned")
  })
}

test "a refusal for the field names everyone who rests, and the open place" with scenarios {
  with_tool(() => {
    expect run_command("improve otters.csv --bench --rest {each("Kemp", "Boyd")}").exit_code == 0
    for (rests, names, code) in [
      ("--rest Kemp --rest Boyd", "Boyd and Kemp", "SS"),
      ("--rest Egan", "Egan", "3B"),
      ("--rest Moss --rest egan --rest Ames --rest EGAN", "Ames and Egan and Moss", "3B"),
    ] {
      expect run_command("improve otters.csv --bench {rests}")
        == refused(1, "the field can't be covered without {names}: nobody is left to play {code}")
    }
  })
}

test "resting one of the best nine is refused, with a lineup to start from" with scenarios {
  offered = "Ford,Gray,Lund,Moss,Cruz,Diaz,Egan,Hale,Boyd"
  with_tool(() => {
    expect run_command("improve otters.csv --bench --rest Jung --lineup {best_nine}")
      == scores_less("Jung", "5.3576 against 5.7152", offered)
  })

  expect_report(
    otters,
    "improve team.csv --bench --rest Jung --lineup {offered}",
    "rest-from-offered-lineup.txt",
  )
}

test "the lineup that's offered keeps the other options' rules" with scenarios {
  command = "improve team.csv --bench --rest lund --rest Kemp --pin 9 --keep Moss --innings 7"
  offered = `Ford,"Gray,Jr",Moss,Cruz,Jung,Diaz,Egan,Ames,Boyd`
  with_tool(() => {
    write_file("team.csv", otters.replace("Gray", `"Gray,Jr"`))
    expect run_command("{command} -l '{best_nine.replace("Gray", `"Gray,Jr"`)}'")
      == scores_less("Lund", "4.0888 against 4.4648", offered)
    expect run_command("{command} -l '{offered}'").exit_code == 0
  })
}

// Each cell is how both the roster and the list have to write the leadoff's name.
test "the lineup that's offered is accepted, however odd a name is" with scenarios {
  command = "improve team.csv --bench --rest Jung"
  with_tool(() => {
    for cell in ["Peña", `"-x"`, `"O""Neil"`, "\"a\r\nb\"", "a\tb", "a\u{200e}", "a\u{1b}b"] {
      write_file("team.csv", otters.replace("Ford", cell))
      offered = "{cell},Gray,Lund,Moss,Cruz,Diaz,Egan,Hale,Boyd"
      expect run_command("{command} -l {shlex.quote(best_nine.replace("Ford", cell))}")
        == scores_less("Jung", "5.3576 against 5.7152", offered)
      expect run_command("{command} -l {shlex.quote(offered)}").exit_code == 0
    }
  })
}

// ---- The cut-off and its warnings ----

test "what a cut-off loses is reported" with scenarios {
  expected = """
    Expected runs  0.5000

    Chance of runs   Lineup 1
    0                  0.5000
    1 or more          0.0000
    Lost to cut-off       0.5

    Enough was cut off that the runs may be too low, and lineups misranked.
    A higher --max-batters cuts off less.
    """
  with_tool(() => {
    result = run_command("score sure.csv --innings 1 --max-batters 3 -l Coin,A,B,C,D,E,F,G,S")
    expect result.exit_code == 0 and result.stdout.ends_with("{expected}\n")
  })
}

test "a real team's loss is reported, from either of two innings" with scenarios {
  command = "score team.csv --innings 2 --max-batters 8"
  expect_report(otters_without_fielding, command, "cut-off-score.txt")
}

// With three batters allowed, a game is cut off just when its first batter walks.
test "the warning starts just above one game in a million, for any lineup" with scenarios {
  (at_limit, over_limit) = ("-l Million,A,B,C,D,E,F,G,S", "-l Oftener,A,B,C,D,E,F,G,S")
  with_tool(() => {
    for (command, is_warned) in [
      ("score {at_limit}", false),
      ("score {over_limit}", true),
      ("score {at_limit} {over_limit}", true),
      ("score {over_limit} {at_limit}", true),
      ("improve {at_limit} -p 1 -p 2 -p 3", false),
      ("improve {over_limit} -p 1 -p 2 -p 3", true),
    ] {
      stdout = run_command("{command} sure.csv --innings 1 --max-batters 3").stdout
      expect stdout.contains(" 1e-06\n")
      expect stdout.contains("Enough was cut off") == is_warned
    }
  })
}

// Swapping W up to the top would gain two runs, but S would then be the fourth batter.
test "improve warns if only a swap that it tried is cut off" with scenarios {
  with_tool(() => {
    command = "improve sure.csv --innings 1 -l A,B,C,S,D,E,F,G,W -p 4"
    expect run_command(command).stdout.contains("\nSwap 1 and 9: A and W      +2.0000  2.0000\n")
    expect run_command("{command} --max-batters 3").stdout
      .ends_with("\nA higher --max-batters cuts off less.\n")
  })
}

test "improve warns of a swap that it tried, even if it keeps the start" with scenarios {
  team = """
    name,walk,single,double,triple,home_run,out
    A,0,0,0,0,1,3
    B,0,0,0,0,0,1
    C,0,0,0,0,0,1
    D,0,0,0,0,0,1
    E,0,0,0,0,0,1
    F,0,0,0,0,0,1
    G,0,0,0,0,0,1
    H,0,0,0,0,0,1
    I,1,0,0,0,0,1
    """
  expect_report(team, "improve team.csv --innings 1 --max-batters 4 --pin 1", "cut-off-swap.txt")
}

// The one swap that's allowed brings up the last player, who is cut off just when he walks.
test "the warning for a swap starts just above one game in a million too" with scenarios {
  pins = "-p 2 -p 3 -p 4 -p 5 -p 6 -p 7 -p 8"
  with_tool(() => {
    for (last, is_warned) in [("Million", false), ("Oftener", true)] {
      command = "improve sure.csv --innings 1 --max-batters 3 -l A,B,C,D,E,F,G,S,{last} {pins}"
      expect run_command(command).stdout.contains("cut off from a swap") == is_warned
    }
  })
}

test "improve --bench warns if only a substitution that it tried is cut off" with scenarios {
  team = """
    name,walk,single,double,triple,home_run,out,fielding
    A,0,0,0,0,1,1,C
    B,0,0,0,0,0,1,1B
    C,0,0,0,0,0,1,2B
    D,0,0,0,0,0,1,3B
    E,0,0,0,0,0,1,SS
    F,0,0,0,0,0,1,LF
    G,0,0,0,0,0,1,CF
    H,0,0,0,0,0,1,RF
    I,0,0,0,0,0,1,
    W,1,0,0,0,0,0,1B
    """
  command = "improve team.csv --bench --innings 1 --max-batters 4 --pin 1"
  expect_report(team, command, "cut-off-substitution.txt")
}

// It takes both G and J among the first four to cut an inning off, and G is only swapped up first.
test "improve --bench warns of a substitution that's only cut off after a change" with scenarios {
  team = """
    name,walk,single,double,triple,home_run,out,fielding
    A,0,0,0,0,0,1,C
    B,0,0,0,0,0,1,1B
    C,0,0,0,0,0,1,2B
    D,0,0,0,0,0,1,3B
    E,0,0,0,0,0,1,SS
    F,0,0,0,0,0,1,LF
    G,0,0,0,0,1,2,CF
    H,0,0,0,0,0,1,RF
    I,0,0,0,0,0,1,DH
    J,1,0,0,0,0,3,3B
    """
  command = "improve team.csv --bench --innings 1 --max-batters 4"
  expect_report(team, command, "cut-off-later-substitution.txt")
}

test "a rested player doesn't cause the cut-off warning" with scenarios {
  team = """
    name,walk,single,double,triple,home_run,out,fielding
    A,0,0,0,0,1,2,C
    B,0,0,0,0,0,1,1B
    C,0,0,0,0,0,1,2B
    D,0,0,0,0,0,1,3B
    E,0,0,0,0,0,1,SS
    F,0,0,0,0,0,1,LF
    G,0,0,0,0,0,1,CF
    H,0,0,0,0,0,1,RF
    I,0,0,0,0,0,1,DH
    J,1,0,0,0,0,3,1B
    """
  command = "improve team.csv --bench --innings 1 --max-batters 4 --rest J"
  expect_report(team, command, "cut-off-rested-player.txt")
}

test "a refusal for scoring less warns of the cut-off" with scenarios {
  command = "improve otters.csv --bench --rest Diaz -l Cruz,Kemp,Moss,Gray,Diaz,Jung,Lund,Egan,Boyd"
  offered = "Lund,Gray,Moss,Cruz,Egan,Hale,Ford,Jung,Boyd"
  warning = """
    Enough was cut off that the runs may be too low, and lineups misranked.
    A higher --max-batters cuts off less.
    """
  with_tool(() => {
    expect run_command(command).stdout.contains("\nDifference               +0.2235\n")
    expect run_command("{command} --max-batters 6")
      == scores_less("Diaz", "3.0869 against 3.0974", "{offered}\n{warning}")
    expect run_command("{command} --max-batters 6 --keep Diaz")
      == refused(1, "Diaz can't rest, since he's kept")
  })
}

// With three batters allowed, a game is cut off just when its leadoff is safe. Only A or Sub leads
// off, and a walk there scores nothing.
test "a refusal warns if either the start or the best found is cut off" with scenarios {
  codes = "1B,2B,3B,SS,LF,CF,RF,DH".split(',').list()
  pins = "-p 2 -p 3 -p 4 -p 5 -p 6 -p 7 -p 8 -p 9"
  with_tool(() => {
    for (starter, substitute, is_warned) in [
      ("0,0,0,0,1,1999999", "0,0,0,0,0,1", false),
      ("0,0,0,0,1,999", "0,0,0,0,0,1", true),
      ("0,0,0,0,1,1999999", "1,0,0,0,0,999", true),
    ] {
      var team = "name,walk,single,double,triple,home_run,out,fielding\nA,{starter},C\n"
      for code in codes { team.add("{code},0,0,0,0,0,1,{code}\n") }
      write_file("team.csv", "{team}Sub,{substitute},C\n")
      stderr =
        run_command("improve team.csv --bench --rest A --innings 1 --max-batters 3 {pins}").stderr
      expect stderr.contains("\nSub,1B,2B,3B,SS,LF,CF,RF,DH\n")
      expect stderr.contains("DH\nEnough was cut off that the runs may be too low") == is_warned
    }
  })
}

test "a refusal warns if only a change that was tried is cut off" with scenarios {
  team = """
    name,walk,single,double,triple,home_run,out,fielding
    A,0,0,0,0,1,2,C
    B,0,0,0,0,0,1,1B
    C,1,0,0,0,0,2,2B
    D,0,0,0,0,0,1,3B
    E,0,0,0,0,0,1,SS
    F,1,0,0,0,0,2,LF
    G,0,0,0,0,0,1,CF
    H,0,0,0,0,0,1,RF
    I,0,0,0,0,0,1,DH
    J,0,0,0,0,0,1,C
    """
  warning = """
    Enough was cut off from a change that was tried that its gain may be too low.
    A higher --max-batters cuts off less.
    """
  with_tool(() => {
    write_file("team.csv", team)
    expect run_command("improve team.csv --bench --rest A --innings 1 --max-batters 5")
      == scores_less("A", "0.0000 against 0.3333", "C,F,J,D,E,B,G,H,I\n{warning}")
  })
}

// ---- Rosters ----

test "a spreadsheet's empty rows are skipped" with scenarios {
  rows = otters.replace("Diaz", ",,,,,,,\nDiaz").replace("Jung", " , ,\"\",,,,, \nJung")
  team = "{rows},,,,,,,\n,,,,,,,\n".replace("\n", "\r\n")
  with_tool(() => {
    write_file("team.csv", team)
    expect run_command("improve team.csv --bench --innings 1") == printed("roster-empty-rows.txt")
    for command in ["score", "improve"] {
      expect run_command("{command} team.csv") == run_command("{command} otters.csv")
    }
  })
}

test "either command refuses a bad fielding cell" with scenarios {
  reason = "OF isn't one of C, 1B, 2B, 3B, SS, LF, CF, RF, DH, P"
  with_tool(() => {
    write_file("team.csv", otters.replace("190,LF", "190,LF/OF"))
    for command in ["score", "improve", "improve --bench"] {
      expect run_command("{command} team.csv")
        == refused(1, "line 12: in the fielding \"LF/OF\", {reason}")
    }
  })
}

// ---- Mistakes and exit codes ----

test "each mistake has its message and exit code" with scenarios {
  with_tool(() => {
    expect run_command("score bad.csv") == refused(1, "line 1: there's no column called single")
    expect run_command("score sure.csv -l S,W,A,B,C,D,E,F,S")
      == refused(1, "S is in the lineup twice")
    expect run_command("score x") == refused(2, "\"x\": no such file or folder")
    expect run_command("improve sure.csv --pin {each(0, 10)}").exit_code == 2
    for option in ["--innings 0", "--innings 21", "--max-batters 2", "--max-batters 301"] {
      expect run_command("score sure.csv {option}").exit_code == 2
    }
  })
}

test "each mistake with the bench has its message and exit code" with scenarios {
  with_tool(() => {
    expect run_command("improve sure.csv --bench")
      == refused(1, "--bench needs a roster with a fielding column")
    expect run_command("improve otters.csv --bench --keep Ames --keep lund")
      == refused(1, "Lund can't be kept, since he doesn't start")
    expect run_command("improve otters.csv --bench --keep Zed")
      == refused(1, "\"Zed\" isn't in the roster")

    gap = "the starters can't cover the field: nobody is left to play"
    expect run_command("improve otters.csv --bench -l Ames,Boyd,Cruz,Diaz,Egan,Lund,Gray,Hale,Jung")
      == refused(1, "{gap} SS")
    expect run_command("improve otters.csv --bench --no-dh") == refused(1, "{gap} P")

    expect run_command("improve otters.csv --keep Ames")
      == refused(2, "--keep needs --bench (see --help)")
    expect run_command("improve otters.csv --no-dh")
      == refused(2, "--no-dh needs --bench (see --help)")
    expect run_command("score otters.csv --bench").exit_code == 2
  })
}

test "each mistake with --rest has its message and exit code" with scenarios {
  with_tool(() => {
    expect run_command("improve otters.csv --bench --rest Lund --rest Nash")
      == refused(1, "\"Nash\" isn't in the roster")
    expect run_command("improve otters.csv --bench --rest -3")
      == refused(1, "\"-3\" isn't in the roster")
    expect run_command("improve otters.csv --rest Lund")
      == refused(2, "--rest needs --bench (see --help)")
    expect run_command("score otters.csv --rest Lund").exit_code == 2
    expect run_command("improve --help").stdout.contains("--rest NAME")
  })
}

test "a roster's name is refused if it's likely to be a mistake" with scenarios {
  with_tool(() => {
    hint = "For a file with that name, write ./- (see --help)"
    expect run_command("score -")
      == refused(2, "ROSTER: - isn't accepted in place of a file. {hint}")
    expect run_command("score -3")
      == refused(2, "unknown option -3. To pass it as an argument, put -- before it (see --help)")
    expect run_command("score -- -3") == refused(2, "\"-3\": no such file or folder")
    expect run_command("--innings=1 score sure.csv") == run_command("score sure.csv --innings 1")
  })
}

test "a reader that goes away ends the tool with 141" with scenarios {
  with_tool(() => {
    process = start_command("score sure.csv")
    process.close_output()
    expect process.wait_for_exit(1m) == 141
  })
}
