// lineup score ROSTER [--lineup NAMES]...
// lineup improve ROSTER [--lineup NAMES] [--pin POSITION]...
//
// Reads the command line and the roster, and prints the report.
import cli
import io
import system
import ./findings
import ./game { Innings, Length }
import ./inning { MaxBatters, lineup_size }
import ./lineup { Lineup }
import ./report
import ./roster { Roster }

// Works out a batting order's expected runs. ROSTER is a CSV file with the columns name, walk,
// single, double, triple, home_run and out, which hold each player's counts or chances.
data Options {
  innings: Innings = 9,          // the innings in a game
  max_batters: MaxBatters = 60,  // cut off an inning after this many batters
  command: Command,
}

type Command =
  | score(roster: cli.File, Score)      // compare lineups by their runs
  | improve(roster: cli.File, Improve)  // try swaps, and recommend an order

data Score {
  lineups: List<Text>,  // nine names with commas between, or else the roster's first nine
}

data Improve {
  lineup: Text?,         // nine names with commas between, or else the roster's first nine
  pins: List<Position>,  // keep the player who starts in this position there
}

// People count positions from 1.
type Position = Int where 1 <= it <= lineup_size

Options is cli.Cli { command as "COMMAND" }
Score is cli.Cli { lineups as "-l --lineup NAMES" }
Improve is cli.Cli { lineup as "-l --lineup NAMES", pins as "-p --pin POSITION" }

data LostOutput { cause: io.Error }

fn read_roster(file: cli.File) -> Roster { Roster.parse(io.read_text(file.path())) }

fn print_score(roster: Roster, length: Length, lists: [Text]) {
  lineups: List<Lineup> = if lists.is_empty() {
    [roster.first_nine()]
  } else {
    lists.map(list => roster.lineup(list))
  }

  found = findings.compare(roster, length, lineups)
  write(print => report.comparison(roster, lineups, found, print))
}

fn print_improve(roster: Roster, length: Length, improve: Improve) {
  start = if improve.lineup is some(list) { roster.lineup(list) } else { roster.first_nine() }
  var pins = [false; lineup_size]
  for position in improve.pins { pins[position - 1] = true }
  found = findings.recommend(roster, length, start, pins)
  compared = findings.compare(roster, length, found.lineups)
  write(print => report.recommendation(roster, found, compared, print))
}

fn write(fill: fn(fn([u8]) fails io.Error) fails io.Error) {
  io.with_stdout(fill) catch cause { fail LostOutput { cause } }
}

fn run(options: Options) {
  length = Length { innings: options.innings, max_batters: options.max_batters }
  match options.command {
    :score(file, score) => print_score(read_roster(file), length, score.lineups)
    :improve(file, improve) => print_improve(read_roster(file), length, improve)
  }
}

fn complain(exit_code: u8, message: Str) -> u8 {
  io.report(exit_code, "lineup: {system.unquoted_line(message)}")
}

fn main() -> u8 {
  options = cli.read<Options>("lineup") catch e { return cli.report(e) }
  run(options) catch e {
    return match e {
      roster.BadLine(problem) => complain(1, "{problem}")
      roster.BadLineup(problem) => complain(1, "{problem}")
      io.Error(problem) => complain(2, "{problem}")
      LostOutput(lost) => complain(3, "the output is incomplete: {lost.cause}")
    }
  }

  0
}
