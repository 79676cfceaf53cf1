// lineup score ROSTER [--lineup NAMES]...
// lineup improve ROSTER [--lineup NAMES] [--pin POSITION]...
//   [--bench [--keep NAME]... [--rest NAME]... [--no-dh]]
//
// Reads the command line and the roster, and prints the report.
import cli
import io
import system
import ./bench { Bench }
import ./day_off
import ./findings
import ./game { Length }
import ./lineup { Lineup }
import ./options { Improve, Options }
import ./report
import ./roster { Roster }

// A recommendation that's printed starts from the lineup that was asked for, and keeps the rules
// with the command line's pins and bench.
claim before report.recommendation(shown, found, _, _) {
  last Roster.parse returned read
    and identical(read, shown)
    and last Options.parse returned options
    and options.command is :improve(_, improve)
    and last starting_lineup(from, list) returned start
    and identical(from, read)
    and list == improve.lineup
    and bench_for(read, start, improve) returns rules
    and found.keeps_rules(start, improve.pinned_slots(), rules)
}

// Nobody who was named by `--rest` is in a recommended lineup that's printed.
claim before report.recommendation(shown, found, _, _) {
  last Options.parse returned options
    and options.command is :improve(_, improve)
    and found.lineups is [_, best]
    and every name in improve.rest {
      shown.player(name) returns player and not best.players.has(player)
    }
}

// A lineup that a refusal offers keeps the command line's pins and bench, and has nobody who was
// named by `--rest`. The cut-off is measured for it and for the start.
claim before day_off.offer(shown, found, spreads) {
  last Options.parse returned options
    and options.command is :improve(_, improve)
    and last starting_lineup(_, _) returned start
    and bench_for(shown, start, improve) returns rules
    and found.keeps_rules(start, improve.pinned_slots(), rules)
    and (every name in improve.rest {
      shown.player(name) returns player and not found.best.players.has(player)
    })
    and last findings.spreads(_, _, measured) returned losses
    and measured == [start, found.best]
    and losses == spreads
}

// All standard output goes through `write`, which is what notices that some was lost.
claim never uses Stdout except [write]

data LostOutput { cause: io.Error }

fn print_score(roster: Roster, length: Length, lists: [Text]) {
  lineups: List<Lineup> = if lists.is_empty() {
    [roster.first_nine()]
  } else {
    lists.map(list => roster.lineup(list))
  }

  found = findings.compare(roster, length, lineups)
  write(print => report.comparison(roster, lineups, found, print))
}

fn starting_lineup(roster: Roster, list: Text?) -> Lineup {
  claim if succeeds and list is some(names) {
    roster.lineup(names) returns chosen and result == chosen
  }

  claim if succeeds and list is none { result.players == [0, 1, 2, 3, 4, 5, 6, 7, 8] }

  if list is some(names) { roster.lineup(names) } else { roster.first_nine() }
}

fn bench_for(roster: Roster, start: Lineup, improve: Improve) -> Bench? {
  claim if succeeds { (result is not none) == improve.bench }
  claim if succeeds and result is some(rules) {
    Bench(roster, start, improve.keep, improve.rest, not improve.no_dh) returns asked
      and rules == asked
  }

  if improve.bench {
    Bench(roster, start, improve.keep, improve.rest, has_dh: not improve.no_dh)
  } else {
    none
  }
}

fn print_improve(roster: Roster, length: Length, improve: Improve) {
  start = starting_lineup(roster, improve.lineup)
  rules = bench_for(roster, start, improve)
  found = findings.recommend(roster, length, start, improve.pinned_slots(), rules) catch refusal {
    fail refusal.message(roster, length)
  }

  spreads = findings.spreads(roster, length, found.lineups)
  write(print => report.recommendation(roster, found, spreads, print))
}

fn write(fill: fn(fn([u8]) fails io.Error) fails io.Error) {
  io.with_stdout(fill) catch cause { fail LostOutput { cause } }
}

fn run(options: Options, file: Path) {
  roster = Roster.parse(io.read_text(file))
  length = Length { innings: options.innings, max_batters: options.max_batters }
  match options.command {
    :score(_, score) => print_score(roster, length, score.lineups)
    :improve(_, improve) => print_improve(roster, length, improve)
  }
}

fn complain(exit_code: u8, message: Str) -> u8 {
  io.report(exit_code, "lineup: {system.unquoted_line(message)}")
}

// The advice isn't escaped as a complaint is, since `--lineup` needs each name's exact spelling.
fn refuse(message: day_off.Message) -> u8 {
  exit_code = complain(1, message.reason)
  _ = Stderr.write(message.advice)
  exit_code
}

fn obey_command_line() {
  arguments = Env.args()
  options = Options.parse(arguments.map(argument => argument[..])) catch e {
    if e.reason is not :help { fail e }
    write(print => for line in e.help { print("{line}\n") })
    return
  }

  file = arguments.first_where(argument => argument == options.roster())
    else panic("the roster is an argument")
  run(options, "{file}")
}

fn main() -> u8 {
  obey_command_line() catch e {
    return match e {
      cli.Error(problem) => io.report(2, "lineup: {problem} (see --help)")
      roster.BadLine(problem) => complain(1, "{problem}")
      roster.BadLineup(problem) => complain(1, "{problem}")
      bench.BadBench(problem) => complain(1, "{problem}")
      day_off.Message(message) => refuse(message)
      io.Error(problem) => complain(2, "{problem}")
      LostOutput(lost) => complain(3, "the output is incomplete: {lost.cause}")
    }
  }

  0
}
