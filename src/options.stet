// Reads the command line.
import cli
import ./game { Innings }
import ./inning { MaxBatters, lineup_size }
import ./lineup { Pins }

const tool = "lineup"

// Works out a batting order's expected runs. ROSTER is a CSV file with the columns name, walk,
// single, double, triple, home_run and out, which hold each player's counts or chances.
// For --bench, a fielding column lists the places that he can play, with his usual one first, as in
// SS/2B.
pub data Options {
  innings: Innings = 9,          // the innings in a game
  max_batters: MaxBatters = 60,  // cut off an inning after this many batters
  command: Command,
}

pub type Command =
  | score(roster: FileName, Score)      // compare lineups by their runs
  | improve(roster: FileName, Improve)  // try swaps, and recommend an order

pub data Score {
  lineups: List<Text>,  // nine names with commas between, or else the roster's first nine
}

pub data Improve {
  // nine names with commas between, or else the roster's first nine (the last one given counts)
  lineup: Text?,
  // keep the player who starts in this position there
  pins: List<Position>,
  // try substitutions too, with the field covered. Only runs count, not how well anyone fields
  bench: Bool = false,
  // with --bench, don't take this starter out
  keep: List<Text> = [],
  // with --bench, leave this player out of the recommended lineup
  rest: List<Text> = [],
  // with --bench, the ninth place is P and not DH
  no_dh: Bool = false,
}
  where bench or keep.is_empty(), "--keep needs --bench",
    bench or rest.is_empty(), "--rest needs --bench",
    bench or not no_dh, "--no-dh needs --bench"

// A `cli.File` would be checked in the same way. But with `cli.read`, which that needs, the runtime
// reads the command line too as it starts, and that takes longer than the search does.
type NotEmpty = Text where not it.is_empty(), "the path is empty"

pub type FileName = NotEmpty
  where it != "-", "- isn't accepted in place of a file. For a file with that name, write ./-"

// People count positions from 1.
pub type Position = Int where 1 <= it <= lineup_size

Options is cli.Cli { command as "COMMAND" }
Score is cli.Cli { lineups as "-l --lineup NAMES" }

Improve is cli.Cli {
  lineup as "-l --lineup NAMES",
  pins as "-p --pin POSITION",
  keep as "--keep NAME",
  rest as "--rest NAME"
}

pub fn Options.parse(words: [Str]) -> Options {
  claim if usual_options(words) returns some(usual) { succeeds and result == usual }

  usual_options(words) else any_options(words)
}

pub fn Options.roster(self) -> Str {
  match @command {
    :score(name, _) | :improve(name, _) => name
  }
}

pub fn Improve.pinned_slots(self) -> Pins {
  claim every slot in 0..lineup_size { result[slot] == @pins.has(slot + 1) }

  var pins = [false; lineup_size]
  for position in @pins { pins[position - 1] = true }
  pins
}

fn any_options(words: [Str]) -> Options {
  options = cli.parse<Options>(tool, words) catch e {
    if e.reason is :bad_number | :invalid { refuse_dashed_roster(words) }
    fail e
  }

  refuse_dashed_roster(words)
  options
}

// A word such as -3 can be a text, but as a file it's likelier to be a mistyped option. So it's
// refused, ahead of any bad value and in the words that a `cli.File` has for it.
fn refuse_dashed_roster(words: [Str]) {
  var is_value = false
  for word in words {
    if word == "--" { return }
    if not is_value and word.bytes is ['-', '0'..='9' | '.' | ' ', ..] {
      if word[1] == '.' { fail cli.invalid(tool, "unknown option {word}") }
      fail cli.invalid(tool, "unknown option {word}. To pass it as an argument, put -- before it")
    }

    is_value = word is "-l" | "--lineup" | "-p" | "--pin" | "--keep" | "--rest" | "--innings"
      | "--max-batters"
  }
}

// Reads a command, a roster, and then options that each have a value after them, in far less time
// than the library takes. Returns none for any other line, including every one that has a mistake
// or asks for the bench.
fn usual_options(words: [Str]) -> Options? {
  // Each pin that's asked for is kept, and no other is added.
  claim if result is some(options) and options.command is :improve(_, improve) {
    every position: Position {
      improve.pins.has(position) == asks_for_pin(words, words.size, position)
    }
  }

  // `score` gets each lineup that was typed, in order, and `improve` the last of them.
  claim if result is some(options) {
    typed = lineups_typed(words, words.size)
    match options.command {
      :score(_, score) => score.lineups == typed
      :improve(_, improve) => improve.lineup == typed.last()
    }
  }

  if words.size < 2 or words.size % 2 != 0 { return none }
  is_improve = words[0] == "improve"
  if not is_improve and words[0] != "score" { return none }
  if words[1].is_empty() or words[1].starts_with("-") { return none }

  var options = Options { command: :score(words[1], Score { lineups: [] }) }
  var lineups = List<Text>(), pins = List<Position>()
  for at in 2..words.size by 2 {
    invariant every position: Position { pins.has(position) == asks_for_pin(words, at, position) }
    invariant lineups == lineups_typed(words, at)

    value = words[at + 1]
    if value.starts_with("-") { return none }
    match words[at] {
      "-l" | "--lineup" => lineups.push(value)
      "-p" | "--pin" if is_improve => pins.push(try Position.of(try value.parse_digits(10)))
      "--innings" => options.innings = try Innings.of(try value.parse_digits(10))
      "--max-batters" => options.max_batters = try MaxBatters.of(try value.parse_digits(10))
      else => return none
    }
  }

  options.command = if is_improve {
    :improve(words[1], Improve { lineup: lineups.pop(), pins })
  } else {
    :score(words[1], Score { lineups })
  }

  options
}

// Says whether one of the options before `end` pins this position.
spec fn asks_for_pin(words: [Str], end: Int, position: Position) -> Bool {
  4 <= end <= words.size
    and (asks_for_pin(words, end - 2, position)
      or (words[end - 2] is "-p" | "--pin" and words[end - 1].parse_digits(10) == position))
}

// Returns the value of each `--lineup` among the options before `end`.
spec fn lineups_typed(words: [Str], end: Int) -> List<Text> {
  if not (4 <= end <= words.size) { return [] }
  earlier = lineups_typed(words, end - 2)
  if words[end - 2] is "-l" | "--lineup" { earlier + [words[end - 1]] } else { earlier }
}
