// Reads the players from a CSV file, and picks lineups from them by name.
import csv
import unicode
import ./inning { lineup_size }
import ./lineup { Lineup, PlayerId }
import ./matrix { Chances }
import ./plays { Outcome }

// Published rates are rounded, so a player's chances may miss 1 by this much.
const rounding_allowed = 0.01

data Player { name: Text, chances: Chances }

// A player has the same place in both lists. `ids` finds a player by the `unicode.name_key` of his
// name.
pub type Roster {
  pub readonly names: List<Text>,
  pub readonly chances: List<Chances>,
  ids: Map<Text, PlayerId>,
}

pub data BadLine { line: Size, problem: LineProblem }

pub type LineProblem =
  | not_csv(csv.ErrorKind)
  | missing_column(Text)
  | unknown_column(Text)
  | no_name
  | repeated_name(Text)
  | bad_number(Outcome)
  | no_appearances
  | bad_total(F64)

pub type BadLineup = not_csv | wrong_size(Int) | unknown(Text) | repeated(Text) | short_roster(Size)

pub BadLine is Shown {
  fn text(self) -> Text {
    reason: Text = match @problem {
      :not_csv(kind) => "{kind.message()}"
      :missing_column(name) => "there's no column called {name}"
      :unknown_column(name) => "the column \"{name}\" isn't one of {columns().join(", ")}"
      :no_name => "a player needs a name"
      :repeated_name(name) => "{name} is already in the roster"
      :bad_number(outcome) => "{outcome.name} has to be a number that isn't negative"
      :no_appearances => "a player needs at least one plate appearance"
      :bad_total(total) => "chances have to add up to 1, but these add up to {total}"
    }

    "line {@line}: {reason}"
  }
}

pub BadLineup is Shown {
  fn text(self) -> Text {
    match self {
      :not_csv => "a lineup is one line of names, which are separated and quoted as in CSV"
      :wrong_size(size) => "a lineup needs {lineup_size} players, but this one has {size}"
      :unknown(name) => "\"{name}\" isn't in the roster"
      :repeated(name) => "{name} is in the lineup twice"
      :short_roster(size) => "a lineup needs {lineup_size} players, but the roster has {size}"
    }
  }
}

pub fn Roster.parse(text: Str) -> Roster {
  read_rows(text) catch csv.ParseError(e) {
    fail BadLine { line: e.line, problem: :not_csv(e.kind) }
  }
}

// Returns the lineup that a list such as "Ames, Boyd, Cruz" names.
pub fn Roster.lineup(self, list: Str) -> Lineup {
  rows = csv.rows(list, ',') catch _ { fail BadLineup.not_csv }
  [names] = rows else fail BadLineup.not_csv
  players = names.map(name => {
    @ids.get(unicode.name_key(name)) else fail BadLineup.unknown(unicode.trim(name))
  })

  Lineup(players) catch problem {
    match problem {
      :wrong_size(size) => fail BadLineup.wrong_size(size)
      :repeated(player) => fail BadLineup.repeated(@names[player])
    }
  }
}

pub fn Roster.first_nine(self) -> Lineup {
  if @names.size < lineup_size { fail BadLineup.short_roster(@names.size) }
  Lineup(List.filled_by(lineup_size, id => id)) catch _ { panic("these nine are all different") }
}

fn columns() -> List<Text> { ["name"] + Outcome.all.map(outcome => "{outcome.name}") }

fn read_rows(text: Str) -> Roster {
  var reader = csv.named_reader(text, ',')
  reader.rename_columns(name => name.trim().lower_ascii())
  check_header(reader.names) catch problem { fail BadLine { line: reader.line, problem } }

  var roster = Roster { names: [], chances: [], ids: Map() }
  while reader.next() {
    roster.add(player_in(reader)) catch problem { fail BadLine { line: reader.line, problem } }
  }

  roster
}

// An unknown column might be an outcome, such as strikeouts, and ignoring it would skew the rest.
fn check_header(names: [Text]) {
  for name in columns() {
    if not names.has(name) { fail LineProblem.missing_column(name) }
  }

  for name in names {
    if not columns().has(name) { fail LineProblem.unknown_column(name) }
  }
}

fn Roster.add(edit self, take player: Player) {
  key = unicode.name_key(player.name)
  if @ids.has(key) { fail LineProblem.repeated_name(player.name) }
  @ids[key] = @names.size
  @chances.push(player.chances)
  @names.push(take player.name)
}

fn player_in(reader: csv.Reader) -> Player {
  name = cell(reader, "name")
  if name.is_empty() { fail LineProblem.no_name }

  var amounts = [0.0; Outcome.all.size]
  for outcome in Outcome.all {
    amount = cell(reader, outcome.name).to_float() else fail LineProblem.bad_number(outcome)
    if not amount.is_finite() or amount < 0.0 { fail LineProblem.bad_number(outcome) }
    amounts[Int(outcome)] = amount
  }

  Player { name, chances: chances_from(amounts) }
}

fn cell(reader: csv.Reader, column: Str) -> Str {
  unicode.trim(reader.get(column) else panic("the header has every column"))
}

// Whole numbers are counts. Any others are chances already, so a wrong total is a typo.
fn chances_from(take amounts: [F64; Outcome.all.size]) -> Chances {
  total = amounts.sum()
  if total == 0.0 { fail LineProblem.no_appearances }

  are_counts = total.is_finite() and amounts.all(amount => amount == amount.floor())
  if not are_counts and (total - 1.0).abs().round_to(9) > rounding_allowed {
    fail LineProblem.bad_total(total.round_to(9))
  }

  for edit amount in amounts { amount /= total }
  amounts
}
