// Reads the players from a CSV file.
part of roster

// Published rates are rounded, so a player's chances may miss 1 by this much.
const rounding_allowed = 0.01

// There's room for this many players from the start, which saves growing the lists.
const usual_players = 26

const column_count = 1 + Outcome.all.size

// A roster may have this column too.
const fielding_column = "fielding"

pub data BadLine { line: Size, problem: LineProblem }

pub type LineProblem =
  | not_csv(csv.ErrorKind)
  | missing_column(Text)
  | unknown_column(Text)
  | no_name
  | repeated_name(Text)
  | bad_number(Outcome)
  | no_appearances
  | bad_total(F64)
  | bad_fielding(Text, place.Mistake)

pub BadLine is Shown {
  fn text(self) -> Text {
    reason: Text = match @problem {
      :not_csv(kind) => "{kind.message()}"
      :missing_column(name) => "there's no column called {name}"
      :unknown_column(name) => "the column \"{name}\" isn't one of {columns().join(", ")}"
      :no_name => "a player needs a name"
      :repeated_name(name) => "{name} is already in the roster"
      :bad_number(outcome) => "{outcome.name} has to be a number that isn't negative"
      :no_appearances => "a player needs at least one plate appearance"
      :bad_total(total) => "chances have to add up to 1, but these add up to {total}"
      :bad_fielding(written, mistake) => "in the fielding \"{written}\", {mistake}"
    }

    "line {@line}: {reason}"
  }
}

fn needed_columns() -> List<Text> { ["name"] + Outcome.all.map(outcome => "{outcome.name}") }

fn columns() -> List<Text> { needed_columns() + [fielding_column] }

pub fn Roster.parse(text: Str) -> Roster { read_simple(text) else read_any(text) }

fn read_any(text: Str) -> Roster {
  read_rows(text) catch csv.ParseError(e) {
    fail BadLine { line: e.line, problem: :not_csv(e.kind) }
  }
}

fn read_rows(text: Str) -> Roster {
  var reader = csv.named_reader(text, ',')
  reader.rename_columns(name => name.trim().lower_ascii())
  check_header(reader.names) catch problem { fail BadLine { line: reader.line, problem } }

  var roster = Roster { names: [], chances: [], ids: Map() }
  while reader.next() {
    // A spreadsheet saves a row that was cleared as just its commas.
    if reader.row.all(written => unicode.trim(written).is_empty()) { continue }

    {
      roster.add(player_in(reader))
      if reader.get(fielding_column) is some(written) { roster.fielding.push(places_in(written)) }
    } catch problem {
      fail BadLine { line: reader.line, problem }
    }
  }

  roster
}

// Reads a roster that has just the needed headings, no quotes and no mistakes, in a fraction of the
// time that `read_any` takes. Returns none for any other.
fn read_simple(text: Str) -> Roster? {
  if text.has('"') { return none }

  (header, rows) = text.cut('\n')
  outcomes = try outcome_of_each_column(header.trim_suffix("\r"))

  var roster = Roster { names: [], chances: [], ids: Map() }, rest = try rows
  roster.names.reserve(usual_players)
  roster.chances.reserve(usual_players)
  roster.ids.reserve(usual_players)
  while not rest.is_empty() {
    if after_line(rest) is some(after_blank) {
      rest = after_blank
      continue
    }

    var name = rest[..0], amounts = [0.0; Outcome.all.size]
    for column, outcome in outcomes {
      var end = 0
      while end < rest.size and rest[end] is not ',' | '\r' | '\n' { end += 1 }
      written = unicode.trim(rest[..end])
      if outcome is some(counted) {
        amounts[Int(counted)] = try amount_in(written)
      } else {
        name = written
      }

      rest = try if column < column_count - 1 {
        after_comma(rest[end..])
      } else {
        after_line(rest[end..])
      }
    }

    if name.is_empty() { return none }
    roster.add(Player { name, chances: chances_from(amounts) }) catch _ { return none }
  }

  roster
}

// The column of names has no outcome.
fn outcome_of_each_column(header: Str) -> [Outcome?; column_count]? {
  var outcomes: [Outcome?; column_count] = [none; column_count], seen = [false; column_count]
  var column = 0
  for heading in header.split(',') {
    if column == column_count { return none }
    if heading != "name" { outcomes[column] = try Outcome.from_name(heading) }
    seen[if outcomes[column] is some(outcome) { Int(outcome) + 1 } else { 0 }] = true
    column += 1
  }

  if seen.has(false) { none } else { outcomes }
}

fn after_comma(rest: Str) -> Str? {
  if rest.bytes is [',', ..] { rest[1..] } else { none }
}

fn after_line(rest: Str) -> Str? {
  match rest.bytes {
    [] => rest
    ['\n', ..] => rest[1..]
    ['\r', '\n', ..] => rest[2..]
    else => none
  }
}

// Returns none unless the cell is a number that isn't negative.
fn amount_in(cell: Str) -> F64? {
  if cell.parse_digits(10) is some(count) { return F64(count) }
  amount = try cell.to_float()
  if amount.is_finite() and amount >= 0.0 { amount } else { none }
}

// An unknown column might be an outcome, such as strikeouts, and ignoring it would skew the rest.
fn check_header(names: [Text]) {
  for name in needed_columns() {
    if not names.has(name) { fail LineProblem.missing_column(name) }
  }

  for name in names {
    if not columns().has(name) { fail LineProblem.unknown_column(name) }
  }
}

fn player_in(reader: csv.Reader) -> Player {
  name = cell(reader, "name")
  if name.is_empty() { fail LineProblem.no_name }

  var amounts = [0.0; Outcome.all.size]
  for outcome in Outcome.all {
    amount = cell(reader, outcome.name).to_float() else fail LineProblem.bad_number(outcome)
    if not amount.is_finite() or amount < 0.0 { fail LineProblem.bad_number(outcome) }
    amounts[Int(outcome)] = amount
  }

  Player { name, chances: chances_from(amounts) }
}

fn places_in(written: Str) -> Places {
  place.parse(written) catch mistake { fail LineProblem.bad_fielding(written, mistake) }
}

fn cell(reader: csv.Reader, column: Str) -> Str {
  unicode.trim(reader.get(column) else panic("the header has every column"))
}

// Whole numbers are counts. Any others are chances already, so a wrong total is a typo.
fn chances_from(amounts: [F64; Outcome.all.size]) -> Chances {
  // Rounding can only be followed for numbers of a reasonable size.
  claim if succeeds and matrix.are_up_to(amounts, 1e50) and amounts.sum() >= 0.9 {
    matrix.are_chances(result)
  }

  total = amounts.sum()
  if total == 0.0 { fail LineProblem.no_appearances }

  are_counts = total.is_finite() and amounts.all(amount => amount == amount.floor())
  if not are_counts and (total - 1.0).abs().round_to(9) > rounding_allowed {
    fail LineProblem.bad_total(total.round_to(9))
  }

  shares_of(amounts)
}

fn shares_of(amounts: [F64; Outcome.all.size]) -> Chances {
  claim if matrix.are_up_to(amounts, 1e50) and amounts.sum() >= 0.9 { matrix.are_chances(result) }

  [walk, single, double, triple, home_run, out] = amounts
  total = amounts.sum()
  [walk / total, single / total, double / total, triple / total, home_run / total, out / total]
}
