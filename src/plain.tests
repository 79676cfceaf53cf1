// The plain search and report, to test the tuned ones against. Each lineup is scored by itself with
// the full matrices, and the libraries round the figures and lay out the tables.
import printf
import unicode { Align }
import ./bench { Bench }
import ./field { Field }
import ./game { Distribution, Length }
import ./inning { Order, Slot, lineup_size }
import ./lineup { Lineup, PlayerId, Swap }
import ./plain_field
import ./roster { Roster }
import ./samples

// A change as it's listed, with the lineup that it makes and that lineup's runs.
data Change { label: Text, lineup: Lineup, runs: F64 }

fn order_of(roster: Roster, lineup: Lineup) -> Order {
  samples.order_of(lineup.players.map(player => roster.chances[player]))
}

fn runs_of(roster: Roster, length: Length, lineup: Lineup) -> F64 {
  game.expected_runs(order_of(roster, lineup), length)
}

fn with_player(lineup: Lineup, slot: Slot, player: PlayerId) -> Lineup {
  Lineup(lineup.players[..slot] + [player] + lineup.players[slot + 1..])
}

fn outside(roster: Roster, lineup: Lineup) -> List<PlayerId> {
  List.filled_by(roster.names.size, id => PlayerId(id)).filter(id => not lineup.players.has(id))
}

fn obstacle(lineup: Lineup, pins: [Bool], bench: Bench, slot: Slot, player: PlayerId) -> Str? {
  if bench.rested.has(player) { return "rested" }
  if pins[slot] { return "pinned" }
  if bench.kept.has(lineup.players[slot]) { return "kept" }
  if not plain_field.is_covered(bench.field, with_player(lineup, slot, player)) { return "field" }
  none
}

// Returns each allowed change, in the order that settles a tie.
fn try_changes(
  roster: Roster,
  length: Length,
  lineup: Lineup,
  pins: [Bool],
  bench: Bench?,
) -> List<Change> {
  var tried = List<(Text, Lineup)>()
  for early in 0..lineup_size {
    for late in early + 1..lineup_size {
      if pins[early] or pins[late] { continue }
      names = "{name_at(roster, lineup, early)} and {name_at(roster, lineup, late)}"
      tried.push(("Swap {early + 1} and {late + 1}: {names}", lineup.swapped(Swap { early, late })))
    }
  }

  if bench is some(rules) {
    for slot in 0..lineup_size {
      for player in outside(roster, lineup) {
        if obstacle(lineup, pins, rules, slot, player) is not none { continue }
        names = "{roster.names[player]} for {name_at(roster, lineup, slot)}"
        tried.push(("Sub at {slot + 1}: {names}", with_player(lineup, slot, player)))
      }
    }
  }

  tried.map(((label, made)) => Change { label, lineup: made, runs: runs_of(roster, length, made) })
}

fn rested_in(lineup: Lineup, bench: Bench?) -> Int {
  lineup.players.count(player => bench is some(rules) and rules.rested.has(player))
}

// Returns the changes to make, and all that were tried on the way.
fn improve(
  roster: Roster,
  length: Length,
  start: Lineup,
  pins: [Bool],
  bench: Bench?,
) -> (List<Change>, List<Change>) {
  var lineup = start, runs = runs_of(roster, length, start)
  var changes = List<Change>(), all_tried = List<Change>()
  loop {
    tried = try_changes(roster, length, lineup, pins, bench)
    all_tried += tried
    var wanted = tried.filter(change => change.runs - runs >= 0.00005)
    if wanted.is_empty() {
      wanted = tried.filter(change => rested_in(change.lineup, bench) < rested_in(lineup, bench))
    }

    best =
      wanted.first_where(change => wanted.all(other => other.runs - change.runs < 1e-8)) else break
    lineup = best.lineup
    runs = best.runs
    changes.push(best)
  }

  (changes, all_tried)
}

fn end_of(start: Lineup, changes: [Change]) -> Lineup { changes.last()?.lineup else start }

// Returns the reason, if the search ends with a rested player.
pub fn cant_rest(
  roster: Roster,
  length: Length,
  start: Lineup,
  pins: [Bool],
  bench: Bench,
) -> Text? {
  end = end_of(start, improve(roster, length, start, pins, bench).0)
  slot = try end.players.find_where(player => bench.rested.has(player))
  name = name_at(roster, end, slot)
  if pins[slot] { return "{name} can't rest, since he's pinned" }
  if bench.kept.has(end.players[slot]) { return "{name} can't rest, since he's kept" }

  everyone = List.filled_by(roster.names.size, id => PlayerId(id))
  rested = everyone.filter(id => bench.rested.has(id)).map(id => roster.names[id])
  code = plain_field.first_gap(bench.field, everyone.filter(id => not bench.rested.has(id)))
    else panic("the search gave up, though the others can cover the field")
  "the field can't be covered without {rested.join(" and ")}: nobody is left to play {code}"
}

// Returns the refusal, if the search ends with fewer runs than the start. No name needs quotes.
pub fn refusal(roster: Roster, length: Length, start: Lineup, pins: [Bool], bench: Bench) -> Text? {
  (changes, tried) = improve(roster, length, start, pins, bench)
  best = end_of(start, changes)
  (start_runs, runs) = (runs_of(roster, length, start), runs_of(roster, length, best))
  is_tie = (runs - start_runs).abs() < 1e-8
  if runs >= start_runs or (is_tie and figure(runs) == figure(start_runs)) { return none }

  rested = start.players.filter(id => bench.rested.has(id)).map(id => roster.names[id])
  "no lineup was found that rests {rested.join(" and ")} and scores as much as the start.\n"
    + "The best found scores {figure(runs)} against {figure(start_runs)}. "
    + "To start from it, give this as --lineup:\n"
    + "{best.players.map(id => roster.names[id]).join(",")}\n"
    + warning(roster, length, [start, best], tried, "change")
}

// Figures are printed to this many places.
const places = 4

// High scores share the last row of a distribution, once together they're less likely than this.
const rare = 0.001

// Losing more probability than this can change the last place of the expected runs.
const noticeable_loss = 1e-6

const remedy = "\nA higher --max-batters cuts off less.\n"

// Returns the two lines of warning for these printed lineups and changes that were tried, or "".
fn warning(roster: Roster, length: Length, printed: [Lineup], tried: [Change], word: Str) -> Text {
  if printed.any(
    lineup => game.distribution(order_of(roster, lineup), length).lost > noticeable_loss
  ) {
    "Enough was cut off that the runs may be too low, and lineups misranked.{remedy}"
  } else if tried.any(
    change => game.lost(order_of(roster, change.lineup), length) > noticeable_loss
  ) {
    "Enough was cut off from a {word} that was tried that its gain may be too low.{remedy}"
  } else {
    ""
  }
}

fn with_warning(report: Str, warning_lines: Str) -> Text {
  if warning_lines.is_empty() { report } else { "{report}\n{warning_lines}" }
}

// A lineup, and the heading of its column.
data Column { title: Text, lineup: Lineup }

pub fn score(roster: Roster, length: Length, chosen: [Lineup]) -> Text {
  columns =
    List.filled_by(chosen.size, at => Column { title: "Lineup {at + 1}", lineup: chosen[at] })
  with_warning(comparison(roster, length, columns), warning(roster, length, chosen, [], ""))
}

// Sets lineups side by side, with their expected runs and their distributions.
fn comparison(roster: Roster, length: Length, columns: [Column], bench: Bench? = none) -> Text {
  require columns.size > 0

  distributions = columns.map(column => game.distribution(order_of(roster, column.lineup), length))
  var text = "{lineups(roster, length, columns)}\n"
  if bench is some(rules) { text.add("{fielding(roster, columns, rules.field)}\n") }
  text.add(run_chances(columns, distributions))
  text
}

// Shows the value of each change from the start, those to make, and the lineup that they give.
pub fn recommendation(
  roster: Roster,
  length: Length,
  start: Lineup,
  pins: [Bool],
  bench: Bench? = none,
) -> Text {
  (changes, tried) = improve(roster, length, start, pins, bench)
  start_runs = runs_of(roster, length, start)
  columns = [
    Column { title: "Starting", lineup: start },
    Column { title: "Recommended", lineup: end_of(start, changes) },
  ]

  var sections: List<Text> = [swap_values(roster, length, start, pins)]
  if bench is some(rules) and roster.names.size > lineup_size {
    sections.push(substitution_values(roster, length, start, pins, rules))
  }

  word = if bench is none { "swap" } else { "change" }
  sections.push(changes_to_make(start_runs, changes, word))
  sections.push(comparison(roster, length, columns, bench))

  printed = columns.map(column => column.lineup)
  with_warning(sections.join("\n"), warning(roster, length, printed, tried, word))
}

fn gain(roster: Roster, length: Length, start: Lineup, made: Lineup) -> Text {
  signed(runs_of(roster, length, made) - runs_of(roster, length, start))
}

// Makes a grid with a row for the earlier position of each swap, and a column for the later one.
fn swap_values(roster: Roster, length: Length, start: Lineup, pins: [Bool]) -> Text {
  var rows: List<List<Text>> = [row("Swap with", List.filled_by(lineup_size - 1, at => "{at + 2}"))]
  for early in 0..lineup_size - 1 {
    var cells: List<Text> = List.filled(early, "")
    for late in early + 1..lineup_size {
      made = start.swapped(Swap { early, late })
      cells.push(
        if pins[early] or pins[late] { "pinned" } else { gain(roster, length, start, made) }
      )
    }

    rows.push(row("{early + 1} {name_at(roster, start, early)}", cells))
  }

  "Runs gained by each single swap in the starting lineup\n{figure_table(rows)}"
}

// Each column has room for `rested` or `pinned`, even if it has just `field` or `kept`.
fn substitution_values(
  roster: Roster,
  length: Length,
  start: Lineup,
  pins: [Bool],
  bench: Bench,
) -> Text {
  var rows: List<List<Text>> = [
    row("Put in at", List.filled_by(lineup_size, at => "{at + 1}".pad_start(6))),
  ]
  for player in outside(roster, start) {
    rows.push(row(roster.names[player], List.filled_by(lineup_size, slot => {
      if obstacle(start, pins, bench, slot, player) is some(word) { return "{word}" }
      gain(roster, length, start, with_player(start, slot, player))
    })))
  }

  "Runs gained by each single substitution in the starting lineup\n{figure_table(rows)}"
}

fn changes_to_make(start_runs: F64, changes: [Change], word: Str) -> Text {
  if changes.is_empty() {
    return "Keep the starting lineup: no allowed {word} improves it.\n"
  }

  var rows: List<List<Text>> = [row("Changes to make, in order", ["Gain", "Runs"])]
  var runs = start_runs
  for change in changes {
    rows.push(row(change.label, [signed(change.runs - runs), figure(change.runs)]))
    runs = change.runs
  }

  figure_table(rows)
}

fn fielding(roster: Roster, columns: [Column], field: Field) -> Text {
  fielders =
    columns.map(column => plain_field.fielders(field, column.lineup) else panic("it's covered"))
  var rows: List<List<Text>> = [row("Fielding", columns.map(column => column.title))]
  for at, code in plain_field.codes(field) {
    rows.push(row(code, fielders.map(players => roster.names[players[at]])))
  }

  unicode.format_table(rows, [])
}

fn lineups(roster: Roster, length: Length, columns: [Column]) -> Text {
  require columns.size > 0

  var rows: List<List<Text>> = [row("Position", columns.map(column => column.title))]
  for slot in 0..lineup_size {
    rows.push(row("{slot + 1}", columns.map(column => name_at(roster, column.lineup, slot))))
  }

  runs = columns.map(column => runs_of(roster, length, column.lineup))
  rows.push(row("Expected runs", runs.map(figure)))
  if runs.size > 1 {
    rows.push(row("Difference", [""] + runs[1..].map(other => signed(other - runs[0]))))
  }

  unicode.format_table(rows, [])
}

fn run_chances(columns: [Column], distributions: [Distribution]) -> Text {
  var rows: List<List<Text>> = [row("Chance of runs", columns.map(column => column.title))]
  var runs = 0
  while distributions.any(each => each.at_least(runs) >= rare) {
    rows.push(row("{runs}", distributions.map(each => figure(each.exactly(runs)))))
    runs += 1
  }

  rows.push(row("{runs} or more", distributions.map(each => figure(each.at_least(runs)))))

  // This is usually far too small for a fixed number of places.
  lost = distributions.map(each => printf.format_double(each.lost, 'g', places))
  rows.push(row("Lost to cut-off", lost))
  figure_table(rows)
}

// The first column has labels, and the others have figures.
fn figure_table(rows: [List<Text>]) -> Text {
  require rows.size > 0

  var alignments = List.filled(rows[0].size, Align.right)
  alignments[0] = :left
  unicode.format_table(rows, alignments)
}

fn row(label: Str, cells: List<Text>) -> List<Text> { ["{label}"] + cells }

fn name_at(roster: Roster, lineup: Lineup, slot: Slot) -> Text {
  roster.names[lineup.players[slot]]
}

fn figure(amount: F64) -> Text { amount.to_fixed(places) }

// A difference that rounds to nothing has no sign.
fn signed(difference: F64) -> Text {
  size = figure(difference.abs())
  if size == figure(0.0) { size } else if difference > 0.0 { "+{size}" } else { "-{size}" }
}
