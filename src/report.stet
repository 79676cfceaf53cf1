// Lays out the results as tables of text.
import printf
import unicode { Align }
import ./game { Distribution }
import ./inning { Slot, lineup_size }
import ./lineup { Lineup, Swap }
import ./roster { Roster }
import ./scorer { Scorer }
import ./search { Change, Pins }

// Figures are printed to this many places.
const places = 4

// High scores share the last row of a distribution, once together they're less likely than this.
const rare = 0.001

// Losing more probability than this can change the last place of the expected runs.
const noticeable_loss = 1e-6

// A lineup, and the heading of its column.
pub data Column { title: Text, lineup: Lineup }

// Sets lineups side by side, with their expected runs and their distributions.
pub fn comparison(roster: Roster, scorer: Scorer, columns: [Column]) -> Text {
  require columns.size > 0

  distributions = columns.map(column => scorer.distribution(column.lineup))
  var text = "{lineups(roster, scorer, columns)}\n{run_chances(columns, distributions)}"
  if distributions.any(each => each.lost > noticeable_loss) {
    text.add("\nEnough was cut off that the runs may be too low, and lineups misranked.")
    text.add("\nA higher --max-batters cuts off less.\n")
  }

  text
}

// Shows the value of each swap from the start, the changes to make, and the lineup that they give.
pub fn recommendation(roster: Roster, scorer: Scorer, start: Lineup, pins: Pins) -> Text {
  advice = search.improve(scorer, start, pins)
  columns = [
    Column { title: "Starting", lineup: start },
    Column { title: "Recommended", lineup: advice.lineup },
  ]

  sections = [
    swap_values(roster, start, scorer.runs(start), search.try_swaps(scorer, start, pins)),
    changes_to_make(roster, start, scorer.runs(start), advice.changes),
    comparison(roster, scorer, columns),
  ]

  sections.join("\n")
}

// Makes a grid with a row for the earlier position of each swap, and a column for the later one.
fn swap_values(roster: Roster, start: Lineup, start_runs: F64, tried: [Change]) -> Text {
  var rows: List<List<Text>> = [row("Swap with", List.filled_by(lineup_size - 1, at => "{at + 2}"))]
  for early in 0..lineup_size - 1 {
    var cells: List<Text> = List.filled(early, "")
    for late in early + 1..lineup_size {
      cells.push(match tried.first_where(change => change.swap == Swap { early, late }) {
        some(change) => signed(change.runs - start_runs)
        none => "pinned"
      })
    }

    rows.push(row("{early + 1} {name_at(roster, start, early)}", cells))
  }

  "Runs gained by each single swap in the starting lineup\n{figure_table(rows)}"
}

fn changes_to_make(roster: Roster, start: Lineup, start_runs: F64, changes: [Change]) -> Text {
  if changes.is_empty() {
    return "Keep the starting lineup: no allowed swap improves it.\n"
  }

  var rows: List<List<Text>> = [row("Changes to make, in order", ["Gain", "Runs"])]
  var lineup = start, runs = start_runs
  for change in changes {
    Swap { early, late } = change.swap
    names = "{name_at(roster, lineup, early)} and {name_at(roster, lineup, late)}"
    label = "Swap {early + 1} and {late + 1}: {names}"
    rows.push(row(label, [signed(change.runs - runs), figure(change.runs)]))
    lineup = lineup.swapped(change.swap)
    runs = change.runs
  }

  figure_table(rows)
}

fn lineups(roster: Roster, scorer: Scorer, columns: [Column]) -> Text {
  require columns.size > 0

  var rows: List<List<Text>> = [row("Position", columns.map(column => column.title))]
  for slot in 0..lineup_size {
    rows.push(row("{slot + 1}", columns.map(column => name_at(roster, column.lineup, slot))))
  }

  runs = columns.map(column => scorer.runs(column.lineup))
  rows.push(row("Expected runs", runs.map(figure)))
  if runs.size > 1 {
    rows.push(row("Difference", [""] + runs[1..].map(other => signed(other - runs[0]))))
  }

  unicode.format_table(rows, [])
}

fn run_chances(columns: [Column], distributions: [Distribution]) -> Text {
  var rows: List<List<Text>> = [row("Chance of runs", columns.map(column => column.title))]
  var runs = 0
  while distributions.any(each => each.at_least(runs) >= rare) {
    rows.push(row("{runs}", distributions.map(each => figure(each.exactly(runs)))))
    runs += 1
  }

  rows.push(row("{runs} or more", distributions.map(each => figure(each.at_least(runs)))))

  // This is usually far too small for a fixed number of places.
  lost = distributions.map(each => printf.format_double(each.lost, 'g', places))
  rows.push(row("Lost to cut-off", lost))
  figure_table(rows)
}

// The first column has labels, and the others have figures.
fn figure_table(rows: [List<Text>]) -> Text {
  require rows.size > 0

  var alignments = List.filled(rows[0].size, Align.right)
  alignments[0] = :left
  unicode.format_table(rows, alignments)
}

fn row(label: Str, cells: List<Text>) -> List<Text> { ["{label}"] + cells }

fn name_at(roster: Roster, lineup: Lineup, slot: Slot) -> Text {
  roster.players[lineup.players[slot]].name
}

fn figure(amount: F64) -> Text { amount.to_fixed(places) }

// A difference that rounds to nothing has no sign.
fn signed(difference: F64) -> Text {
  size = figure(difference.abs())
  if size == figure(0.0) { size } else if difference > 0.0 { "+{size}" } else { "-{size}" }
}

expect [0.25, -0.25, -1e-15].map(signed) == ["+0.2500", "-0.2500", "0.0000"]
