// The plain search and report, to test the tuned ones against. Each lineup is scored by itself with
// the full matrices, and the libraries round the figures and lay out the tables.
import printf
import unicode { Align }
import ./game { Distribution, Length }
import ./inning { Order, Slot, lineup_size }
import ./lineup { Lineup, Swap }
import ./roster { Roster }
import ./samples

data Change { swap: Swap, runs: F64 }

fn order_of(roster: Roster, lineup: Lineup) -> Order {
  samples.order_of(lineup.players.map(player => roster.chances[player]))
}

fn runs_of(roster: Roster, length: Length, lineup: Lineup) -> F64 {
  game.expected_runs(order_of(roster, lineup), length)
}

fn allowed_swaps(pins: [Bool]) -> List<Swap> {
  var swaps = List<Swap>()
  for early in 0..lineup_size {
    for late in early + 1..lineup_size {
      if not pins[early] and not pins[late] { swaps.push(Swap { early, late }) }
    }
  }

  swaps
}

fn try_swaps(roster: Roster, length: Length, lineup: Lineup, pins: [Bool]) -> List<Change> {
  allowed_swaps(pins)
    .map(swap => Change { swap, runs: runs_of(roster, length, lineup.swapped(swap)) })
}

fn improve(roster: Roster, length: Length, start: Lineup, pins: [Bool]) -> (Lineup, List<Change>) {
  var lineup = start, runs = runs_of(roster, length, start), changes = List<Change>()
  loop {
    gains = try_swaps(roster, length, lineup, pins).filter(change => change.runs - runs >= 0.00005)
    best =
      gains.first_where(change => gains.all(other => other.runs - change.runs < 1e-8)) else break
    lineup = lineup.swapped(best.swap)
    runs = best.runs
    changes.push(best)
  }

  (lineup, changes)
}

// Figures are printed to this many places.
const places = 4

// High scores share the last row of a distribution, once together they're less likely than this.
const rare = 0.001

// Losing more probability than this can change the last place of the expected runs.
const noticeable_loss = 1e-6

const remedy = "\nA higher --max-batters cuts off less.\n"

// A lineup, and the heading of its column.
data Column { title: Text, lineup: Lineup }

pub fn score(roster: Roster, length: Length, chosen: [Lineup]) -> Text {
  columns =
    List.filled_by(chosen.size, at => Column { title: "Lineup {at + 1}", lineup: chosen[at] })
  comparison(roster, length, columns)
}

// Sets lineups side by side, with their expected runs and their distributions.
fn comparison(roster: Roster, length: Length, columns: [Column]) -> Text {
  require columns.size > 0

  distributions = columns.map(column => game.distribution(order_of(roster, column.lineup), length))
  var text = "{lineups(roster, length, columns)}\n{run_chances(columns, distributions)}"
  if distributions.any(each => each.lost > noticeable_loss) {
    text.add("\nEnough was cut off that the runs may be too low, and lineups misranked.")
    text.add(remedy)
  }

  text
}

// Shows the value of each swap from the start, the changes to make, and the lineup that they give.
pub fn recommendation(roster: Roster, length: Length, start: Lineup, pins: [Bool]) -> Text {
  (best, changes) = improve(roster, length, start, pins)
  start_runs = runs_of(roster, length, start)
  columns = [
    Column { title: "Starting", lineup: start },
    Column { title: "Recommended", lineup: best },
  ]

  sections = [
    swap_values(roster, start, start_runs, try_swaps(roster, length, start, pins)),
    changes_to_make(roster, start, start_runs, changes),
    comparison(roster, length, columns),
  ]

  text = sections.join("\n")
  if text.ends_with(remedy) or not tried_a_loss(roster, length, start, changes, pins) {
    return text
  }

  "{text}\nEnough was cut off from a swap that was tried that its gain may be too low.{remedy}"
}

fn tried_a_loss(
  roster: Roster,
  length: Length,
  start: Lineup,
  changes: [Change],
  pins: [Bool],
) -> Bool {
  var reached: List<Lineup> = [start]
  for at, change in changes { reached.push(reached[at].swapped(change.swap)) }
  reached.any(lineup => allowed_swaps(pins).any(swap => {
    game.lost(order_of(roster, lineup.swapped(swap)), length) > noticeable_loss
  }))
}

// Makes a grid with a row for the earlier position of each swap, and a column for the later one.
fn swap_values(roster: Roster, start: Lineup, start_runs: F64, tried: [Change]) -> Text {
  var rows: List<List<Text>> = [row("Swap with", List.filled_by(lineup_size - 1, at => "{at + 2}"))]
  for early in 0..lineup_size - 1 {
    var cells: List<Text> = List.filled(early, "")
    for late in early + 1..lineup_size {
      cells.push(match tried.first_where(change => change.swap == Swap { early, late }) {
        some(change) => signed(change.runs - start_runs)
        none => "pinned"
      })
    }

    rows.push(row("{early + 1} {name_at(roster, start, early)}", cells))
  }

  "Runs gained by each single swap in the starting lineup\n{figure_table(rows)}"
}

fn changes_to_make(roster: Roster, start: Lineup, start_runs: F64, changes: [Change]) -> Text {
  if changes.is_empty() {
    return "Keep the starting lineup: no allowed swap improves it.\n"
  }

  var rows: List<List<Text>> = [row("Changes to make, in order", ["Gain", "Runs"])]
  var lineup = start, runs = start_runs
  for change in changes {
    Swap { early, late } = change.swap
    names = "{name_at(roster, lineup, early)} and {name_at(roster, lineup, late)}"
    label = "Swap {early + 1} and {late + 1}: {names}"
    rows.push(row(label, [signed(change.runs - runs), figure(change.runs)]))
    lineup = lineup.swapped(change.swap)
    runs = change.runs
  }

  figure_table(rows)
}

fn lineups(roster: Roster, length: Length, columns: [Column]) -> Text {
  require columns.size > 0

  var rows: List<List<Text>> = [row("Position", columns.map(column => column.title))]
  for slot in 0..lineup_size {
    rows.push(row("{slot + 1}", columns.map(column => name_at(roster, column.lineup, slot))))
  }

  runs = columns.map(column => runs_of(roster, length, column.lineup))
  rows.push(row("Expected runs", runs.map(figure)))
  if runs.size > 1 {
    rows.push(row("Difference", [""] + runs[1..].map(other => signed(other - runs[0]))))
  }

  unicode.format_table(rows, [])
}

fn run_chances(columns: [Column], distributions: [Distribution]) -> Text {
  var rows: List<List<Text>> = [row("Chance of runs", columns.map(column => column.title))]
  var runs = 0
  while distributions.any(each => each.at_least(runs) >= rare) {
    rows.push(row("{runs}", distributions.map(each => figure(each.exactly(runs)))))
    runs += 1
  }

  rows.push(row("{runs} or more", distributions.map(each => figure(each.at_least(runs)))))

  // This is usually far too small for a fixed number of places.
  lost = distributions.map(each => printf.format_double(each.lost, 'g', places))
  rows.push(row("Lost to cut-off", lost))
  figure_table(rows)
}

// The first column has labels, and the others have figures.
fn figure_table(rows: [List<Text>]) -> Text {
  require rows.size > 0

  var alignments = List.filled(rows[0].size, Align.right)
  alignments[0] = :left
  unicode.format_table(rows, alignments)
}

fn row(label: Str, cells: List<Text>) -> List<Text> { ["{label}"] + cells }

fn name_at(roster: Roster, lineup: Lineup, slot: Slot) -> Text {
  roster.names[lineup.players[slot]]
}

fn figure(amount: F64) -> Text { amount.to_fixed(places) }

// A difference that rounds to nothing has no sign.
fn signed(difference: F64) -> Text {
  size = figure(difference.abs())
  if size == figure(0.0) { size } else if difference > 0.0 { "+{size}" } else { "-{size}" }
}
