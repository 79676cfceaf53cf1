// Prints the findings as tables of text.
import ./bench { Obstacle }
import ./findings { Comparison, Fielding, Recommendation, Runs, Spread, Substitute }
import ./inning { Slot, lineup_size }
import ./layout { Line, figure_width, width_of }
import ./lineup { Lineup, Move, Swap }
import ./roster { Roster }

const pinned = "pinned"

// Each column of substitutions has room for any obstacle's name, whichever of them it has.
const obstacle_width =
  Obstacle.all.map(obstacle => obstacle.name.size).max() else panic("there are obstacles")

const remedy = "A higher --max-batters cuts off less.\n"

// Sets lineups side by side, with their expected runs and their distributions.
pub fn comparison<E>(
  roster: Roster,
  lineups: [Lineup],
  found: Comparison,
  print: fn([u8]) fails E,
) {
  claim before positions(names, listed, _, _, _, _) {
    identical(names, roster) and listed == lineups
  }

  claim if succeeds { positions.calls.size == 1 }

  titles = List.filled_by(lineups.size, at => "Lineup {at + 1}")
  side_by_side(roster, lineups, titles, found.runs, none, found.spreads, print)
  warn(loss_warning(found.spreads), print)
}

// Shows the value of each change from the start, those to make, and the lineup that they give.
pub fn recommendation<E>(
  roster: Roster,
  found: Recommendation,
  spreads: [Spread],
  print: fn([u8]) fails E,
) {
  // The names and the runs that are printed side by side are those that were found.
  claim before orders(names, lineups, _, runs, _) {
    identical(names, roster) and lineups == found.lineups and runs == found.runs
  }

  claim before positions(names, lineups, _, _, _, _) {
    identical(names, roster) and lineups == found.lineups
  }

  claim before place_rows(names, fielding, _, _, _, _) {
    identical(names, roster) and found.fielding == fielding
  }

  claim if succeeds { positions.calls.size == 1 }
  claim if succeeds and found.fielding is not none { place_rows.calls.size == 1 }

  swap_values(roster, found, print)
  print("\n")
  if not found.substitutes.is_empty() {
    substitution_values(roster, found.substitutes, print)
    print("\n")
  }

  changes_to_make(roster, found, print)
  print("\n")
  titles: List<Text> = ["Starting", "Recommended"]
  side_by_side(roster, found.lineups, titles, found.runs, found.fielding, spreads, print)
  warn(search_warning(spreads, found.is_tried_loss_noticeable, found.has_bench), print)
}

fn word_for_change(has_bench: Bool) -> Str {
  if has_bench { "change" } else { "swap" }
}

fn side_by_side<E>(
  roster: Roster,
  lineups: [Lineup],
  titles: [Text],
  runs: [Runs],
  fielding: Fielding?,
  spreads: [Spread],
  print: fn([u8]) fails E,
) {
  orders(roster, lineups, titles, runs, print)
  print("\n")
  if fielding is some(found) {
    who_fields_where(roster, titles, found, print)
    print("\n")
  }

  run_chances(titles, spreads, print)
}

fn warn<E>(warning: Text?, print: fn([u8]) fails E) {
  if warning is some(lines) { print("\n{lines}") }
}

// Warns if any of the lineups that are printed is often cut off.
fn loss_warning(spreads: [Spread]) -> Text? {
  if not spreads.any(spread => spread.is_loss_noticeable) { return none }
  "Enough was cut off that the runs may be too low, and lineups misranked.\n{remedy}"
}

// Warns of the lineups that are printed, or else of a change that the search tried.
pub fn search_warning(spreads: [Spread], is_tried_loss_noticeable: Bool, has_bench: Bool) -> Text? {
  if loss_warning(spreads) is some(warning) { return warning }
  if not is_tried_loss_noticeable { return none }

  change = word_for_change(has_bench)
  "Enough was cut off from a {change} that was tried that its gain may be too low.\n{remedy}"
}

// Prints a grid with a row for the earlier position of each swap, and a column for the later one.
fn swap_values<E>(roster: Roster, found: Recommendation, print: fn([u8]) fails E) {
  heading = "Swap with"
  labels = List.filled_by(lineup_size - 1, at => "{at + 1} {name_at(roster, found.lineups[0], at)}")

  // The labels take the first column, since no swap's later slot is the first.
  var widths: [Size; lineup_size] = [pinned.size; lineup_size]
  widths[0] = heading.size
  for early, label in labels {
    widths[0] = max(widths[0], width_of(label))
    for late, gain in found.gains[early] {
      if gain is some(figure) {
        widths[late] = max(widths[late], figure_width(figure, :signed))
      }
    }
  }

  print("Runs gained by each single swap in the starting lineup\n")
  var line = Line()
  line.left(heading, widths[0])
  for late in 1..lineup_size { line.right("{late + 1}", widths[late]) }
  line.end(print)
  for early, label in labels {
    line.left(label, widths[0])
    for late in 1..lineup_size {
      match found.gains[early][late] {
        some(gain) => line.right_figure(gain, :signed, widths[late])
        none => line.right(if late > early { pinned } else { "" }, widths[late])
      }
    }

    line.end(print)
  }
}

// Prints a grid with a row for each bench player, and a column for each position.
fn substitution_values<E>(roster: Roster, substitutes: [Substitute], print: fn([u8]) fails E) {
  heading = "Put in at"
  var name_width = heading.size, widths: [Size; lineup_size] = [obstacle_width; lineup_size]
  for substitute in substitutes {
    name_width = max(name_width, width_of(roster.names[substitute.player]))
    for slot, value in substitute.values {
      if value is :gain(gain) {
        widths[slot] = max(widths[slot], figure_width(gain, :signed))
      }
    }
  }

  print("Runs gained by each single substitution in the starting lineup\n")
  var line = Line()
  line.left(heading, name_width)
  for slot, width in widths { line.right("{slot + 1}", width) }
  line.end(print)
  for substitute in substitutes {
    line.left(roster.names[substitute.player], name_width)
    for slot, value in substitute.values {
      match value {
        :gain(gain) => line.right_figure(gain, :signed, widths[slot])
        :barred(obstacle) => line.right(obstacle.name, widths[slot])
      }
    }

    line.end(print)
  }
}

fn changes_to_make<E>(roster: Roster, found: Recommendation, print: fn([u8]) fails E) {
  if found.steps.is_empty() {
    print("Keep the starting lineup: no allowed {word_for_change(found.has_bench)} improves it.\n")
    return
  }

  heading = "Changes to make, in order"
  var labels = List<Text>(), lineup = found.lineups[0]
  var label_width = heading.size, gain_width = 0, runs_width = 0
  for step in found.steps {
    label = label_of(roster, lineup, step.move)
    label_width = max(label_width, width_of(label))
    gain_width = max(gain_width, figure_width(step.gain, :signed))
    runs_width = max(runs_width, figure_width(step.runs, :plain))
    labels.push(label)
    lineup = lineup.after(step.move)
  }

  var line = Line()
  line.left(heading, label_width)
  line.right("Gain", gain_width)
  line.right("Runs", runs_width)
  line.end(print)
  for at, step in found.steps {
    line.left(labels[at], label_width)
    line.right_figure(step.gain, :signed, gain_width)
    line.right_figure(step.runs, :plain, runs_width)
    line.end(print)
  }
}

fn label_of(roster: Roster, before: Lineup, move: Move) -> Text {
  match move {
    :swap(Swap { early, late }) => {
      (first, second) = (name_at(roster, before, early), name_at(roster, before, late))
      "Swap {early + 1} and {late + 1}: {first} and {second}"
    }
    :sub(sub) => {
      (entering, leaving) = (roster.names[sub.player], name_at(roster, before, sub.slot))
      "Sub at {sub.slot + 1}: {entering} for {leaving}"
    }
  }
}

fn orders<E>(
  roster: Roster,
  lineups: [Lineup],
  titles: [Text],
  columns: [Runs],
  print: fn([u8]) fails E,
) {
  widest_label = "Expected runs"
  widths = List.filled_by(columns.size, at => {
    var width = max(titles[at].size, figure_width(columns[at].expected, :plain))
    for slot in 0..lineup_size {
      width = max(width, width_of(name_at(roster, lineups[at], slot)))
    }

    max(width, figure_width(columns[at].difference, :signed))
  })

  var line = Line()
  line.left("Position", widest_label.size)
  for at, title in titles { line.left(title, widths[at]) }
  line.end(print)
  positions(roster, lineups, widest_label.size, widths, edit line, print)
  line.left(widest_label, widest_label.size)
  for at, column in columns { line.left_figure(column.expected, :plain, widths[at]) }
  line.end(print)
  if columns.size > 1 {
    line.left("Difference", widest_label.size)
    line.left("", widths[0])
    for at in 1..columns.size {
      line.left_figure(columns[at].difference, :signed, widths[at])
    }

    line.end(print)
  }
}

fn positions<E>(
  roster: Roster,
  lineups: [Lineup],
  label_width: Size,
  widths: [Int],
  edit line: Line,
  print: fn([u8]) fails E,
) {
  proved require line.texts.is_empty()

  // There's a line for each position in turn, with the name of each lineup's player there.
  claim if succeeds { Line.end.calls.size == lineup_size }
  claim before Line.end(ended, _) { is_row(ended.texts, roster, lineups, Line.end.calls.size) }

  for slot in 0..lineup_size {
    invariant line.texts.is_empty() and Line.end.calls.size == slot

    line.left("{slot + 1}", label_width)
    for at, lineup in lineups { line.left(name_at(roster, lineup, slot), widths[at]) }

    line.end(print)
  }
}

spec fn is_row(texts: [Text], roster: Roster, lineups: [Lineup], slot: Int) -> Bool {
  0 <= slot < lineup_size
    and texts.size == 1 + lineups.size
    and texts[0] == "{slot + 1}"
    and every at, lineup in lineups { roster.names.get(lineup.players[slot]) == texts[1 + at] }
}

fn who_fields_where<E>(
  roster: Roster,
  titles: [Text],
  fielding: Fielding,
  print: fn([u8]) fails E,
) {
  heading = "Fielding"
  widths = List.filled_by(titles.size, at => {
    var width = titles[at].size
    for player in fielding.fielders[at] { width = max(width, width_of(roster.names[player])) }
    width
  })

  var line = Line()
  line.left(heading, heading.size)
  for at, title in titles { line.left(title, widths[at]) }
  line.end(print)
  place_rows(roster, fielding, heading.size, widths, edit line, print)
}

fn place_rows<E>(
  roster: Roster,
  fielding: Fielding,
  label_width: Size,
  widths: [Int],
  edit line: Line,
  print: fn([u8]) fails E,
) {
  proved require line.texts.is_empty()

  // There's a line for each place in turn, with the name of each lineup's player there.
  claim if succeeds { Line.end.calls.size == lineup_size }
  claim before Line.end(ended, _) {
    is_place_row(ended.texts, roster, fielding, Line.end.calls.size)
  }

  for row, place in fielding.places {
    invariant line.texts.is_empty() and Line.end.calls.size == row

    line.left(place.code, label_width)
    for at, fielders in fielding.fielders { line.left(roster.names[fielders[row]], widths[at]) }
    line.end(print)
  }
}

spec fn is_place_row(texts: [Text], roster: Roster, fielding: Fielding, row: Int) -> Bool {
  0 <= row < lineup_size
    and texts.size == 1 + fielding.fielders.size
    and texts[0] == fielding.places[row].code
    and every at, fielders in fielding.fielders {
      row < fielders.size and roster.names.get(fielders[row]) == texts[1 + at]
    }
}

fn run_chances<E>(titles: [Text], columns: [Spread], print: fn([u8]) fails E) {
  widest_label = "Lost to cut-off"

  // No chance is as wide as a title.
  widths = List.filled_by(columns.size, at => max(titles[at].size, columns[at].lost.size))

  var line = Line()
  line.left("Chance of runs", widest_label.size)
  for at, title in titles { line.right(title, widths[at]) }
  line.end(print)
  last_row = columns[0].chances.size - 1
  for runs in 0..=last_row {
    line.left(if runs < last_row { "{runs}" } else { "{runs} or more" }, widest_label.size)
    for at, column in columns { line.right_figure(column.chances[runs], :plain, widths[at]) }
    line.end(print)
  }

  line.left(widest_label, widest_label.size)
  for at, column in columns { line.right(column.lost, widths[at]) }
  line.end(print)
}

fn name_at(roster: Roster, lineup: Lineup, slot: Slot) -> Str { roster.names[lineup.players[slot]] }
