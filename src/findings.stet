// Works out every figure in a report, rounded as it will be printed.
import ./figure { Figure, TooClose, rounded }
import ./game { Distribution, Length }
import ./inning { lineup_size }
import ./lineup { Lineup, Swap }
import ./roster { Roster }
import ./scorer { Scorer }
import ./search { Pins }

// High scores share the last row of a distribution, once together they're less likely than this.
const rare = 0.001

// Losing more probability than this can change the last place of the expected runs.
const noticeable_loss = 1e-6

pub data Column {
  runs: Figure,
  // This is from the first column's runs.
  difference: Figure,
  // The chance of each number of runs, where the last is for that many or more.
  chances: List<Figure>,
  // This is usually far too small for a fixed number of places.
  lost: Text,
}

// There's a column for each lineup, and all have the same number of chances.
pub data Comparison { columns: List<Column>, has_noticeable_loss: Bool }

pub data Step { swap: Swap, gain: Figure, runs: Figure }

pub data Recommendation {
  // The starting lineup, and the recommended one.
  lineups: List<Lineup>,
  // The gain from each swap at the start, by its earlier and its later slot, unless it's pinned.
  gains: [[Figure?; lineup_size]; lineup_size],
  steps: List<Step>,
  comparison: Comparison,
}

pub fn compare(roster: Roster, length: Length, lineups: [Lineup]) -> Comparison {
  require lineups.size > 0

  settle(roster, length, lineups, scorer => compare_with(scorer, lineups))
}

pub fn recommend(roster: Roster, length: Length, start: Lineup, pins: Pins) -> Recommendation {
  settle(roster, length, [start], scorer => recommend_with(scorer, start, pins))
}

// Returns what the full scorer would find, by the quick one unless its error could show.
fn settle<T: Owned>(
  roster: Roster,
  length: Length,
  lineups: [Lineup],
  find: fn(Scorer) -> T fails TooClose,
) -> T {
  chances = roster.players.map(player => player.chances)
  if Scorer.quick(chances, length, lineups) is some(quick) {
    { return find(quick) } catch TooClose(_) {}
  }

  find(Scorer(chances, length)) catch TooClose(_) { panic("the full scorer has no error") }
}

fn compare_with(scorer: Scorer, lineups: [Lineup]) -> Comparison {
  require lineups.size > 0

  distributions = scorer.distributions(lineups, rare)
  error = scorer.method.chance_error
  var last_row = 0
  while distributions.any(each => each.at_least(last_row) >= rare + error) { last_row += 1 }
  if distributions.any(each => each.at_least(last_row) >= rare - error) { fail TooClose {} }

  runs = lineups.map(lineup => scorer.runs(lineup))
  Comparison {
    columns: List.filled_by(lineups.size, at => Column {
      runs: rounded(runs[at], scorer.method.runs_error),
      difference: rounded(runs[at] - runs[0], scorer.method.runs_error),
      chances: chances_to(last_row, distributions[at], error),
      lost: figure.significant(distributions[at].lost, scorer.method.loss_error),
    }),
    has_noticeable_loss: distributions.any(each => each.lost > noticeable_loss),
  }
}

fn chances_to(last_row: Size, distribution: Distribution, error: F64) -> List<Figure> {
  List.filled_by(last_row + 1, runs => {
    rounded(
      if runs < last_row { distribution.exactly(runs) } else { distribution.at_least(runs) },
      error,
    )
  })
}

fn recommend_with(scorer: Scorer, start: Lineup, pins: Pins) -> Recommendation {
  advice = search.improve(scorer, start, pins)
  error = scorer.method.runs_error
  if advice.closest_call < error { fail TooClose {} }

  var runs = scorer.runs(start)
  var gains: [[Figure?; lineup_size]; lineup_size] = [[none; lineup_size]; lineup_size]
  for change in advice.first_tried {
    gains[change.swap.early][change.swap.late] = rounded(change.runs - runs, error)
  }

  var steps = List<Step>()
  for change in advice.changes {
    gain = rounded(change.runs - runs, error)
    steps.push(Step { swap: change.swap, gain, runs: rounded(change.runs, error) })
    runs = change.runs
  }

  lineups: List<Lineup> = [start, advice.lineup]
  Recommendation { comparison: compare_with(scorer, lineups), lineups, gains, steps }
}
