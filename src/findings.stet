// Works out every figure in a report, rounded as it will be printed.
import ./figure { Figure, TooClose, rounded }
import ./game { Length }
import ./inning { lineup_size }
import ./lineup { Lineup, Swap }
import ./roster { Roster }
import ./scorer { Scorer }
import ./search { Pins }

// High scores share the last row of a distribution, once together they're less likely than this.
const rare = 0.001

// Losing more probability than this can change the last place of the expected runs.
const noticeable_loss = 1e-6

// A lineup's expected runs, and how many more those are than the first lineup's.
pub data Runs { expected: Figure, difference: Figure }

pub data Spread {
  // The chance of each number of runs, where the last is for that many or more.
  chances: List<Figure>,
  // This is usually far too small for a fixed number of places.
  lost: Text,
  is_loss_noticeable: Bool,
}

// Each list has an item for each lineup, and all the spreads have the same number of chances.
pub data Comparison { runs: List<Runs>, spreads: List<Spread> }

pub data Step { swap: Swap, gain: Figure, runs: Figure }

pub data Recommendation {
  // The starting lineup, and the recommended one.
  lineups: List<Lineup>,
  // The gain from each swap at the start, by its earlier and its later slot, unless it's pinned.
  gains: [[Figure?; lineup_size]; lineup_size],
  steps: List<Step>,
}

pub fn compare(roster: Roster, length: Length, lineups: [Lineup]) -> Comparison {
  require lineups.size > 0

  Comparison {
    runs: settle(roster, length, lineups, scorer => runs_of(scorer, lineups)),
    spreads: settle(roster, length, lineups, scorer => spreads_of(scorer, lineups)),
  }
}

pub fn recommend(roster: Roster, length: Length, start: Lineup, pins: Pins) -> Recommendation {
  settle(roster, length, [start], scorer => recommend_with(scorer, start, pins))
}

// Returns what the full scorer would find, by the quick one unless its error could show.
fn settle<T: Owned>(
  roster: Roster,
  length: Length,
  lineups: [Lineup],
  find: fn(Scorer) -> T fails TooClose,
) -> T {
  if Scorer.quick(roster.chances, length, lineups) is some(quick) {
    { return find(quick) } catch TooClose(_) {}
  }

  find(Scorer(roster.chances, length)) catch TooClose(_) { panic("the full scorer has no error") }
}

fn runs_of(scorer: Scorer, lineups: [Lineup]) -> List<Runs> {
  error = scorer.method.runs_error
  runs = lineups.map(lineup => scorer.runs(lineup))
  runs.map(each => Runs {
    expected: rounded(each, error),
    difference: rounded(each - runs[0], error),
  })
}

fn spreads_of(scorer: Scorer, lineups: [Lineup]) -> List<Spread> {
  error = scorer.method.chance_error
  distributions = scorer.distributions(lineups, rare)
  var last_row = 0
  while distributions.any(each => each.at_least(last_row) >= rare + error) { last_row += 1 }
  if distributions.any(each => each.at_least(last_row) >= rare - error) { fail TooClose {} }

  distributions.map(each => Spread {
    chances: List.filled_by(last_row + 1, runs => {
      rounded(if runs < last_row { each.exactly(runs) } else { each.at_least(runs) }, error)
    }),
    lost: figure.significant(each.lost, scorer.method.loss_error),
    is_loss_noticeable: each.lost > noticeable_loss,
  })
}

fn recommend_with(scorer: Scorer, start: Lineup, pins: Pins) -> Recommendation {
  advice = search.improve(scorer, start, pins)
  error = scorer.method.runs_error
  if advice.closest_call < error { fail TooClose {} }

  var runs = scorer.runs(start)
  var gains: [[Figure?; lineup_size]; lineup_size] = [[none; lineup_size]; lineup_size]
  for change in advice.first_tried {
    gains[change.swap.early][change.swap.late] = rounded(change.runs - runs, error)
  }

  var steps = List<Step>()
  for change in advice.changes {
    gain = rounded(change.runs - runs, error)
    steps.push(Step { swap: change.swap, gain, runs: rounded(change.runs, error) })
    runs = change.runs
  }

  Recommendation { lineups: [start, advice.lineup], gains, steps }
}
