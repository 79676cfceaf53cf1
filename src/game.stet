// Chains innings into a game, carrying the next batter from each into the one that follows.
import ./inning { Inning, MaxBatters, Order, Slot, Summary, lineup_size }

pub type Innings = Int where 1 <= it <= 20

pub data Length { innings: Innings, max_batters: MaxBatters }

// `by_runs[n]` is the chance of finishing with exactly n runs, and `lost` that of being cut off.
pub type Distribution { pub readonly by_runs: List<F64>, pub readonly lost: F64 }
  // No probability vanishes unreported. This is checked as each distribution is made.
  claim (@by_runs.sum() + @lost - 1.0).abs() <= 1e-10

// The longest game has 6,000 batters, and rounding takes no more than 2e-15 at each.
pub fn Distribution.new(take by_runs: List<F64>, lost: F64) -> Distribution {
  claim identical(result.by_runs, old by_runs) and identical(result.lost, lost)

  total = by_runs.sum() + lost
  if not ((total - 1.0).abs() <= 1e-10) { panic("a distribution and its loss add up to 1") }
  Distribution { by_runs, lost }
}

pub fn Distribution.exactly(self, runs: Size) -> F64 {
  if runs < @by_runs.size { @by_runs[runs] } else { 0.0 }
}

pub fn Distribution.at_least(self, runs: Size) -> F64 {
  claim never panics

  if runs < @by_runs.size { @by_runs[runs..].sum() } else { 0.0 }
}

// Returns the average runs in a game. One that's cut off counts with the runs that it had by then,
// so this is never above what the average would be with no cut-off.
pub fn expected_runs(order: Order, length: Length) -> F64 {
  claim never panics
  claim terminates

  summaries = inning.play_innings(order, length.max_batters).map(each => each.summary())
  game_total(summaries, length.innings, leadoff => summaries[leadoff].runs)
}

// Returns the chance that a game is cut off, in far less time than its `distribution` takes.
pub fn lost(order: Order, length: Length) -> F64 {
  innings = inning.play_innings(order, length.max_batters)
  game_total(
    innings.map(each => each.summary()),
    length.innings,
    leadoff => innings[leadoff].lost(),
  )
}

// Returns a game's average total of something, given an inning's average for each leadoff.
inline fn game_total(summaries: [Summary], innings: Innings, per_inning: fn(Slot) -> F64) -> F64 {
  require summaries.size == lineup_size

  // This works backward from the end. For each leadoff, it holds what's still to come.
  var to_come = [0.0; lineup_size]
  for _ in 0..innings {
    later = to_come
    for leadoff, summary in summaries {
      to_come[leadoff] = per_inning(leadoff)
      for next, chance in summary.next_leadoff { to_come[leadoff] += chance * later[next] }
    }
  }

  to_come[0]
}

pub fn distribution(order: Order, length: Length) -> Distribution {
  innings = inning.play_innings(order, length.max_batters)

  // `scores[leadoff][n]` is the chance that the coming inning has that leadoff, after n runs.
  var scores = [List<F64>(); lineup_size], lost = 0.0
  scores[0].push(1.0)
  for _ in 0..length.innings {
    before = replace(edit scores, [List<F64>(); lineup_size])
    for leadoff, so_far in before {
      lost += so_far.sum() * innings[leadoff].lost()
      innings[leadoff].each_ending((chance, runs, next) => {
        add_shifted(edit scores[next], so_far, runs, chance)
      })
    }
  }

  var by_runs = List<F64>()
  for score in scores { add_shifted(edit by_runs, score, 0, 1.0) }
  Distribution(by_runs, lost)
}

// Adds to `total` the scores that come from following `so_far` with `runs` more, at this chance.
simd fn add_shifted(edit total: List<F64>, so_far: [F64], runs: Size, chance: F64) {
  total.grow_to(runs + so_far.size, 0.0)
  edit shifted = total[runs..runs + so_far.size]
  for n in 0..so_far.size { shifted[n] = so_far[n].mul_add(chance, shifted[n]) }
}
