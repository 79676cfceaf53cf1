// Looks for a better batting order, by making the best swap until none helps.
import ./inning { lineup_size }
import ./lineup { Lineup, Swap }
import ./scorer { Scorer }

// A swap has to gain this many runs a game, since less would print as 0.0000.
pub const min_gain = 0.00005

// Whether each slot has to keep the player who starts there.
pub type Pins = [Bool; lineup_size]

// A swap, and the expected runs once it's made.
pub data Change { swap: Swap, runs: F64 }

// The recommended lineup, and the changes that lead to it from the starting one.
pub data Advice { lineup: Lineup, changes: List<Change> }

// Returns each swap that the pins allow, in order of its slots.
pub fn try_swaps(scorer: Scorer, lineup: Lineup, pins: Pins) -> List<Change> {
  claim every change in result { not pins[change.swap.early] and not pins[change.swap.late] }
  claim every change in result {
    identical(change.runs, scorer.runs(lineup.swapped(change.swap)))
  }

  var changes = List<Change>()
  for early in 0..lineup_size {
    for late in early + 1..lineup_size {
      if pins[early] or pins[late] { continue }
      swap = Swap { early, late }
      changes.push(Change { swap, runs: scorer.runs(lineup.swapped(swap)) })
    }
  }

  changes
}

// Each change raises the runs, so no order comes up twice and the search ends.
pub fn improve(scorer: Scorer, start: Lineup, pins: Pins) -> Advice {
  claim is_permutation(result.lineup.players, start.players)
  claim every slot in 0..lineup_size {
    if pins[slot] { result.lineup.players[slot] == start.players[slot] }
  }

  // Nobody is told to change to a lineup that doesn't score more.
  claim result.lineup == start or scorer.runs(result.lineup) > scorer.runs(start)

  var lineup = start, runs = scorer.runs(start), changes = List<Change>()
  loop {
    invariant identical(runs, scorer.runs(lineup))

    // The runs only ever rise, so once the order has changed they stay above the start's.
    invariant lineup == start or runs > scorer.runs(start)

    best = try_swaps(scorer, lineup, pins).max_by(change => change.runs) else break
    if not (best.runs > runs and best.runs - runs >= min_gain) { break }
    lineup = lineup.swapped(best.swap)
    runs = best.runs
    changes.push(best)
  }

  Advice { lineup, changes }
}
