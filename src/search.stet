// Looks for a better batting order, by making the best swap until none helps.
import ./inning { lineup_size }
import ./lineup { Lineup, Swap }
import ./scorer { Scorer }

// A swap has to gain this many runs a game, since less would print as 0.0000.
pub const min_gain = 0.00005

// Whether each slot has to keep the player who starts there.
pub type Pins = [Bool; lineup_size]

// A swap, and the expected runs once it's made.
pub data Change { swap: Swap, runs: F64 }

// The recommended lineup, and the changes that lead to it from the starting one.
pub data Advice {
  lineup: Lineup,
  changes: List<Change>,
  // Each swap that the pins allow in the starting lineup.
  first_tried: List<Change>,
  // The fewest runs by which any choice was made. A larger error in the scores could change it.
  closest_call: F64,
}

// Returns each swap that the pins allow, in order of its slots.
pub fn try_swaps(scorer: Scorer, lineup: Lineup, pins: Pins) -> List<Change> {
  claim every change in result { not pins[change.swap.early] and not pins[change.swap.late] }
  tested claim every change in result {
    identical(change.runs, scorer.runs(lineup.swapped(change.swap)))
  }

  var swaps = List<Swap>()
  swaps.reserve(lineup_size * (lineup_size - 1) / 2)
  for early in 0..lineup_size {
    for late in early + 1..lineup_size {
      if not pins[early] and not pins[late] { swaps.push(Swap { early, late }) }
    }
  }

  runs = scorer.runs_after(lineup, swaps)
  List.filled_by(swaps.size, at => Change { swap: swaps[at], runs: runs[at] })
}

// Returns how many more runs the best change gives than any other.
fn lead_of(best: Change, tried: [Change]) -> F64 {
  var lead = F64.infinity()
  for other in tried {
    if other.swap != best.swap { lead = min(lead, best.runs - other.runs) }
  }

  lead
}

// Each change raises the runs, so no order comes up twice and the search ends.
pub fn improve(scorer: Scorer, start: Lineup, pins: Pins) -> Advice {
  claim is_permutation(result.lineup.players, start.players)
  claim every slot in 0..lineup_size {
    if pins[slot] { result.lineup.players[slot] == start.players[slot] }
  }

  // Nobody is told to change to a lineup that doesn't score more.
  tested claim result.lineup == start or scorer.runs(result.lineup) > scorer.runs(start)
  claim result.lineup == start or not result.changes.is_empty()
  claim every change in result.changes { change.runs > scorer.runs(start) }

  var lineup = start, runs = scorer.runs(start), changes = List<Change>()
  var first_tried = List<Change>(), closest_call = F64.infinity()
  loop {
    tried = try_swaps(scorer, lineup, pins)
    best = tried.max_by(change => change.runs) else break
    if changes.is_empty() { first_tried = tried }
    closest_call = min(closest_call, (best.runs - runs - min_gain).abs())
    if not (best.runs > runs and best.runs - runs >= min_gain) { break }
    closest_call = min(closest_call, lead_of(best, tried))
    lineup = lineup.swapped(best.swap)
    runs = best.runs
    changes.push(best)
  }

  Advice { lineup, changes, first_tried, closest_call }
}
