// Looks for a better batting order, by making the best swap until none helps.
import ./inning { lineup_size }
import ./lineup { Lineup, Pins, Swap }
import ./scorer { Scorer }

// A swap has to gain this many runs a game, since less would print as 0.0000.
pub const min_gain = 0.00005

// Swaps are tied if their runs are closer than this. Two orders that score the same add up their
// runs differently, so rounding can part them, though by less than this in the longest game.
const tie = 1e-8

// A swap, and the expected runs once it's made.
pub data Change { swap: Swap, runs: F64 }

// The recommended lineup, and the changes that lead to it from the starting one.
pub data Advice {
  lineup: Lineup,
  changes: List<Change>,
  // Each swap that the pins allow in the starting lineup.
  first_tried: List<Change>,
  // Whether a swap that was tried, at any step, is cut off often enough to be undervalued.
  is_loss_noticeable: Bool,
  // The fewest runs by which any choice was made. A larger error in the scores could change it.
  closest_call: F64,
}

// The lineup that comes of making these changes in turn.
pub spec fn after(start: Lineup, changes: [Change]) -> Lineup {
  last = changes.last() else return start
  after(start, changes[..changes.size - 1]).swapped(last.swap)
}

pub spec fn is_allowed(swap: Swap, pins: Pins) -> Bool {
  swap.early < swap.late and not pins[swap.early] and not pins[swap.late]
}

// Each swap that the pins allow is there, and no other, with the runs of the lineup that it makes.
pub spec fn are_all_swaps(tried: [Change], scorer: Scorer, lineup: Lineup, pins: Pins) -> Bool {
  (every change in tried {
    is_allowed(change.swap, pins)
      and identical(change.runs, scorer.worth(lineup.swapped(change.swap)))
  })
    and every swap: Swap {
      if is_allowed(swap, pins) {
        any change in tried { change.swap == swap }
      }
    }
}

// Returns each swap that the pins allow, in order of its slots.
pub fn try_swaps(scorer: Scorer, lineup: Lineup, pins: Pins) -> List<Change> {
  claim are_all_swaps(result, scorer, lineup, pins)

  swaps = allowed_swaps(pins)
  runs = scorer.runs_after(lineup, swaps)
  List.filled_by(swaps.size, at => Change { swap: swaps[at], runs: runs[at] })
}

fn allowed_swaps(pins: Pins) -> List<Swap> {
  claim every swap: Swap { result.has(swap) == is_allowed(swap, pins) }
  claim every swap in result { is_allowed(swap, pins) }

  var swaps = List<Swap>()
  swaps.reserve(lineup_size * (lineup_size - 1) / 2)
  for early in 0..lineup_size {
    // So far there are just the allowed swaps that begin at an earlier slot.
    invariant every swap: Swap {
      swaps.has(swap) == (is_allowed(swap, pins) and swap.early < early)
    }

    for late in early + 1..lineup_size {
      if not pins[early] and not pins[late] { swaps.push(Swap { early, late }) }
    }
  }

  swaps
}

// Returns how far the best change is from a tie with any other, which is 0 if it's in one.
fn lead_of(best: Change, tried: [Change]) -> F64 {
  var lead = F64.infinity()
  for other in tried {
    if other.swap != best.swap { lead = min(lead, best.runs - other.runs) }
  }

  max(lead - tie, 0.0)
}

fn is_worth_making(change: Change, runs: F64) -> Bool {
  change.runs > runs and change.runs - runs >= min_gain
}

pub spec fn is_gain(before: F64, now: F64) -> Bool { now > before and now - before >= min_gain }

pub spec fn are_gains(changes: [Change], scorer: Scorer, start: Lineup) -> Bool {
  last = changes.last() else return true
  earlier = changes[..changes.size - 1]
  are_gains(earlier, scorer, start)
    and identical(last.runs, scorer.worth(after(start, changes)))
    and is_gain(scorer.worth(after(start, earlier)), last.runs)
}

pub proof fn each_gains(changes: [Change], scorer: Scorer, start: Lineup, at: Int) {
  require are_gains(changes, scorer, start), 0 <= at < changes.size

  spec before = after(start, changes[..at])
  claim after(start, changes[..at + 1]) == before.swapped(changes[at].swap)
  claim identical(changes[at].runs, scorer.worth(before.swapped(changes[at].swap)))
  claim is_gain(scorer.worth(before), changes[at].runs)

  if at < changes.size - 1 { each_gains(changes[..changes.size - 1], scorer, start, at) }
}

// Each change raises the runs, so no order comes up twice and the search ends.
pub fn improve(scorer: Scorer, start: Lineup, pins: Pins) -> Advice {
  claim is_permutation(result.lineup.players, start.players)
  claim every slot in 0..lineup_size {
    if pins[slot] { result.lineup.players[slot] == start.players[slot] }
  }

  // Nobody is told to change to a lineup that doesn't score more.
  claim result.lineup == start or scorer.worth(result.lineup) > scorer.worth(start)
  claim result.lineup == start or not result.changes.is_empty()
  claim every change in result.changes { change.runs > scorer.worth(start) }

  // The changes lead to the recommendation, and each gains what it says.
  claim result.lineup == after(start, result.changes)
  claim are_gains(result.changes, scorer, start)
  claim are_all_swaps(result.first_tried, scorer, start, pins)

  var lineup = start, runs = scorer.runs(start), changes = List<Change>()
  var first_tried = List<Change>(), closest_call = F64.infinity(), is_loss_noticeable = false
  swaps = allowed_swaps(pins)
  loop {
    // The runs are always the lineup's own, and once there's a change they're above the start's.
    invariant lineup == after(start, changes) and identical(runs, scorer.worth(lineup))
    invariant changes.is_empty() or runs > scorer.worth(start)
    invariant are_gains(changes, scorer, start)
    invariant if changes.is_empty() {
      first_tried.is_empty()
    } else {
      are_all_swaps(first_tried, scorer, start, pins)
    }

    tried = try_swaps(scorer, lineup, pins)
    is_loss_noticeable = is_loss_noticeable or scorer.is_any_loss_noticeable(lineup, swaps)
    top = tried.max_by(change => change.runs) else break
    if changes.is_empty() { first_tried = tried }
    closest_call = min(closest_call, (top.runs - runs - min_gain).abs())
    if not is_worth_making(top, runs) { break }
    closest_call = min(closest_call, lead_of(top, tried))
    best = tried.first_where(
      change => top.runs - change.runs < tie and is_worth_making(change, runs)
    ) else panic("the top change is tied with itself")
    spec earlier = changes
    lineup = lineup.swapped(best.swap)
    runs = best.runs
    changes.push(best)
    prove identical(changes[..changes.size - 1], earlier)
    prove lineup == after(start, changes)
  }

  Advice { lineup, changes, first_tried, is_loss_noticeable, closest_call }
}
