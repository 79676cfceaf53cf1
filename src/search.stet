// Looks for a better lineup, by making the best change until none helps. A change is a swap, or
// if there's a bench, a substitution. A rested starter is taken out even if that doesn't help.
import ./bench { Bench }
import ./inning { lineup_size }
import ./lineup { Lineup, Move, Pins, Swap }
import ./scorer { Scorer }

// A change has to gain this many runs a game, since less would print as 0.0000.
pub const min_gain = 0.00005

// Changes are tied if their runs are closer than this. Two orders that score the same add up their
// runs differently, so rounding can part them, though by less than this in the longest game.
pub const tie = 1e-8

// A move, and the expected runs once it's made.
pub data Change { move: Move, runs: F64 }

// The best lineup that was found, and the changes that lead to it from the starting one.
pub data Advice {
  lineup: Lineup,
  changes: List<Change>,
  start_runs: F64,
  runs: F64,
  // Each change that's allowed in the starting lineup.
  first_tried: List<Change>,
  // Whether a change that was tried, at any step, is cut off often enough to be undervalued.
  is_tried_loss_noticeable: Bool,
  // The fewest runs by which any choice was made. A larger error in the scores could change it.
  closest_call: F64,
}

pub spec fn Advice.has_runs_by(self, scorer: Scorer, start: Lineup) -> Bool {
  identical(@start_runs, scorer.worth(start)) and identical(@runs, scorer.worth(@lineup))
}

pub spec fn moves_of(changes: [Change]) -> [Move] { changes.map(change => change.move) }

// What has to hold of the lineup after every change.
pub spec fn is_legal(lineup: Lineup, start: Lineup, pins: Pins, bench: Bench?) -> Bool {
  (every slot in 0..lineup_size {
    if pins[slot] { lineup.players[slot] == start.players[slot] }
  })
    and match bench {
      some(rules) => rules.is_met_by(lineup)
      none => is_permutation(lineup.players, start.players)
    }
}

pub spec fn is_allowed(swap: Swap, pins: Pins) -> Bool {
  swap.early < swap.late and not pins[swap.early] and not pins[swap.late]
}

pub spec fn is_allowed_in(lineup: Lineup, move: Move, pins: Pins, bench: Bench?) -> Bool {
  match move {
    :swap(swap) => is_allowed(swap, pins)
    :sub(sub) => bench is some(rules) and rules.allows(lineup, pins, sub)
  }
}

proof fn stays_legal(lineup: Lineup, move: Move, start: Lineup, pins: Pins, bench: Bench?) {
  require is_legal(lineup, start, pins, bench), is_allowed_in(lineup, move, pins, bench)
  claim lineup.can_make(move) and is_legal(lineup.after(move), start, pins, bench)

  if bench is some(rules) and move is :swap(swap) {
    rules.field.stays_covered(lineup, lineup.swapped(swap))
  }
}

// Each change is allowed, and has the runs of the lineup that it makes. No allowed swap is missing.
pub spec fn are_tried(
  tried: [Change],
  scorer: Scorer,
  lineup: Lineup,
  pins: Pins,
  bench: Bench?,
) -> Bool {
  (every change in tried {
    is_allowed_in(lineup, change.move, pins, bench)
      and identical(change.runs, scorer.worth(lineup.after(change.move)))
  })
    and every swap: Swap {
      if is_allowed(swap, pins) {
        any change in tried { change.move == :swap(swap) }
      }
    }
}

// Returns each change that's allowed, in the order that settles a tie, which has the swaps first.
pub fn try_changes(
  scorer: Scorer,
  lineup: Lineup,
  pins: Pins,
  bench: Bench? = none,
) -> List<Change> {
  claim are_tried(result, scorer, lineup, pins, bench)

  swaps = allowed_swaps(pins)
  runs = scorer.runs_after(lineup, swaps)
  var tried = List.filled_by(swaps.size, at => Change { move: :swap(swaps[at]), runs: runs[at] })
  if bench is some(rules) {
    for sub in rules.substitutions(lineup, pins) {
      tried.push(Change { move: :sub(sub), runs: scorer.runs(lineup.substituted(sub)) })
    }
  }

  tried
}

fn allowed_swaps(pins: Pins) -> List<Swap> {
  claim every swap: Swap { result.has(swap) == is_allowed(swap, pins) }
  claim every swap in result { is_allowed(swap, pins) }

  var swaps = List<Swap>()
  swaps.reserve(lineup_size * (lineup_size - 1) / 2)
  for early in 0..lineup_size {
    // So far there are just the allowed swaps that begin at an earlier slot.
    invariant every swap: Swap {
      swaps.has(swap) == (is_allowed(swap, pins) and swap.early < early)
    }

    for late in early + 1..lineup_size {
      if not pins[early] and not pins[late] { swaps.push(Swap { early, late }) }
    }
  }

  swaps
}

fn is_worth_making(change: Change, runs: F64) -> Bool {
  change.runs > runs and change.runs - runs >= min_gain
}

// Returns the earliest of the best changes, if it gains enough on these runs.
fn best_gain(tried: [Change], runs: F64) -> Change? {
  top = try tried.max_by(change => change.runs)
  tried.first_where(change => top.runs - change.runs < tie and is_worth_making(change, runs))
}

// Returns the best substitution that takes a rested player out, whatever it costs.
fn best_relief(tried: [Change], lineup: Lineup, bench: Bench?) -> Change? {
  rules = try bench
  reliefs =
    tried.filter(change => change.move is :sub(sub) and rules.rested.has(lineup.players[sub.slot]))
  top = try reliefs.max_by(change => change.runs)
  reliefs.first_where(change => top.runs - change.runs < tie)
}

// Returns the fewest runs by which `best_gain` makes its choice. `best_relief` needs no margin,
// since with a bench the scores have no error.
fn margin_of(tried: [Change], runs: F64) -> F64 {
  top = tried.max_by(change => change.runs) else return F64.infinity()
  from_min_gain = (top.runs - runs - min_gain).abs()
  if is_worth_making(top, runs) { min(from_min_gain, lead_of(top, tried)) } else { from_min_gain }
}

// Returns how far the best change is from a tie with any other, which is 0 if it's in one.
fn lead_of(best: Change, tried: [Change]) -> F64 {
  var lead = F64.infinity()
  for other in tried {
    if other.move != best.move { lead = min(lead, best.runs - other.runs) }
  }

  max(lead - tie, 0.0)
}

// Says whether any change that was tried is often cut off. `swaps` has those of them that are
// swaps, since the scorer can usually clear them all at once.
fn is_any_loss_noticeable(scorer: Scorer, lineup: Lineup, tried: [Change], swaps: [Swap]) -> Bool {
  scorer.is_any_loss_noticeable(lineup, swaps)
    or tried.any(
      change => change.move is :sub(sub) and scorer.is_loss_noticeable(lineup.substituted(sub))
    )
}

pub spec fn is_gain(before: F64, now: F64) -> Bool { now > before and now - before >= min_gain }

pub spec fn has_rested(lineup: Lineup, bench: Bench?) -> Bool {
  bench is some(rules) and not rules.rests(lineup)
}

pub spec fn brings_in_rested(move: Move, bench: Bench?) -> Bool {
  bench is some(rules) and move is :sub(sub) and rules.rested.has(sub.player)
}

pub spec fn is_relief(lineup: Lineup, move: Move, bench: Bench?) -> Bool {
  bench is some(rules) and move is :sub(sub) and rules.rested.has(lineup.players[sub.slot])
}

// Each change gains, or takes a rested player out.
pub spec fn are_gains(changes: [Change], scorer: Scorer, start: Lineup, bench: Bench?) -> Bool {
  last = changes.last() else return true
  earlier = changes[..changes.size - 1]
  are_gains(earlier, scorer, start, bench)
    and start.after_all(moves_of(earlier)).can_make(last.move)
    and identical(last.runs, scorer.worth(start.after_all(moves_of(changes))))
    and (is_gain(scorer.worth(start.after_all(moves_of(earlier))), last.runs)
      or is_relief(start.after_all(moves_of(earlier)), last.move, bench))
}

proof fn one_more_gain(
  earlier: [Change],
  last: Change,
  scorer: Scorer,
  start: Lineup,
  bench: Bench?,
) {
  spec before = start.after_all(moves_of(earlier))

  require are_gains(earlier, scorer, start, bench), before.can_make(last.move)
  require identical(last.runs, scorer.worth(before.after(last.move)))
  require is_gain(scorer.worth(before), last.runs) or is_relief(before, last.move, bench)

  claim are_gains(earlier + [last], scorer, start, bench)
}

pub proof fn each_gains(changes: [Change], scorer: Scorer, start: Lineup, bench: Bench?, at: Int) {
  require are_gains(changes, scorer, start, bench), 0 <= at < changes.size

  spec before = start.after_all(moves_of(changes)[..at])
  claim before.can_make(changes[at].move)
    and start.after_all(moves_of(changes)[..at + 1]) == before.after(changes[at].move)
  claim identical(changes[at].runs, scorer.worth(start.after_all(moves_of(changes)[..at + 1])))
  claim is_gain(scorer.worth(before), changes[at].runs)
    or is_relief(before, changes[at].move, bench)

  if at < changes.size - 1 {
    each_gains(changes[..changes.size - 1], scorer, start, bench, at)
  }
}

// Each change raises the runs or takes a rested player out for good, so no lineup comes up twice
// and the search ends. It may end with a rested starter still in, or below the start, and then
// `day_off.check` refuses it.
pub fn improve(scorer: Scorer, start: Lineup, pins: Pins, bench: Bench? = none) -> Advice {
  // The quick method is only known to be accurate for the nine who start.
  require bench is none or scorer.method is :full
  proved require if bench is some(rules) { rules.is_met_by(start) }
  claim every made in 0..=result.changes.size {
    is_legal(start.after_all(moves_of(result.changes)[..made]), start, pins, bench)
  }

  // Unless a rested player starts, none is in the result, and every change is above the start.
  claim if not has_rested(start, bench) {
    not has_rested(result.lineup, bench)
      and every change in result.changes { change.runs > scorer.worth(start) }
  }

  claim every change in result.changes { not brings_in_rested(change.move, bench) }

  // The changes lead to the result, and each gains what it says.
  claim result.lineup == start.after_all(moves_of(result.changes))
    and result.has_runs_by(scorer, start)
  claim are_gains(result.changes, scorer, start, bench)
  claim are_tried(result.first_tried, scorer, start, pins, bench)

  start_runs = scorer.runs(start)
  first_tried = try_changes(scorer, start, pins, bench)
  var lineup = start, runs = start_runs, tried = first_tried, changes = List<Change>()
  var closest_call = F64.infinity(), is_tried_loss_noticeable = false
  swaps = allowed_swaps(pins)
  loop {
    // The runs are always the lineup's own.
    invariant lineup == start.after_all(moves_of(changes)) and identical(runs, scorer.worth(lineup))

    // Once there's a change, they're above the start's, unless a rested player started.
    invariant changes.is_empty() or runs > scorer.worth(start) or has_rested(start, bench)

    // The search never passes through a lineup that breaks a rule.
    invariant is_legal(lineup, start, pins, bench)
    invariant has_rested(start, bench) or not has_rested(lineup, bench)
    invariant are_tried(tried, scorer, lineup, pins, bench)

    closest_call = min(closest_call, margin_of(tried, runs))
    is_tried_loss_noticeable =
      is_tried_loss_noticeable or is_any_loss_noticeable(scorer, lineup, tried, swaps)
    best = best_gain(tried, runs) else best_relief(tried, lineup, bench) else break

    proof stays_legal(lineup, best.move, start, pins, bench)
    proof one_more_gain(changes, best, scorer, start, bench)
    lineup = lineup.after(best.move)
    runs = best.runs
    changes.push(best)
    tried = try_changes(scorer, lineup, pins, bench)
  }

  Advice { lineup, changes, start_runs, runs, first_tried, is_tried_loss_noticeable, closest_call }
}
