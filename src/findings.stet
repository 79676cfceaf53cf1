// Works out every figure in a report, rounded as it will be printed.
import ./bench { Bench, Obstacle }
import ./cutoff { noticeable_loss }
import ./day_off { Refusal, is_fewer_runs }
import ./figure { Figure, TooClose, rounded, stands_for }
import ./game { Distribution, Length }
import ./inning { lineup_size }
import ./lineup { Lineup, Move, Pins, PlayerId, Substitution }
import ./place { Place }
import ./roster { Roster }
import ./scorer { Method, Scorer }
import ./search

// High scores share the last row of a distribution, once together they're less likely than this.
const rare = 0.001

// A lineup's expected runs, and how many more those are than the first lineup's.
pub data Runs { expected: Figure, difference: Figure }

pub data Spread {
  // The chance of each number of runs, where the last is for that many or more.
  chances: List<Figure>,
  // This is usually far too small for a fixed number of places.
  lost: Text,
  is_loss_noticeable: Bool,
}

// Each list has an item for each lineup, and all the spreads have the same number of chances.
pub data Comparison { runs: List<Runs>, spreads: List<Spread> }

pub data Step { move: Move, gain: Figure, runs: Figure }

pub type Value = gain(Figure) | barred(Obstacle)

// What a bench player would be worth in each slot of the starting lineup.
pub data Substitute { player: PlayerId, values: List<Value> }

// The places in the field, and for each lineup, the player at each of them.
pub data Fielding { places: [Place; lineup_size], fielders: List<List<PlayerId>> }

pub data Recommendation {
  // The starting lineup, and the recommended one.
  lineups: List<Lineup>,
  // The gain from each swap at the start, by its earlier and its later slot, unless it's pinned.
  gains: [[Figure?; lineup_size]; lineup_size],
  // Without `--bench`, every change is a swap, and there are no substitutes and no fielding.
  has_bench: Bool,
  substitutes: List<Substitute>,
  fielding: Fielding?,
  steps: List<Step>,
  // The runs of those two lineups. They're the search's own, so they can't disagree with it.
  runs: List<Runs>,
  // Whether the search tried a change that's often cut off, even if neither of those lineups is.
  is_tried_loss_noticeable: Bool,
}

// The spec's rules for a recommendation, in terms of what's printed.
pub spec fn Recommendation.keeps_rules(self, start: Lineup, pins: Pins, bench: Bench?) -> Bool {
  [first, best] = @lineups else return false
  [first_runs, best_runs] = @runs else return false
  moves = @steps.map(step => step.move)
  first == start
    and best == start.after_all(moves)
    and search.is_legal(best, start, pins, bench)
    and not search.has_rested(best, bench)
    and (every step in @steps { not search.brings_in_rested(step.move, bench) })
    and (every made, step in @steps {
      before = start.after_all(moves[..made])
      search.is_legal(before, start, pins, bench) and before.can_make(step.move)
    })
    and is_fielding_of(@fielding, @lineups, bench)
    and best_runs.expected >= first_runs.expected
    and best_runs.difference >= 0
    and if @steps.last() is some(last) { last.runs == best_runs.expected }
}

spec fn is_fielding_of(fielding: Fielding?, lineups: [Lineup], bench: Bench?) -> Bool {
  rules = bench else return fielding is none
  found = fielding else return false
  found.places == rules.field.places()
    and found.fielders.size == lineups.size
    and every at, lineup in lineups { rules.field.is_manned(found.fielders[at], lineup) }
}

// Each lineup has its own runs, by this one scorer.
spec fn are_runs_of(runs: [Runs], scorer: Scorer, lineups: [Lineup]) -> Bool {
  runs.size == lineups.size
    and every at, lineup in lineups { stands_for(runs[at].expected, scorer.worth(lineup)) }
}

// Nobody is told to change to a lineup that doesn't score more, unless it's to rest a starter. Even
// then it doesn't score fewer runs.
spec fn is_no_worse(lineup: Lineup, start: Lineup, scorer: Scorer, bench: Bench?) -> Bool {
  lineup == start
    or scorer.worth(lineup) > scorer.worth(start)
    or (search.has_rested(start, bench)
      and not is_fewer_runs(scorer.worth(start), scorer.worth(lineup)))
}

spec fn Recommendation.is_by(self, scorer: Scorer, bench: Bench?) -> Bool {
  [start, best] = @lineups else return false
  are_runs_of(@runs, scorer, @lineups) and is_no_worse(best, start, scorer, bench)
}

pub fn compare(roster: Roster, length: Length, lineups: [Lineup]) -> Comparison {
  require lineups.size > 0
  claim any method: Method {
    are_runs_of(result.runs, Scorer.by(method, roster.chances, length), lineups)
  }

  Comparison {
    runs: settle(roster, length, lineups, scorer => runs_of(scorer, lineups)),
    spreads: spreads(roster, length, lineups),
  }
}

pub fn spreads(roster: Roster, length: Length, lineups: [Lineup]) -> List<Spread> {
  settle(roster, length, lineups, scorer => spreads_of(scorer, lineups))
}

pub fn recommend(
  roster: Roster,
  length: Length,
  start: Lineup,
  pins: Pins,
  bench: Bench? = none,
) -> Recommendation {
  proved require if bench is some(rules) { rules.is_met_by(start) }
  claim succeeds or search.has_rested(start, bench)
  claim if succeeds { result.keeps_rules(start, pins, bench) }
  claim if fails Refusal(:scores_less(found)) { found.keeps_rules(start, pins, bench) }
  claim if succeeds {
    any method: Method {
      result.is_by(Scorer.by(method, roster.chances, length), bench)
    }
  }

  // A substitute could make the cut-off matter, and then the quick method would be wrong.
  if bench is not none {
    return in_full(roster, length, scorer => recommend_with(scorer, start, pins, bench))
  }

  settle(roster, length, [start], scorer => recommend_with(scorer, start, pins))
}

// Returns what the full scorer would find, by the quick one unless its error could show.
fn settle<T: Owned, E>(
  roster: Roster,
  length: Length,
  lineups: [Lineup],
  find: fn(Scorer) -> T fails TooClose | E,
) -> T {
  if Scorer.quick(roster.chances, length, lineups) is some(quick) {
    { return find(quick) } catch TooClose(_) {}
  }

  in_full(roster, length, find)
}

fn in_full<T: Owned, E>(
  roster: Roster,
  length: Length,
  find: fn(Scorer) -> T fails TooClose | E,
) -> T {
  find(Scorer(roster.chances, length)) catch TooClose(_) { panic("the full scorer has no error") }
}

fn runs_of(scorer: Scorer, lineups: [Lineup]) -> List<Runs> {
  claim if succeeds { are_runs_of(result, scorer, lineups) }

  error = scorer.method.runs_error
  runs = lineups.map(lineup => scorer.runs(lineup))
  runs.map(each => Runs {
    expected: rounded(each, error),
    difference: rounded(each - runs[0], error),
  })
}

fn spreads_of(scorer: Scorer, lineups: [Lineup]) -> List<Spread> {
  distributions = scorer.distributions(lineups, rare)
  last_row = last_row_of(distributions, scorer.method.chance_error)
  distributions.map(each => spread_of(each, last_row, scorer.method))
}

fn last_row_of(distributions: [Distribution], error: F64) -> Size {
  // Each row is on its side of one in a thousand by more than the error could change.
  claim if succeeds {
    (every row in 0..result {
      any each in distributions { each.at_least(row) >= 0.001 + error }
    }) and not any each in distributions { each.at_least(result) >= 0.001 - error }
  }

  var last_row = 0
  while distributions.any(each => each.at_least(last_row) >= rare + error) { last_row += 1 }
  if distributions.any(each => each.at_least(last_row) >= rare - error) { fail TooClose {} }
  last_row
}

fn spread_of(found: Distribution, last_row: Size, method: Method) -> Spread {
  // The last row has all the scores that the others don't.
  claim if succeeds {
    result.chances.size == last_row + 1
      and (every runs in 0..last_row { stands_for(result.chances[runs], found.exactly(runs)) })
      and stands_for(result.chances[last_row], found.at_least(last_row))
  }

  claim if succeeds {
    result.is_loss_noticeable == (found.lost > 1.0 / 1_000_000.0)
  }

  Spread {
    chances: List.filled_by(last_row + 1, runs => {
      chance = if runs < last_row { found.exactly(runs) } else { found.at_least(runs) }
      rounded(chance, method.chance_error)
    }),
    lost: figure.significant(found.lost, method.loss_error),
    is_loss_noticeable: found.lost > noticeable_loss,
  }
}

fn recommend_with(
  scorer: Scorer,
  start: Lineup,
  pins: Pins,
  bench: Bench? = none,
) -> Recommendation {
  proved require if bench is some(rules) { rules.is_met_by(start) }
  claim if succeeds {
    result.keeps_rules(start, pins, bench) and result.is_by(scorer, bench)
  }

  claim if fails Refusal(_) { search.has_rested(start, bench) }
  claim if fails Refusal(:scores_less(found)) { found.keeps_rules(start, pins, bench) }

  advice = search.improve(scorer, start, pins, bench)
  if bench is some(rules) { day_off.check(advice, scorer, start, pins, rules) }
  error = scorer.method.runs_error
  if advice.closest_call < error { fail TooClose {} }

  start_runs = advice.start_runs
  var gains: [[Figure?; lineup_size]; lineup_size] = [[none; lineup_size]; lineup_size]
  var sub_gains = Map<Substitution, Figure>()
  for change in advice.first_tried {
    gain = rounded(change.runs - start_runs, error)
    match change.move {
      :swap(swap) => gains[swap.early][swap.late] = gain
      :sub(sub) => sub_gains[sub] = gain
    }
  }

  first = Runs { expected: rounded(start_runs, error), difference: 0 }
  spec moves = search.moves_of(advice.changes)
  var steps = List<Step>(), runs = start_runs, expected = first.expected
  for at, change in advice.changes {
    invariant identical(runs, scorer.worth(start.after_all(moves[..at])))
    invariant stands_for(expected, runs) and expected == figure.nearest(runs)
    invariant every made in 0..at { start.after_all(moves[..made]).can_make(moves[made]) }
    invariant if steps.last() is some(last) { last.runs == expected }
    invariant steps.size == at
      and every made, step in steps { step.move == advice.changes[made].move }

    proof search.each_gains(advice.changes, scorer, start, bench, at)
    step = Step {
      move: change.move,
      gain: rounded(change.runs - runs, error),
      runs: rounded(change.runs, error),
    }

    (runs, expected) = (change.runs, step.runs)
    steps.push(step)
  }

  prove steps.map(step => step.move) == moves
  best = Runs { expected, difference: rounded(runs - start_runs, error) }
  proof if start_runs <= runs { figure.keeps_order(start_runs, runs) }
  proof figure.keeps_sign(best.difference, start_runs, runs)
  lineups: List<Lineup> = [start, advice.lineup]
  Recommendation {
    lineups,
    gains,
    has_bench: bench is not none,
    substitutes: if bench is some(rules) { substitutes(rules, start, pins, sub_gains) } else { [] },
    fielding: bench.map(rules => fielding_of(rules, lineups)),
    steps,
    runs: [first, best],
    is_tried_loss_noticeable: advice.is_tried_loss_noticeable,
  }
}

fn substitutes(
  bench: Bench,
  start: Lineup,
  pins: Pins,
  gains: Map<Substitution, Figure>,
) -> List<Substitute> {
  bench.players(start).map(player => Substitute {
    player,
    values: List.filled_by(lineup_size, slot => {
      sub = Substitution { slot, player }
      match bench.obstacle(start, pins, sub) {
        some(obstacle) => Value.barred(obstacle)
        none => Value.gain(gains.get(sub) else panic("each allowed substitution was tried"))
      }
    }),
  })
}

fn fielding_of(bench: Bench, lineups: [Lineup]) -> Fielding {
  claim is_fielding_of(result, lineups, bench)

  Fielding {
    places: bench.field.places(),
    fielders: lineups.map(
      lineup => bench.field.fielders(lineup) else panic("the field is covered")
    ),
  }
}
