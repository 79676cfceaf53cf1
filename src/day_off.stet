// Decides whether a day off is refused, and says why. Only a rested starter's can be.
import ./bench { Bench }
import ./figure { Figure, rounded }
import ./findings { Spread }
import ./game { Length }
import ./layout { figure_text }
import ./lineup { Lineup, Pins, PlayerId }
import ./place { Place }
import ./report
import ./roster { Roster }
import ./scorer { Scorer }
import ./search { Advice, has_rested, is_legal, tie }

// `needed` has everyone who rests, in roster order, and the first place that the others can't fill.
pub type Refusal =
  | pinned(PlayerId)
  | kept(PlayerId)
  | needed(List<PlayerId>, Place)
  | scores_less(Shortfall)

// The search took these rested starters out, but the best that it found scores less than the start.
pub data Shortfall {
  rested: List<PlayerId>,
  start: Lineup,
  start_runs: Figure,
  best: Lineup,
  best_runs: Figure,
  // This is as in `Advice`.
  is_tried_loss_noticeable: Bool,
}

// What's printed in place of a report: a one-line reason, and any whole lines of advice.
pub data Message { reason: Text, advice: Text = "" }

// The lineup that's offered in place of the start keeps all its rules, and has nobody who rests.
pub spec fn Shortfall.keeps_rules(self, start: Lineup, pins: Pins, bench: Bench?) -> Bool {
  @start == start and is_legal(@best, start, pins, bench) and not has_rested(@best, bench)
}

// The runs are lower by more than a tie, or would print lower.
pub spec fn is_fewer_runs(before: F64, now: F64) -> Bool {
  now < before and (before - now >= 1e-8 or figure.nearest(now) < figure.nearest(before))
}

// Refuses the search's advice unless it rests everyone who's to rest, and at least ties the start.
pub fn check(advice: Advice, scorer: Scorer, start: Lineup, pins: Pins, bench: Bench) {
  proved require advice.has_runs_by(scorer, start), is_legal(advice.lineup, start, pins, bench)
  spec before = scorer.worth(start)
  spec now = scorer.worth(advice.lineup)
  claim if succeeds {
    bench.rests(advice.lineup) and not is_fewer_runs(before, now)
  }

  claim if bench.rests(advice.lineup) and not (now < before) { succeeds }

  // A day off only falls short if it has fewer runs, and then the runs are the two lineups' own.
  claim if fails Refusal(:scores_less(found)) {
    is_fewer_runs(scorer.worth(start), scorer.worth(found.best))
  }

  claim if fails Refusal(:scores_less(found)) {
    found.keeps_rules(start, pins, bench)
      and found.start_runs == figure.nearest(scorer.worth(start))
      and found.best_runs == figure.nearest(scorer.worth(found.best))
  }

  if why_still_batting(advice.lineup, pins, bench) is some(refusal) { fail refusal }

  error = scorer.method.runs_error
  if falls_short(advice.runs, advice.start_runs, error) {
    fail Refusal.scores_less(Shortfall {
      rested: bench.rested_in(start),
      start,
      start_runs: rounded(advice.start_runs, error),
      best: advice.lineup,
      best_runs: rounded(advice.runs, error),
      is_tried_loss_noticeable: advice.is_tried_loss_noticeable,
    })
  }
}

// Says why the first rested player in the lineup where the search ended couldn't be taken out.
fn why_still_batting(lineup: Lineup, pins: Pins, bench: Bench) -> Refusal? {
  claim (result is none) == bench.rests(lineup)

  for slot, player in lineup.players {
    if not bench.rested.has(player) { continue }
    if pins[slot] { return :pinned(player) }
    if bench.kept.has(player) { return :kept(player) }

    // If those who aren't resting could cover the field, one of them could have come in for him.
    gap = bench.field.first_gap_among(bench.everyone().filter(id => not bench.rested.has(id)))
      else panic("no substitution takes him out")
    return :needed(bench.everyone().filter(id => bench.rested.has(id)), gap)
  }

  none
}

// A tie isn't held against a lineup, unless it would print as fewer runs.
fn falls_short(runs: F64, start_runs: F64, error: F64) -> Bool {
  runs < start_runs
    and (start_runs - runs >= tie or rounded(runs, error) < rounded(start_runs, error))
}

pub fn Refusal.message(self, roster: Roster, length: Length) -> Message {
  match self {
    :pinned(player) => Message { reason: "{roster.names[player]} can't rest, since he's pinned" }
    :kept(player) => Message { reason: "{roster.names[player]} can't rest, since he's kept" }
    :needed(players, place) => {
      gap = "nobody is left to play {place.code}"
      Message { reason: "the field can't be covered without {names_of(roster, players)}: {gap}" }
    }
    :scores_less(found) =>
      offer(roster, found, findings.spreads(roster, length, [found.start, found.best]))
  }
}

// Offers the best lineup that was found as a new start, with the warning that a report would have.
pub fn offer(roster: Roster, found: Shortfall, spreads: [Spread]) -> Message {
  rested = names_of(roster, found.rested)
  runs = "{figure_text(found.best_runs)} against {figure_text(found.start_runs)}"
  warning = report.search_warning(spreads, found.is_tried_loss_noticeable, has_bench: true)
  Message {
    reason: "no lineup was found that rests {rested} and scores as much as the start.",
    advice: "The best found scores {runs}. To start from it, give this as --lineup:\n"
      + "{roster.list_of(found.best)}\n{warning else ""}",
  }
}

fn names_of(roster: Roster, players: [PlayerId]) -> Text {
  players.map(player => roster.names[player]).join(" and ")
}
