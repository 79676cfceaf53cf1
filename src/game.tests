import ./model
import ./samples { Counts, always_has, chances_of, order_of, rounding }

type FewInnings = Int where 1 <= it <= 3
type FewBatters = Int where 3 <= it <= 7

const full_game = Length { innings: 9, max_batters: 60 }

test "a game agrees with the plain model" (
  team: [Counts; lineup_size],
  innings: FewInnings,
  max_batters: FewBatters,
) {
  batters = team.map(chances_of)
  var by_runs = List.filled(innings * max_batters, 0.0), cut_off = 0.0, runs = 0.0
  for end, chance in model.game(batters, innings, max_batters) {
    runs += chance * F64(end.runs)
    if end.next is none { cut_off += chance } else { by_runs[end.runs] += chance }
  }

  length = Length { innings, max_batters }
  found = distribution(order_of(batters), length)
  expect expected_runs(order_of(batters), length).is_near(runs, rounding)
  expect found.lost.is_near(cut_off, rounding)
  expect lost(order_of(batters), length).is_near(cut_off, rounding)
  expect (found.by_runs.sum() + found.lost).is_near(1.0, rounding)
  for n, chance in by_runs { expect found.exactly(n).is_near(chance, rounding) }
}

// If every batter homers or is out, the runs before 27 outs have a negative binomial distribution.
test "a team of home runs and outs matches the textbook formula" {
  order = order_of([chances_of([0, 0, 0, 0, 1, 3]); lineup_size])
  expect expected_runs(order, full_game).is_near(9.0, rounding)

  found = distribution(order, full_game)
  var chance = 0.75.powi(27)
  for runs in 0..40 {
    expect found.by_runs[runs].is_near(chance, rounding)
    chance *= 0.25 * F64(27 + runs) / F64(runs + 1)
  }
}

test "one slugger among eight sure outs scores four runs from the top three slots, or else three" {
  for (slot, runs) in [(0, 4), (2, 4), (3, 3), (8, 3)] {
    var batters = [always_has(:out); lineup_size]
    batters[slot] = always_has(:home_run)
    expect expected_runs(order_of(batters), full_game) == F64(runs)
    expect distribution(order_of(batters), full_game).by_runs[runs] == 1.0
  }
}

test "a team that's never out loses all its probability, but keeps its runs" {
  order = order_of([always_has(:walk); lineup_size])
  expect distribution(order, full_game) == Distribution { by_runs: [], lost: 1.0 }
  expect expected_runs(order, full_game) == 57.0
}

test "a later cut-off never lowers the runs, or loses more" (
  team: [Counts; lineup_size],
  max_batters: FewBatters,
) {
  order = order_of(team.map(chances_of))
  early = Length { innings: 3, max_batters }
  late = Length { ..early, max_batters: max_batters + 1 }
  expect expected_runs(order, late) >= expected_runs(order, early) - rounding
  expect distribution(order, late).lost <= distribution(order, early).lost + rounding
}
