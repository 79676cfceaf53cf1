import ./game { Innings }
import ./samples { Counts, always_has, chances_of, order_of, rounding }

type FewInnings = Int where 1 <= it <= 3
type SomeBatters = Int where 3 <= it <= 60

fn weak_team(counts: [Counts; lineup_size]) -> Team {
  var team = [always_has(:out); lineup_size]
  for slot, each in counts {
    team[slot] =
      chances_of([each[0] / 8, each[1] / 8, each[2] / 8, each[3] / 8, each[4] / 8, each[5] | 1])
  }

  team
}

test "a negligible cut-off changes no order's runs" (
  counts: [Counts; lineup_size],
  innings: Innings,
  max_batters: SomeBatters,
  moved: inning.Slot,
) {
  var team = weak_team(counts)
  length = Length { innings, max_batters }
  if not is_negligible(team, length) { return }
  team.swap(0, moved)
  uncut = batch.averages(team, [], innings).runs[0]
  expect game.expected_runs(order_of(team), length).is_near(uncut, negligible_runs + rounding)
}

test "no order loses more than the most that its team can" (
  counts: [Counts; lineup_size],
  innings: Innings,
  max_batters: SomeBatters,
  moved: inning.Slot,
) {
  var team = weak_team(counts)
  length = Length { innings, max_batters }
  most = most_lost(team, length)
  team.swap(0, moved)
  expect game.lost(order_of(team), length) <= most * (1.0 + rounding)
}

test "the usual cut-off is negligible for real teams, but not for any team" {
  usual = Length { innings: 9, max_batters: 60 }
  great = [chances_of([13, 17, 6, 1, 6, 57]); lineup_size]
  expect is_negligible(great, usual)
  expect not is_negligible(great, Length { ..usual, max_batters: 30 })
  expect not is_negligible([chances_of([0, 3, 0, 0, 0, 2]); lineup_size], usual)
  expect not is_negligible([always_has(:walk); lineup_size], Length { ..usual, max_batters: 300 })
}

test "a negligible loss is what the full matrices lose" (
  counts: [Counts; lineup_size],
  innings: FewInnings,
  max_batters: SomeBatters,
) {
  (team, length) = (weak_team(counts), Length { innings, max_batters })
  if not is_negligible(team, length) { return }
  var leadoffs = [0.0; lineup_size]
  for slot, count in batch.averages(team, [], innings).leadoffs { leadoffs[slot] = count[0] }
  full = game.distribution(order_of(team), length).lost

  // With these counts, the only loss that's too small to be accurate is none at all.
  found = lost(team, length, leadoffs) catch TooClose(_) { 0.0 }
  expect found.is_near(full, full * rounding)
}

test "a loss that's too small for a float's full precision is refused, unless it's just 0" {
  length = Length { innings: 9, max_batters: 300 }
  expect lost([chances_of([1, 0, 0, 0, 0, 11]); lineup_size], length, [1.0; 9]) fails TooClose {}
  expect lost([always_has(:out); lineup_size], length, [1.0; 9]) == 0.0
}

test "a cut-off stops being negligible where it could cost 5e-12 runs" {
  for (innings, max_batters) in [(1, 9), (2, 9), (20, 17)] {
    length = Length { innings: Innings(innings), max_batters: inning.MaxBatters(max_batters) }
    limit = 5e-12 / F64(innings * innings * max_batters)
    expect is_negligible(samples.cut_off_in_a_lap(0.99 * limit), length)
    expect not is_negligible(samples.cut_off_in_a_lap(1.01 * limit), length)
  }
}
