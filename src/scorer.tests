import ./game { Innings }
import ./samples { Counts, chances_of, in_roster_order }

// A batter who is out at least two times in three.
fn ordinary(counts: Counts) -> Chances {
  chances_of([counts[0] / 12, counts[1] / 6, counts[2] / 16, counts[3] / 64, counts[4] / 16, 200])
}

test "a swap is worth just what its lineup is, in whichever lane it's scored" (
  team: [Counts; lineup_size],
  swaps: List<Swap>,
) {
  length = Length { innings: 9, max_batters: 60 }
  start = in_roster_order()
  quick = Scorer.quick(team.map(ordinary), length, [start]) else panic("the team is ordinary")
  for scorer in [quick, Scorer(team.map(ordinary), Length { ..length, max_batters: 4 })] {
    expect scorer.runs_after(start, swaps) == swaps.map(swap => scorer.runs(start.swapped(swap)))
  }
}

// The differences have to be this many times smaller than the errors that are allowed for.
fn expect_quick_is_near_full(roster: [Chances], length: Length, spare: F64 = 10.0) {
  start = in_roster_order()
  quick = Scorer.quick(roster, length, [start]) else panic("the cut-off is negligible")
  (full, errors) = (Scorer(roster, length), quick.method)
  expect quick.runs(start).is_near(full.runs(start), errors.runs_error / spare)

  // Taking any chance as rare keeps a high-scoring team from being refused.
  (found, wanted) = (quick.distributions([start], 2.0)[0], full.distributions([start], 2.0)[0])
  expect found.lost.is_near(wanted.lost, wanted.lost * errors.loss_error / spare)
  for runs in 0..usual_rows {
    expect found.exactly(runs).is_near(wanted.exactly(runs), errors.chance_error / spare)
    expect found.at_least(runs + 1).is_near(wanted.at_least(runs + 1), errors.chance_error / spare)
  }
}

test "the quick method is well within its errors" (team: [Counts; lineup_size]) {
  expect_quick_is_near_full(team.map(ordinary), Length { innings: 3, max_batters: 45 })
}

test "the quick method is well within its errors in the longest game, with the fewest outs" {
  set_time_limit(120s)
  roster = List.filled_by(lineup_size, id => chances_of([u8(20 + id), 37, 19, 3, 23, 73]))
  expect_quick_is_near_full(roster, Length { innings: 20, max_batters: 108 })
}

// Here the cut-off alone can take 5.6e-13 from a distribution, and 2e-12 is allowed for.
test "the quick method is within its errors with the largest cut-off that it ignores" {
  innings = Innings(each(1, 2, 9))
  roster = samples.cut_off_in_a_lap(0.999 * cutoff.negligible_runs / F64(innings * innings * 9))
  expect_quick_is_near_full(roster, Length { innings, max_batters: 9 }, 3.0)
}

test "the quick method is within its errors at the earliest cut-off that it takes" (
  team: [Counts; lineup_size],
) {
  roster = team.map(ordinary)
  var length = Length { innings: 2, max_batters: 3 }
  while Scorer.quick(roster, length, [in_roster_order()]) is none { length.max_batters += 1 }
  expect_quick_is_near_full(roster, length, 3.0)
}

test "the quick method needs 3.6 outs a lap" {
  length = Length { innings: 1, max_batters: 300 }
  for (outs, is_quick) in [(99, false), (101, true)] {
    roster = [chances_of([150, 0, 0, 0, 0, u8(outs)]); lineup_size]
    expect (Scorer.quick(roster, length, [in_roster_order()]) is not none) == is_quick
  }
}

test "a team that's seldom out is left to the full method" {
  roster = [chances_of([7, 0, 0, 0, 0, 3]); lineup_size]
  expect Scorer.quick(roster, Length { innings: 1, max_batters: 300 }, [in_roster_order()]) is none
}

test "a distribution is made as long as it has to be, or else refused" {
  for (home_runs, size) in [(1, usual_rows + 1), (3, most_rows + 1), (9, 0)] {
    roster = [chances_of([0, 0, 0, 0, u8(home_runs), 7]); lineup_size]
    (length, lineups) = (Length { innings: 9, max_batters: 120 }, [in_roster_order()])
    quick = Scorer.quick(roster, length, lineups) else panic("the cut-off is negligible")
    expect (quick.distributions(lineups, 0.001)[0].by_runs.size catch TooClose(_) { 0 }) == size
  }
}
