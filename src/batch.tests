import ./game { Length }
import ./plays { Bases }
import ./samples { Counts, always_has, chances_of, order_of, rounding }

// Each batter is out at least half the time, so no inning comes near 120 batters.
fn team_of(counts: [Counts; lineup_size]) -> Team {
  var team = [always_has(:out); lineup_size]
  for slot, each in counts {
    for outcome, chance in chances_of(each) {
      team[slot][outcome] = (team[slot][outcome] + chance) / 2.0
    }
  }

  team
}

test "each lane has the runs that the full matrices give" (
  counts: [Counts; lineup_size],
  swaps: [Swap; width - 1],
  innings: Innings,
) {
  team = team_of(counts)
  found = averages(team, swaps, innings)
  for k in 0..width {
    var swapped = copy team
    if k < swaps.size { swapped.swap(swaps[k].early, swaps[k].late) }
    runs = game.expected_runs(order_of(swapped), Length { innings, max_batters: 120 })
    expect found.runs[k].is_near(runs, rounding)
    expect found.leadoffs.sum(slot => slot[k]).is_near(F64(innings), rounding)
  }
}

test "with sure outs, the first, fourth and seventh slots lead off in turn" {
  found = averages([always_has(:out); lineup_size], [], 8)
  expect found.leadoffs.map(slot => slot[0]) == [3.0, 0.0, 0.0, 3.0, 0.0, 0.0, 2.0, 0.0, 0.0]
  expect found.runs[0] == 0.0
}

test "any three safe batters leave the same bases, whatever they found" {
  safe = Outcome.all[..out]
  plays_made = [each(safe), each(safe), each(safe)]
  var seen = Set<Int>()
  for lane in 0..matrix.lanes {
    var bases = matrix.bases_in(lane)
    for outcome in plays_made { bases = plays.play(bases, outcome).bases }
    _ = seen.add(matrix.lane_of(bases))
  }

  expect seen.size == 1
}
