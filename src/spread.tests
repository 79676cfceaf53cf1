import ./game { Length }
import ./samples { Counts, chances_of, order_of, rounding }

type FewInnings = Int where 1 <= it <= 4

// An inning with under 16 runs has at most 21 batters, so this cut-off takes nothing from those.
test "the lower scores have the chances that the full matrices give" (
  counts: [Counts; lineup_size],
  innings: FewInnings,
) {
  var team = [chances_of(counts[0]); lineup_size]
  for slot, each in counts { team[slot] = chances_of(each) }
  full = game.distribution(order_of(team), Length { innings, max_batters: 21 })
  found = by_runs<16>(team, innings)
  for runs, chance in found[..16] {
    expect chance.is_near(full.exactly(runs), full.exactly(runs) * rounding)
  }

  higher = full.at_least(16) + full.lost
  expect found[16].is_near(higher, higher * rounding)
}

test "the scores add up to 1, though none is worked out from the others" (
  counts: [Counts; lineup_size],
  innings: Innings,
) {
  var team = [chances_of(counts[0]); lineup_size]
  for slot, each in counts { team[slot] = chances_of(each) }
  expect by_runs<24>(team, innings).sum().is_near(1.0, rounding)
}
