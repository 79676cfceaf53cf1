import ./matrix { Chances }
import ./model { End }
import ./samples { Counts, always_has, chances_of, order_of, rounding }

type FewBatters = Int where 3 <= it <= 12

fn ends_of(inning: Inning) -> Map<End, F64> {
  var ends = Map<End, F64>()
  inning.each_ending((chance, runs, next) => ends.get_or_insert(End { runs, next }, 0.0) += chance)
  ends
}

fn innings_of(batters: [Chances], max_batters: MaxBatters) -> List<Inning> {
  play_innings(order_of(batters), max_batters)
}

test "an inning agrees with the plain model" (
  team: [Counts; lineup_size],
  leadoff: Slot,
  max_batters: FewBatters,
) {
  batters = team.map(chances_of)
  innings = innings_of(batters, max_batters)
  ends = ends_of(innings[leadoff])
  var finished = 0, lost = 0.0
  for end, chance in model.inning(batters, leadoff, max_batters) {
    if end.next is none {
      lost += chance
    } else {
      finished += 1
      expect ends.get(end) is some(found) and found.is_near(chance, rounding)
    }
  }

  expect ends.size == finished
  expect innings[leadoff].lost().is_near(lost, rounding)
}

test "the batter after the third out leads off next, round the end of the order" {
  var batters = [always_has(:out); lineup_size]
  batters[8] = always_has(:walk)
  batters[0] = always_has(:home_run)
  innings = innings_of(batters, 10)
  expect ends_of(innings[7]) == Map.of_pairs([(End { runs: 2, next: 3 }, 1.0)])
  expect ends_of(innings[5]) == Map.of_pairs([(End { runs: 0, next: 8 }, 1.0)])
}

test "a third out by the last batter allowed isn't cut off" {
  var batters = [always_has(:out); lineup_size]
  batters[0] = always_has(:single)
  expect innings_of(batters, 4)[0].lost() == 0.0
  expect innings_of(batters, 3)[0].lost() == 1.0
}
