import ./samples { Counts, chances_of, rounding }

test "each situation passes on all of its probability" (counts: Counts) {
  matrix = Matrix(chances_of(counts))
  for outs in 0..outs_per_inning {
    for lane in 0..lanes {
      var situations = [[0.0; lanes]; outs_per_inning]
      situations[outs][lane] = 1.0
      ended = matrix.bat(edit situations)
      expect (ended.sum() + situations.sum(row => row.sum())).is_near(1.0, rounding)
    }
  }
}

test "the first batter of an inning" {
  var situations = start_of_inning()
  ended = Matrix(chances_of([1, 2, 4, 8, 16, 33])).bat(edit situations)
  expect ended.sum() == 0.0
  expect situations[0][lane_of(Bases { first: true })] == 3.0 / 64.0
  expect situations[0][lane_of(Bases { second: true })] == 4.0 / 64.0
  expect situations[0][lane_of(Bases { third: true })] == 8.0 / 64.0
  expect situations[0][lane_of(Bases {})] == 16.0 / 64.0
  expect situations[1][lane_of(Bases {})] == 33.0 / 64.0
}
