import ./matrix { Matrix }
import ./samples { Counts, chances_of, rounding }

test "from every situation, each lane gets its own batter's full matrix" (team: [Counts; width]) {
  var batters = [[0.0; width]; Outcome.all.size]
  for k, counts in team {
    for outcome, chance in chances_of(counts) { batters[outcome][k] = chance }
  }

  for start in 0..outs_per_inning * lanes {
    var situations = no_situations()
    situations[start / lanes][start % lanes] = [1.0; width]
    ended = bat(batters, edit situations)
    for k, counts in team {
      var full = [[0.0; lanes]; outs_per_inning], by_left = [0.0; ways_to_end]
      full[start / lanes][start % lanes] = 1.0
      for bases, chance in Matrix(chances_of(counts)).bat(edit full) {
        by_left[matrix.bases_in(bases).runners()] += chance
      }

      for left, chance in by_left { expect ended[left][k] == chance }
      for outs, row in full {
        for bases, chance in row { expect situations[outs][bases][k].is_near(chance, rounding) }
      }
    }
  }
}
