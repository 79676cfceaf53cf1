// What spread.stet's sums hold.
part of spread

// The situations of one inning, after this many batters.
spec fn still_going(team: Team, leadoff: Slot, batters: Int) -> matrix.Situations {
  if batters <= 0 { return matrix.start_of_inning() }
  batter = team[inning.batter_up(leadoff, batters - 1)]
  wide.after_turn(batter, still_going(team, leadoff, batters - 1))
}

// Everyone who has batted by the end of an inning is out, has scored or is left on base.
spec fn batters_in(runs: Int, left: Int) -> Int { outs_per_inning + runs + left }

// This leadoff has the chance of each ending that takes no more than so many batters.
spec fn has_endings(endings: [Endings], team: Team, leadoff: Slot, batters: Int) -> Bool {
  every runs in 0..endings.size {
    every left in 0..ways_to_end {
      before = batters_in(runs, left) - 1
      last = team[inning.batter_up(leadoff, before)]
      if before < batters {
        identical(
          endings[runs][left][leadoff],
          wide.endings(last, still_going(team, leadoff, before))[left],
        )
      }
    }
  }
}

spec fn is_repeated(order: Repeated, team: Team) -> Bool {
  every at in 0..lineup_size + width {
    every outcome in 0..Outcome.all.size {
      identical(order[outcome][at], team[at % lineup_size][outcome])
    }
  }
}

// The endings that take just this many batters are filled in, and the rest are as they were.
spec fn is_filed(
  endings: [Endings],
  earlier: [Endings],
  ended: [Wide],
  batters: Int,
  first: Int,
) -> Bool {
  endings.size == earlier.size and every runs in 0..endings.size {
    every left in 0..ways_to_end {
      every leadoff in 0..lineup_size {
        is_new = left < ended.size
          and batters_in(runs, left) == batters
          and first <= leadoff < first + width
        wanted = if is_new { ended[left][leadoff - first] } else { earlier[runs][left][leadoff] }
        identical(endings[runs][left][leadoff], wanted)
      }
    }
  }
}

// The arguments of `add_inning`.
spec data Block { endings: [Endings], scores: [F64], lowest: Int }

// The chance that after one more inning the score is `lowest + k`, and `next` leads off. It counts
// the innings with more than `runs` runs. Of those with just that many, it counts the leadoffs
// before this one, and this one's first few ways to end.
spec fn Block.reaching(self, k: Int, next: Int, runs: Int, leadoff: Int, ways: Int) -> F64 {
  require runs >= 0, is_stop(leadoff, ways)
  decreases (max(@lowest + width - runs, 0), leadoff, ways)

  if runs >= min(@lowest + width, @endings.size) { return 0.0 }
  if ways == 0 and leadoff == 0 { return @reaching(k, next, runs + 1, lineup_size, 0) }
  if ways == 0 { return @reaching(k, next, runs, leadoff - 1, ways_to_end) }

  left = ways - 1
  earlier = @reaching(k, next, runs, leadoff, left)
  last = inning.batter_up(leadoff, batters_in(runs, left) - 1)
  if inning.following(last) != next { return earlier }
  so_far = @scores.get(leadoff * (width + @endings.size) + width + @lowest + k - runs) else 0.0
  so_far.mul_add(@endings[runs][left][leadoff], earlier)
}

spec fn is_stop(leadoff: Int, ways: Int) -> Bool {
  (0 <= leadoff < lineup_size and 0 <= ways <= ways_to_end)
    or (leadoff == lineup_size and ways == 0)
}

spec fn Block.has_sums(
  self,
  sums: [Wide; lineup_size],
  runs: Int,
  leadoff: Int,
  ways: Int,
) -> Bool {
  require runs >= 0, is_stop(leadoff, ways)

  every slot in 0..lineup_size {
    next = (slot + outs_per_inning + runs) % lineup_size
    every k in 0..width {
      identical(sums[slot][k], @reaching(k, next, runs, leadoff, ways))
    }
  }
}
