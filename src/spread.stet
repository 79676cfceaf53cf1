// Finds the chance of each of a game's lower scores, as if no inning were cut off.
//
// Runs are never taken back, so the chances of the first few scores don't depend on the rest.
part proofs/spread

import ./batch { Team }
import ./game { Innings }
import ./inning { Slot, lineup_size }
import ./matrix { lanes }
import ./plays { Outcome, outs_per_inning }
import ./wide { Batters, Wide, ways_to_end, width }

type ByLeadoff = [F64; lineup_size]

// The chance that an inning ends with each number left on base.
type Endings = [ByLeadoff; ways_to_end]

// Returns the chance of each number of runs below `rows`, and last that of any more. The last isn't
// just what the others leave over, so that their total is a check on them all.
//
// Only this function knows the size, since the compiler would unroll the others' loops into more
// code than a short run repays.
pub fn by_runs<rows>(team: Team, innings: Innings) -> [F64; rows + 1] {
  var endings = [[[0.0; lineup_size]; ways_to_end]; rows]
  var scores = [0.0; lineup_size * (width + rows)], starts = [0.0; lineup_size * (width + rows)]
  var total = [0.0; rows + 1]
  too_many = play_innings(team, edit endings)
  play_game(endings, innings, edit scores, edit starts, edit total[..rows])
  total[rows] = chance_of_passing(endings, too_many, starts)
  total
}

// Fills in how an inning ends with each number of runs, and returns each leadoff's chance of more
// runs than there's room for. Each lane has a different leadoff.
simd fn play_innings(team: Team, edit endings: [Endings]) -> ByLeadoff {
  // Each ending is filed under the runs that its batters, outs and runners leave.
  spec longest = batters_in((old endings).size - 1, ways_to_end - 1)
  claim every leadoff: Slot { has_endings(endings, team, leadoff, longest) }

  // Nine leadoffs take two vectors, which overlap.
  order = repeated(team)
  var too_many = [0.0; lineup_size]
  for first in 0..2 {
    invariant first == 0
      or every leadoff in 0..first - 1 + width { has_endings(endings, team, leadoff, longest) }

    var situations = wide.no_situations(), beyond = [0.0; width]
    situations[0][0] = [1.0; width]
    for before in 0..endings.size + outs_per_inning + ways_to_end - 2 {
      invariant first == 0 or has_endings(endings, team, 0, longest)
      invariant every leadoff in first..first + width {
        has_endings(endings, team, leadoff, before)
          and identical(
            wide.situations_in(situations, leadoff - first),
            still_going(team, leadoff, before),
          )
      }

      batters = batters_from(order, inning.due_up(first, before))
      prove every leadoff in first..first + width {
        identical(wide.batter_in(batters, leadoff - first), team[inning.batter_up(leadoff, before)])
      } by {
        at = inning.due_up(first, before) + leadoff - first
        prove at % lineup_size == inning.batter_up(leadoff, before)
        prove every outcome in 0..Outcome.all.size {
          identical(
            wide.batter_in(batters, leadoff - first)[outcome],
            team[at % lineup_size][outcome],
          )
        }
      }

      file_endings(wide.bat(batters, edit situations), before + 1, first, edit endings, edit beyond)
    }

    // An inning that's still going has too many runs, even with two out and the bases loaded.
    for outs in 0..outs_per_inning {
      for bases in 0..lanes {
        for k in 0..width { beyond[k] += situations[outs][bases][k] }
      }
    }

    for k in 0..width { too_many[first + k] = beyond[k] }
  }

  too_many
}

// The chances of each outcome, down the order and then on, so any slot has a vector's worth after
// it.
type Repeated = [[F64; lineup_size + width]; Outcome.all.size]

inline fn repeated(team: Team) -> Repeated {
  claim is_repeated(result, team)

  var order = [[0.0; lineup_size + width]; Outcome.all.size]
  for at in 0..lineup_size + width {
    for outcome in 0..Outcome.all.size { order[outcome][at] = team[at % lineup_size][outcome] }
  }

  order
}

inline fn batters_from(order: Repeated, slot: Slot) -> Batters {
  claim every outcome in 0..Outcome.all.size {
    every k in 0..width { identical(result[outcome][k], order[outcome][slot + k]) }
  }

  var batters = [[0.0; width]; Outcome.all.size]
  for outcome in 0..Outcome.all.size {
    for k in 0..width { batters[outcome][k] = order[outcome][slot + k] }
  }

  batters
}

// Files the endings of the leadoffs from `first` on, or adds to `beyond` those with too many runs.
inline fn file_endings(
  ended: [Wide; ways_to_end],
  batters: Size,
  first: Slot,
  edit endings: [Endings],
  edit beyond: Wide,
) {
  require first + width <= lineup_size
  claim is_filed(endings, old endings, ended, batters, first)

  for left in 0..ways_to_end {
    runs = batters - outs_per_inning - left
    if runs >= endings.size {
      for k in 0..width { beyond[k] += ended[left][k] }
    } else if runs >= 0 {
      edit by_leadoff = endings[runs][left]
      for k in 0..width { by_leadoff[first + k] = ended[left][k] }
    }
  }
}

// Returns the chance that some inning takes the score past the last one that `endings` has.
simd fn chance_of_passing(endings: [Endings], too_many: ByLeadoff, starts: [F64]) -> F64 {
  require starts.size == lineup_size * (width + endings.size)

  // This is an inning's chance of enough runs, which takes one fewer for each that's been scored.
  var enough = copy too_many, passed = [0.0; lineup_size]
  for so_far in 0..endings.size {
    for leadoff in 0..lineup_size {
      passed[leadoff] += starts[score_index(endings.size, leadoff, so_far)] * enough[leadoff]
    }

    for by_leadoff in endings[endings.size - 1 - so_far] {
      for leadoff in 0..lineup_size { enough[leadoff] += by_leadoff[leadoff] }
    }
  }

  passed.sum()
}

// Returns where `scores` has the chance that the coming inning has this leadoff, after these runs.
// Each leadoff's chances follow some zeros, so that a vector can begin below no runs.
inline fn score_index(rows: Size, leadoff: Slot, runs: Int) -> Int {
  leadoff * (width + rows) + width + runs
}

// `starts` gets how many of a game's innings begin with each leadoff and score, on average.
simd fn play_game(
  endings: [Endings],
  innings: Innings,
  edit scores: [F64],
  edit starts: [F64],
  edit total: [F64],
) {
  require endings.size % width == 0, total.size == endings.size
  require scores.size == lineup_size * (width + endings.size), starts.size == scores.size

  rows = endings.size
  starts[score_index(rows, 0, 0)] = 1.0
  for runs, by_left in endings {
    for left in 0..ways_to_end {
      scores[score_index(rows, inning.due_up(0, outs_per_inning + runs + left), runs)] =
        by_left[left][0]
    }
  }

  for _ in 1..innings {
    for at in 0..scores.size { starts[at] += scores[at] }

    // A score depends on the lower ones, so the highest are replaced first.
    for block in reverse 0..rows / width { add_inning(endings, edit scores, block * width) }
  }

  for leadoff in 0..lineup_size {
    for runs in 0..rows { total[runs] += scores[score_index(rows, leadoff, runs)] }
  }
}

// Moves a vector of scores on by an inning, from `lowest` runs up, for every leadoff.
inline fn add_inning(endings: [Endings], edit scores: [F64], lowest: Size) {
  require scores.size == lineup_size * (width + endings.size), lowest + width <= endings.size

  // Each ending adds its runs, and has the batter after its last one lead off.
  claim every next: Slot {
    every k in 0..width {
      block = Block { endings, scores: old scores, lowest }
      identical(
        scores[score_index(endings.size, next, lowest + k)],
        block.reaching(k, next, 0, lineup_size, 0),
      )
    }
  }

  sums = sums_for(endings, scores, lowest)
  for slot in 0..lineup_size {
    invariant every done in 0..slot {
      next = (done + outs_per_inning) % lineup_size
      every k in 0..width {
        identical(scores[score_index(endings.size, next, lowest + k)], sums[done][k])
      }
    }

    to = score_index(endings.size, (slot + outs_per_inning) % lineup_size, lowest)
    for k in 0..width { scores[to + k] = sums[slot][k] }
  }
}

// An inning's batters are its outs, its runs and those left on base, and they decide who leads off
// next. To keep these sums in registers, they're turned by one slot for each run.
inline fn sums_for(endings: [Endings], scores: [F64], lowest: Size) -> [Wide; lineup_size] {
  spec block = Block { endings, scores, lowest }
  require scores.size == lineup_size * (width + endings.size), lowest + width <= endings.size
  claim block.has_sums(result, 0, lineup_size, 0)

  var sums = [[0.0; width]; lineup_size]
  for runs in reverse 0..lowest + width {
    invariant block.has_sums(sums, runs, lineup_size, 0)

    unturned = sums
    for slot in 0..lineup_size {
      invariant every done in 0..slot { identical(sums[(done + 1) % lineup_size], unturned[done]) }

      sums[(slot + 1) % lineup_size] = unturned[slot]
    }

    prove every slot in 0..lineup_size {
      identical(sums[slot], unturned[(slot + lineup_size - 1) % lineup_size])
    }

    for leadoff in 0..lineup_size {
      from = score_index(endings.size, leadoff, lowest - runs)
      var so_far = [0.0; width]
      for k in 0..width { so_far[k] = scores[from + k] }
      for left in 0..ways_to_end {
        invariant block.has_sums(sums, runs, leadoff, left)

        edit sum = sums[(leadoff + left) % lineup_size]
        sum = wide.mul_add(so_far, [endings[runs][left][leadoff]; width], sum)
      }
    }
  }

  sums
}
