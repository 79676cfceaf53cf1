// Finds the expected runs of several batting orders at once, as if no inning were cut off.
//
// The matrices are linear, so all of a game's innings can be multiplied through the order together,
// each starting at its leadoff. That takes 14 products, where game.stet takes 9 for each batter
// that the cut-off allows.
import ./game { Innings }
import ./inning { Slot, lineup_size }
import ./lineup { Swap }
import ./matrix { Chances }
import ./plays { Outcome, outs_per_inning }
import ./wide { Batters, Wide, width }

// The batters' chances, in the order that they bat.
pub type Team = [Chances; lineup_size]

// A batting order for each lane.
type Slots = [Batters; lineup_size]

// A chance, or an average count, for each slot of each order.
pub type BySlot = [Wide; lineup_size]

// `leadoffs` is how many of a game's innings each slot leads off, on average.
pub data Averages { runs: Wide, leadoffs: BySlot }

const out = Int(Outcome.out)

// After three batters are safe, the bases no longer depend on what they were. An inning that
// outlasts this many batters has had three of those.
const batters_to_forget = 3 + outs_per_inning - 1

// Each lane has the team's order after one of the swaps, and any further lanes have it as it is.
// The team needs a batter who can be out, or its innings would never end.
pub fn averages(team: Team, swaps: [Swap], innings: Innings) -> Averages {
  require swaps.size <= width

  var slots = [[[0.0; width]; Outcome.all.size]; lineup_size]
  fill_lanes(team, swaps, edit slots)
  turns = count_turns(slots, innings)
  Averages { runs: runs_from(slots, turns, innings), leadoffs: turns.leadoffs }
}

simd fn fill_lanes(team: Team, swaps: [Swap], edit slots: Slots) {
  require swaps.size <= width

  for slot in 0..lineup_size {
    for outcome in 0..Outcome.all.size {
      chance = team[slot][outcome]
      for k in 0..width { slots[slot][outcome][k] = chance }
    }
  }

  for k, swap in swaps {
    for outcome in 0..Outcome.all.size {
      slots[swap.early][outcome][k] = team[swap.late][outcome]
      slots[swap.late][outcome][k] = team[swap.early][outcome]
    }
  }
}

// How often, on average, each slot leads off, and the first slot comes up with each number of outs.
data Turns { leadoffs: BySlot, first_up: [Wide; outs_per_inning] }

simd fn count_turns(slots: Slots, innings: Innings) -> Turns {
  var safe = [[0.0; width]; lineup_size]
  for slot in 0..lineup_size {
    for k in 0..width {
      safe[slot][k] = slots[slot][0][k]
      for outcome in 1..out { safe[slot][k] += slots[slot][outcome][k] }
    }
  }

  first_up = count_first_up(outs_in_lap(slots, safe), innings)
  Turns {
    leadoffs: count_leadoffs(slots, safe, first_up),
    first_up: [first_up[2], first_up[1], first_up[0]],
  }
}

// Returns the chance of each number of outs, in one lap of the order.
inline fn outs_in_lap(slots: Slots, safe: BySlot) -> [Wide; lineup_size + 1] {
  var by_outs = [[0.0; width]; lineup_size + 1]
  by_outs[0] = [1.0; width]
  for slot in 0..lineup_size {
    for outs in reverse 0..lineup_size {
      if outs > slot { continue }
      for k in 0..width {
        by_outs[outs + 1][k] = by_outs[outs][k].mul_add(slots[slot][out][k], by_outs[outs + 1][k])
        by_outs[outs][k] *= safe[slot][k]
      }
    }
  }

  by_outs
}

// Item n is how often the first slot comes up, on average, with n outs to make before the game's
// last, or with n + 3, n + 6 and so on. So items 0 to 2 have all of its turns, and items 3 to 5
// those before the last inning. A lap makes nine outs at most, so no more items are needed.
type FirstUp = [Wide; outs_per_inning + lineup_size]

inline fn count_first_up(by_outs: [Wide; lineup_size + 1], innings: Innings) -> FirstUp {
  // Laps with no outs come back to the same count, and add up as a geometric series.
  var series = [0.0; width], lap = by_outs
  for k in 0..width { series[k] = 1.0 / (1.0 - by_outs[0][k]) }
  for outs in 1..=lineup_size {
    for k in 0..width { lap[outs][k] *= series[k] }
  }

  // Each pass makes the game an inning longer.
  var first_up = [[0.0; width]; outs_per_inning + lineup_size]
  for _ in 0..innings {
    for n in reverse 0..lineup_size { first_up[n + outs_per_inning] = first_up[n] }
    for n in reverse 0..outs_per_inning {
      // The game's start is the one time that he comes up without a lap before it.
      var count = if n == outs_per_inning - 1 { series } else { [0.0; width] }
      for outs in reverse 1..=lineup_size {
        for k in 0..width {
          count[k] = first_up[n + outs][k].mul_add(lap[outs][k], count[k])
        }
      }

      first_up[n] = count
    }
  }

  first_up
}

// A slot leads off when the one before it has made the third out of any inning but the last.
inline fn count_leadoffs(slots: Slots, safe: BySlot, first_up: FirstUp) -> BySlot {
  // Item n is how often this slot comes up n outs before such a third out is due.
  var up = [[0.0; width]; lineup_size], leadoffs = [[0.0; width]; lineup_size]
  for n in 0..lineup_size { up[n] = first_up[n + outs_per_inning] }
  for slot in 0..lineup_size {
    is_out = slots[slot][out]
    for k in 0..width { leadoffs[(slot + 1) % lineup_size][k] = up[0][k] * is_out[k] }
    for n in 0..lineup_size - 1 {
      if n + slot >= lineup_size - 1 { continue }
      for k in 0..width {
        up[n][k] = up[n + 1][k].mul_add(is_out[k], up[n][k] * safe[slot][k])
      }
    }
  }

  for k in 0..width { leadoffs[0][k] += 1.0 }
  leadoffs
}

// The bases that the first slot finds aren't known, so they're taken as empty. Once that has been
// forgotten, one more lap of the order plays each of the game's innings just once. Taking a slice
// keeps the loop from being unrolled, into more code than a short run repays.
simd fn runs_from(slots: [Batters], turns: Turns, innings: Innings) -> Wide {
  require slots.size <= lineup_size

  var situations = wide.no_situations(), going = [0.0; width], runs = [0.0; width], slot: Slot = 0
  for outs in 0..outs_per_inning {
    situations[outs][0] = turns.first_up[outs]
    for k in 0..width { going[k] += situations[outs][0][k] }
  }

  // Everyone who bats is out, is left on base or scores.
  for batter in 0..batters_to_forget + slots.size {
    if batter == batters_to_forget { runs = [-F64(outs_per_inning * innings); width] }
    ended = wide.bat(slots[slot], edit situations)
    slot = if slot == lineup_size - 1 { 0 } else { slot + 1 }
    for k in 0..width {
      runs[k] += going[k] - ended[3][k].mul_add(3.0, ended[2][k].mul_add(2.0, ended[1][k]))
      going[k] += turns.leadoffs[slot][k]
        - ((ended[0][k] + ended[1][k]) + (ended[2][k] + ended[3][k]))
      situations[0][0][k] += turns.leadoffs[slot][k]
    }
  }

  runs
}
