// Finds the expected runs of several batting orders at once, as if no inning were cut off.
//
// The matrices are linear, so all of a game's innings can be multiplied through the order together,
// each starting at its leadoff. That takes 14 products, where game.stet takes 9 for each batter
// that the cut-off allows.
part proofs/batch

import ./column
import ./game { Innings }
import ./inning { Slot, lineup_size }
import ./lineup { Swap }
import ./matrix { Chances }
import ./plays { Outcome, outs_per_inning }
import ./wide { Batters, Column, Wide, batter_in, mul_add, product, situations_in, width }

// The batters' chances, in the order that they bat.
pub type Team = [Chances; lineup_size]

// A batting order for each lane.
type Slots = [Batters; lineup_size]

// A chance, or an average count, for each slot of each order.
pub type BySlot = [Wide; lineup_size]

// `leadoffs` is how many of a game's innings each slot leads off, on average.
pub data Averages { runs: Wide, leadoffs: BySlot }

const out = Int(Outcome.out)

// After three batters are safe, the bases no longer depend on what they were. An inning that
// outlasts this many batters has had three of those.
pub const batters_to_forget = 3 + outs_per_inning - 1

pub spec fn swapped(team: Team, swap: Swap) -> Team {
  var after = team
  after[swap.early] = team[swap.late]
  after[swap.late] = team[swap.early]
  after
}

pub spec fn team_for(team: Team, swaps: [Swap], k: Column) -> Team {
  if k < swaps.size { swapped(team, swaps[k]) } else { team }
}

// Each lane has the team's order after one of the swaps, and any further lanes have it as it is.
// The team needs a batter who can be out, or its innings would never end.
pub fn averages(team: Team, swaps: [Swap], innings: Innings) -> Averages {
  require swaps.size <= width

  // Each lane's answers depend only on its own order.
  claim every k in 0..width {
    identical(result.runs[k], column.runs(team_for(team, swaps, k), innings))
  }

  claim every k in 0..width {
    every slot in 0..lineup_size {
      identical(result.leadoffs[slot][k], column.leadoffs(team_for(team, swaps, k), innings, slot))
    }
  }

  var slots = [[[0.0; width]; Outcome.all.size]; lineup_size]
  fill_lanes(team, swaps, edit slots)
  turns = count_turns(slots, innings)
  Averages { runs: runs_from(slots, turns, innings), leadoffs: turns.leadoffs }
}

simd fn fill_lanes(team: Team, swaps: [Swap], edit slots: Slots) {
  require swaps.size <= width
  claim every k in 0..width { identical(team_in(slots, k), team_for(team, swaps, k)) }

  for slot in 0..lineup_size {
    for outcome in 0..Outcome.all.size {
      chance = team[slot][outcome]
      for k in 0..width { slots[slot][outcome][k] = chance }
    }
  }

  for k, swap in swaps {
    invariant has_swaps(slots, team, swaps[..k])

    for outcome in 0..Outcome.all.size {
      slots[swap.early][outcome][k] = team[swap.late][outcome]
      slots[swap.late][outcome][k] = team[swap.early][outcome]
    }
  }
}

// How often, on average, each slot leads off, and the first slot comes up with each number of outs.
data Turns { leadoffs: BySlot, first_up: [Wide; outs_per_inning] }

simd fn count_turns(slots: Slots, innings: Innings) -> Turns {
  claim are_turns_of(slots, innings, result)

  safe = chances_of_safe(slots)
  first_up = count_first_up(slots, safe, innings)
  Turns {
    leadoffs: count_leadoffs(slots, safe, first_up, proof_only(innings)),
    first_up: [first_up[2], first_up[1], first_up[0]],
  }
}

inline fn chances_of_safe(slots: Slots) -> BySlot {
  claim is_safe_of(slots, result)

  var safe = [[0.0; width]; lineup_size]
  for slot in 0..lineup_size {
    for k in 0..width {
      [walk, single, double, triple, home_run, _] = batter_in(slots[slot], k)
      safe[slot][k] = walk + single + double + triple + home_run
    }
  }

  safe
}

// The chance of each number of outs.
type ByOuts = [Wide; lineup_size + 1]

inline fn outs_in_lap(slots: Slots, safe: BySlot) -> ByOuts {
  proved require is_safe_of(slots, safe)
  claim are_outs_by(slots, lineup_size, result)

  var by_outs = [[0.0; width]; lineup_size + 1]
  by_outs[0] = [1.0; width]
  for slot in 0..lineup_size {
    for outs in reverse 0..lineup_size {
      invariant is_partway(slots, slot, outs, by_outs)

      if outs > slot { continue }
      by_outs[outs + 1] = mul_add(by_outs[outs], slots[slot][out], by_outs[outs + 1])
      by_outs[outs] = product(by_outs[outs], safe[slot])
    }
  }

  by_outs
}

// Item n is how often the first slot comes up, on average, with n outs to make before the game's
// last, or with n + 3, n + 6 and so on. So items 0 to 2 have all of its turns, and items 3 to 5
// those before the last inning. A lap makes nine outs at most, so no more items are needed.
type FirstUp = [Wide; outs_per_inning + lineup_size]

inline fn count_first_up(slots: Slots, safe: BySlot, innings: Innings) -> FirstUp {
  proved require is_safe_of(slots, safe)
  claim is_first_up(slots, outs_per_inning * innings, result, 0)

  // Laps with no outs come back to the same count, and add up as a geometric series.
  by_outs = outs_in_lap(slots, safe)
  var series = [0.0; width], lap = [[0.0; width]; lineup_size + 1]
  for k in 0..width { series[k] = 1.0 / (1.0 - by_outs[0][k]) }
  for outs in 1..lineup_size + 1 { lap[outs] = product(by_outs[outs], series) }

  // Each pass makes the game an inning longer.
  var first_up = [[0.0; width]; outs_per_inning + lineup_size]
  for done in 0..innings {
    invariant is_first_up(slots, outs_per_inning * done, first_up, 0)

    spec last_out = outs_per_inning * (done + 1)
    for n in reverse 0..lineup_size { first_up[n + outs_per_inning] = first_up[n] }
    for n in reverse 0..outs_per_inning {
      // The items above n are already those of the longer game.
      invariant is_first_up(slots, last_out, first_up, n)

      // The game's start is the one time that he comes up without a lap before it.
      var count = if n == outs_per_inning - 1 { series } else { [0.0; width] }
      for outs in reverse 1..lineup_size + 1 {
        invariant every k in 0..width {
          identical(count[k], column.after_laps(team_in(slots, k), last_out - n, outs))
        }

        count = mul_add(first_up[n + outs], lap[outs], count)
      }

      first_up[n] = count
    }
  }

  first_up
}

// A slot leads off when the one before it has made the third out of any inning but the last.
inline fn count_leadoffs(
  slots: Slots,
  safe: BySlot,
  first_up: FirstUp,
  innings: ProofOnly<Innings>,
) -> BySlot {
  proved require is_safe_of(slots, safe), is_first_up(slots, outs_per_inning * innings, first_up, 0)
  claim are_leadoffs(slots, innings, result)

  // Item n is how often this slot comes up n outs before such a third out is due.
  var up = [[0.0; width]; lineup_size], leadoffs = [[0.0; width]; lineup_size]
  for n in 0..lineup_size { up[n] = first_up[n + outs_per_inning] }
  for slot in 0..lineup_size {
    invariant is_up(slots, innings, slot, up, 0)
    invariant every k in 0..width {
      every done in 0..slot {
        identical(
          leadoffs[(done + 1) % lineup_size][k],
          column.third_outs(team_in(slots, k), innings, done),
        )
      }
    }

    is_out = slots[slot][out]
    leadoffs[(slot + 1) % lineup_size] = product(up[0], is_out)
    for n in 0..lineup_size - 1 {
      invariant is_up(slots, innings, slot, up, n)

      if n + slot >= lineup_size - 1 { continue }
      up[n] = mul_add(up[n + 1], is_out, product(up[n], safe[slot]))
    }
  }

  for k in 0..width { leadoffs[0][k] += 1.0 }
  leadoffs
}

// The bases that the first slot finds aren't known, so they're taken as empty. Once that has been
// forgotten, one more lap of the order plays each of the game's innings just once. Taking a slice
// keeps the loop from being unrolled, into more code than a short run repays.
simd fn runs_from(slots: [Batters], turns: Turns, innings: Innings) -> Wide {
  require slots.size <= lineup_size
  proved require are_turns_of(slots, innings, turns)
  claim every k in 0..width {
    identical(result[k], column.runs(team_in(slots, k), innings))
  }

  var situations = wide.no_situations(), going = [0.0; width], runs = [0.0; width], slot: Slot = 0
  for outs in 0..outs_per_inning { situations[outs][0] = turns.first_up[outs] }
  for k in 0..width {
    going[k] = situations[0][0][k] + situations[1][0][k] + situations[2][0][k]
  }

  // Everyone who bats is out, is left on base or scores.
  for batter in 0..batters_to_forget + slots.size {
    invariant slot == batter % lineup_size
    invariant is_progress(slots, innings, batter, situations, going, runs)

    if batter == batters_to_forget { runs = [-F64(outs_per_inning * innings); width] }
    ended = wide.bat(slots[slot], edit situations)
    slot = if slot == lineup_size - 1 { 0 } else { slot + 1 }
    for k in 0..width {
      runs[k] += going[k] - ended[3][k].mul_add(3.0, ended[2][k].mul_add(2.0, ended[1][k]))
      going[k] += turns.leadoffs[slot][k]
        - ((ended[0][k] + ended[1][k]) + (ended[2][k] + ended[3][k]))
    }

    start_innings(edit situations, turns.leadoffs[slot])
  }

  runs
}

inline fn start_innings(edit situations: wide.Situations, count: Wide) {
  claim every k in 0..width {
    identical(
      situations_in(situations, k),
      column.with_starts(situations_in(old situations, k), count[k]),
    )
  }

  for k in 0..width { situations[0][0][k] += count[k] }
}
