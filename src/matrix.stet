// A batter's chances, as a matrix that moves probability between situations.
//
// A situation is the bases, the outs and the runs so far. Everyone who has batted in an inning is
// on base, is out or has scored, so the runs follow from the other two and the number of batters.
// At any one batter there are therefore just 24 situations: a row of 8 for each number of outs.
//
// The matrix between them repeats two 8 by 8 blocks, and only those are stored:
//
//                 to 0 outs  1 out    2 outs   3 outs
//     from 0 outs    safe    out * I
//          1 out             safe     out * I
//          2 outs                     safe     out * I
part proofs/matrix

import ./plays { Bases, Outcome, outs_per_inning }

// There's a lane for each way that the bases can be occupied.
pub const lanes = 8

pub type Lane = Int where 0 <= it < lanes

// The probability of each state of the bases. It's two AVX2 vectors, or one for AVX-512.
pub type Row = [F64; lanes]

// The probability of each situation in an inning that's still going, by its number of outs.
pub type Situations = [Row; outs_per_inning]

// A batter's chance of each outcome, in the order of `Outcome.all`. They add up to 1.
pub type Chances = [F64; Outcome.all.size]

pub type Matrix { safe: [Row; lanes], out: F64, pub readonly chances: ProofOnly<Chances> }
  // Each entry is the chance of the plays that lead from its row's bases to its column's.
  claim every from in 0..lanes {
    every to in 0..lanes {
      identical(@safe[from][to], chance_of_move(@chances, from, to))
    }
  }
  claim identical(@out, @chances[Int(Outcome.out)])

// The chance that the batter is safe, and changes the bases from one lane to another.
pub spec fn chance_of_move(chances: Chances, from: Lane, to: Lane) -> F64 {
  chance_among(Outcome.all.size, chances, from, to)
}

// The same, if only the first few outcomes count.
spec fn chance_among(outcomes: Int, chances: Chances, from: Lane, to: Lane) -> F64 {
  require 0 <= outcomes <= Outcome.all.size

  if outcomes == 0 { return 0.0 }
  play = plays.play(bases_in(from), Outcome.all[outcomes - 1])
  earlier = chance_among(outcomes - 1, chances, from, to)
  if play.outs == 0 and lane_of(play.bases) == to {
    earlier + chances[outcomes - 1]
  } else {
    earlier
  }
}

// The chance of a situation once this batter has had his turn, by the rules of `plays.play`.
pub spec fn chance_after(chances: Chances, before: Situations, outs: Int, to: Lane) -> F64 {
  require 0 <= outs < outs_per_inning

  by_an_out = if outs == 0 { 0.0 } else { before[outs - 1][to] * chances[Int(Outcome.out)] }
  with_moves_from(lanes, by_an_out, chances, before[outs], to)
}

pub spec fn situations_after(chances: Chances, before: Situations) -> Situations {
  opaque

  claim every outs in 0..outs_per_inning {
    every to in 0..lanes {
      identical(result[outs][to], chance_after(chances, before, outs, to))
    }
  }

  var after = before
  for outs in 0..outs_per_inning {
    for to in 0..lanes { after[outs][to] = chance_after(chances, before, outs, to) }
  }

  after
}

// Adds the chance of reaching a lane safely, from each of the first few lanes.
pub spec fn with_moves_from(
  sources: Int,
  start: F64,
  chances: Chances,
  before: Row,
  to: Lane,
) -> F64 {
  require 0 <= sources <= lanes

  if sources == 0 { return start }
  earlier = with_moves_from(sources - 1, start, chances, before, to)
  before[sources - 1].mul_add(chance_of_move(chances, sources - 1, to), earlier)
}

// The chance that this batter makes the third out, and leaves these bases.
pub spec fn chance_of_ending(chances: Chances, before: Situations, lane: Lane) -> F64 {
  before[outs_per_inning - 1][lane] * chances[Int(Outcome.out)]
}

pub spec fn are_up_to(amounts: [F64], most: F64) -> Bool {
  every amount in amounts { 0.0 <= amount <= most }
}

pub fn lane_of(bases: Bases) -> Lane {
  claim bases_in(result) == bases

  Int(bases.first) + 2 * Int(bases.second) + 4 * Int(bases.third)
}

pub fn bases_in(lane: Lane) -> Bases {
  Bases { first: lane & 1 != 0, second: lane & 2 != 0, third: lane & 4 != 0 }
}

// Returns the runs so far in a situation that was reached after this many batters.
pub fn runs_so_far(batters: Size, outs: Size, lane: Lane) -> Int {
  claim never panics

  batters - outs - bases_in(lane).runners()
}

// Leaving the runs out of the matrix loses nothing: they start at 0, and each play adds its own.
pub proof fn runs_are_implied(batters: u16, outs: u8, lane: Lane, outcome: Outcome) {
  claim runs_so_far(0, 0, lane_of(Bases {})) == 0
  claim if plays.play(bases_in(lane), outcome) returns play {
    runs_so_far(Int(batters) + 1, Int(outs) + play.outs, lane_of(play.bases))
      == runs_so_far(batters, outs, lane) + play.runs
  }
}

// The bases are empty, and nobody is out.
pub fn start_of_inning() -> Situations {
  claim every outs, row in result {
    every lane, chance in row {
      chance == if outs == 0 and lane == 0 { 1.0 } else { 0.0 }
    }
  }

  var situations = [[0.0; lanes]; outs_per_inning]
  situations[0][lane_of(Bases {})] = 1.0
  situations
}

pub fn Matrix.new(chances: Chances) -> Matrix {
  claim identical(result.chances, chances)

  var safe = [[0.0; lanes]; lanes]
  for lane in 0..lanes {
    for done, outcome in Outcome.all {
      invariant every from in 0..lanes {
        every to in 0..lanes {
          identical(
            safe[from][to],
            if from < lane {
              chance_of_move(chances, from, to)
            } else if from == lane {
              chance_among(done, chances, from, to)
            } else {
              0.0
            },
          )
        }
      }

      play = plays.play(bases_in(lane), outcome)
      if play.outs == 0 { safe[lane][lane_of(play.bases)] += chances[Int(outcome)] }
    }
  }

  Matrix { safe, out: chances[Int(Outcome.out)], chances: proof_only(chances) }
}

// Multiplies the situations by the matrix, and returns the row that has reached three outs. Call
// it from a `simd fn`, where each loop over the lanes becomes vector instructions.
pub inline fn Matrix.bat(self, edit situations: Situations) -> Row {
  claim identical(situations, situations_after(@chances, old situations))
  claim every lane in 0..lanes {
    identical(result[lane], chance_of_ending(@chances, old situations, lane))
  }

  spec before = situations
  var just_out = [0.0; lanes]
  for outs in 0..outs_per_inning {
    invariant every row in outs..outs_per_inning { identical(situations[row], before[row]) }
    invariant every to in 0..lanes {
      identical(just_out[to], if outs == 0 { 0.0 } else { before[outs - 1][to] * @out })
    }

    var after = just_out
    for source in 0..lanes {
      invariant every to in 0..lanes {
        identical(after[to], with_moves_from(source, just_out[to], @chances, before[outs], to))
      }

      chance = situations[outs][source]
      for lane in 0..lanes {
        after[lane] = chance.mul_add(@safe[source][lane], after[lane])
      }
    }

    for lane in 0..lanes { just_out[lane] = situations[outs][lane] * @out }
    situations[outs] = after
  }

  just_out
}
