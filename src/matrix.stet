// A batter's chances, as a matrix that moves probability between situations.
//
// A situation is the bases, the outs and the runs so far. Everyone who has batted in an inning is
// on base, is out or has scored, so the runs follow from the other two and the number of batters.
// At any one batter there are therefore just 24 situations: a row of 8 for each number of outs.
//
// The matrix between them repeats two 8 by 8 blocks, and only those are stored:
//
//                 to 0 outs  1 out    2 outs   3 outs
//     from 0 outs    safe    out * I
//          1 out             safe     out * I
//          2 outs                     safe     out * I
import ./plays { Bases, Outcome, outs_per_inning }

// There's a lane for each way that the bases can be occupied.
pub const lanes = 8

pub type Lane = Int where 0 <= it < lanes

// The probability of each state of the bases. It's two AVX2 vectors, or one for AVX-512.
pub type Row = [F64; lanes]

// The probability of each situation in an inning that's still going, by its number of outs.
pub type Situations = [Row; outs_per_inning]

// A batter's chance of each outcome, in the order of `Outcome.all`. They add up to 1.
pub type Chances = [F64; Outcome.all.size]

pub type Matrix { safe: [Row; lanes], out: F64 }

pub fn lane_of(bases: Bases) -> Lane {
  claim bases_in(result) == bases

  Int(bases.first) + 2 * Int(bases.second) + 4 * Int(bases.third)
}

pub fn bases_in(lane: Lane) -> Bases {
  Bases { first: lane & 1 != 0, second: lane & 2 != 0, third: lane & 4 != 0 }
}

// Returns the runs so far in a situation that was reached after this many batters.
pub fn runs_so_far(batters: Size, outs: Size, lane: Lane) -> Int {
  claim never panics

  batters - outs - bases_in(lane).runners()
}

// Leaving the runs out of the matrix loses nothing: they start at 0, and each play adds its own.
pub proof fn runs_are_implied(batters: u16, outs: u8, lane: Lane, outcome: Outcome) {
  claim runs_so_far(0, 0, lane_of(Bases {})) == 0
  claim if plays.play(bases_in(lane), outcome) returns play {
    runs_so_far(Int(batters) + 1, Int(outs) + play.outs, lane_of(play.bases))
      == runs_so_far(batters, outs, lane) + play.runs
  }
}

// The bases are empty, and nobody is out.
pub fn start_of_inning() -> Situations {
  var situations = [[0.0; lanes]; outs_per_inning]
  situations[0][lane_of(Bases {})] = 1.0
  situations
}

pub fn Matrix.new(chances: Chances) -> Matrix {
  var safe = [[0.0; lanes]; lanes]
  for lane in 0..lanes {
    for outcome in Outcome.all {
      play = plays.play(bases_in(lane), outcome)
      if play.outs == 0 { safe[lane][lane_of(play.bases)] += chances[Int(outcome)] }
    }
  }

  Matrix { safe, out: chances[Int(Outcome.out)] }
}

// Multiplies the situations by the matrix, and returns the row that has reached three outs. Call
// it from a `simd fn`, where each loop over the lanes becomes vector instructions.
pub inline fn Matrix.bat(self, edit situations: Situations) -> Row {
  var just_out = [0.0; lanes]
  for outs in 0..outs_per_inning {
    var after = just_out
    for source in 0..lanes {
      chance = situations[outs][source]
      for lane in 0..lanes {
        after[lane] = chance.mul_add(@safe[source][lane], after[lane])
      }
    }

    for lane in 0..lanes { just_out[lane] = situations[outs][lane] * @out }
    situations[outs] = after
  }

  just_out
}
