// The product of matrix.stet, for several innings at once, with one in each vector lane.
//
// Most of a batter's matrix is zeros, and its other entries repeat, so the product is written out
// here. It takes 18 multiplications for each number of outs, in place of 72.
import ./matrix { lanes }
import ./plays { Outcome, outs_per_inning }

pub const width = 8

// A number for each of the innings.
pub type Wide = [F64; width]

// The chance of each outcome, for the batter who is up in each inning.
pub type Batters = [Wide; Outcome.all.size]

// By outs and then by bases, which are numbered as `matrix.lane_of` does it.
pub type Situations = [[Wide; lanes]; outs_per_inning]

// An inning ends with anything from none to three left on base.
pub const ways_to_end = 4

pub inline fn no_situations() -> Situations { [[[0.0; width]; lanes]; outs_per_inning] }

// Multiplies the situations by the batters' matrices. Returns the chance of the third out, by how
// many are left on base. Call it from a `simd fn`.
pub inline fn bat(batters: Batters, edit situations: Situations) -> [Wide; ways_to_end] {
  var ended = [[0.0; width]; ways_to_end]
  for k in 0..width {
    (out, two_out) = (batters[Int(Outcome.out)][k], situations[2])
    ended[0][k] = out * two_out[0][k]
    ended[1][k] = out * (two_out[1][k] + two_out[2][k] + two_out[4][k])
    ended[2][k] = out * (two_out[3][k] + two_out[5][k] + two_out[6][k])
    ended[3][k] = out * two_out[7][k]
  }

  for outs in reverse 0..outs_per_inning {
    var after = [[0.0; width]; lanes]
    if outs > 0 {
      for bases in 0..lanes {
        for k in 0..width {
          after[bases][k] = batters[Int(Outcome.out)][k] * situations[outs - 1][bases][k]
        }
      }
    }

    add_safe_plays(batters, situations[outs], edit after)
    situations[outs] = after
  }

  ended
}

// Each name such as `on_13` is the chance that just those bases are occupied.
inline fn add_safe_plays(batters: Batters, before: [Wide; lanes], edit after: [Wide; lanes]) {
  for k in 0..width {
    (walk, single, double) = (
      batters[Int(Outcome.walk)][k],
      batters[Int(Outcome.single)][k],
      batters[Int(Outcome.double)][k],
    )
    (triple, home_run) = (batters[Int(Outcome.triple)][k], batters[Int(Outcome.home_run)][k])
    (empty, on_1, on_2, on_12) = (before[0][k], before[1][k], before[2][k], before[3][k])
    (on_3, on_13, on_23, loaded) = (before[4][k], before[5][k], before[6][k], before[7][k])

    first_and_more = on_12 + on_13 + loaded
    first_taken = first_and_more + on_1
    first_open = (empty + on_2) + (on_3 + on_23)
    all = first_taken + first_open

    after[0][k] = home_run.mul_add(all, after[0][k])
    after[1][k] = single.mul_add(first_open, walk.mul_add(empty, after[1][k]))
    after[2][k] = double.mul_add(first_open, after[2][k])
    after[3][k] = single.mul_add(first_taken, walk.mul_add(on_1 + on_2, after[3][k]))
    after[4][k] = triple.mul_add(all, after[4][k])
    after[5][k] = walk.mul_add(on_3, after[5][k])
    after[6][k] = double.mul_add(first_taken, after[6][k])
    after[7][k] = walk.mul_add(first_and_more + on_23, after[7][k])
  }
}
