// The product of matrix.stet, for several innings at once, with one in each vector lane.
//
// Most of a batter's matrix is zeros, and its other entries repeat, so the product is written out
// here. It takes 18 multiplications for each number of outs, in place of 72.
import ./matrix { Chances, Lane, Row, are_up_to, lanes }
import ./plays { Outcome, outs_per_inning }

pub const width = 8

// One of the innings, by its lane in a vector.
pub type Column = Int where 0 <= it < width

// A number for each of the innings.
pub type Wide = [F64; width]

// The chance of each outcome, for the batter who is up in each inning.
pub type Batters = [Wide; Outcome.all.size]

// By outs and then by bases, which are numbered as `matrix.lane_of` does it.
pub type Situations = [[Wide; lanes]; outs_per_inning]

// An inning ends with anything from none to three left on base.
pub const ways_to_end = 4

pub inline fn no_situations() -> Situations { [[[0.0; width]; lanes]; outs_per_inning] }

pub inline fn product(a: Wide, b: Wide) -> Wide {
  claim every k in 0..width { identical(result[k], a[k] * b[k]) }

  var answer = [0.0; width]
  for k in 0..width { answer[k] = a[k] * b[k] }
  answer
}

pub inline fn mul_add(a: Wide, b: Wide, c: Wide) -> Wide {
  claim every k in 0..width { identical(result[k], a[k].mul_add(b[k], c[k])) }

  var answer = [0.0; width]
  for k in 0..width { answer[k] = a[k].mul_add(b[k], c[k]) }
  answer
}

// Multiplies the situations by the batters' matrices. Returns the chance of the third out, by how
// many are left on base. Call it from a `simd fn`, where the loop becomes vector instructions.
pub inline fn bat(batters: Batters, edit situations: Situations) -> [Wide; ways_to_end] {
  // Each inning gets its own batter's turn, and nothing from another inning.
  claim every k in 0..width {
    identical(
      situations_in(situations, k),
      after_turn(batter_in(batters, k), situations_in(old situations, k)),
    )
  }

  claim every k in 0..width {
    every left in 0..ways_to_end {
      identical(
        result[left][k],
        endings(batter_in(batters, k), situations_in(old situations, k))[left],
      )
    }
  }

  var ended = [[0.0; width]; ways_to_end]
  for k in 0..width {
    invariant every j in 0..width {
      before = situations_in(old situations, j)
      identical(
        situations_in(situations, j),
        if j < k { after_turn(batter_in(batters, j), before) } else { before },
      )
    }

    (batter, before) = (batter_in(batters, k), situations_in(situations, k))
    ends = endings(batter, before)
    for left in 0..ways_to_end { ended[left][k] = ends[left] }
    put(edit situations, k, after_turn(batter, before))
  }

  ended
}

// Returns the situations of one inning, after this batter's turn.
pub inline fn after_turn(batter: Chances, before: matrix.Situations) -> matrix.Situations {
  // These are the plays of `plays.play`, just as the full matrices have them.
  claim if is_in_range(batter, before) {
    every outs in 0..outs_per_inning {
      every to in 0..lanes {
        is_just_rounded(result[outs][to], matrix.chance_after(batter, before, outs, to))
      }
    }
  }

  out = batter[Int(Outcome.out)]
  two_out = with_safe_plays(batter, before[2], times(out, before[1]))
  one_out = with_safe_plays(batter, before[1], times(out, before[0]))
  [with_safe_plays(batter, before[0], [0.0; lanes]), one_out, two_out]
}

// Returns the chance that this batter makes the third out, by how many are left on base.
pub inline fn endings(batter: Chances, before: matrix.Situations) -> [F64; ways_to_end] {
  claim if is_in_range(batter, before) {
    every left in 0..ways_to_end {
      is_just_rounded(result[left], chance_of_leaving(batter, before, left))
    }
  }

  out = batter[Int(Outcome.out)]
  [empty, on_1, on_2, on_12, on_3, on_13, on_23, loaded] = before[outs_per_inning - 1]
  [out * empty, out * (on_1 + on_2 + on_3), out * (on_12 + on_13 + on_23), out * loaded]
}

// Each name such as `on_13` is the chance that just those bases are occupied.
inline fn with_safe_plays(batter: Chances, before: Row, start: Row) -> Row {
  spec has_limits =
    are_up_to(batter, 1.0) and are_up_to(before, most) and are_up_to(start, 2.0 * most)
  claim if has_limits {
    every to in 0..lanes { follows_plays(batter, before, start, result, to) }
  } by {
    // The prover takes a lane at a time.
    prove follows_plays(batter, before, start, result, 0)
    prove follows_plays(batter, before, start, result, 1)
    prove follows_plays(batter, before, start, result, 2)
    prove follows_plays(batter, before, start, result, 3)
    prove follows_plays(batter, before, start, result, 4)
    prove follows_plays(batter, before, start, result, 5)
    prove follows_plays(batter, before, start, result, 6)
    prove follows_plays(batter, before, start, result, 7)
  }

  [walk, single, double, triple, home_run, _] = batter
  [empty, on_1, on_2, on_12, on_3, on_13, on_23, loaded] = before

  first_and_more = on_12 + on_13 + loaded
  first_taken = first_and_more + on_1
  first_open = (empty + on_2) + (on_3 + on_23)
  all = first_taken + first_open

  [
    home_run.mul_add(all, start[0]),
    single.mul_add(first_open, walk.mul_add(empty, start[1])),
    double.mul_add(first_open, start[2]),
    single.mul_add(first_taken, walk.mul_add(on_1 + on_2, start[3])),
    triple.mul_add(all, start[4]),
    walk.mul_add(on_3, start[5]),
    double.mul_add(first_taken, start[6]),
    walk.mul_add(first_and_more + on_23, start[7]),
  ]
}

inline fn times(x: F64, row: Row) -> Row {
  claim every lane in 0..lanes { identical(result[lane], row[lane] * x) }

  [row[0] * x, row[1] * x, row[2] * x, row[3] * x, row[4] * x, row[5] * x, row[6] * x, row[7] * x]
}

pub inline fn batter_in(batters: Batters, k: Column) -> Chances {
  claim every outcome in 0..Outcome.all.size { identical(result[outcome], batters[outcome][k]) }

  [batters[0][k], batters[1][k], batters[2][k], batters[3][k], batters[4][k], batters[5][k]]
}

pub inline fn situations_in(situations: Situations, k: Column) -> matrix.Situations {
  claim every outs in 0..outs_per_inning {
    every lane in 0..lanes { identical(result[outs][lane], situations[outs][lane][k]) }
  }

  [row_in(situations[0], k), row_in(situations[1], k), row_in(situations[2], k)]
}

inline fn put(edit situations: Situations, k: Column, one: matrix.Situations) {
  claim identical(situations_in(situations, k), one)
  claim every j in 0..width {
    j == k or identical(situations_in(situations, j), situations_in(old situations, j))
  }

  for outs in 0..outs_per_inning {
    for lane in 0..lanes { situations[outs][lane][k] = one[outs][lane] }
  }
}

inline fn row_in(rows: [Wide; lanes], k: Column) -> Row {
  [rows[0][k], rows[1][k], rows[2][k], rows[3][k], rows[4][k], rows[5][k], rows[6][k], rows[7][k]]
}

// A proof about rounding needs a limit. A situation holds a chance, or else how often it comes up
// in a game, and the quick method only takes games that average fewer than 20 laps of the order.
const most = 100.0

spec fn is_in_range(batter: Chances, before: matrix.Situations) -> Bool {
  are_up_to(batter, 1.0) and every row in before { are_up_to(row, most) }
}

spec fn is_just_rounded(found: F64, wanted: F64) -> Bool { (found - wanted).abs() <= 1e-11 }

spec fn follows_plays(batter: Chances, before: Row, start: Row, after: Row, to: Lane) -> Bool {
  is_just_rounded(after[to], matrix.with_moves_from(lanes, start[to], batter, before, to))
}

spec fn chance_of_leaving(batter: Chances, before: matrix.Situations, left: Int) -> F64 {
  [0, 1, 2, 3, 4, 5, 6, 7].sum(lane => {
    if matrix.bases_in(lane).runners() == left {
      matrix.chance_of_ending(batter, before, lane)
    } else {
      0.0
    }
  })
}
