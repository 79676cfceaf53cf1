// A batter's turn moves probability between situations, and neither makes nor loses any.
//
// Proofs about rounding go best in small pieces, with a limit on each number.
part of matrix

pub spec fn are_chances(chances: Chances) -> Bool {
  are_up_to(chances, 1.001) and (chances.sum() - 1.0).abs() <= 1e-14
}

pub spec fn are_rows(situations: Situations, most: F64) -> Bool {
  every row in situations { are_up_to(row, most) }
}

pub spec fn across(row: Row) -> F64 {
  opaque

  row[0] + row[1] + row[2] + row[3] + row[4] + row[5] + row[6] + row[7]
}

pub proof fn across_is_sum(row: Row) {
  require are_up_to(row, 12.0)
  claim 0.0 <= across(row) <= 100.0 and (across(row) - row.sum()).abs() <= 5e-13 by {
    unfold across(row)
  }

  claim every lane in 0..lanes { row[lane] <= across(row) + 1e-12 } by {
    unfold across(row)
    cases lane
  }
}

spec fn scaled(row: Row, factor: F64) -> Row {
  claim every lane in 0..lanes { identical(result[lane], row[lane] * factor) }

  var product = row
  for lane in 0..lanes { product[lane] = row[lane] * factor }
  product
}

pub spec fn total_of(situations: Situations) -> F64 {
  across(situations[0]) + across(situations[1]) + across(situations[2])
}

// `ended` is the row that reaches three outs.
pub proof fn turn_adds_up(chances: Chances, before: Situations, ended: Row) {
  require are_chances(chances), are_rows(before, 1.01)
  require every lane in 0..lanes {
    identical(ended[lane], chance_of_ending(chances, before, lane))
  }

  spec after = situations_after(chances, before)
  claim are_rows(after, 12.0) and are_up_to(ended, 1.1)
  claim (total_of(after) + across(ended) - total_of(before)).abs() <= 3.2e-11

  (none_out, one_out, two_out) =
    ([0.0; lanes], scaled(before[0], chances[5]), scaled(before[1], chances[5]))
  row_adds_up(chances, before[0], none_out, after[0], one_out)
  row_adds_up(chances, before[1], one_out, after[1], two_out)
  row_adds_up(chances, before[2], two_out, after[2], ended)
  rows_add_up(
    [across(before[0]), across(before[1]), across(before[2])],
    [across(after[0]), across(after[1]), across(after[2])],
    [across(none_out), across(one_out), across(two_out), across(ended)],
  )
}

proof fn rows_add_up(before: [F64; 3], after: [F64; 3], outs: [F64; 4]) {
  require are_up_to(before, 100.0), are_up_to(after, 100.0), are_up_to(outs, 100.0), outs[0] == 0.0
  require (after[0] + outs[1] - outs[0] - before[0]).abs() <= 1e-11
  require (after[1] + outs[2] - outs[1] - before[1]).abs() <= 1e-11
  require (after[2] + outs[3] - outs[2] - before[2]).abs() <= 1e-11
  claim (after[0] + after[1] + after[2] + outs[3] - (before[0] + before[1] + before[2])).abs()
    <= 3.2e-11
}

// What's safe stays in this row, and what's out is left for the next.
proof fn row_adds_up(chances: Chances, before: Row, start: Row, after: Row, outs: Row) {
  require are_chances(chances), are_up_to(before, 1.01), are_up_to(start, 1.1)
  require every to in 0..lanes {
    identical(after[to], with_moves_from(lanes, start[to], chances, before, to))
  }

  require every lane in 0..lanes { identical(outs[lane], before[lane] * chances[5]) }
  claim are_up_to(after, 12.0) and are_up_to(outs, 1.1)
  claim 0.0 <= across(before) <= 100.0, 0.0 <= across(after) <= 100.0, 0.0 <= across(outs) <= 100.0
  claim (across(after) + across(outs) - across(start) - across(before)).abs() <= 1e-11

  moves_add_up(lanes, start, chances, before)
  prove identical(after, row_with(lanes, start, chances, before))
  safe_or_out(before, chances[5], outs)
  across_is_sum(before)
  across_is_sum(start)
  across_is_sum(after)
  across_is_sum(outs)
}

spec fn row_with(sources: Int, start: Row, chances: Chances, before: Row) -> Row {
  opaque

  require 0 <= sources <= lanes
  claim every to in 0..lanes {
    identical(result[to], with_moves_from(sources, start[to], chances, before, to))
  }

  var row = start
  for to in 0..lanes {
    row[to] = with_moves_from(sources, start[to], chances, before, to)
  }

  row
}

spec fn safe_part(sources: Int, before: Row, out: F64) -> F64 {
  opaque

  require 0 <= sources <= lanes

  if sources == 0 {
    0.0
  } else {
    safe_part(sources - 1, before, out) + before[sources - 1] * (1.0 - out)
  }
}

proof fn safe_or_out(before: Row, out: F64, outs: Row) {
  require are_up_to(before, 1.01), 0.0 <= out <= 1.001
  require every lane in 0..lanes { identical(outs[lane], before[lane] * out) }
  claim are_up_to(outs, 1.1)
  claim (safe_part(lanes, before, out) + across(outs) - across(before)).abs() <= 1e-13 by {
    unfold safe_part(lanes, before, out) 9
    unfold across(outs)
    unfold across(before)
  }
}

proof fn moves_add_up(sources: Int, start: Row, chances: Chances, before: Row) {
  require are_chances(chances),
    are_up_to(before, 1.01),
    are_up_to(start, 1.1),
    0 <= sources <= lanes

  spec row = row_with(sources, start, chances, before)
  spec safe = safe_part(sources, before, chances[5])
  claim are_up_to(row, 1.2 + 1.2 * F64(sources))
  claim safe.abs() <= 0.1 + 1.1 * F64(sources)
  claim (across(row) - across(start) - safe).abs() <= 1e-12 * F64(sources) + 1e-13

  across_is_sum(start)
  unfold safe_part(sources, before, chances[5])
  if sources == 0 {
    prove identical(row, start)
  } else {
    from = sources - 1
    earlier = row_with(from, start, chances, before)
    moves_add_up(from, start, chances, before)
    matrix_adds_up(chances, from)
    source_adds_up(
      earlier,
      1.2 + 1.2 * F64(from),
      before[from],
      moves_from(chances, from),
      chances[5],
      row,
    )
    prove are_up_to(row, 1.2 + 1.2 * F64(sources))
    across_is_sum(earlier)
    across_is_sum(row)
    added = before[from] * (1.0 - chances[5])
    errors_add(
      from,
      across(start),
      across(earlier),
      across(row),
      safe_part(from, before, chances[5]),
      added,
    )
  }
}

proof fn errors_add(steps: Int, first: F64, earlier: F64, now: F64, so_far: F64, added: F64) {
  require 0 <= steps < lanes, 0.0 <= first <= 100.0, 0.0 <= earlier <= 100.0, 0.0 <= now <= 100.0
  require so_far.abs() <= 10.0, added.abs() <= 2.0
  require (earlier - first - so_far).abs() <= 1e-12 * F64(steps) + 1e-13
  require (now - earlier - added).abs() <= 5e-13
  claim (now - first - (so_far + added)).abs() <= 1e-12 * F64(steps + 1) + 1e-13
}

proof fn matrix_adds_up(chances: Chances, from: Lane) {
  require are_chances(chances)

  spec moves = moves_from(chances, from)
  claim are_up_to(moves, 1.01)
  claim (across(moves) + chances[5] - 1.0).abs() <= 2e-14 by {
    unfold across(moves)
    cases from
  }

  prove every to in 0..lanes { 0.0 <= chance_of_move(chances, from, to) <= 1.01 }
}

proof fn source_adds_up(start: Row, most: F64, chance: F64, moves: Row, out: F64, after: Row) {
  require are_up_to(start, most),
    0.0 <= most <= 10.0,
    0.0 <= chance <= 1.01,
    are_up_to(moves, 1.01),
    0.0 <= out <= 1.001,
    (across(moves) + out - 1.0).abs() <= 2e-14
  require every to in 0..lanes { identical(after[to], chance.mul_add(moves[to], start[to])) }
  claim are_up_to(after, most + 1.1)
  claim (across(after) - across(start) - chance * (1.0 - out)).abs() <= 5e-13

  prove (across(after) - across(start) - chance * across(moves)).abs() <= 3e-13 by {
    unfold across(after)
    unfold across(start)
    unfold across(moves)
  }

  prove are_up_to(after, most + 1.1)

  across_is_sum(start)
  across_is_sum(after)
  across_is_sum(moves)
  near_products(chance, across(moves), 1.0 - out)
}

proof fn near_products(x: F64, a: F64, b: F64) {
  require 0.0 <= x <= 1.01, -1.0 <= a <= 9.0, -1.0 <= b <= 9.0, (a - b).abs() <= 5e-14
  claim (x * a - x * b).abs() <= 8e-14
}

spec fn moves_from(chances: Chances, from: Lane) -> Row {
  opaque

  claim every to in 0..lanes { identical(result[to], chance_of_move(chances, from, to)) }

  var moves = [0.0; lanes]
  for to in 0..lanes { moves[to] = chance_of_move(chances, from, to) }
  moves
}
