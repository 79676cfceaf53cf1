// An inning's endings and what's cut off add up to 1.
part of inning

// The total chance of the endings that take no more than so many batters.
spec fn Inning.ended(self, batters: Int) -> F64 {
  opaque

  require batters <= @endings.size

  if batters <= 0 { 0.0 } else { @ended(batters - 1) + matrix.across(@endings[batters - 1]) }
}

proof fn adds_up_so_far(inning: Inning, order: Order, batters: Int) {
  require are_batters(order), inning.is_played(order, inning.endings.size)
  require 0 <= batters <= inning.endings.size <= 300

  spec going = still_going(order, inning.leadoff, batters)
  claim matrix.are_rows(going, 1.01) and 0.0 <= inning.ended(batters) <= 1.01
  claim (inning.ended(batters) + matrix.total_of(going) - 1.0).abs()
    <= 3.3e-11 * F64(batters) + 1e-14

  if batters > 0 {
    before = still_going(order, inning.leadoff, batters - 1)
    ended = inning.endings[batters - 1]
    adds_up_so_far(inning, order, batters - 1)
    matrix.turn_adds_up(order[batter_up(inning.leadoff, batters - 1)].chances, before, ended)
    matrix.across_is_sum(ended)
    total_is_most(before)
    total_is_most(going)
    one_more(
      batters - 1,
      inning.ended(batters - 1),
      matrix.total_of(before),
      matrix.across(ended),
      matrix.total_of(going),
    )
  }
}

proof fn total_is_most(situations: Situations) {
  require matrix.are_rows(situations, 12.0)
  claim 0.0 <= matrix.total_of(situations) <= 301.0
  claim if matrix.total_of(situations) <= 1.005 { matrix.are_rows(situations, 1.01) }

  matrix.across_is_sum(situations[0])
  matrix.across_is_sum(situations[1])
  matrix.across_is_sum(situations[2])
}

proof fn one_more(batters: Int, ended: F64, before: F64, ending: F64, after: F64) {
  require 0 <= batters < 300,
    0.0 <= ended <= 1.01,
    0.0 <= before <= 301.0,
    0.0 <= ending <= 100.0,
    0.0 <= after <= 301.0
  require (ended + before - 1.0).abs() <= 3.3e-11 * F64(batters) + 1e-14
  require (after + ending - before).abs() <= 3.2e-11
  claim (ended + ending + after - 1.0).abs() <= 3.3e-11 * F64(batters + 1) + 1e-14
  claim 0.0 <= ended + ending <= 1.01 and after <= 1.005
}

proof fn lost_is_total(inning: Inning) {
  spec rows = inning.unfinished

  require matrix.are_rows(rows, 1.01)

  claim 0.0 <= inning.lost() <= 301.0
  claim (inning.lost() - matrix.total_of(rows)).abs() <= 1e-11

  matrix.across_is_sum(rows[0])
  matrix.across_is_sum(rows[1])
  matrix.across_is_sum(rows[2])
}

proof fn with_loss(batters: MaxBatters, ended: F64, going: F64, lost: F64) {
  require 0.0 <= ended <= 1.01, 0.0 <= going <= 301.0, 0.0 <= lost <= 301.0
  require (ended + going - 1.0).abs() <= 3.3e-11 * F64(batters) + 1e-14
  require (lost - going).abs() <= 1e-11
  claim (ended + lost - 1.0).abs() <= 2e-8
}
