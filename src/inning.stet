// Works out how an inning ends, for each batter who might lead it off.
part proofs/inning

import ./matrix { Lane, Matrix, Row, Situations, lanes }
import ./plays { outs_per_inning }

pub const lineup_size = 9

// A position in the batting order, counted from 0.
pub type Slot = Int where 0 <= it < lineup_size

// The batters' matrices, in the order that they bat.
pub type Order = [Matrix; lineup_size]

// An inning could go on forever, so it's cut off after this many batters.
pub type MaxBatters = Int where 3 <= it <= 300

pub type Inning {
  leadoff: Slot,
  // `endings[n]` is the chance that the batter with n before him makes the third out, by the
  // runners whom he leaves on base.
  endings: List<Row>,
  // The situations that were still going after the last batter allowed.
  unfinished: Situations,
}

// All that expected runs need from an inning: its average runs, including those before a cut-off,
// and the chance that each slot leads off the next one.
pub data Summary { runs: F64, next_leadoff: [F64; lineup_size] }

pub spec fn following(slot: Slot) -> Slot {
  if slot == lineup_size - 1 { 0 } else { slot + 1 }
}

// Batters come up one after another, and the first follows the last.
pub spec fn batter_up(leadoff: Slot, batters: Int) -> Slot {
  claim if batters >= 0 { result == (leadoff + batters) % lineup_size }

  if batters <= 0 { leadoff } else { following(batter_up(leadoff, batters - 1)) }
}

// Returns whose turn it is once this many batters have been up, starting with `leadoff`.
pub fn due_up(leadoff: Slot, batters: Size) -> Slot {
  claim result == batter_up(leadoff, batters)

  (leadoff + batters) % lineup_size
}

spec fn still_going(order: Order, leadoff: Slot, batters: Int) -> Situations {
  if batters <= 0 { return matrix.start_of_inning() }
  batter = order[batter_up(leadoff, batters - 1)].chances
  matrix.situations_after(batter, still_going(order, leadoff, batters - 1))
}

// This many of the order's batters have had their turns, by the rules of `plays.play`.
spec fn Inning.is_played(self, order: Order, batters: Int) -> Bool {
  batters <= @endings.size
    and identical(@unfinished, still_going(order, @leadoff, batters))
    and every before in 0..batters {
      batter = order[batter_up(@leadoff, before)].chances
      every lane in 0..lanes {
        identical(
          @endings[before][lane],
          matrix.chance_of_ending(batter, still_going(order, @leadoff, before), lane),
        )
      }
    }
}

spec fn are_batters(order: Order) -> Bool {
  every batter in order { matrix.are_chances(batter.chances) }
}

// No probability vanishes from an inning, beyond the most that rounding could take.
pub proof fn each_inning_adds_up(order: Order, max_batters: MaxBatters, leadoff: Slot) {
  require are_batters(order)
  claim if play_innings(order, max_batters) returns innings {
    (innings[leadoff].ended(max_batters) + innings[leadoff].lost() - 1.0).abs() <= 2e-8
  }

  if play_innings(order, max_batters) returns innings {
    adds_up_so_far(innings[leadoff], order, max_batters)
    total_is_most(innings[leadoff].unfinished)
    lost_is_total(innings[leadoff])
    with_loss(
      max_batters,
      innings[leadoff].ended(max_batters),
      matrix.total_of(innings[leadoff].unfinished),
      innings[leadoff].lost(),
    )
  }
}

// Returns the inning for each leadoff slot.
pub simd fn play_innings(order: Order, max_batters: MaxBatters) -> List<Inning> {
  claim result.size == lineup_size
  claim every slot, inning in result {
    inning.leadoff == slot
      and inning.endings.size == max_batters
      and inning.is_played(order, max_batters)
  }

  var innings = List.filled_by(lineup_size, leadoff => Inning {
    leadoff,
    endings: List.filled(max_batters, [0.0; lanes]),
    unfinished: matrix.start_of_inning(),
  })

  // Each product needs the one before it in its inning. Taking the nine innings in turn gives the
  // processor independent work to overlap.
  for batters in 0..max_batters {
    invariant every slot, inning in innings {
      inning.leadoff == slot
        and inning.endings.size == max_batters
        and inning.is_played(order, batters)
    }

    for at, edit inning in innings {
      invariant every slot, each in innings {
        each.leadoff == slot
          and each.endings.size == max_batters
          and each.is_played(order, batters + Int(slot < at))
      }

      inning.play_turn(order, batters)
    }
  }

  innings
}

inline fn Inning.play_turn(edit self, order: Order, batters: Size) {
  proved require @is_played(order, batters)
  claim @is_played(order, batters + 1)
    and @leadoff == old @leadoff
    and @endings.size == old @endings.size

  @endings[batters] = order[due_up(@leadoff, batters)].bat(edit @unfinished)
}

// Calls `visit` with the chance, the runs and the next inning's leadoff of each way to end.
pub inline fn Inning.each_ending(self, visit: fn(F64, Size, Slot)) {
  for before, row in @endings {
    for lane, chance in row {
      // A situation with more outs and runners than batters can't be reached, so its chance is 0.
      if chance == 0.0 { continue }
      visit(chance, matrix.runs_so_far(before + 1, outs_per_inning, lane), @next_leadoff(before))
    }
  }
}

// Returns who leads off next, if the batter with this many before him makes the third out.
inline fn Inning.next_leadoff(self, before: Size) -> Slot {
  claim result == following(batter_up(@leadoff, before))

  due_up(@leadoff, before + 1)
}

// Returns the chance that the inning is cut off.
pub fn Inning.lost(self) -> F64 { @unfinished.sum(row => row.sum()) }

// The chance that this slot makes the third out within so many batters, and leaves these bases.
spec fn Inning.ended_by(self, slot: Slot, batters: Int, lane: Lane) -> F64 {
  require batters <= @endings.size

  if batters <= 0 { return 0.0 }
  earlier = @ended_by(slot, batters - 1, lane)
  if batter_up(@leadoff, batters - 1) == slot {
    earlier + @endings[batters - 1][lane]
  } else {
    earlier
  }
}

pub simd fn Inning.summary(self) -> Summary {
  // Each slot is as likely to lead off next as the one before it is to make the third out.
  claim every slot: Slot {
    identical(
      result.next_leadoff[following(slot)],
      [0, 1, 2, 3, 4, 5, 6, 7].sum(lane => @ended_by(slot, @endings.size, lane)),
    )
  }

  // The sums are kept a lane at a time, and only added across at the end.
  var runs = [0.0; lanes], by_next = [[0.0; lanes]; lineup_size]
  for before, row in @endings {
    invariant every slot: Slot {
      every lane in 0..lanes {
        identical(by_next[following(slot)][lane], @ended_by(slot, before, lane))
      }
    }

    add_runs(edit runs, row, before + 1, outs_per_inning)
    edit next = by_next[@next_leadoff(before)]
    for lane in 0..lanes { next[lane] += row[lane] }
  }

  for outs, row in @unfinished { add_runs(edit runs, row, @endings.size, outs) }

  var next_leadoff = [0.0; lineup_size]
  for slot, row in by_next { next_leadoff[slot] = row.sum() }
  Summary { runs: runs.sum(), next_leadoff }
}

// What each lane's runners take from the runs. Converting them as it runs would be slower.
const for_runners: List<F64> = List.filled_by(lanes, lane => F64(matrix.runs_so_far(0, 0, lane)))

// Adds each chance in the row times its runs.
inline fn add_runs(edit total: Row, row: Row, batters: Size, outs: Size) {
  claim if batters <= 300 and outs <= 3 {
    every lane in 0..lanes {
      runs = F64(matrix.runs_so_far(batters, outs, lane))
      identical(total[lane], row[lane].mul_add(runs, (old total)[lane]))
    }
  }

  if_empty = F64(matrix.runs_so_far(batters, outs, 0))
  for lane in 0..lanes {
    total[lane] = row[lane].mul_add(if_empty + for_runners[lane], total[lane])
  }
}
