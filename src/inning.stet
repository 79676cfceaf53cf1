// Works out how an inning ends, for each batter who might lead it off.
import ./matrix { Matrix, Row, Situations, lanes }
import ./plays { outs_per_inning }

pub const lineup_size = 9

// A position in the batting order, counted from 0.
pub type Slot = Int where 0 <= it < lineup_size

// The batters' matrices, in the order that they bat.
pub type Order = [Matrix; lineup_size]

// An inning could go on forever, so it's cut off after this many batters.
pub type MaxBatters = Int where 3 <= it <= 300

pub type Inning {
  leadoff: Slot,
  // `endings[n]` is the chance that the batter with n before him makes the third out, by the
  // runners whom he leaves on base.
  endings: List<Row>,
  // The situations that were still going after the last batter allowed.
  unfinished: Situations,
}

// All that expected runs need from an inning: its average runs, including those before a cut-off,
// and the chance that each slot leads off the next one.
pub data Summary { runs: F64, next_leadoff: [F64; lineup_size] }

// Returns whose turn it is once this many batters have been up, starting with `leadoff`.
pub fn due_up(leadoff: Slot, batters: Size) -> Slot { (leadoff + batters) % lineup_size }

// Returns the inning for each leadoff slot.
pub simd fn play_innings(order: Order, max_batters: MaxBatters) -> List<Inning> {
  var innings = List.filled_by(lineup_size, leadoff => Inning {
    leadoff,
    endings: List.filled(max_batters, [0.0; lanes]),
    unfinished: matrix.start_of_inning(),
  })

  // Each product needs the one before it in its inning. Taking the nine innings in turn gives the
  // processor independent work to overlap.
  for batters in 0..max_batters {
    for edit inning in innings {
      inning.endings[batters] = order[due_up(inning.leadoff, batters)].bat(edit inning.unfinished)
    }
  }

  innings
}

// Calls `visit` with the chance, the runs and the next inning's leadoff of each way to end.
pub inline fn Inning.each_ending(self, visit: fn(F64, Size, Slot)) {
  for before, row in @endings {
    batters = before + 1
    for lane, chance in row {
      // A situation with more outs and runners than batters can't be reached, so its chance is 0.
      if chance == 0.0 { continue }
      visit(chance, matrix.runs_so_far(batters, outs_per_inning, lane), due_up(@leadoff, batters))
    }
  }
}

// Returns the chance that the inning is cut off.
pub fn Inning.lost(self) -> F64 { @unfinished.sum(row => row.sum()) }

pub simd fn Inning.summary(self) -> Summary {
  // The sums are kept a lane at a time, and only added across at the end.
  var runs = [0.0; lanes], by_next = [[0.0; lanes]; lineup_size]
  for before, row in @endings {
    batters = before + 1
    add_runs(edit runs, row, batters, outs_per_inning)
    edit next = by_next[due_up(@leadoff, batters)]
    for lane in 0..lanes { next[lane] += row[lane] }
  }

  for outs, row in @unfinished { add_runs(edit runs, row, @endings.size, outs) }

  var next_leadoff = [0.0; lineup_size]
  for slot, row in by_next { next_leadoff[slot] = row.sum() }
  Summary { runs: runs.sum(), next_leadoff }
}

// What each lane's runners take from the runs. Converting them as it runs would be slower.
const for_runners: List<F64> = List.filled_by(lanes, lane => F64(matrix.runs_so_far(0, 0, lane)))

// Adds each chance in the row times its runs.
inline fn add_runs(edit total: Row, row: Row, batters: Size, outs: Size) {
  claim if batters <= 300 and outs <= 3 {
    every lane in 0..lanes {
      runs = F64(matrix.runs_so_far(batters, outs, lane))
      identical(total[lane], row[lane].mul_add(runs, (old total)[lane]))
    }
  }

  if_empty = F64(matrix.runs_so_far(batters, outs, 0))
  for lane in 0..lanes {
    total[lane] = row[lane].mul_add(if_empty + for_runners[lane], total[lane])
  }
}
