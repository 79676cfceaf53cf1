// Batters for the tests of several modules.
import arrays
import ./matrix { Chances }
import ./plays { Outcome }

// How often a batter had each outcome. Tests take these as generated parameters.
pub type Counts = [u8; Outcome.all.size] where it.any(count => count > 0)

pub fn chances_of(counts: Counts) -> Chances {
  total = counts.sum(count => Int(count))
  arrays.map(counts, count => F64(count) / F64(total))
}

pub fn always_has(outcome: Outcome) -> Chances {
  var chances = [0.0; Outcome.all.size]
  chances[Int(outcome)] = 1.0
  chances
}

// Two answers that differ by no more than this differ only in how they were rounded.
pub const rounding = 1e-12
