// The rules of the game: what one plate appearance does to the bases, the outs and the score.

pub type Outcome = walk | single | double | triple | home_run | out

// Which bases are occupied.
pub data Bases { first: Bool = false, second: Bool = false, third: Bool = false }

// The bases after a play, and the outs and runs that it added.
pub data Play { bases: Bases, outs: Int = 0, runs: Int = 0 }

pub const outs_per_inning = 3

pub fn Bases.runners(self) -> Int {
  claim result == [@first, @second, @third].count(is_occupied => is_occupied)

  Int(@first) + Int(@second) + Int(@third)
}

// Runners advance by D'Esopo and Lefkowitz's rules.
pub fn play(before: Bases, outcome: Outcome) -> Play {
  // The batter and each runner is on base, is out or has scored.
  claim result.bases.runners() + result.outs + result.runs == before.runners() + 1
  claim result.runs >= 0

  // Only the batter is ever out, and then nobody else moves.
  claim if outcome is :out { result == Play { bases: before, outs: 1 } } else { result.outs == 0 }

  // Nobody runs backward: there are no fewer players at or past each base than there were.
  claim result.runs + Int(result.bases.third) >= Int(before.third)
  claim result.runs + Int(result.bases.third) + Int(result.bases.second)
    >= Int(before.third) + Int(before.second)

  Bases { first, second, third } = before
  match outcome {
    :walk => Play {
      bases: Bases { first: true, second: second or first, third: third or (first and second) },
      runs: Int(first and second and third),
    }
    :single => Play { bases: Bases { first: true, second: first }, runs: Int(second) + Int(third) }
    :double => Play { bases: Bases { second: true, third: first }, runs: Int(second) + Int(third) }
    :triple => Play { bases: Bases { third: true }, runs: before.runners() }
    :home_run => Play { bases: Bases {}, runs: before.runners() + 1 }
    :out => Play { bases: before, outs: 1 }
  }
}
