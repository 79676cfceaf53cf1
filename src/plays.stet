// The rules of the game: what one plate appearance does to the bases, the outs and the score.

pub type Outcome = walk | single | double | triple | home_run | out

// Which bases are occupied.
pub data Bases { first: Bool = false, second: Bool = false, third: Bool = false }

// The bases after a play, and the outs and runs that it added.
pub data Play { bases: Bases, outs: Int = 0, runs: Int = 0 }

pub const outs_per_inning = 3

pub fn Bases.runners(self) -> Int {
  claim result == [@first, @second, @third].count(is_occupied => is_occupied)

  Int(@first) + Int(@second) + Int(@third)
}

// The batter starts at base 0, and anyone who reaches this one has scored.
const home = 4

spec fn Bases.has_someone_at(self, base: Int) -> Bool {
  match base {
    0 => true
    1 => @first
    2 => @second
    3 => @third
    else => false
  }
}

// Where whoever is at this base ends up. This is the table in README.md, apart from an out.
spec fn base_after(before: Bases, outcome: Outcome, base: Int) -> Int {
  is_forced = every behind in 0..base { before.has_someone_at(behind) }
  match outcome {
    :walk => if is_forced { base + 1 } else { base }
    :single => if base < 2 { base + 1 } else { home }
    :double => if base < 2 { base + 2 } else { home }
    :triple => if base < 1 { 3 } else { home }
    :home_run => home
    :out => base
  }
}

spec fn how_many_reach(before: Bases, outcome: Outcome, goal: Int) -> Int {
  [0, 1, 2, 3].count(base => {
    before.has_someone_at(base) and base_after(before, outcome, base) == goal
  })
}

// Runners advance by D'Esopo and Lefkowitz's rules.
pub fn play(before: Bases, outcome: Outcome) -> Play {
  // The batter and each runner is on base, is out or has scored.
  claim result.bases.runners() + result.outs + result.runs == before.runners() + 1
  claim result.runs >= 0

  // Only the batter is ever out, and then nobody else moves.
  claim if outcome is :out { result == Play { bases: before, outs: 1 } } else { result.outs == 0 }

  // On a hit or a walk, the batter and each runner end up where the rules send them, one to a base.
  claim if outcome is not :out {
    Int(result.bases.first) == how_many_reach(before, outcome, 1)
      and Int(result.bases.second) == how_many_reach(before, outcome, 2)
      and Int(result.bases.third) == how_many_reach(before, outcome, 3)
      and result.runs == how_many_reach(before, outcome, home)
  }

  // Nobody runs backward: there are no fewer players at or past each base than there were.
  claim result.runs + Int(result.bases.third) >= Int(before.third)
  claim result.runs + Int(result.bases.third) + Int(result.bases.second)
    >= Int(before.third) + Int(before.second)

  Bases { first, second, third } = before
  match outcome {
    :walk => Play {
      bases: Bases { first: true, second: second or first, third: third or (first and second) },
      runs: Int(first and second and third),
    }
    :single => Play { bases: Bases { first: true, second: first }, runs: Int(second) + Int(third) }
    :double => Play { bases: Bases { second: true, third: first }, runs: Int(second) + Int(third) }
    :triple => Play { bases: Bases { third: true }, runs: before.runners() }
    :home_run => Play { bases: Bases {}, runs: before.runners() + 1 }
    :out => Play { bases: before, outs: 1 }
  }
}
