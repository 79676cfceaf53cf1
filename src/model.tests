// A slow, plain model of a game, to test the matrices against. It follows each runner around the
// bases and keeps the score itself, and calls none of the program's code.

// A batter's chance of a walk, a single, a double, a triple, a home run and an out.
pub type Batter = [F64; 6]

// `runners` has the base that each runner is on, in rising order.
data State { runners: List<Int> = [], outs: Int = 0, runs: Int = 0 }

// `next` is the slot that leads off the next inning, or none if this one was cut off.
pub data End { runs: Int, next: Int? }

const walk = 0
const out = 5
const home = 4

fn runner_reaches(base: Int, runners: [Int], outcome: Int) -> Int {
  if outcome == walk {
    is_forced = [1, 2].all(behind => behind >= base or runners.has(behind))
    return if is_forced { base + 1 } else { base }
  }

  // A hit's number is how many bases it's worth.
  if base >= 2 { home } else { base + outcome }
}

fn after(state: State, outcome: Int) -> State {
  if outcome == out { return State { ..state, outs: state.outs + 1 } }

  var reached = state.runners.map(base => runner_reaches(base, state.runners, outcome))
  reached.push(if outcome == walk { 1 } else { outcome })
  State {
    runners: reached.filter(base => base < home).sorted(),
    outs: state.outs,
    runs: state.runs + reached.count(base => base >= home),
  }
}

pub fn inning(batters: [Batter], leadoff: Int, max_batters: Int) -> Map<End, F64> {
  var ends = Map<End, F64>(), going = Map.of_pairs([(State {}, 1.0)]), up = leadoff
  for _ in 0..max_batters {
    batter = batters[up]
    up = if up == 8 { 0 } else { up + 1 }
    var still_going = Map<State, F64>()
    for state, so_far in going {
      for outcome, chance in batter {
        if chance == 0.0 { continue }
        next = after(state, outcome)
        if next.outs == 3 {
          ends.get_or_insert(End { runs: next.runs, next: up }, 0.0) += so_far * chance
        } else {
          still_going.get_or_insert(next, 0.0) += so_far * chance
        }
      }
    }

    going = still_going
  }

  for state, chance in going {
    ends.get_or_insert(End { runs: state.runs, next: none }, 0.0) += chance
  }

  ends
}

// Here `next` is none if any of the game's innings was cut off.
pub fn game(batters: [Batter], innings: Int, max_batters: Int) -> Map<End, F64> {
  var ends = Map.of_pairs([(End { runs: 0, next: 0 }, 1.0)])
  for _ in 0..innings {
    var later = Map<End, F64>()
    for end, so_far in ends {
      leadoff = end.next else {
        later.get_or_insert(end, 0.0) += so_far
        continue
      }

      for added, chance in inning(batters, leadoff, max_batters) {
        total = End { runs: end.runs + added.runs, next: added.next }
        later.get_or_insert(total, 0.0) += so_far * chance
      }
    }

    ends = later
  }

  ends
}
