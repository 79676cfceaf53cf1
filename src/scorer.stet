// Scores lineups that are drawn from one roster.
import hint
import ./batch { Team }
import ./cutoff
import ./game { Distribution, Length }
import ./inning { Order, lineup_size }
import ./lineup { Lineup, Swap }
import ./matrix { Chances, Matrix }
import ./wide

// The full method's answers are the ones that count. The quick one ignores the cut-off and adds up
// in another order, so its answers can differ from those by this much. That allows for the
// difference of two lineups' runs, each with the cut-off's cost and a few thousand roundings.
table Method | runs_error: F64 {
  full       | 0.0
  quick      | 1e-10
}

pub type Scorer { roster: List<Chances>, length: Length, method: Method }

pub fn Scorer.new(take roster: List<Chances>, length: Length) -> Scorer {
  Scorer { roster, length, method: :full }
}

// Returns a scorer for these lineups and any other order of each, if their cut-off is negligible.
pub fn Scorer.quick(take roster: List<Chances>, length: Length, lineups: [Lineup]) -> Scorer? {
  scorer = Scorer { roster, length, method: :quick }
  if not lineups.all(lineup => cutoff.is_negligible(scorer.team(lineup), length)) { return none }
  scorer
}

pub fn Scorer.runs_error(self) -> F64 { @method.runs_error }

pub fn Scorer.runs(self, lineup: Lineup) -> F64 {
  @runs_after(lineup, [Swap { early: 0, late: 0 }])[0]
}

// Returns the expected runs after each of the swaps, if it were the only one made.
pub fn Scorer.runs_after(self, lineup: Lineup, swaps: [Swap]) -> List<F64> {
  claim result.size == swaps.size

  team = @team(lineup)
  if @method is :full { return full_runs_after(team, swaps, @length) }

  var runs = List.filled(swaps.size, 0.0)
  for first in 0..swaps.size by wide.width {
    end = min(first + wide.width, swaps.size)
    found = batch.averages(team, swaps[first..end], @length.innings)
    runs[first..end].copy_from(found.runs[..end - first])
  }

  runs
}

pub fn Scorer.distribution(self, lineup: Lineup) -> Distribution {
  game.distribution(order_of(@team(lineup)), @length)
}

fn Scorer.team(self, lineup: Lineup) -> Team {
  var team = [@roster[lineup.players[0]]; lineup_size]
  for slot in 1..lineup_size { team[slot] = @roster[lineup.players[slot]] }
  team
}

fn full_runs_after(team: Team, swaps: [Swap], length: Length) -> List<F64> {
  claim result.size == swaps.size

  hint.no_inline()  // This keeps the matrices off the quick method's stack.
  order = order_of(team)
  swaps.map(swap => {
    var swapped = copy order
    swapped.swap(swap.early, swap.late)
    game.expected_runs(swapped, length)
  })
}

fn order_of(team: Team) -> Order {
  var order = [Matrix(team[0]); lineup_size]
  for slot in 1..lineup_size { order[slot] = Matrix(team[slot]) }
  order
}
