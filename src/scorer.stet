// Scores lineups that are drawn from one roster. Each player's matrix is built just once.
import ./game { Distribution, Length }
import ./inning { Order, lineup_size }
import ./lineup { Lineup }
import ./matrix { Chances, Matrix }

pub type Scorer { matrices: List<Matrix>, length: Length }

pub fn Scorer.new(roster: [Chances], length: Length) -> Scorer {
  Scorer { matrices: roster.map(chances => Matrix(chances)), length }
}

pub fn Scorer.runs(self, lineup: Lineup) -> F64 { game.expected_runs(@order(lineup), @length) }

pub fn Scorer.distribution(self, lineup: Lineup) -> Distribution {
  game.distribution(@order(lineup), @length)
}

fn Scorer.order(self, lineup: Lineup) -> Order {
  var order = [@matrices[lineup.players[0]]; lineup_size]
  for slot in 1..lineup_size { order[slot] = @matrices[lineup.players[slot]] }
  order
}
