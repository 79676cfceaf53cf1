// Scores lineups that are drawn from one roster.
import ./batch { Team }
import ./column
import ./cutoff { noticeable_loss }
import ./figure { TooClose }
import ./game { Distribution, Length }
import ./inning { Order, lineup_size }
import ./lineup { Lineup, Swap }
import ./matrix { Chances, Matrix }
import ./plays { Outcome }
import ./spread
import ./wide

// The full method's answers are the ones that count. The quick one ignores the cut-off and adds up
// in another order, so its answers can be this far from those. Each allows for a negligible cut-off
// and a few thousand roundings. The runs may be a difference, and the loss's error is relative.
pub table Method | runs_error: F64 | chance_error: F64 | loss_error: F64 {
  full           | 0.0             | 0.0               | 0.0
  quick          | 1e-10           | 2e-12             | 1e-10
}

// The quick method tries this many scores, which is enough for a team of about 6 runs a game.
const usual_rows = 24

// It then tries this many, and leaves any longer distribution to the full method.
const most_rows = 64

// Rounding errors grow with a game's batters, so the quick method needs this many outs a lap.
const fewest_outs = 3.6

const no_swap = Swap { early: 0, late: 0 }

pub type Scorer { roster: [Chances], length: Length, pub readonly method: Method }

pub fn Scorer.new(roster: [Chances], length: Length) -> Scorer {
  claim identical(result, Scorer.by(:full, roster, length))

  Scorer { roster, length, method: :full }
}

pub spec fn Scorer.by(method: Method, roster: [Chances], length: Length) -> Scorer {
  Scorer { roster, length, method }
}

// Returns a scorer for these lineups and any other order of each, if it's accurate for them all.
pub fn Scorer.quick(roster: [Chances], length: Length, lineups: [Lineup]) -> Scorer? {
  claim if result is some(quick) { identical(quick, Scorer.by(:quick, roster, length)) }

  scorer = Scorer { roster, length, method: :quick }
  for lineup in lineups {
    team = scorer.team(lineup)
    if team.sum(batter => batter[Int(Outcome.out)]) < fewest_outs { return none }
    if not cutoff.is_negligible(team, length) { return none }
  }

  scorer
}

// A lineup's expected runs by this scorer's method, however they came to be asked for.
pub spec fn Scorer.worth(self, lineup: Lineup) -> F64 {
  opaque

  @worth_of(@batters(lineup))
}

// A player who isn't in the roster can't be scored, so it doesn't matter what he's given here.
spec fn Scorer.batters(self, lineup: Lineup) -> Team {
  opaque

  claim every slot, player in lineup.players {
    identical(result[slot], @roster.get(player) else [0.0; Outcome.all.size])
  }

  var team = [[0.0; Outcome.all.size]; lineup_size]
  for slot, player in lineup.players {
    team[slot] = @roster.get(player) else [0.0; Outcome.all.size]
  }

  team
}

spec fn Scorer.worth_of(self, team: Team) -> F64 {
  if @method is :full {
    game.expected_runs(order_of(team), @length)
  } else {
    column.runs(team, @length.innings)
  }
}

pub fn Scorer.runs(self, lineup: Lineup) -> F64 {
  claim identical(result, @worth(lineup))

  @runs_after(lineup, [no_swap])[0]
}

// Returns the expected runs after each of the swaps, if it were the only one made.
pub fn Scorer.runs_after(self, lineup: Lineup, swaps: [Swap]) -> List<F64> {
  claim result.size == swaps.size
  claim every at, swap in swaps { identical(result[at], @worth(lineup.swapped(swap))) }

  team = @team(lineup)
  prove every swap in swaps {
    identical(@worth(lineup.swapped(swap)), @worth_of(batch.swapped(team, swap)))
  }

  if @method is :full { return full_runs_after(team, swaps, @length) }

  var runs = List.filled(swaps.size, 0.0)
  for first in 0..swaps.size by wide.width {
    end = min(first + wide.width, swaps.size)
    found = batch.averages(team, swaps[first..end], @length.innings)
    runs[first..end].copy_from(found.runs[..end - first])
  }

  runs
}

// Says whether any of the swaps, if it were the only one made, would lose a noticeable amount.
pub fn Scorer.is_any_loss_noticeable(self, lineup: Lineup, swaps: [Swap]) -> Bool {
  cutoff.most_lost(@team(lineup), @length) > noticeable_loss
    and swaps.any(
      swap => game.lost(order_of(@team(lineup.swapped(swap))), @length) > noticeable_loss
    )
}

pub fn Scorer.is_loss_noticeable(self, lineup: Lineup) -> Bool {
  @is_any_loss_noticeable(lineup, [no_swap])
}

// The last item of a distribution may stand for all higher scores, but then it's less than `rare`.
pub fn Scorer.distributions(self, lineups: [Lineup], rare: F64) -> List<Distribution> {
  if @method is :full {
    return lineups.map(lineup => full_distribution(@team(lineup), @length))
  }

  @quick_distributions<usual_rows>(lineups, rare)
    else @quick_distributions<most_rows>(lineups, rare)
    else fail TooClose {}
}

fn Scorer.quick_distributions<rows>(self, lineups: [Lineup], rare: F64) -> List<Distribution>? {
  var distributions = List<Distribution>()
  distributions.reserve(lineups.size)
  for lineup in lineups {
    team = @team(lineup)
    by_runs = spread.by_runs<rows>(team, @length.innings)
    if not (by_runs[rows] < rare) { return none }

    var leadoffs = [0.0; lineup_size]
    for slot, count in batch.averages(team, [], @length.innings).leadoffs {
      leadoffs[slot] = count[0]
    }

    distributions.push(Distribution(copy by_runs[..], cutoff.lost(team, @length, leadoffs)))
  }

  distributions
}

fn Scorer.team(self, lineup: Lineup) -> Team {
  claim identical(result, @batters(lineup))

  var team = [@roster[lineup.players[0]]; lineup_size]
  for slot in 1..lineup_size { team[slot] = @roster[lineup.players[slot]] }
  team
}

fn full_runs_after(team: Team, swaps: [Swap], length: Length) -> List<F64> {
  claim result.size == swaps.size
  claim every at, swap in swaps {
    identical(result[at], game.expected_runs(order_of(batch.swapped(team, swap)), length))
  }

  order = order_of(team)
  swaps.map(swap => {
    var swapped = copy order
    swapped.swap(swap.early, swap.late)
    game.expected_runs(swapped, length)
  })
}

fn full_distribution(team: Team, length: Length) -> Distribution {
  game.distribution(order_of(team), length)
}

fn order_of(team: Team) -> Order {
  claim never panics
  claim every slot in 0..lineup_size { identical(result[slot], Matrix(team[slot])) }

  var order = [Matrix(team[0]); lineup_size]
  for slot in 1..lineup_size { order[slot] = Matrix(team[slot]) }
  order
}
