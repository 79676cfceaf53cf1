// How likely an inning is to be cut off. That depends only on the outs, so it needs no bases.
import ./batch { Team }
import ./figure { TooClose }
import ./game { Length }
import ./inning { lineup_size }
import ./matrix { Chances }
import ./plays { Outcome, outs_per_inning }

// A cut-off is negligible if it costs no more runs than this. A lap is nine batters, so it then
// takes no more than a ninth of this from a distribution.
pub const negligible_runs = 5e-12

// Losing more probability than this can change the last place of the expected runs.
pub const noticeable_loss = 1e-6

// Floats lose precision not far below this, and each method would lose it differently.
const least_accurate = 1e-280

// The chance that some batters make no outs, one or two, in whatever order they bat.
type Outs = [F64; outs_per_inning]

const no_batters: Outs = [1.0, 0.0, 0.0]

fn outs_of(batter: Chances) -> Outs {
  [batter[..Int(Outcome.out)].sum(), batter[Int(Outcome.out)], 0.0]
}

fn combined(a: Outs, b: Outs) -> Outs {
  [a[0] * b[0], a[0] * b[1] + a[1] * b[0], a[0] * b[2] + a[1] * b[1] + a[2] * b[0]]
}

// Returns the outs in as many whole laps of the order as the cut-off allows.
fn outs_in_laps(team: Team, length: Length) -> Outs {
  var lap = no_batters, laps = no_batters
  for batter in team { lap = combined(lap, outs_of(batter)) }
  for _ in 0..length.max_batters / lineup_size { laps = combined(laps, lap) }
  laps
}

// No order of the team has a greater chance than this that a game is cut off.
pub fn most_lost(team: Team, length: Length) -> F64 {
  F64(length.innings) * outs_in_laps(team, length).sum()
}

// The answer holds for every order of the team.
pub fn is_negligible(team: Team, length: Length) -> Bool {
  // Any inning might be cut off. The rest of the game would then have had at most all of its
  // innings, with no more runs in each, on average, than the batters that the cut-off allows.
  most_lost(team, length) * F64(length.innings * length.max_batters) <= negligible_runs
}

// Returns the chance that a game is cut off. It's only accurate if the cut-off is negligible.
// `leadoffs` has how many innings each slot leads off, on average.
pub fn lost(team: Team, length: Length, leadoffs: [F64; lineup_size]) -> F64 {
  sure_outs = team.count(batter => outs_of(batter)[0] == 0.0)
  if sure_outs * (length.max_batters / lineup_size) >= outs_per_inning { return 0.0 }

  laps = outs_in_laps(team, length)
  var total = 0.0
  for leadoff, innings in leadoffs {
    var outs = laps
    for batters in 0..length.max_batters % lineup_size {
      outs = combined(outs, outs_of(team[inning.due_up(leadoff, batters)]))
    }

    total += innings * outs.sum()
  }

  if total < least_accurate { fail TooClose {} }
  total
}
