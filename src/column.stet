// The sums of batch.stet, for just one batting order. None of this is built. Each of that module's
// vector lanes is proved to match it bit for bit, so an order's runs can't depend on the lane that
// scored it, or on the orders beside it.
import ./batch { Team, batters_to_forget }
import ./game { Innings }
import ./inning { Slot, lineup_size }
import ./matrix { Chances, Situations, lanes }
import ./plays { Outcome, outs_per_inning }
import ./wide

const out = Int(Outcome.out)

pub spec fn safe(batter: Chances) -> F64 {
  batter[0] + batter[1] + batter[2] + batter[3] + batter[4]
}

// The chance that the first few batters make this many outs.
pub spec fn outs_by(team: Team, batters: Int, outs: Int) -> F64 {
  require 0 <= batters <= lineup_size

  if outs < 0 or outs > batters { return 0.0 }
  if batters == 0 { return 1.0 }
  batter = team[batters - 1]
  if_safe = if outs < batters { outs_by(team, batters - 1, outs) * safe(batter) } else { 0.0 }
  if outs == 0 {
    if_safe
  } else {
    outs_by(team, batters - 1, outs - 1).mul_add(batter[out], if_safe)
  }
}

// How many laps it takes, on average, to have one with an out.
pub spec fn series(team: Team) -> F64 { 1.0 / (1.0 - outs_by(team, lineup_size, 0)) }

// How often the first slot comes up when this out of the game is due, or one that's whole innings
// earlier.
pub spec fn first_up(team: Team, due: Int) -> F64 { after_laps(team, due, 1) }

// The same, but after only those laps that made `fewest` outs or more.
pub spec fn after_laps(team: Team, due: Int, fewest: Int) -> F64 {
  require fewest >= 1
  decreases (max(due, 0), max(lineup_size + 1 - fewest, 0))

  if due <= 0 { return 0.0 }
  if fewest > lineup_size {
    return if due % outs_per_inning == 1 { series(team) } else { 0.0 }
  }

  lap = outs_by(team, lineup_size, fewest) * series(team)
  after_laps(team, due - fewest, 1).mul_add(lap, after_laps(team, due, fewest + 1))
}

// The same for any slot, and any lap.
pub spec fn up(team: Team, slot: Slot, due: Int) -> F64 {
  if slot == 0 { return first_up(team, due) }
  batter = team[slot - 1]
  up(team, slot - 1, due - 1).mul_add(batter[out], up(team, slot - 1, due) * safe(batter))
}

// How often this slot makes the third out of an inning that isn't the last.
pub spec fn third_outs(team: Team, innings: Innings, slot: Slot) -> F64 {
  up(team, slot, outs_per_inning * (innings - 1)) * team[slot][out]
}

// Each of those has the next slot lead off. The first slot also starts the game.
pub spec fn leadoffs(team: Team, innings: Innings, slot: Slot) -> F64 {
  if slot == 0 {
    third_outs(team, innings, lineup_size - 1) + 1.0
  } else {
    third_outs(team, innings, slot - 1)
  }
}

// All of a game's innings together. `going` is the total of the situations.
pub spec data Progress { situations: Situations, going: F64, runs: F64 }

pub spec fn progress(team: Team, innings: Innings, batters: Int) -> Progress {
  if batters <= 0 { return start(team, innings) }
  before = progress(team, innings, batters - 1)
  batter = team[(batters - 1) % lineup_size]
  starting = leadoffs(team, innings, batters % lineup_size)
  ended = wide.endings(batter, before.situations)
  runs = if batters - 1 == batters_to_forget {
    -F64(outs_per_inning * innings)
  } else {
    before.runs
  }

  Progress {
    situations: with_starts(wide.after_turn(batter, before.situations), starting),
    going: before.going + (starting - ((ended[0] + ended[1]) + (ended[2] + ended[3]))),
    runs: runs + (before.going - ended[3].mul_add(3.0, ended[2].mul_add(2.0, ended[1]))),
  }
}

spec fn start(team: Team, innings: Innings) -> Progress {
  last = outs_per_inning * innings
  var situations = [[0.0; lanes]; outs_per_inning]
  situations[0][0] = first_up(team, last - 2)
  situations[1][0] = first_up(team, last - 1)
  situations[2][0] = first_up(team, last)
  Progress { situations, going: situations[0][0] + situations[1][0] + situations[2][0], runs: 0.0 }
}

pub spec fn with_starts(before: Situations, starting: F64) -> Situations {
  var situations = before
  situations[0][0] += starting
  situations
}

pub spec fn runs(team: Team, innings: Innings) -> F64 {
  progress(team, innings, batters_to_forget + lineup_size).runs
}
