// Says which substitutions are allowed.
import ./field { Field }
import ./inning { lineup_size }
import ./lineup { Lineup, Pins, PlayerId, Substitution }
import ./place { Place }
import ./roster { Roster }

// What `--bench` asks of every lineup: that it covers this field, and has the kept players. The
// rested players never come in.
pub data Bench { field: Field, kept: List<PlayerId>, rested: List<PlayerId> }

// Why a substitution isn't allowed. The report prints these names.
pub type Obstacle = rested | pinned | kept | field

pub type BadBench = no_fielding | not_starting(Text) | gap(Place)

pub BadBench is Shown {
  fn text(self) -> Text {
    match self {
      :no_fielding => "--bench needs a roster with a fielding column"
      :not_starting(name) => "{name} can't be kept, since he doesn't start"
      :gap(place) => "the starters can't cover the field: nobody is left to play {place.code}"
    }
  }
}

pub fn Bench.new(roster: Roster, start: Lineup, keep: [Text], rest: [Text], has_dh: Bool) -> Bench {
  claim if succeeds { result.is_met_by(start) }
  claim if succeeds { result.field == Field { players: roster.fielding, has_dh } }
  claim if succeeds {
    every name in keep {
      roster.player(name) returns player and result.kept.has(player)
    }
  }

  claim if succeeds {
    result.rested.size == rest.size and every at, name in rest {
      roster.player(name) returns player and result.rested[at] == player
    }
  }

  if roster.fielding.is_empty() { fail BadBench.no_fielding }

  kept = keep.map(name => roster.player(name))
  for player in kept {
    if not start.players.has(player) { fail BadBench.not_starting(roster.names[player]) }
  }

  rested = rest.map(name => roster.player(name))
  field = Field { players: roster.fielding, has_dh }
  if field.first_gap(start) is some(place) { fail BadBench.gap(place) }
  Bench { field, kept, rested }
}

pub spec fn Bench.is_met_by(self, lineup: Lineup) -> Bool {
  @field.is_covered(lineup) and every player in @kept { lineup.players.has(player) }
}

// Returns everyone who is outside the lineup, in roster order.
pub fn Bench.players(self, lineup: Lineup) -> List<PlayerId> {
  claim every player: PlayerId {
    result.has(player) == (player < @field.players.size and not lineup.players.has(player))
  }

  @everyone().filter(id => not lineup.players.has(id))
}

pub fn Bench.everyone(self) -> List<PlayerId> { List.filled_by(@field.players.size, id => id) }

pub fn Bench.rested_in(self, lineup: Lineup) -> List<PlayerId> {
  claim result.is_empty() == @rests(lineup)

  lineup.players.filter(player => @rested.has(player))
}

// The lineup gives each rested player his day off.
pub spec fn Bench.rests(self, lineup: Lineup) -> Bool {
  every player in lineup.players { not @rested.has(player) }
}

// Returns the first that applies, or none if the substitution is allowed.
pub fn Bench.obstacle(self, lineup: Lineup, pins: Pins, sub: Substitution) -> Obstacle? {
  require not lineup.players.has(sub.player)
  claim (result == :rested) == @rested.has(sub.player)
  claim if not @rested.has(sub.player) {
    (result == :pinned) == pins[sub.slot]
      and (result == :kept) == (not pins[sub.slot] and @kept.has(lineup.players[sub.slot]))
  }

  claim if result is none { @field.is_covered(lineup.substituted(sub)) }

  if @rested.has(sub.player) { return :rested }
  if pins[sub.slot] { return :pinned }
  if @kept.has(lineup.players[sub.slot]) { return :kept }
  if @field.fielders(lineup.substituted(sub)) is none { :field } else { none }
}

pub spec fn Bench.allows(self, lineup: Lineup, pins: Pins, sub: Substitution) -> Bool {
  not lineup.players.has(sub.player)
    and not @rested.has(sub.player)
    and not pins[sub.slot]
    and not @kept.has(lineup.players[sub.slot])
    and @field.is_covered(lineup.substituted(sub))
}

// Returns those with no obstacle, in order of their slots and then of the roster.
pub fn Bench.substitutions(self, lineup: Lineup, pins: Pins) -> List<Substitution> {
  claim every sub in result { @allows(lineup, pins, sub) }

  players = @players(lineup)
  var subs = List<Substitution>()
  for slot in 0..lineup_size {
    for player in players {
      sub = Substitution { slot, player }
      if @obstacle(lineup, pins, sub) is none { subs.push(sub) }
    }
  }

  subs
}
