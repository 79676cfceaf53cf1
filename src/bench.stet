// Says which substitutions are allowed.
import ./field { Field }
import ./inning { lineup_size }
import ./lineup { Lineup, Pins, PlayerId, Substitution }

// What `--bench` asks of every lineup: that it covers this field, and has the kept players.
pub data Bench { field: Field, kept: List<PlayerId> }

// Why a substitution isn't allowed. The report prints these names.
pub type Obstacle = pinned | kept | field

pub spec fn Bench.is_met_by(self, lineup: Lineup) -> Bool {
  @field.is_covered(lineup) and every player in @kept { lineup.players.has(player) }
}

// Returns everyone who is outside the lineup, in roster order.
pub fn Bench.players(self, lineup: Lineup) -> List<PlayerId> {
  claim every player: PlayerId {
    result.has(player) == (player < @field.players.size and not lineup.players.has(player))
  }

  List.filled_by(@field.players.size, id => PlayerId(id)).filter(id => not lineup.players.has(id))
}

// Returns the first that applies, or none if the substitution is allowed.
pub fn Bench.obstacle(self, lineup: Lineup, pins: Pins, sub: Substitution) -> Obstacle? {
  require not lineup.players.has(sub.player)
  claim (result == :pinned) == pins[sub.slot]
  claim (result == :kept) == (not pins[sub.slot] and @kept.has(lineup.players[sub.slot]))
  claim if result is none { @field.is_covered(lineup.substituted(sub)) }

  if pins[sub.slot] { return :pinned }
  if @kept.has(lineup.players[sub.slot]) { return :kept }
  if @field.fielders(lineup.substituted(sub)) is none { :field } else { none }
}

pub spec fn Bench.allows(self, lineup: Lineup, pins: Pins, sub: Substitution) -> Bool {
  not lineup.players.has(sub.player)
    and not pins[sub.slot]
    and not @kept.has(lineup.players[sub.slot])
    and @field.is_covered(lineup.substituted(sub))
}

// Returns those with no obstacle, in order of their slots and then of the roster.
pub fn Bench.substitutions(self, lineup: Lineup, pins: Pins) -> List<Substitution> {
  claim every sub in result { @allows(lineup, pins, sub) }

  players = @players(lineup)
  var subs = List<Substitution>()
  for slot in 0..lineup_size {
    for player in players {
      sub = Substitution { slot, player }
      if @obstacle(lineup, pins, sub) is none { subs.push(sub) }
    }
  }

  subs
}
