// A batting order, which always has nine different players.
import ./inning { Slot, lineup_size }

// A player's position in the roster.
pub type PlayerId = Size

pub type Lineup { pub readonly players: List<PlayerId> }
  claim @players.size == lineup_size and has_no_repeats(@players)

pub data Swap { early: Slot, late: Slot }

// The player takes this slot, and whoever had it leaves.
pub data Substitution { slot: Slot, player: PlayerId }

pub type Move = swap(Swap) | sub(Substitution)

// Whether each slot has to keep the player who starts there.
pub type Pins = [Bool; lineup_size]

pub type Problem = wrong_size(Int) | repeated(PlayerId)

spec fn has_no_repeats(players: [PlayerId]) -> Bool {
  every i in 0..players.size {
    every j in 0..i { players[i] != players[j] }
  }
}

pub fn Lineup.new(players: [PlayerId]) -> Lineup {
  claim succeeds == (players.size == lineup_size and has_no_repeats(players))
  claim if succeeds { result.players == players }

  if players.size != lineup_size { fail Problem.wrong_size(players.size) }
  for slot, player in players {
    if players[..slot].has(player) { fail Problem.repeated(player) }
  }

  Lineup { players }
}

pub fn Lineup.swapped(self, swap: Swap) -> Lineup {
  claim is_permutation(result.players, @players)
  claim result.players[swap.early] == @players[swap.late]
  claim result.players[swap.late] == @players[swap.early]
  claim every slot in 0..lineup_size {
    slot == swap.early or slot == swap.late or result.players[slot] == @players[slot]
  }

  var players = copy @players
  players.swap(swap.early, swap.late)
  Lineup { players }
}

pub fn Lineup.substituted(self, sub: Substitution) -> Lineup {
  require not @players.has(sub.player)
  claim result.players == @players.with_item_at(sub.slot, sub.player)

  var players = copy @players
  players[sub.slot] = sub.player
  Lineup { players }
}

// Only a player who isn't batting can come in.
pub fn Lineup.can_make(self, move: Move) -> Bool {
  not (move is :sub(sub) and @players.has(sub.player))
}

pub fn Lineup.after(self, move: Move) -> Lineup {
  require @can_make(move)

  match move {
    :swap(swap) => @swapped(swap)
    :sub(sub) => @substituted(sub)
  }
}

// The lineup that comes of making these moves in turn.
pub spec fn Lineup.after_all(self, moves: [Move]) -> Lineup {
  last = moves.last() else return self
  before = @after_all(moves[..moves.size - 1])
  if before.can_make(last) { before.after(last) } else { before }
}
