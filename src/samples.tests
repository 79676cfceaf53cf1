// Batters, rosters and lineups for the tests of several modules.
import random
import ./inning { Order, lineup_size }
import ./lineup { Lineup }
import ./matrix { Chances, Matrix }
import ./place { Place, Places }
import ./plays { Outcome }
import ./roster { Roster }

// How often a batter had each outcome. Tests take these as generated parameters.
pub type Counts = [u8; Outcome.all.size] where it.any(count => count > 0)

pub fn chances_of(counts: Counts) -> Chances {
  total = counts.sum(count => Int(count))
  var chances = [0.0; Outcome.all.size]
  for outcome, count in counts { chances[outcome] = F64(count) / F64(total) }
  chances
}

pub fn always_has(outcome: Outcome) -> Chances {
  var chances = [0.0; Outcome.all.size]
  chances[Int(outcome)] = 1.0
  chances
}

// A lap has fewer than three outs just when the first seven all homer, which has this chance.
pub fn cut_off_in_a_lap(chance: F64) -> [Chances; lineup_size] {
  homer = chance.pow(1.0 / 7.0)
  var team = [always_has(:out); lineup_size]
  for slot in 0..7 { team[slot] = [0.0, 0.0, 0.0, 0.0, homer, 1.0 - homer] }
  team
}

pub fn order_of(batters: [Chances]) -> Order {
  var order = [Matrix(batters[0]); lineup_size]
  for slot in 1..lineup_size { order[slot] = Matrix(batters[slot]) }
  order
}

pub const header = "name,walk,single,double,triple,home_run,out\n"

// The counts of a batter who homers this many times in so many turns, and is otherwise out.
pub fn homers(count: Int, turns: Int = 1_000_000) -> Text { "0,0,0,0,{count},{turns - count}" }

// The players are P0, P1 and so on, with these counts. Sure outs make them up to nine.
pub fn roster_of(counts: [Text]) -> Roster {
  rows = List.filled_by(
    max(counts.size, lineup_size),
    id => "P{id},{counts.get(id) else "0,0,0,0,0,1"}\n",
  )
  Roster.parse("{header}{rows.join("")}")
}

// Each player homers this many times in a billion.
pub fn sluggers(per_billion: [Int]) -> Roster {
  roster_of(per_billion.map(count => homers(count, turns: 1_000_000_000)))
}

pub fn in_roster_order() -> Lineup { Lineup([0, 1, 2, 3, 4, 5, 6, 7, 8]) }

pub const no_pins = [false; lineup_size]

// Nine players with these cover the field about half the time.
pub fn any_places(edit rng: random.Rng) -> Places {
  var places = copy Place.all[..]
  rng.shuffle(edit places)
  copy places[..1 + rng.below(5)]
}

// Two answers that differ by no more than this differ only in how they were rounded.
pub const rounding = 1e-12
