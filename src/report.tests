// These tests compare whole reports with the plain version's.
import sim
import ./game { Length }
import ./plain
import ./search { Pins }

// Besides ordinary names, these have accents, wide letters, and what a table must not print.
const names = [
  "Ames",
  "O'Neill Jr.",
  "Peña",
  "Dvořák",
  "大谷",
  "e\u{301}",
  "\u{200e}",
  "a \u{200e}",
  "a\tb",
  "\u{fe0f}\u{20e3}",
  "\u{2764}\u{200d}",
  "Saltalamacchia-Grudzielanek",
]

type Team = realistic | sluggers | with_pitchers | round_numbers

// Returns a row of counts. Round numbers lead to tied swaps, and to figures that end in just a
// half.
fn any_counts(team: Team) -> Text {
  most = match team {
    :with_pitchers if Sim.below(4) == 0 => return "0,{Sim.below(2)},0,0,0,20"
    :round_numbers =>
      return sim.one_of(["0,0,0,0,0,1", "0,0,0,0,1,1", "1,0,0,0,0,1", "1,1,0,0,0,8"])
    :realistic | :with_pitchers => [90, 150, 45, 10, 45]
    :sluggers => [150, 200, 90, 20, 120]
  }

  "{most.map(count => "{Sim.below(count)}").join(",")},{350 + Sim.below(100)}"
}

fn any_roster(team: Team) -> Roster {
  rows = names.map(name => "{name},{any_counts(team)}\n")
  Roster.parse("name,walk,single,double,triple,home_run,out\n{rows.join("")}")
}

fn any_lineup() -> Lineup {
  var bench = List.filled_by(names.size, id => Size(id))
  Lineup(List.filled_by(lineup_size, _ => bench.remove(Sim.below(bench.size))))
}

fn any_length() -> Length {
  Length { innings: sim.one_of([9, 1, 2, 7, 20]), max_batters: sim.one_of([60, 3, 10, 27, 45]) }
}

test "score prints what the plain version does" (team: Team) {
  set_time_limit(120s)
  (roster, length) = (any_roster(team), any_length())
  chosen = List.filled_by(1 + Sim.below(3), _ => any_lineup())
  var text = ""
  comparison(
    roster,
    chosen,
    findings.compare(roster, length, chosen),
    line => text.add(line.utf8_lossy()),
  )
  expect text == plain.score(roster, length, chosen)
}

test "improve prints what the plain version does" (team: Team, pins: Pins) {
  set_time_limit(120s)
  (roster, length, start) = (any_roster(team), any_length(), any_lineup())
  found = findings.recommend(roster, length, start, pins)
  spreads = findings.spreads(roster, length, found.lineups)
  var text = ""
  recommendation(roster, found, spreads, line => text.add(line.utf8_lossy()))
  expect text == plain.recommendation(roster, length, start, pins)
}
