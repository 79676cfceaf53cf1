// These tests compare whole reports with the plain version's, and check when they warn.
import random
import sim
import ./bench { Bench }
import ./day_off { Message }
import ./field { Field }
import ./game { Length }
import ./lineup { Pins }
import ./model
import ./place
import ./plain
import ./plain_field
import ./samples { header, no_pins, roster_of }

// Besides ordinary names, these have accents, wide letters, and what a table must not print.
const names = [
  "Ames",
  "O'Neill Jr.",
  "Peña",
  "Dvořák",
  "大谷",
  "e\u{301}",
  "\u{200e}",
  "a \u{200e}",
  "a\tb",
  "\u{fe0f}\u{20e3}",
  "\u{2764}\u{200d}",
  "Saltalamacchia-Grudzielanek",
]

type Team = realistic | sluggers | with_pitchers | round_numbers

// Returns a row of counts. Round numbers lead to tied swaps, and to figures that end in just a
// half.
fn any_counts(team: Team) -> Text {
  most = match team {
    :with_pitchers if Sim.below(4) == 0 => return "0,{Sim.below(2)},0,0,0,20"
    :round_numbers =>
      return sim.one_of(["0,0,0,0,0,1", "0,0,0,0,1,1", "1,0,0,0,0,1", "1,1,0,0,0,8"])
    :realistic | :with_pitchers => [90, 150, 45, 10, 45]
    :sluggers => [150, 200, 90, 20, 120]
  }

  "{most.map(count => "{Sim.below(count)}").join(",")},{350 + Sim.below(100)}"
}

fn any_roster(team: Team) -> Roster {
  rows = names.map(name => "{name},{any_counts(team)}\n")
  Roster.parse("{header}{rows.join("")}")
}

fn any_lineup() -> Lineup {
  var bench = List.filled_by(names.size, id => Size(id))
  Lineup(List.filled_by(lineup_size, _ => bench.remove(Sim.below(bench.size))))
}

fn any_length() -> Length {
  Length { innings: sim.one_of([9, 1, 2, 7, 20]), max_batters: sim.one_of([60, 3, 10, 27, 45]) }
}

fn text_of(roster: Roster, length: Length, found: Recommendation) -> Text {
  spreads = findings.spreads(roster, length, found.lineups)
  var text = ""
  recommendation(roster, found, spreads, line => text.add(line.utf8_lossy()))
  text
}

fn expect_plain_report(roster: Roster, length: Length, start: Lineup, pins: Pins, bench: Bench?) {
  found = findings.recommend(roster, length, start, pins, bench)
  expect text_of(roster, length, found) == plain.recommendation(roster, length, start, pins, bench)
}

test "score prints what the plain version does" (team: Team) {
  set_time_limit(120s)
  (roster, length) = (any_roster(team), any_length())
  chosen = List.filled_by(1 + Sim.below(3), _ => any_lineup())
  var text = ""
  comparison(
    roster,
    chosen,
    findings.compare(roster, length, chosen),
    line => text.add(line.utf8_lossy()),
  )
  expect text == plain.score(roster, length, chosen)
}

test "improve prints what the plain version does" (team: Team, pins: Pins) {
  set_time_limit(120s)
  (roster, length, start) = (any_roster(team), any_length(), any_lineup())
  expect_plain_report(roster, length, start, pins, bench: none)
}

// Draws places for everyone until the starters cover the field.
fn any_bench(roster: Roster, start: Lineup) -> Bench {
  var rng = random.new(u64(Sim.below(1_000_000)))
  has_dh = Sim.below(2) == 0
  loop {
    field = Field { players: roster.names.map(_ => samples.any_places(edit rng)), has_dh }
    if not plain_field.is_covered(field, start) { continue }
    return Bench { field, kept: start.players.filter(_ => rng.below(5) == 0), rested: [] }
  }
}

fn expect_plain_day_off(roster: Roster, length: Length, start: Lineup, pins: Pins, bench: Bench) {
  if plain.cant_rest(roster, length, start, pins, bench) is some(expected) {
    _ = findings.recommend(roster, length, start, pins, bench) catch refusal {
      expect refusal.message(roster, length) == Message { reason: expected }
      return
    }

    panic("a rested player can't come out, but there was a recommendation")
  }

  expected = plain.refusal(roster, length, start, pins, bench) else {
    expect_plain_report(roster, length, start, pins, bench)
    return
  }

  _ = findings.recommend(roster, length, start, pins, bench) catch refusal {
    :scores_less(found) = refusal else panic("every rested player can come out")
    message = refusal.message(roster, length)
    expect "{message.reason}\n{message.advice}" == expected
    expect_plain_report(roster, length, found.best, pins, bench)
    return
  }

  panic("this day off scores less, but wasn't refused")
}

test "improve with a bench prints what the plain version does" (team: Team, has_rest: Bool) {
  set_time_limit(120s)
  (roster, length, start) = (any_roster(team), any_length(), any_lineup())
  var pins = no_pins
  for _ in 0..Sim.below(6) { pins[Sim.below(lineup_size)] = true }
  var bench = any_bench(roster, start)
  if has_rest {
    bench.rested = bench.players(start).filter(_ => Sim.below(2) == 0)
  }

  expect_plain_report(roster, length, start, pins, bench)
}

test "a rested starter is taken out or refused as the plain version has it" (team: Team) {
  set_time_limit(120s)
  (roster, length, start) = (any_roster(team), any_length(), any_lineup())
  var pins = no_pins, bench = any_bench(roster, start)
  for _ in 0..Sim.below(2) { pins[Sim.below(lineup_size)] = true }
  bench.rested.push(start.players[Sim.below(lineup_size)])
  for _ in 0..Sim.below(3) { bench.rested.push(Sim.below(names.size)) }
  expect_plain_day_off(roster, length, start, pins, bench)
}

// The test above gets few inputs, which seldom leave a choice of substitutes or end below the
// start. Here the bench has several for each rested starter, and tends to hit worse.
test "a rested starter's substitute, and a refusal for fewer runs, are the plain version's" {
  set_time_limit(120s)
  var rng = random.new(u64(each(0..40)))
  roster =
    roster_of(List.filled_by(13, id => "{rng.below(3)},0,0,0,{rng.below(3) + Int(id < 9)},9"))
  (start, length) = (roster.first_nine(), Length { innings: 1, max_batters: 6 })
  cells = "C,1B,2B,3B,SS,LF,CF,RF,DH,C/1B,1B/2B,2B/C,C/1B/2B"
  field = Field { players: cells.split(',').map(place.parse), has_dh: true }
  bench = Bench { field, kept: [], rested: [rng.below(3), 8 + rng.below(5)] }
  expect plain.cant_rest(roster, length, start, no_pins, bench) is none
  expect_plain_day_off(roster, length, start, no_pins, bench)
}

// Up to five rest, so that those who are left may be more than nine or fewer.
test "a refusal for the field has the plain version's players and place, whichever place it is" {
  set_time_limit(120s)
  var rng = random.new(1), open_places = Set<Text>()
  roster = roster_of(List.filled_by(12, id => "0,0,0,0,{id % 3},9"))
  (start, length) = (Lineup([11, 3, 9, 0, 7, 1, 5, 2, 8]), Length { innings: 1, max_batters: 3 })
  for _ in 0..400 {
    players = roster.names.map(_ => samples.any_places(edit rng))
    field = Field { players, has_dh: rng.below(2) == 0 }
    if not plain_field.is_covered(field, start) { continue }
    rested = List.filled_by(1 + rng.below(5), _ => Size(rng.below(12)))
    bench = Bench { field, kept: start.players.filter(_ => rng.below(20) == 0), rested }
    var pins = no_pins
    for _ in 0..rng.below(2) { pins[rng.below(lineup_size)] = true }

    reason = plain.cant_rest(roster, length, start, pins, bench) else continue
    expect_plain_day_off(roster, length, start, pins, bench)
    if reason.cut_text("left to play ").1 is some(code) { _ = open_places.add(code) }
  }

  expect open_places.size == place.Place.all.size
}

// Returns one player's row as counts and as chances. Few are rounded differently, but this one is.
fn parted_twins(edit rng: random.Rng) -> [Text; 2] {
  loop {
    safe = [90, 150, 45, 10, 45].map(most => rng.below(most))
    amounts = safe + [1000 - safe.sum()]
    counts = amounts.map(amount => "{amount}").join(",")
    chances = amounts.map(amount => ".{amount.zero_pad(3)}").join(",")
    pair = roster_of([counts, chances])
    if pair.chances[0] != pair.chances[1] { return [counts, chances] }
  }
}

test "a starter can rest for his twin, whichever has counts and whichever has chances" {
  set_time_limit(120s)
  var rng = random.new(u64(each(0..30)))
  (ways, starters_way) = (parted_twins(edit rng), each(0, 1))
  codes = "C,1B,2B,3B,SS,LF,CF,RF,DH,C".split(',').list()
  rows = List.filled_by(10, id => "P{id},{ways[(starters_way + id / 9) % 2]},{codes[id]}\n")
  roster = Roster.parse("{header.trim()},fielding\n{rows.join("")}")
  (start, length) = (roster.first_nine(), Length { innings: 2, max_batters: 12 })
  bench = Bench(roster, start, [], ["P0"], has_dh: true)
  found = findings.recommend(roster, length, start, no_pins, bench)
  expect found.runs == [found.runs[0], found.runs[0]] and found.lineups[1].players[0] == 9
}

// Few of these ever reach base, so that often just one lineup can be cut off, or none.
test "a day off that scores less has the warning that a report would, of either kind or none" {
  set_time_limit(120s)
  var rng = random.new(1), warnings = Set<Text>()
  hitters = ["0,0,0,0,1,0", "1,0,0,0,0,0", "0,0,0,0,1,1", "1,0,0,0,0,1", "0,0,0,0,1,3"]
  cells = "C,1B,2B,3B,SS,LF,CF,RF,DH,C/1B,1B/2B"
  field = Field { players: cells.split(',').map(place.parse), has_dh: true }
  for _ in 0..300 {
    roster = roster_of(List.filled_by(11, _ => "{hitters.get(rng.below(16)) else "0,0,0,0,0,1"}"))
    (start, length) = (roster.first_nine(), Length { innings: 1, max_batters: 3 + rng.below(4) })
    bench = Bench { field, kept: [], rested: [rng.below(3)] }
    var pins = no_pins
    for _ in 0..rng.below(12) { pins[3 + rng.below(6)] = true }

    text = plain.refusal(roster, length, start, pins, bench) else continue
    expect_plain_day_off(roster, length, start, pins, bench)
    _ = warnings.add(text.lines().get(3) else "")
  }

  expect warnings.size == 3
}

// Two of these are always safe, two are safe half the time, and the others are always out.
fn streaky_roster() -> Roster {
  hitters = ["0,0,0,0,1,0", "1,0,0,0,0,0", "0,0,0,0,1,1", "1,0,0,0,0,1"]
  roster_of(List.filled_by(names.size, id => "{hitters.get(id) else "0,0,0,0,0,1"}"))
}

fn with_each_swap(lineup: Lineup, pins: Pins) -> List<Lineup> {
  var lineups: List<Lineup> = [lineup]
  for early in 0..lineup_size {
    for late in early + 1..lineup_size {
      if not pins[early] and not pins[late] { lineups.push(lineup.swapped(Swap { early, late })) }
    }
  }

  lineups
}

// These games are so short that any loss at all is over one in a million.
test "improve warns just when some lineup that its advice rests on can be cut off" {
  set_time_limit(120s)
  var rng = random.new(u64(each(0..500))), players = List.filled_by(names.size, id => Size(id))
  rng.shuffle(edit players)
  var pins = no_pins
  for _ in 0..rng.below(5) { pins[rng.below(lineup_size)] = true }
  (roster, start) = (streaky_roster(), Lineup(players[..lineup_size]))
  length = Length { innings: 1 + rng.below(2), max_batters: 4 + rng.below(3) }

  found = findings.recommend(roster, length, start, pins)
  var lineup = start, scored = with_each_swap(start, pins)
  for step in found.steps {
    lineup = lineup.after(step.move)
    scored += with_each_swap(lineup, pins)
  }

  expect text_of(roster, length, found).contains("A higher --max-batters") == scored.any(each => {
    batters = each.players.map(player => roster.chances[player])
    model.game(batters, length.innings, length.max_batters).any((end, _) => end.next is none)
  })
}
