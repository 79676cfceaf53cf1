import random
import ./lineup { Swap }
import ./model
import ./samples { homers, in_roster_order, no_pins, roster_of, sluggers }

const one_inning = Length { innings: 1, max_batters: 60 }

// The first five players homer half the time, and the others are always out.
fn five_coins() -> Roster { roster_of(List.filled(5, homers(1, turns: 2))) }

test "a chance that ends in just a half is left to the full scorer" {
  roster = five_coins()
  lineups = [roster.first_nine()]
  quick = Scorer.quick(roster.chances, one_inning, lineups) else panic("no inning is cut off")
  expect spreads_of(quick, lineups) fails TooClose {}

  // Five home runs in a row have a chance of 0.03125.
  expect compare(roster, one_inning, lineups).spreads[0].chances[5] == 313
}

test "a tie for the best swap is left to the full scorer" {
  roster = five_coins()
  start = Lineup([5, 6, 7, 8, 0, 1, 2, 3, 4])
  quick = Scorer.quick(roster.chances, one_inning, [start]) else panic("no inning is cut off")
  expect recommend_with(quick, start, no_pins) fails TooClose {}
  expect recommend(roster, one_inning, start, no_pins)
    == recommend_with(Scorer(roster.chances, one_inning), start, no_pins)
}

// Only the first and the last player can score. In one inning, only the one who leads off bats.
fn two_ends(first: Text, last: Text) -> Roster {
  roster_of([first] + List.filled(lineup_size - 2, homers(0)) + [last])
}

fn ends_swapped() -> Lineup { Lineup([8, 1, 2, 3, 4, 5, 6, 7, 0]) }

fn quick_for(roster: Roster, length: Length, lineups: [Lineup]) -> Scorer {
  Scorer.quick(roster.chances, length, lineups) else panic("these batters are weak")
}

// Each case below has just one close call, so that no other check can stand in for its own.

test "a last row whose chance is one in a thousand is left to the full scorer" {
  for (counts, is_close, rows) in [
    (homers(999), false, 2),
    ("0,0,0,0,999999999,999000000001", true, 2),
    (homers(1000), true, 3),
    ("0,0,0,0,1000000001,998999999999", true, 3),
    (homers(1001), false, 3),
  ] {
    roster = two_ends(counts, homers(0))
    for lineups in [[in_roster_order(), ends_swapped()], [ends_swapped(), in_roster_order()]] {
      expect (spreads_of(quick_for(roster, one_inning, lineups), lineups) fails _) == is_close
      expect compare(roster, one_inning, lineups).spreads[0].chances.size == rows
    }
  }
}

test "a last row that ends in just a half is left to the full scorer" {
  expect spread_of(Distribution([0.50002, 0.49973, 0.00025], 0.0), 2, :quick) fails TooClose {}
  expect spread_of(Distribution([0.50002, 0.49972, 0.00026], 0.0), 2, :quick).chances
    == [5000, 4997, 3]
}

test "a loss whose fifth digit is just a half is left to the full scorer" {
  (one_lap, lineups) = (Length { innings: 1, max_batters: 9 }, [in_roster_order()])
  others = List.filled(6, homers(10_000))
  (close, clear) = (roster_of([homers(10_005)] + others), roster_of([homers(10_006)] + others))
  expect spreads_of(quick_for(close, one_lap, lineups), lineups) fails TooClose {}
  expect spreads_of(quick_for(clear, one_lap, lineups), lineups)[0].lost == "1.001e-14"
}

test "runs or a difference that end in just a half are left to the full scorer" {
  for (first, last, is_close) in [(20, 320, false), (250, 250, true), (20, 270, true)] {
    (roster, lineups) = (two_ends(homers(first), homers(last)), [in_roster_order(), ends_swapped()])
    expect (runs_of(quick_for(roster, one_inning, lineups), lineups) fails _) == is_close
  }
}

fn is_close_call(roster: Roster, pins: Pins) -> Bool {
  _ = recommend_with(
    quick_for(roster, one_inning, [in_roster_order()]),
    in_roster_order(),
    pins,
  ) catch TooClose(_) {
    return true
  }

  false
}

test "a recommendation with a figure that ends in just a half is left to the full scorer" {
  pins = [false, true, true, true, true, true, true, true, false]
  expect not is_close_call(two_ends(homers(20), homers(320)), pins)

  // The first is the value of a swap that isn't made, and the second the runs after one that is.
  expect is_close_call(two_ends(homers(270), homers(20)), pins)
  expect is_close_call(two_ends(homers(20), homers(250)), pins)
}

test "a recommendation whose starting runs end in just a half is left to the full scorer" {
  expect is_close_call(two_ends(homers(250), homers(0)), [true; lineup_size])
}

// The two changes gain 1,010 and 540 in a million.
test "a recommendation whose whole gain ends in just a half is left to the full scorer" {
  pins = [false, false, true, true, true, true, true, false, false]
  for (eighth, is_close) in [(560, true), (580, false)] {
    roster = roster_of([homers(20)] + List.filled(6, homers(0)) + [homers(eighth), homers(1010)])
    expect is_close_call(roster, pins) == is_close
  }
}

// The last player is brought up first. Only then does it pay to put the eighth on base for him.
test "a later change whose gain ends in just a half is left to the full scorer" {
  pins = [false, false, true, true, true, true, true, false, false]
  for (walks, is_close) in [(27, true), (28, false)] {
    roster = roster_of(
      [homers(120)] + List.filled(6, homers(0)) + ["{walks},0,0,0,0,{1000 - walks}", homers(10_000)]
    )
    expect is_close_call(roster, pins) == is_close
    expect recommend(roster, one_inning, in_roster_order(), pins).steps.size == 2
  }
}

test "a tie for the best swap is a close call, even if no figure is" {
  pins = [false, false, true, true, true, true, true, true, false]
  for (second, is_close) in [(0, true), (20, false)] {
    roster = roster_of([homers(0), homers(second)] + List.filled(6, homers(0)) + [homers(1000)])
    expect is_close_call(roster, pins) == is_close
  }
}

test "a tie for the second change is a close call too" {
  pins = [false, false, false, true, true, true, true, false, false]
  for (third, is_close) in [(20, true), (40, false)] {
    roster = roster_of([0, 20, third, 0, 0, 0, 0, 500, 1000].map(count => homers(count)))
    expect is_close_call(roster, pins) == is_close
  }
}

// Once the sure home run is among the first three, all four bat, so their order doesn't matter.
test "a tie goes to the earliest positions, even if its sums are rounded differently" {
  roster = roster_of(["0,0,0,0,1,9", "0,0,0,0,1,2", "0,0,0,0,1,9", "0,0,0,0,1,0"])
  found = recommend(roster, one_inning, in_roster_order(), no_pins)
  expect found.steps.map(step => step.move) == [:swap(Swap { early: 0, late: 3 })]
}

// The last player replaces the first or the second, and the first is a little the better of them.
test "swaps within 1e-8 runs are tied, but one is still made only if its gain prints" {
  pins = [false, false, true, true, true, true, true, true, false]
  for (first, last, early) in [(5, 1_000_000, 0), (15, 1_000_000, 1), (5, 50_002, 1)] {
    roster = sluggers([first, 0, 0, 0, 0, 0, 0, 0, last])
    found = recommend(roster, one_inning, in_roster_order(), pins)
    expect found.steps.map(step => step.move) == [:swap(Swap { early, late: 8 })]
  }
}

test "a lead at the edge of a tie is a close call" {
  pins = [false, false, true, true, true, true, true, true, false]
  for (first, is_close) in [(10, true), (11, false)] {
    roster = sluggers([first, 0, 0, 0, 0, 0, 0, 0, 1_000_000])
    expect is_close_call(roster, pins) == is_close
  }
}

// With chances in thirds and at most nine batters, the runs are a whole number of these parts.
const parts_of_a_run = 3.pow(9)

fn exact_runs(roster: Roster, lineup: Lineup) -> Int {
  var runs = 0.0
  for end, chance in model.inning(lineup.players.map(player => roster.chances[player]), 0, 9) {
    runs += chance * F64(end.runs)
  }

  (runs * F64(parts_of_a_run)).round().to_int() else panic("runs are finite")
}

// One part is enough of a gain. The last three are always out, so no inning outlasts a lap.
test "each change is the earliest of the best swaps, by exact arithmetic" {
  set_time_limit(120s)
  var rng = random.new(u64(each(0..200)))
  kinds = ["0,0,0,0,0,3", "0,0,0,0,1,2", "0,0,0,0,2,1", "0,0,0,0,3,0", "1,0,0,0,0,2", "0,2,0,0,0,1"]
  roster = roster_of(List.filled_by(lineup_size - 3, _ => "{kinds[rng.below(kinds.size)]}"))

  var lineup = in_roster_order(), wanted = List<Move>()
  loop {
    var best: Swap? = none, most = exact_runs(roster, lineup)
    for early in 0..lineup_size {
      for late in early + 1..lineup_size {
        runs = exact_runs(roster, lineup.swapped(Swap { early, late }))
        if runs > most { (best, most) = (Swap { early, late }, runs) }
      }
    }

    swap = best else break
    wanted.push(:swap(swap))
    lineup = lineup.swapped(swap)
  }

  found = recommend(roster, one_inning, in_roster_order(), no_pins)
  expect found.steps.map(step => step.move) == wanted
}

test "a swap is made only if its gain prints" {
  pins = [false, true, true, true, true, true, true, true, false]
  for (gain, gains) in [(49, List<Figure>()), (50, [1]), (51, [1])] {
    found = recommend(two_ends(homers(0), homers(gain)), one_inning, in_roster_order(), pins)
    expect found.steps.map(step => step.gain) == gains
  }
}

test "one lineup that's often cut off is scored in full, wherever it's listed" {
  roster = roster_of(List.filled(lineup_size, homers(0)) + List.filled(7, "1,0,0,0,0,1"))
  (one_lap, walkers) =
    (Length { innings: 1, max_batters: 9 }, Lineup([9, 10, 11, 12, 13, 14, 15, 0, 1]))
  full = Scorer(roster.chances, one_lap)
  for lineups in [[in_roster_order(), walkers], [walkers, in_roster_order()]] {
    expect compare(roster, one_lap, lineups)
      == Comparison { runs: runs_of(full, lineups), spreads: spreads_of(full, lineups) }
  }
}
