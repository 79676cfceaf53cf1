import ./day_off { Shortfall }
import ./field { Field }
import ./game { Length }
import ./lineup { Substitution }
import ./place { Place }
import ./samples { Counts, always_has, chances_of, in_roster_order, no_pins, sluggers }

// The seventh player always walks, the ninth always homers, and the rest are always out.
const two_hitters_roster = {
  var roster = [always_has(:out); lineup_size]
  roster[6] = always_has(:walk)
  roster[8] = always_has(:home_run)
  roster
}

fn two_hitters() -> Scorer {
  Scorer(two_hitters_roster, Length { innings: 1, max_batters: 9 })
}

test "the search puts a runner on for the slugger" {
  advice = improve(two_hitters(), Lineup([0, 8, 1, 2, 3, 4, 5, 6, 7]), no_pins)
  expect advice.changes == [Change { move: :swap(Swap { early: 0, late: 7 }), runs: 2.0 }]
}

// Of the three swaps that bring the slugger up, the first is taken. Then it would need two more at
// once to put the runner ahead of him.
test "ties go to the earliest slots, and the search can stop short of the best order" {
  advice = improve(two_hitters(), in_roster_order(), no_pins)
  expect advice.changes == [Change { move: :swap(Swap { early: 0, late: 8 }), runs: 1.0 }]
}

test "a pin holds even when moving would help" {
  var pins = no_pins
  pins[0] = true
  pins[6] = true
  advice = improve(two_hitters(), in_roster_order(), pins)
  expect advice.changes == [Change { move: :swap(Swap { early: 1, late: 8 }), runs: 1.0 }]
}

test "with eight slots pinned there's nothing to try" {
  var pins = [true; lineup_size]
  pins[4] = false
  expect try_changes(two_hitters(), in_roster_order(), pins).is_empty()
  expect improve(two_hitters(), in_roster_order(), pins).lineup == in_roster_order()
}

test "equal players are left where they are" (counts: Counts) {
  scorer = Scorer([chances_of(counts); lineup_size], Length { innings: 2, max_batters: 5 })
  expect improve(scorer, in_roster_order(), no_pins).changes.is_empty()
}

test "the changes lead to the recommendation, which no allowed swap improves" (
  team: [Counts; lineup_size],
  pins: Pins,
) {
  scorer = Scorer(team.map(chances_of), Length { innings: 2, max_batters: 5 })
  advice = improve(scorer, in_roster_order(), pins)

  var lineup = in_roster_order()
  for change in advice.changes {
    expect change.runs - scorer.runs(lineup) >= min_gain
    lineup = lineup.after(change.move)
    expect change.runs == scorer.runs(lineup)
  }

  expect lineup == advice.lineup
  for early in 0..lineup_size {
    for late in 0..lineup_size {
      if pins[early] or pins[late] { continue }
      expect scorer.runs(lineup.swapped(Swap { early, late })) - scorer.runs(lineup) < min_gain
    }
  }
}

test "a tie for the best swap is the closest of calls" {
  expect improve(two_hitters(), in_roster_order(), no_pins).closest_call == 0.0

  // With only one swap allowed, what's close is its gain of 0 to the least that's worth making.
  pins = [false, false, true, true, true, true, true, true, true]
  expect improve(two_hitters(), in_roster_order(), pins).closest_call == min_gain
}

test "the closest call is the narrowest of all the search's choices" (
  team: [Counts; lineup_size],
  pins: Pins,
) {
  scorer = Scorer(team.map(chances_of), Length { innings: 2, max_batters: 5 })
  var lineup = in_roster_order(), margins: List<F64> = [F64.infinity()]
  loop {
    ranked = try_changes(scorer, lineup, pins).sorted_by(change => -change.runs)
    best = ranked.first() else break
    gain = best.runs - scorer.runs(lineup)
    margins.push((gain - 0.00005).abs())
    if gain < 0.00005 { break }
    if ranked.get(1) is some(next) { margins.push(max(best.runs - next.runs - 1e-8, 0.0)) }
    lineup = lineup.after(best.move)
  }

  expect improve(scorer, in_roster_order(), pins).closest_call == margins.min()
}

test "the quick scorer gives the same advice, unless a call is close" (
  team: [Counts; lineup_size],
  pins: Pins,
) {
  roster =
    team.map(each => chances_of([each[0] / 16, each[1] / 8, each[2] / 16, 1, each[4] / 16, 200]))
  length = Length { innings: 3, max_batters: 45 }
  quick = Scorer.quick(roster, length, [in_roster_order()]) else panic("these batters are weak")
  advice = improve(quick, in_roster_order(), pins)
  if advice.closest_call < quick.method.runs_error { return }

  full = improve(Scorer(roster, length), in_roster_order(), pins)
  expect advice.changes.map(change => change.move) == full.changes.map(change => change.move)
}

// Everyone can play anywhere, and only the first three bat. It fails if a day off is refused.
fn moves_from_bench(
  per_billion: [Int],
  pins: Pins,
  kept: List<Size> = [],
  rested: List<Size> = [],
) -> List<Move> {
  roster = sluggers(per_billion).chances
  bench = Bench {
    field: Field { players: roster.map(_ => copy Place.all[..]), has_dh: true },
    kept,
    rested,
  }

  scorer = Scorer(roster, Length { innings: 1, max_batters: 3 })
  advice = improve(scorer, in_roster_order(), pins, bench)
  day_off.check(advice, scorer, in_roster_order(), pins, bench)
  advice.changes.map(change => change.move)
}

fn only_free(slots: [Int]) -> Pins {
  var pins = [true; lineup_size]
  for slot in slots { pins[slot] = false }
  pins
}

fn sub_at(slot: inning.Slot, player: Size) -> Move { :sub(Substitution { slot, player }) }

test "a substitution has to gain as much as a swap does" {
  expect moves_from_bench([0, 0, 0, 0, 0, 0, 0, 0, 0, 49_999], only_free([0])).is_empty()
  expect moves_from_bench([0, 0, 0, 0, 0, 0, 0, 0, 0, 50_001], only_free([0])) == [sub_at(0, 9)]
}

test "in a tie a swap goes first, even if it's up to 1e-8 runs behind" {
  for (lead, move) in [(5, Move.swap(Swap { early: 0, late: 8 })), (15, sub_at(0, 9))] {
    roster = [0, 0, 0, 0, 0, 0, 0, 0, 1_000_000, 1_000_000 + lead]
    expect moves_from_bench(roster, only_free([0, 8])) == [move]
  }
}

// The first substitute at the first position is 1.2e-8 runs behind the best, so he isn't tied.
test "tied substitutions go to the earliest position, and then to the earliest player" {
  roster = [6, 0, 0, 0, 0, 0, 0, 0, 0, 1_000_000, 1_000_006]
  expect moves_from_bench(roster, only_free([0, 1])) == [sub_at(0, 10), sub_at(1, 9)]
  expect moves_from_bench(roster, only_free([1])) == [sub_at(1, 9)]
}

test "a kept player can be swapped, but doesn't leave" {
  roster = [0, 0, 0, 0, 0, 0, 0, 0, 1_000_000, 2_000_000]
  expect moves_from_bench(roster, only_free([0, 8])) == [sub_at(0, 9)]
  expect moves_from_bench(roster, only_free([0, 8]), kept: [0, 8])
    == [:swap(Swap { early: 0, late: 8 })]
}

test "a rested player wins no tie, and doesn't come in even if he's the best" {
  roster = [0, 0, 0, 0, 0, 0, 0, 0, 0, each(1_000_000, 2_000_000), 1_000_000]
  expect moves_from_bench(roster, only_free([0]), rested: [9]) == [sub_at(0, 10)]
}

test "a rested starter leaves even if that gains nothing, for the earliest of the best" {
  roster = [1_000_000, 0, 0, 0, 0, 0, 0, 0, 0, 0, 1_000_000, 1_000_005]
  expect moves_from_bench(roster, only_free([0]), rested: [0]) == [sub_at(0, 10)]
}

test "a rested starter leaves at a loss that other changes make up, and doesn't come back" {
  roster = [0, 3_000_000, 0, 0, 0, 0, 0, 0, 0, 2_000_000, 1_500_000]
  expect moves_from_bench(roster, only_free([0, 1]), rested: [1]) == [sub_at(0, 9), sub_at(1, 10)]
}

test "a rested starter is refused if the lineup would score less by more than a tie" {
  roster = [1_000_000, 0, 0, 0, 0, 0, 0, 0, 0, 999_989]
  expect moves_from_bench(roster, only_free([0, 8]), rested: [0, 8]) fails :needed(
    [0, 8],
    :designated_hitter,
  )
  expect moves_from_bench(roster + [0], only_free([0, 8]), rested: [0, 8]) fails :scores_less(
    Shortfall { rested: [0, 8], .. }
  )
}

test "a rested starter leaves for a substitute who is up to 1e-8 runs behind" {
  roster = [1_000_000, 0, 0, 0, 0, 0, 0, 0, 0, each(999_999, 999_991)]
  expect moves_from_bench(roster, only_free([0]), rested: [0]) == [sub_at(0, 9)]
}

// The printed runs go from 0.0010 to 0.0011 at 1,050,000 in a billion.
test "a tie is refused just if it would print fewer runs" {
  starter = each(1_049_999, 1_050_001, 1_050_003)
  roster = [starter, 0, 0, 0, 0, 0, 0, 0, 0, starter - 2]
  if starter == 1_050_001 {
    expect moves_from_bench(roster, only_free([0]), rested: [0]) fails :scores_less(Shortfall {
      start_runs: 11,
      best_runs: 10,
      ..,
    })
  } else {
    expect moves_from_bench(roster, only_free([0]), rested: [0]) == [sub_at(0, 9)]
  }
}

test "a rested starter is refused if he's pinned or kept, or has no substitute" {
  roster = [0, 0, 0, 0, 0, 0, 0, 0, 0, 1_000_000]
  expect moves_from_bench(roster, only_free([0]), rested: [1]) fails :pinned(1)
  expect moves_from_bench(roster, only_free([]), rested: [1]) fails :pinned(1)
  expect moves_from_bench(roster, only_free([0, 1]), kept: [1], rested: [1]) fails :kept(1)
  expect moves_from_bench(roster, only_free([0, 1]), rested: [1, 9]) fails :needed(
    [1, 9],
    :designated_hitter,
  )
}
