import ./place
import ./samples { in_roster_order, no_pins }

// The first nine have a place each. The shortstop can catch too, and the DH can play shortstop.
fn bench_of(cells: Str, kept: List<PlayerId> = [], rested: List<PlayerId> = []) -> Bench {
  players = "C,1B,2B,3B,SS/C,LF,CF,RF,DH/SS,{cells}".split(',').map(place.parse)
  Bench { field: Field { players, has_dh: true }, kept, rested }
}

test "the bench is everyone outside the nine, in roster order" {
  expect bench_of("C,C").players(Lineup([10, 1, 2, 3, 4, 5, 6, 7, 0])) == [8, 9]
}

test "a substitution is allowed if the others can move to cover the field" {
  subs = bench_of("DH,LF").substitutions(in_roster_order(), no_pins)
  expect subs.map(sub => (sub.slot, sub.player))
    == [(0, 9), (0, 10), (4, 9), (4, 10), (5, 10), (8, 9), (8, 10)]
}

test "a pin fixes no fielding place, and nor does keeping a player" {
  var pins = [true; lineup_size]
  pins[0] = false
  expect bench_of("DH", kept: [4, 8]).substitutions(in_roster_order(), pins)
    == [Substitution { slot: 0, player: 9 }]
}

test "the obstacle is the first that applies of rested, pinned, kept and field" {
  (sub, pins) = (Substitution { slot: 1, player: 9 }, [true; lineup_size])
  expect bench_of("DH", kept: [1], rested: [9]).obstacle(in_roster_order(), pins, sub) == :rested
  expect bench_of("DH", kept: [1]).obstacle(in_roster_order(), pins, sub) == :pinned
  expect bench_of("DH", kept: [1]).obstacle(in_roster_order(), no_pins, sub) == :kept
  expect bench_of("DH").obstacle(in_roster_order(), no_pins, sub) == :field
  expect bench_of("1B").obstacle(in_roster_order(), no_pins, sub) is none
}

test "a kept player is kept wherever he bats" {
  subs = bench_of("DH", kept: [0]).substitutions(Lineup([8, 1, 2, 3, 4, 5, 6, 7, 0]), no_pins)
  expect subs.map(sub => sub.slot) == [0, 4]
}

test "a rested player stays on the bench" {
  bench = bench_of("DH,LF", rested: [10])
  expect bench.players(in_roster_order()) == [9, 10]
  expect bench.substitutions(in_roster_order(), no_pins).map(sub => sub.player) == [9, 9, 9]
}
