import ./samples { Counts, chances_of }

fn in_roster_order() -> Lineup { Lineup([0, 1, 2, 3, 4, 5, 6, 7, 8]) }

// A batter who is out at least two times in three.
fn ordinary(counts: Counts) -> Chances {
  chances_of([counts[0] / 12, counts[1] / 6, counts[2] / 16, counts[3] / 64, counts[4] / 16, 200])
}

test "a swap is worth just what its lineup is, in whichever lane it's scored" (
  team: [Counts; lineup_size],
  swaps: List<Swap>,
) {
  length = Length { innings: 9, max_batters: 60 }
  start = in_roster_order()
  quick = Scorer.quick(team.map(ordinary), length, [start]) else panic("the team is ordinary")
  for scorer in [quick, Scorer(team.map(ordinary), Length { ..length, max_batters: 4 })] {
    expect scorer.runs_after(start, swaps) == swaps.map(swap => scorer.runs(start.swapped(swap)))
  }
}
