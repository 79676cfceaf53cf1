const one_inning = Length { innings: 1, max_batters: 60 }

// The first five players homer half the time, and the others are always out.
fn five_coins() -> Roster {
  rows = List.filled_by(lineup_size, id => "P{id},0,0,0,0,{Int(id < 5)},1\n")
  Roster.parse("name,walk,single,double,triple,home_run,out\n{rows.join("")}")
}

test "a chance that ends in just a half is left to the full scorer" {
  roster = five_coins()
  lineups = [roster.first_nine()]
  quick = Scorer.quick(roster.chances, one_inning, lineups) else panic("no inning is cut off")
  expect spreads_of(quick, lineups) fails TooClose {}

  // Five home runs in a row have a chance of 0.03125.
  expect compare(roster, one_inning, lineups).spreads[0].chances[5] == 313
}

test "a tie for the best swap is left to the full scorer" {
  roster = five_coins()
  (start, pins) = (Lineup([5, 6, 7, 8, 0, 1, 2, 3, 4]), [false; lineup_size])
  quick = Scorer.quick(roster.chances, one_inning, [start]) else panic("no inning is cut off")
  expect recommend_with(quick, start, pins) fails TooClose {}
  expect recommend(roster, one_inning, start, pins)
    == recommend_with(Scorer(roster.chances, one_inning), start, pins)
}
