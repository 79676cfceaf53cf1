import ./samples { in_roster_order }

test "a lineup needs nine different players" {
  expect Lineup([8, 1, 2, 3, 4, 5, 6, 7, 20]).players == [8, 1, 2, 3, 4, 5, 6, 7, 20]
  expect Lineup([0, 1, 2, 3, 4, 5, 6, 7]) fails :wrong_size(8)
  expect Lineup([0, 1, 2, 3, 4, 5, 6, 7, 8, 9]) fails :wrong_size(10)
  expect Lineup([3, 1, 2, 0, 4, 5, 6, 7, 3]) fails :repeated(3)
}

test "a swap exchanges two players" {
  lineup = in_roster_order()
  expect lineup.swapped(Swap { early: 0, late: 8 }).players == [8, 1, 2, 3, 4, 5, 6, 7, 0]
}

test "a substitute takes the slot of the player who leaves" {
  lineup = in_roster_order()
  expect lineup.substituted(Substitution { slot: 2, player: 20 }).players
    == [0, 1, 20, 3, 4, 5, 6, 7, 8]
}
