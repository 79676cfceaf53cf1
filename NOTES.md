# Notes

## Open questions about the spec
- **How far do runners go on a hit?** The spec doesn't say. We use D'Esopo and Lefkowitz's rules,
  which are the usual ones for this kind of model: a single scores a runner from second, a double
  takes one from first to third, and nobody moves on an out.
- **What if a pin disagrees with the starting lineup?** Obeying it might cost runs, and then two of
  the spec's rules would clash. So a pin names a position, and keeps whoever starts there.
- **Do the runs of a game that's cut off count?** Those scored before the cut count toward expected
  runs, or a lineup that never makes an out would be worth nothing. The game is in no row of the run
  distribution, since its final score isn't known.
- **Should `improve` recommend anything when much is cut off?** It ranks lineups by their runs before
  the cut-off, and warns. With `--max-batters` under 10, it can turn an order into one that scores
  less in a real game, by up to 0.1 runs in our trials. It could refuse to recommend.
- **How hard should the search look?** It stops when no single swap helps. For examples/otters.csv
  that gives 4.0428 runs, and the best of all orders gives 4.0603. Trying every order would take
  seconds, and its changes wouldn't each be a gain.
- **What if `improve` is given several lineups?** It takes the last without a word, as with any
  repeated option, though `score` compares them all. It could refuse them.

## Rules that must always hold
1. After every play, the batter and each runner is on base, is out or has scored.
2. A lineup has each of my chosen players exactly once.
3. A player in a pinned position is never moved.
4. The recommendation never scores less than the lineup that I started with.
5. No probability vanishes unreported: a distribution and what was cut off add up to 1.
6. Each inning is led off by the batter after the one who made the last out.
7. A report is the same whichever method scored it.

## Other rules
- A lineup has nine players. The search reorders them, and never brings in one from the bench.
- A swap has to gain 0.00005 runs a game, so that its gain prints. Swaps within 1e-8 runs of the best
  are tied, and ties go to the earliest positions.
- A player's chances may miss 1 by up to 0.01, and are scaled to add up to it.
- A roster with an unknown column is refused, since one such as `strikeout` would hold missing outs.
- Names match whatever their case and the spaces around them. A name with a comma is quoted as in
  CSV, in `--lineup` too, with no space before the quote.
- `--innings` is from 1 to 20, and `--max-batters` from 3 to 300, so `improve` takes a second or two
  at most, and `score` up to a second for each lineup. An inning whose last allowed batter makes the
  third out isn't cut off.
- If more than one game in a million is cut off, for a lineup that's printed or any that the search
  tried, the report ends with a warning. A loss too small for a 64-bit float prints as 0.
- High scores share a distribution's last row, once their total chance is under 0.001 for each lineup.
