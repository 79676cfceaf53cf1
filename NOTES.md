# Notes

## Open questions about the spec
- **How far do runners go on a hit?** The spec doesn't say. We use D'Esopo and Lefkowitz's rules,
  which are the usual ones for this kind of model: a single scores a runner from second, a double
  takes one from first to third, and nobody moves on an out.
- **What if a pin disagrees with the starting lineup?** Obeying it might cost runs, and then two of
  the spec's rules would clash. So a pin names a position, and keeps whoever starts there.
- **Do the runs of a game that's cut off count?** Those scored before the cut count toward expected
  runs, or a lineup that never makes an out would be worth nothing. The game is in no row of the run
  distribution, since its final score isn't known.

## Rules that must always hold
1. After every play, the batter and each runner is on base, is out or has scored.
2. A lineup has each of my chosen players exactly once.
3. A player in a pinned position is never moved.
4. The recommendation never scores less than the lineup that I started with.
5. No probability vanishes unreported: a distribution and what was cut off add up to 1.
6. Each inning is led off by the batter after the one who made the last out.
