# Notes

## Rules that must always hold
1. After every play, the batter and each runner is on base, is out or has scored.
2. Nobody bats twice. Without `--bench`, a lineup has each of my chosen players exactly once.
3. A player in a pinned position never moves or leaves, and a kept player never leaves.
4. The recommendation never scores less than the lineup that I started with, though to rest a starter
   it may tie, to within 1e-8 runs. It never prints fewer runs, or a negative difference.
5. No probability vanishes unreported: a distribution and what was cut off add up to 1.
6. Each inning is led off by the batter after the one who made the last out.
7. A report is the same whichever method scored it.
8. With `--bench`, the lineup covers the field after every listed change, and the fielding table
   gives each of its nine exactly one place, which he can play.
9. A rested player is never in the recommended lineup, and no listed change brings one in.
10. A lineup that a refusal offers has no rested player, keeps each name exactly as the roster has
    it, and is accepted as `--lineup` with the same other options.
11. Whenever I'm told that a day off scores less, I'm warned if enough was cut off to matter.

## Other rules
- A lineup has nine players. Only `improve --bench` brings in others, and anyone outside the present
  nine who isn't rested may come in, even a player who was taken out earlier.
- A pin names a batting position, and keeps whoever starts there. It fixes no fielding place. A kept
  player can still be swapped.
- A change has to gain 0.00005 runs a game, so that its gain prints, and the search stops when no
  single change does. Changes within 1e-8 runs of the best are tied. A tie goes to the swap at the
  earliest positions, then to the substitution at the earliest position, and then to the player
  who is earliest in the roster.
- The one change that needn't gain is for a rested starter. If he's still batting when no change
  gains, the best substitution that takes a rested player out is made, and the search goes on.
- A rested starter is refused, with exit code 1 and no report, if he's pinned or kept, if the field
  can't be covered without him, or if the search ends with fewer runs than the start. A tie counts as
  fewer only if it would print lower. Any larger loss does, even if both figures print the same.
- If several of those reasons apply, the refusal has the first for the earliest rested player who is
  still batting when the search ends. One for the field names everyone who rests, in roster order,
  and the first place that the others can't fill along with those before it.
- A refusal for scoring less names the rested starters in batting order, and offers the lineup where
  the search ended. A name there is quoted if it has a comma, a quote or a line break. The first is
  also quoted if it would be taken for an option, or starts with a byte-order mark.
- The table of substitutions has a row for each bench player in roster order, and is left out if
  there are none. A cell has the gain, or the first that applies of `rested`, `pinned`,
  `kept` and `field`. A rested starter has no row.
- The fielding table has as many players as possible at their usual place. Of the ways to do that,
  it takes the one whose C is earliest in the roster, then whose 1B is, and so on.
- `--bench` is refused if the roster has no `fielding` column, if a kept player doesn't start, or if
  the starters can't cover the field. The last names the first place that can't be filled along
  with those before it. `--keep`, `--rest` and `--no-dh` are wrong options without `--bench`.
- Fielding codes match whatever their case and the spaces around them. Either command refuses an
  unknown or repeated code, or a stray slash, and names the line and the cell.
- A player's chances may miss 1 by up to 0.01, and are scaled to add up to it.
- A roster with an unknown column is refused, since one such as `strikeout` would hold missing outs.
- An empty row's cells may hold any white space, such as a tab, and may be quoted. One with too few
  or too many cells is refused.
- Names match whatever their case and the spaces around them. A name with a comma is quoted as in
  CSV, in `--lineup` too, with no space before the quote. A `--keep` or a `--rest` is one name, so
  there the quotes may be left off.
- `--innings` is from 1 to 20, and `--max-batters` from 3 to 300, so `improve` takes a second or two
  at most, and `score` up to a second for each lineup. `--bench` adds time for each bench player,
  and has to take under a second for a 40-man roster with the default options.
- An inning whose last allowed batter makes the third out isn't cut off. A game that is cut off
  counts toward expected runs with those that it had by then, and is in no row of the distribution.
- If more than one game in a million is cut off, for a lineup that's printed or any that the search
  tried by a swap or a substitution, the report ends with a warning. So does a refusal for scoring
  less, with no blank line first, and the lineup that it offers counts as printed. `improve` still
  recommends, however much is cut off. A loss too small for a 64-bit float prints as 0.
- High scores share a distribution's last row, once their total chance is under 0.001 for each lineup.
