# Notes

## Rules that must always hold
1. After every play, the batter and each runner is on base, is out or has scored.
2. Each inning is led off by the batter after the one who made the last out.
3. A lineup has nine different players. Without `--bench`, they're the nine that I chose.
4. A player in a pinned position never moves or leaves, and a kept player never leaves.
5. With `--bench`, the lineup covers the field after every listed change, and the fielding table
   gives each of its nine exactly one place, which he can play.
6. A rested player is never in a recommended or an offered lineup, and no listed change brings one
   in.
7. The recommendation never scores less than the lineup that I started with, though to rest a starter
   it may tie, to within 1e-8 runs. It never prints fewer runs, or a negative difference.
8. A lineup that a refusal offers has each name exactly as the roster does, and is accepted as
   `--lineup` with the same other options.
9. No probability vanishes unreported. A distribution and what was cut off add up to 1, and a report
   or a refusal for scoring less warns me if enough was cut off to matter.
10. A report is the same whichever method scored it.

## Other rules
### Rosters and options
- A player's chances may miss 1 by up to 0.01, and are scaled to add up to it.
- A roster with an unknown column is refused, since one such as `strikeout` would hold missing outs.
- An empty row's cells may hold any white space, such as a tab, and may be quoted. One with too few
  or too many cells is refused.
- Names and fielding codes match whatever their case and the spaces around them. Either command
  refuses an unknown or repeated code, or a stray slash, and names the line and the cell.
- A name with a comma is quoted as in CSV, in `--lineup` too, with no space before the quote. A
  `--keep` or a `--rest` is one name, so there the quotes may be left off.
- `--keep`, `--rest` and `--no-dh` are wrong options without `--bench`. `--bench` is refused if a
  kept player doesn't start.
- When the starters, or those who aren't resting, can't cover the field, the refusal names the first
  place that can't be filled along with those before it.

### The search
- A change has to gain 0.00005 runs a game, so that its gain prints. The one exception is for a
  rested starter. If he's still batting when no change gains, the best substitution that takes a
  rested player out is made, and the search goes on.
- Changes within 1e-8 runs of the best are tied. A tie goes to the swap at the earliest positions,
  then to the substitution at the earliest position, and then to the player who is earliest in the
  roster.
- With `--bench`, anyone outside the present nine who isn't rested may come in, even a player who was
  taken out earlier.
- At the largest `--innings` and `--max-batters`, `improve` takes a second or two at most, and `score`
  up to a second for each lineup. `--bench` has to take under a second for a 40-man roster with the
  default options.

### Refusing a day off
- The reason is for the earliest rested player who is still batting when the search ends, and is the
  first that applies of pinned, kept and the field. Scoring less is only given if none is left.
- A refusal for the field names everyone who rests, in roster order. One for scoring less names the
  rested starters, in batting order.
- A name in an offered lineup is quoted if it has a comma, a quote or a line break. The first is also
  quoted if it would be taken for an option, or starts with a byte-order mark.
- A refusal's warning has no blank line before it, and counts the offered lineup as printed.

### Reports
- Apart from an offered lineup, reports and messages hide the control characters in a name.
- The table of substitutions has a row for each bench player in roster order, and is left out if
  there are none. A cell has the gain, or the first that applies of `rested`, `pinned`, `kept` and
  `field`. A rested starter has no row.
- The fielding table has as many players as possible at their usual place. Of the ways to do that,
  it takes the one whose C is earliest in the roster, then whose 1B is, and so on.
- An inning whose last allowed batter makes the third out isn't cut off. A game that is cut off
  counts toward expected runs with those that it had by then, and is in no row of the distribution.
- `improve` still recommends, however much is cut off. A loss too small for a 64-bit float prints
  as 0.
- High scores share a distribution's last row, once their total chance is under 0.001 for each lineup.
