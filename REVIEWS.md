# Reviews

## 2027-01-09, after `--rest`
One small bug. No report had a wrong figure or broke a rule, and nothing crashed.

### What I tried
- About 32,000 random runs of `score`, `improve` and `improve --bench`, against a separate model
  written from README.md and NOTES.md. They had realistic, tied, never-out and always-out players,
  1 to 20 innings, cut-offs from 3 to 300, pins, `--keep`, `--rest` and `--no-dh`. Every line of the
  22,000 reports agreed, and so did each refusal. About 900 were near the quick method's limits.
- Rosters with a BOM, each line ending, UTF-16, repeated columns, blank rows, and huge, tiny or
  malformed numbers. Files that were empty, doubled, cut short, linked or piped in.
- Names with commas, quotes, accents, wide letters and control codes, and names such as `-3` and
  `rested`. Options that were repeated, reordered or at odds with each other.
- Time. A 40-man `--bench` took at most 0.06 s, or 0.42 s with 20 innings and a cut-off of 300.
  A bench of 1,500 took 2 s, and `score` of 3,000 lineups 0.08 s.

### Bug: resting a starter is refused, though his substitute is exactly as good
Input: `tmp/main improve twin.csv --bench --rest A`, where twin.csv is

    name,walk,single,double,triple,home_run,out,fielding
    A,.072,.143,.047,.010,.033,.695,C
    B,.072,.143,.047,.010,.033,.695,1B
    C,.072,.143,.047,.010,.033,.695,2B
    D,.072,.143,.047,.010,.033,.695,3B
    E,.072,.143,.047,.010,.033,.695,SS
    F,.072,.143,.047,.010,.033,.695,LF
    G,.072,.143,.047,.010,.033,.695,CF
    H,.072,.143,.047,.010,.033,.695,RF
    I,.072,.143,.047,.010,.033,.695,DH
    Twin,72,143,47,10,33,695,C

Right answer: a report with `Sub at 1: Twin for A`, a gain of 0.0000 and 4.1947 runs. Twin's counts
add up to 1,000, so his chances are exactly A's. NOTES.md refuses here only for *fewer* runs than
the start. That report is what you get if Twin's row is written as chances.

What it did: exit 1, with "no lineup was found that rests A and scores as much as the start".

It's rare. It happened for 16 of 2,000 such rosters, and takes equal players written in two ways.

### For the owner to decide
These are as README.md or NOTES.md describes, but could hurt a user.
1. **You can hardly ever rest one of your best nine** (NOTES.md's open question). That looks like
   the ticket's main use: "he caught all of yesterday's game". Start from the lineup that the
   program recommends for the example roster, and all nine are refused, eight for scoring less:

       tmp/main improve examples/otters-bench.csv --bench --rest Jung \
         --lineup Ford,Gray,Lund,Moss,Jung,Cruz,Diaz,Egan,Boyd

   Hale can catch, and starting him by hand leads to 5.3576 runs. On 150 random 13-man teams,
   resting a player of the recommended lineup was refused 1,346 times in 1,350. Should it print the
   weaker lineup, with its negative difference?
2. **The search can stop short of the best order.** For examples/otters.csv it recommends 4.0428
   runs, but Ford,Gray,Cruz,Diaz,Egan,Boyd,Hale,Ito,Ames scores 4.0502. That can also cause the
   refusal above. Resting one of the first nine on those 150 teams was refused 58 times, and for 2
   of them another start led to a lineup that rests him and beats the original, by up to 0.004.
3. **A very early cut-off gives bad advice,** though with a warning. For examples/otters.csv,
   `--max-batters 3` and `--lineup Boyd,Ford,Gray,Cruz,Diaz,Egan,Hale,Ito,Ames` recommend an order
   that scores 3.9777 in a full game, against the start's 4.0428.

## 2027-01-09, a second look
The code hasn't changed, so the bug and the questions above still stand. I found one more small bug.

### What I tried
- Three comparisons on each of 20,000 rosters, and all agreed: `score` against the build from before
  tuning, `--bench` against the build from before `--rest` (the ticket's "every report is as
  before"), and `improve` against `--bench` with an empty bench, which takes the full method. Rows
  included halves, eighths and tenths, a week's counts, near twins and almost certain outs.
- 20,000 more teams with pins, `--keep` and `--no-dh`. Resting bench players gave the same report
  as deleting their rows, apart from the `rested` rows. With up to three starters resting, it was
  refused for the field just when a list of every nine had none that covers it.
- The chosen nine against every other nine, on 600 teams of 13 with realistic counts.
- Losses against exact fractions. They're right down to 1e-316. Just above where they print as 0,
  the digits are off (4.397e-322 for 4.515e-322), which can't hurt anyone.
- The slowest teams that I could make for `score` and `improve`, with 20 innings and a cut-off of
  300: seldom out, seldom safe, or with chances as small as 1e-310. None took over 0.3 s.
- Names with split accents, ß, Greek and nicknames in quotes. Columns that differ only in case, line
  numbers after a name of two lines, spreadsheet leftovers, odd file names and a closed output.

### Bug: a refusal that's caused by the cut-off doesn't mention the cut-off
Input:

    tmp/main improve examples/otters-bench.csv --bench --rest Diaz --max-batters 6 \
      --lineup Cruz,Kemp,Moss,Gray,Diaz,Jung,Lund,Egan,Boyd

Right answer: a refusal, if there is one, comes with the warning that much was cut off. Here 63% of
the start's games are. SPEC.md says that lost probability is reported, and NOTES.md warns for any
lineup that the search tried. The same command without `--rest` does warn. And without
`--max-batters`, it rests Diaz and *gains* 0.2235 runs, so the cut-off alone causes the refusal.

What it did: exit 1, with only "no lineup was found that rests Diaz and scores as much as the start.
Give a --lineup that has no rested player". Nothing says that the figures behind it can't be trusted.

It takes an early cut-off. Of 3,298 random days off that work by default, 21 were refused with a
cut-off of 6, four with 9, one with 12, and none with 15.

### For the owner to decide
1. **With two players resting, a refusal blames just one.** For examples/otters-bench.csv,
   `--bench --rest Kemp --rest Boyd` says "Kemp can't rest, since the field can't be covered without
   him". But either can rest alone, and it's only the pair that can't. Should it name both, or the
   place that's left open?
2. **`--bench` can stop short of the best nine,** as well as the best order, which is all that
   README.md warns of. Another nine scored more on 9 of the 600 teams, by up to 0.034 runs. So a day
   off can raise the recommendation, as it did 35 times in 20,000 for players on the bench. That was
   by up to 0.076 runs with a season's counts, and 1.37 with a week's.
