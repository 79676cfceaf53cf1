#!/bin/sh
# Tests the output and exit codes of the built program, $PROGRAM. It runs in an empty folder.
set -e

# Runs a command, saves what it prints in the files out and err, and checks its exit code.
expect_exit() {
  expected_code=$1
  shift
  code=0
  "$@" > out 2> err || code=$?
  if [ "$code" != "$expected_code" ]; then
    echo "$*: expected exit code $expected_code, but got $code: $(cat err)"
    exit 1
  fi
}

expect_text() {
  grep -qF -- "$2" "$1" || { echo "expected '$2' in $1, but got: $(cat "$1")"; exit 1; }
}

# Writes a roster of nine players who all have these counts or chances.
roster_of() {
  echo name,walk,single,double,triple,home_run,out
  for name in A B C D E F G H I; do echo "$name,$1"; done
}

# With one home run to three outs, 27 outs bring 9 runs on average, and none 0.75^27 of the time.
roster_of 0,0,0,0,1,3 > sluggers.csv
expect_exit 0 "$PROGRAM" score sluggers.csv
expect_text out 'Expected runs  9.0000'
expect_text out '0                   0.0004'

# The longest game with the latest cut-off, from a roster of 100,000 more players.
seq 100000 | sed 's/$/,50,100,30,3,20,400/' >> sluggers.csv
expect_exit 0 "$PROGRAM" improve sluggers.csv --innings 20 --max-batters 300
expect_text out 'Expected runs  20.0000   20.0000'

# The same with a team that's seldom out, which takes the full matrices.
roster_of 0,0,0,0,3,1 > giants.csv
expect_exit 0 "$PROGRAM" improve giants.csv --innings 20 --max-batters 300
expect_text out 'Expected runs  180.0000  180.0000'

# The most rounding that a distribution can have, which the check that it adds up to 1 has to allow.
# The losses come from the binomial chance of fewer than three outs in 300 batters.
for outs_and_loss in 2:0.8752 4:0.03365 9:4.456e-07; do
  roster_of "29,37,19,3,23,${outs_and_loss%:*}" > endless.csv
  expect_exit 0 "$PROGRAM" score endless.csv --innings 20 --max-batters 300
  grep 'Lost to cut-off' out > lost
  expect_text lost " ${outs_and_loss#*:}"
done

# Writes a team with a place for each starter, and this many catchers who never reach base.
team_with_bench() {
  echo name,walk,single,double,triple,home_run,out,fielding
  for place in C 1B 2B 3B SS LF CF RF DH; do echo "$place,0,0,0,0,1,3,$place"; done
  seq "$1" | sed 's/$/,0,0,0,0,0,1,C\n,,,,,,,/'
}

# The refusal's third line is a lineup that the same command accepts.
team_with_bench 31 > forty.csv
expect_exit 1 "$PROGRAM" improve forty.csv --bench --rest C
expect_exit 0 "$PROGRAM" improve forty.csv --bench --rest C --lineup "$(sed -n 3p err)"
expect_text out 'Keep the starting lineup'

# The open place is found among 100,000 players. The pins leave no change to score.
team_with_bench 100000 > catchers.csv
expect_exit 1 "$PROGRAM" improve catchers.csv --bench --rest RF $(printf -- '-p %s ' 1 2 3 4 5 6 7 9)
expect_text err 'without RF: nobody is left to play RF'

expect_exit 2 "$PROGRAM" score missing.csv
expect_text err 'no such file or folder'

expect_exit 0 "$PROGRAM" --help
expect_text out usage

# Whatever was to be printed, a full disk gives exit code 3.
for command in --help help "improve -h" "score sluggers.csv" "improve sluggers.csv"; do
  expect_exit 3 sh -c "\"\$PROGRAM\" $command > /dev/full"
  expect_text err 'the output is incomplete'
done
