#!/usr/bin/env python3
"""Checks that the built program's quick vector code prints what its full matrices do."""
import os
import random
import re
import subprocess


def score(lineups, innings):
    """Returns the cells of each row of the two tables."""
    command = [os.environ["PROGRAM"], "score", "team.csv", "--innings", str(innings)]
    for lineup in lineups:
        command += ["--lineup", ",".join(lineup)]
    tables = subprocess.check_output(command, text=True).split("\n\n")[:2]
    return [re.split("  +", line) for table in tables for line in table.splitlines()]


rng = random.Random(1)
players, never_out = "ABCDEFGHIJKLM", "RSTUVWXYZ"
for innings, count in [(9, 162), (1, 10), (7, 10), (20, 10)]:
    with open("team.csv", "w") as file:
        print("name,walk,single,double,triple,home_run,out", file=file)
        for name in players:
            row = [rng.randrange(80) for _ in range(5)] + [rng.randrange(350, 500)]
            print(name, *row, sep=",", file=file)
        for name in never_out:
            print(name, 1, 0, 0, 0, 0, 0, sep=",", file=file)

    # One lineup that's always cut off sends them all to the full matrices, and adds no rows.
    lineups = [rng.sample(players, 9) for _ in range(count)]
    full = score(lineups + [never_out], innings)
    assert score(lineups, innings) == [row[:-1] for row in full], innings
