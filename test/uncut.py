#!/usr/bin/env python3
"""Checks the built program's vector code on full games, by a method that has no cut-off."""
import functools
import os
import random
import re
import subprocess

WALK, OUT, HOME = 0, 5, 4


def advance(runners, outcome):
    """Returns the runners and the runs after a walk, or a hit of `outcome` bases."""
    if outcome == WALK:
        forced = [all(behind in runners for behind in range(1, base)) for base in runners]
        reached = [1] + [base + is_forced for base, is_forced in zip(runners, forced)]
    else:
        reached = [outcome] + [HOME if base >= 2 else base + outcome for base in runners]
    return tuple(sorted(b for b in reached if b < HOME)), sum(b >= HOME for b in reached)


def expected_runs(team):
    """Solves for the runs still to come from each situation, working back from the 27th out."""
    moves = functools.cache(advance)
    bases = [(), (1,), (2,), (3,), (1, 2), (1, 3), (2, 3), (1, 2, 3)]
    to_come = {(slot, runners): 0.0 for slot in range(9) for runners in bases}
    for outs in reversed(range(27)):
        after_out, to_come = to_come, dict(to_come)
        change = 1
        while change > 1e-12:
            change = 0
            for slot, runners in reversed(to_come):
                chances, up = team[slot], (slot + 1) % 9
                value = chances[OUT] * after_out[up, () if outs % 3 == 2 else runners]
                for outcome in range(OUT):
                    reached, runs = moves(runners, outcome)
                    value += chances[outcome] * (runs + to_come[up, reached])
                change = max(change, abs(value - to_come[slot, runners]))
                to_come[slot, runners] = value
    return to_come[0, ()]


rng = random.Random(1)
for _ in range(10):
    counts = {name: [rng.randrange(80) for _ in range(5)] + [rng.randrange(250, 500)]
              for name in "ABCDEFGHI"}
    with open("team.csv", "w") as file:
        print("name,walk,single,double,triple,home_run,out", file=file)
        for name, row in counts.items():
            print(name, *row, sep=",", file=file)

    pin = rng.randrange(9)
    command = [os.environ["PROGRAM"], "improve", "team.csv", "--pin", str(pin + 1)]
    report = subprocess.check_output(command, text=True)
    start, best = zip(*re.findall(r"^\d +([A-I]) +([A-I])$", report, re.M))
    runs = [float(x) for x in re.search(r"Expected runs +(\S+) +(\S+)", report).groups()]

    assert list(start) == list(counts) == sorted(best), report
    assert best[pin] == start[pin] and runs[1] >= runs[0], report
    for lineup, printed in zip([start, best], runs):
        exact = expected_runs([[n / sum(counts[name]) for n in counts[name]] for name in lineup])
        assert abs(printed - exact) <= 0.0000501, (exact, report)
