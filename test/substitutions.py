#!/usr/bin/env python3
"""Follows the built program's printed advice for large rosters, and checks each rule on the way.

`stet test` gives scripts a slow build. To check the speed too, run `stet build`, and then in tmp/:

    PROGRAM=./main python3 ../test/substitutions.py --timed
"""
import os
import random
import re
import resource
import subprocess
import sys

FIELD = ["C", "1B", "2B", "3B", "SS", "LF", "CF", "RF"]


def covers(lineup, places, listed):
    """Fills the places in turn, keeping each set of players who could have those so far."""
    groups = {frozenset()}
    for place in places:
        able = [name for name in lineup if place == "DH" or place in listed[name]]
        groups = {group | {name} for group in groups for name in able if name not in group}
    return bool(groups)


def seconds_used():
    return sum(resource.getrusage(resource.RUSAGE_CHILDREN)[:2])


def check(rng, size, options, with_rest=False):
    """Returns the processor time that the program took."""
    places = FIELD + [rng.choice(["DH", "P"])]
    listed = {f"P{n}": rng.sample(FIELD + ["DH", "P"], rng.randint(1, 4)) for n in range(size)}
    names = list(listed)
    lineup, pin, kept = names[:9], rng.randrange(9), rng.choice(names[:9])
    for name, place in zip(lineup, rng.sample(places, 9)):
        listed[name] += [] if place in listed[name] else [place]
    with open("team.csv", "w") as file:
        print("name,walk,single,double,triple,home_run,out,fielding", file=file)
        for name in names:
            row = [rng.randrange(80) for _ in range(5)] + [rng.randrange(250, 500)]
            print(name, *row, "/".join(listed[name]), sep=",", file=file)

    command = [os.environ["PROGRAM"], "improve", "team.csv", "--bench", "--keep", kept]
    command += ["--pin", str(pin + 1)] + ["--no-dh"] * ("P" in places) + options
    rested = []
    if with_rest:
        free = [name for name in lineup if name not in (names[pin], kept)]
        rested = rng.sample(free, 2) + rng.sample(names[9:], size // 4)
    command += [word for name in rested for word in ["--rest", name]]
    before = seconds_used()
    report = subprocess.check_output(command, text=True)
    seconds = seconds_used() - before

    values, changes, orders, fielding = report.split("\n\n")[1:5]
    for player, row in zip(names[9:], values.splitlines()[2:], strict=True):
        name, *cells = row.split()
        assert name == player and cells.count("rested") == 9 * (name in rested), report

    assert "\nSub at" in changes, report
    for change in changes.splitlines()[1:]:
        if sub := re.match(r"Sub at (\d): (\w+) for (\w+)", change):
            assert lineup[int(sub[1]) - 1] == sub[3] and sub[2] not in rested, report
            lineup[int(sub[1]) - 1] = sub[2]
        else:
            early, late = (int(n) - 1 for n in re.match(r"Swap (\d) and (\d)", change).groups())
            lineup[early], lineup[late] = lineup[late], lineup[early]
        assert len(set(lineup)) == 9 and lineup[pin] == names[pin] and kept in lineup, report
        assert covers(lineup, places, listed), report

    assert lineup == [row.split()[2] for row in orders.splitlines()[1:10]], report
    assert not set(lineup) & set(rested), report
    start_runs, runs = map(float, re.search(r"Expected runs +(\S+) +(\S+)", orders).groups())
    assert runs >= start_runs, report

    codes, *columns = zip(*(row.split() for row in fielding.splitlines()[1:]))
    assert list(codes) == places, report
    for nine, fielders in zip([names[:9], lineup], columns, strict=True):
        assert sorted(fielders) == sorted(nine), report
        assert all(p == "DH" or p in listed[name] for p, name in zip(places, fielders)), report
    return seconds


rng = random.Random(1)
slowest = max(check(rng, 40, []) for _ in range(10))
check(rng, 40, ["--innings", "20", "--max-batters", "300"])
check(rng, 200, [])
slowest = max(slowest, *(check(rng, 40, [], with_rest=True) for _ in range(5)))
if "--timed" in sys.argv:
    print(f"The slowest 40-man roster took {slowest:.3f} s.")
    assert slowest < 1
