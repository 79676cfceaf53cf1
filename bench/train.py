"""Gives a build each kind of work, so that the compiler can count its branches in src/main.counts.

    stet build --profile -- python3 -B bench/train.py tmp/main
"""
import subprocess
import sys
import tempfile

from season import season

with tempfile.TemporaryDirectory() as folder:
    commands = season(folder)
    work = commands[::5]

    # Work that's left out can get slower, so this adds the full matrices and the libraries' paths.
    quoted = f"{folder}/quoted.csv"
    with open(quoted, "w", encoding="utf-8") as file:
        print("Name,walk,single,double,triple,home_run,out", file=file)
        for player in range(2000):
            print(f'"Dvořák, 大谷 {player}", .08, .15, .05, 0, .03, .69', file=file)
    work.append(["improve", quoted])
    for options in [["--max-batters=12"], ["--max-batters", "27"], ["--innings", "20"]]:
        work += [command + options for command in commands[:5]]

    for options in [[], ["--keep", "Hale", "--pin", "9"], ["--rest", "Kemp", "--rest", "Gray"]]:
        work.append(["improve", "examples/otters-bench.csv", "--bench"] + options)

    for command in work:
        subprocess.run([sys.argv[1]] + command, stdout=subprocess.DEVNULL, check=True)
