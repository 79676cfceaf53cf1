"""Times builds on a league's season, and checks that they all print the same.

    python3 bench/season.py tmp/old tmp/main
"""
import hashlib
import os
import random
import subprocess
import sys
import tempfile
import time

ROSTERS, GAMES, REPEATS = 30, 162, 3
SURNAMES = """Abbott Acuña Alvarez Baker Bell Brooks Cabrera Carter Castillo Chen Cruz Davis Díaz
    Edwards Fisher Flores García Gomez Gray Hall Harris Hernandez Ito Jackson Johnson Kim Lee Lopez
    Marte Martinez Miller Moore Nakamura O'Neill Ortiz Peña Perez Ramirez Reyes Rivera Robinson
    Sanchez Smith Suzuki Taylor Thompson Torres Turner Walker White Williams Young""".split()

# The least and greatest rates of a walk, a single, a double, a triple and a home run.
RATES = [(.04, .14), (.11, .18), (.03, .06), (0, .01), (.005, .06)]


def write_roster(rng, path):
    """Returns the names. About one player in ten has had only a few turns at bat."""
    names = rng.sample(SURNAMES, rng.randint(13, 26))
    with open(path, "w", encoding="utf-8") as file:
        print("name,walk,single,double,triple,home_run,out", file=file)
        for name in names:
            turns = rng.randint(5, 60) if rng.random() < 0.1 else rng.randint(150, 700)
            safe = [int(turns * rng.uniform(*rate)) for rate in RATES]
            print(name, *safe, turns - sum(safe), sep=",", file=file)
    return names


def season(folder):
    """Writes the rosters, and returns the arguments of each command."""
    rng, commands = random.Random(1), []
    for team in range(ROSTERS):
        path = f"{folder}/team{team}.csv"
        names, score = write_roster(rng, path), ["score", path]
        for game in range(GAMES):
            lineup = ["--lineup", ",".join(rng.sample(names, 9))]
            pins = rng.sample(range(1, 10), rng.randint(1, 2)) if game % 2 else []
            options = [word for pin in pins for word in ["--pin", str(pin)]]
            commands.append(["improve", path] + lineup + options)
            score += lineup
        commands.append(score)
    return commands


def digest(program, commands):
    printed = hashlib.sha256()
    for command in commands:
        printed.update(subprocess.check_output([program] + command))
    return printed.hexdigest()


def seconds(program, commands):
    with open(os.devnull, "w") as sink:
        actions = [(os.POSIX_SPAWN_DUP2, sink.fileno(), 1)]
        start = time.perf_counter()
        for command in commands:
            os.waitpid(os.posix_spawn(program, [program] + command, {}, file_actions=actions), 0)
        return time.perf_counter() - start


if __name__ == "__main__":
    with tempfile.TemporaryDirectory() as folder:
        commands, programs = season(folder), sys.argv[1:]
        assert len({digest(program, commands) for program in programs}) == 1, "the outputs differ"
        rounds = [[seconds(program, commands) for program in programs] for _ in range(REPEATS)]
        for program, times in zip(programs, zip(*rounds)):
            print(f"{program}: {min(times):.2f} s a season")
