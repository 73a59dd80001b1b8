"""Times a toymaker's sitting of 100 runs, and checks that builds give the same output.

    python3 bench/sitting.py OLD NEW...

Ten shaky strides are each tried at five sizes with two seeds. The builds take turns, since a
machine's speed drifts.
"""
import itertools
import math
import random
import statistics
import subprocess
import sys
import tempfile
import time
from pathlib import Path

SITTINGS = 5


def doodle(number):
    """A flat push along the ground and a leaning arch back, which is higher for each number."""
    rng = random.Random(number)
    height, lean, count = 0.12 + 0.075 * number, rng.uniform(-0.35, 0.35), rng.randint(280, 320)
    flat = int(count * 0.4)
    points = [(1 - i / flat, 0) for i in range(flat)]
    for i in range(count - flat):
        angle = math.pi * i / (count - flat)
        y = height * math.sin(angle)
        points.append((0.5 - 0.5 * math.cos(angle) + lean * y, y))
    return "".join(f"{rng.gauss(400 * x, 1):.1f} {rng.gauss(400 * y, 1):.1f}\n" for x, y in points)


def sit(program, doodles, toy):
    """Returns the seconds that the runs took, and all that they wrote."""
    seconds, written = 0, []
    for file, size, seed in itertools.product(doodles, [30, 45, 60, 90, 120], [1, 2]):
        command = [program, file, toy, "--size", str(size), "--seed", str(seed)]
        start = time.perf_counter()
        report = subprocess.run(command, check=True, stdout=subprocess.PIPE).stdout
        seconds += time.perf_counter() - start
        written += [report, (toy / "templates.svg").read_bytes(), (toy / "assembly.svg").read_bytes()]
    return seconds, written


programs = sys.argv[1:]
times, expected = {program: [] for program in programs}, None
with tempfile.TemporaryDirectory() as folder:
    doodles = [Path(folder, f"stride{number}.txt") for number in range(10)]
    for number, file in enumerate(doodles):
        file.write_text(doodle(number))

    for _, program in itertools.product(range(SITTINGS), programs):
        seconds, written = sit(program, doodles, Path(folder, "toy"))
        times[program].append(seconds)
        expected = expected or written
        if written != expected:
            sys.exit(f"{program} wrote something else")

for program, seconds in times.items():
    print(f"{program}: {statistics.median(seconds):.2f} s, and {min(seconds):.2f} s at best")
