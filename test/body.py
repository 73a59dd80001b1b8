#!/usr/bin/env python3
"""Runs the full search with a body's limits, and measures each toy from its templates alone."""
import os
import re
import subprocess
from pathlib import Path

from rebuilt import Toy

EXAMPLE = Path(__file__).parent / "../examples/stride.txt"
STEPS = 72_000


def run(options, doodle=EXAMPLE, **env):
    command = [os.environ["PROGRAM"], doodle, "toy", *options.split()]
    return subprocess.run(command, capture_output=True, encoding="utf-8", env={**os.environ, **env})


def drawings():
    return [file.read_bytes() for file in sorted(Path("toy").iterdir())]


def built_poses():
    return Toy.from_templates("toy/templates.svg").poses(STEPS)


def check_figure(report, pattern, step, values, border, limit):
    """The figure is the span of the values, rounded up to a step, and is within the limit."""
    printed = float(re.search(pattern, report)[1])
    measured = max(values) - min(values) + border
    # The samples here may fall 0.002 mm short of the peak where one foot takes over from another.
    assert measured <= printed < measured + 0.022 + step, (measured, report)
    assert printed <= float(limit), report


def distance_to_rod(point, start, end):
    share = min(max(((point - start) / (end - start)).real, 0), 1)
    return abs(point - start - (end - start) * share)


def dowel_gap(poses, wood):
    """The least gap between the pin's dowel and the rocker, or the pivot's dowel and the crank."""
    return min(
        min(distance_to_rod(pin, pivot, knee), distance_to_rod(pivot, axle, pin))
        for axle, pivot, pin, knee, _ in poses[::100]
    ) - wood / 2 - 2


def clearance(poses, legs):
    """The least height of an axle, pivot, pin or knee above the foot that's lowest at that moment."""
    feet, others = [pose[4].imag for pose in poses], [min(joint.imag for joint in pose[:4]) for pose in poses]
    apart = STEPS // legs
    return min(min(others[i::apart]) - min(feet[i::apart]) for i in range(apart))


def check_toy(options, doodle=EXAMPLE):
    """Returns the report of a toy that the limits had to steer."""
    result = run(options, doodle)
    assert result.returncode == 0, (options, result.stderr)
    report, poses = result.stdout, built_poses()
    assert "Tried 1,048,576 linkages" in report and "Without your limits" in report, report
    assert not any(b"that toy" in drawing for drawing in drawings())
    wood = int(given[1]) if (given := re.search(r"--wood (\d+)", options)) else 14
    assert dowel_gap(poses, wood) > (0.5 if wood > 14 else 0) + 1e-9, report
    if legs := re.search(r"--legs (\d)", options):
        assert clearance(poses, int(legs[1])) >= 5, report
    if room := re.search(r"--room (\d+)x(\d+)", options):
        joints = [joint for pose in poses for joint in pose]
        check_figure(report, r"(\d+) mm wide", 1, [joint.real for joint in joints], wood, room[1])
        check_figure(report, r"(\d+) mm high", 1, [joint.imag for joint in joints], wood, room[2])
    if bob := re.search(r"--legs (\d) --bob (\S+)", options):
        feet, apart = [pose[4].imag for pose in poses], STEPS // int(bob[1])
        check_figure(report, r"bobs by (\S+)", 0.1, [min(feet[i::apart]) for i in range(apart)], 0, bob[2])
    return report


def miss(report):
    return float(re.search(r"misses the stride by (\S+)", report)[1])


Path("peak").write_text("0 0\n54 44\n100 0\n0 0\n54 44\n")
Path("tall").write_text("100 0\n0 0\n22 212\n60 300\n92 212\n")

assert run("").returncode == 0
earlier = drawings()
for options, code, word in [
    ("--room 1000x40", 1, "limits"),
    ("--bob 2", 2, "--legs"),
    ("--room 150", 2, "--room"),
    ("--legs 2 --bob 1.25", 2, "--bob"),
    ("--wood 9", 2, "--wood"),
    ("--wood 21", 2, "--wood"),
    ("--wood 12.5", 2, "--wood"),
]:
    result = run(options)
    assert (result.returncode, result.stdout) == (code, "") and word in result.stderr, result
    assert drawings() == earlier

for options, most in [
    ("--room 150x150", 1.00),
    ("--room 100x80", 2.20),
    ("--legs 2 --bob 4", 1.50),
    ("--room 150x150 --legs 4 --bob 2", 1.60),
]:
    for seed in range(1, 6):
        report = check_toy(f"{options} --seed {seed}")
        assert miss(report) <= most, report

# The first search meets this toy on its way, and the steered one finds none as close.
assert "misses the stride by 2.55 mm" in check_toy("--legs 2 --bob 3 --seed 4", "peak")

# The search tilts this toy into its room by a worse pairing, whose miss is the one that's given.
assert miss(check_toy("--size 25 --room 55x85")) == 1.82

# The example gets its usual toy in any wood, and the wood counts toward its sweep.
usual = run("").stdout
for wood in range(10, 21):
    assert run(f"--wood {wood}").stdout == usual.replace("\nLay", f"  wood    width           {wood}.0 mm\n\nLay")
assert "Tried 524,288 linkages" in run("--wood 10 --room 185x216").stdout
check_toy("--wood 15 --room 189x220")
check_toy("--wood 10 --room 100x80")
check_toy("--wood 20 --room 100x80")

# In 20 mm wood, the usual toy's pin would hit its rocker, or its crank would hit its pivot.
Path("hook").write_text("54 25\n43 55\n79 37\n93 44\n95 4\n")
Path("zigzag").write_text("81 0\n54 47\n84 36\n4 23\n")
for doodle in ["hook", "zigzag"]:
    assert run("--size 45", doodle).returncode == 0 and dowel_gap(built_poses(), 20) < 0
    check_toy("--size 45 --wood 20 --cross-check", doodle)

# Here the closest fits that don't touch would clear by only 0.011 and 0.017 mm.
check_toy("--size 45 --room 75x80 --wood 20")
report = check_toy("--size 45 --wood 20", "hook")
assert "it would miss by 1.60 mm.\nIn 20 mm wood, that toy could jam.\n\n" in report, report

# On two legs, the tall doodle's usual toy would sit on its pivot.
assert run("", "tall").returncode == 0 and clearance(built_poses(), 2) < 0
report = check_toy("--legs 2", "tall")
assert miss(report) <= 1.50, report
assert "it would miss by 1.14 mm.\nOn 2 legs, that toy would come too near the ground.\n\n" in report, report

# So would the example's closest fit in this room. Its usual toy is only too large.
assert run("--size 150").returncode == 0 and clearance(built_poses(), 2) > 5.05
report = check_toy("--size 150 --legs 2 --room 200x150")
assert miss(report) <= 7.00 and "that toy" not in report, report

# Neither the cores nor a cross-check change the toy, even with the most legs and the tightest bob.
hardest = "--size 150 --room 200x200 --legs 6 --bob 0.1"
expected = check_toy(hardest), drawings()
for cores, more in [("1", ""), ("3", ""), ("16", " --cross-check")]:
    assert (run(hardest + more, STET_CORES=cores).stdout, drawings()) == expected
