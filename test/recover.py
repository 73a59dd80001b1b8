#!/usr/bin/env python3
"""Builds the toy from its templates alone, with none of the program's code, and turns its crank.

The strides are the foot paths of known linkages, so the full search has to fit them closely.
"""
import cmath
import math
import os
import re
import subprocess
import xml.etree.ElementTree as ElementTree

SVG = "{http://www.w3.org/2000/svg}"
STEPS = 3600


def foot_path(frame, crank, coupler, rocker, foot, side, tilt_degrees):
    """Points are complex numbers in millimeters. `foot` is relative to the pin and the coupler."""
    path = []
    for step in range(STEPS):
        pin = cmath.rect(crank, math.tau * step / STEPS)
        reach, heading = cmath.polar(frame - pin)
        knee_angle = math.acos((coupler**2 + rocker**2 - reach**2) / (2 * coupler * rocker))
        assert 30 < math.degrees(knee_angle) < 150
        heading += side * math.acos((coupler**2 + reach**2 - rocker**2) / (2 * coupler * reach))
        path.append((pin + foot * cmath.rect(1, heading)) * cmath.rect(1, math.radians(tilt_degrees)))
    return path


def path_from_templates(file):
    """Returns the path as the crank turns counterclockwise, and whether to turn it the other way."""
    sheet = ElementTree.parse(file).getroot()
    frame, crank, rocker, leg = (
        [complex(float(hole.get("cx")), -float(hole.get("cy"))) for hole in part.iter(SVG + "circle")]
        for part in sheet.iter(SVG + "g")
    )
    words = " ".join(sheet.itertext())
    degrees, way = re.search(r"turn it ([\d.]+)° (\w+)", words).groups()
    pin, knee, foot = leg
    path = foot_path(
        abs(frame[1] - frame[0]),
        abs(crank[1] - crank[0]),
        abs(knee - pin),
        abs(rocker[1] - rocker[0]),
        (foot - pin) / (knee - pin) * abs(knee - pin),
        1 if "knee on the left" in words else -1,
        float(degrees) * (-1 if way == "clockwise" else 1),
    )
    return path, "Turn the crank clockwise" in words


def path_in_picture(file):
    line = ElementTree.parse(file).find(SVG + "polyline[@class='foot']")
    return [complex(float(x), -float(y)) for x, y in re.findall(r"(\S+),(\S+)", line.get("points"))]


def box(path):
    xs, ys = [point.real for point in path], [point.imag for point in path]
    return complex(min(xs), min(ys)), complex(max(xs), max(ys))


def centered(path):
    middle = sum(box(path)) / 2
    return [point - middle for point in path]


def signed_area(path):
    return sum((a.conjugate() * b).imag for a, b in zip(path, path[1:] + path[:1])) / 2


def widest_gap(path, other):
    return max(min(abs(point - near) for near in other) for point in path[::30])


known_paths = [
    foot_path(60, 20, 50, 55, -50 - 60j, 1, 0),
    foot_path(160, 24, 102, 95, 109 - 109j, -1, 40)[::-1],
    foot_path(47, 24, 45, 38, 31 - 42j, 1, -28),
]
for known in known_paths:
    with open("doodle.txt", "w") as doodle:
        doodle.writelines(f"{point.real} {point.imag}\n" for point in known)
    low, high = box(known)
    size = round(max((high - low).real, (high - low).imag))
    command = [os.environ["PROGRAM"], "doodle.txt", "toy", "--size", str(size), "--cross-check"]
    subprocess.run(command, check=True, stdout=subprocess.DEVNULL)

    built, is_clockwise = path_from_templates("toy/templates.svg")
    built, wanted = centered(built), centered(known)

    # The picture shows this very toy, at the same angles of its crank. The tilt that it was built
    # to is only printed to a tenth of a degree.
    shown = centered(path_in_picture("toy/assembly.svg"))
    assert len(shown) == 257
    for eighth in range(8):
        assert abs(shown[eighth * 32] - built[eighth * STEPS // 8]) < 0.07, "the picture is another toy's"

    built = built[::-1] if is_clockwise else built
    gap = max(widest_gap(built, wanted), widest_gap(wanted, built))
    print(f"a stride of {size} mm is followed to within {gap:.2f} mm")
    assert gap < 0.6
    assert signed_area(built) * signed_area(wanted) > 0, "the foot goes round the wrong way"
