#!/usr/bin/env python3
"""Builds the toy from its templates alone, and turns its crank.

The strides are the foot paths of known linkages, so the full search has to fit them closely.
"""
import re
import xml.etree.ElementTree as ElementTree

from harness import Checks, main
from rebuilt import SVG, Toy

STEPS = 3600


def foot_path(toy):
    return [pose.foot for pose in toy.poses(STEPS)]


def path_in_picture(file):
    line = ElementTree.parse(file).find(SVG + "polyline[@class='foot']")
    return [complex(float(x), -float(y)) for x, y in re.findall(r"(\S+),(\S+)", line.get("points"))]


def box(path):
    xs, ys = [point.real for point in path], [point.imag for point in path]
    return complex(min(xs), min(ys)), complex(max(xs), max(ys))


def centered(path):
    middle = sum(box(path)) / 2
    return [point - middle for point in path]


def signed_area(path):
    return sum((a.conjugate() * b).imag for a, b in zip(path, path[1:] + path[:1])) / 2


def widest_gap(path, other):
    return max(min(abs(point - near) for near in other) for point in path[::30])


class KnownStrides(Checks):
    def expect_recovered(self, stride):
        low, high = box(stride)
        size = round(max((high - low).real, (high - low).imag))
        self.report(f"--size {size} --cross-check", "".join(f"{point.real} {point.imag}\n" for point in stride))

        toy = Toy.from_templates(self.folder / "toy/templates.svg")
        built, wanted = centered(foot_path(toy)), centered(stride)

        # The picture shows this very toy, at the same angles of its crank. The tilt that it was built
        # to is only printed to a tenth of a degree.
        shown = centered(path_in_picture(self.folder / "toy/assembly.svg"))
        self.assertEqual(len(shown), 257)
        for eighth in range(8):
            self.assertLess(abs(shown[eighth * 32] - built[eighth * STEPS // 8]), 0.07, "the picture is another toy's")

        built = built[::-1] if toy.turns_clockwise else built
        self.assertLess(max(widest_gap(built, wanted), widest_gap(wanted, built)), 0.6)
        self.assertGreater(signed_area(built) * signed_area(wanted), 0, "the foot goes round the wrong way")

    def test_a_level_toy(self):
        self.expect_recovered(foot_path(Toy(60, 20, 50, 55, -50 - 60j, knee_side=1, tilt_degrees=0)))

    def test_a_large_toy_that_turns_clockwise(self):
        self.expect_recovered(foot_path(Toy(160, 24, 102, 95, 109 - 109j, knee_side=-1, tilt_degrees=40))[::-1])

    def test_a_small_toy_with_a_long_crank(self):
        self.expect_recovered(foot_path(Toy(47, 24, 45, 38, 31 - 42j, knee_side=1, tilt_degrees=-28)))


main()
