"""A toy as it's built from its templates alone, with none of the program's code.

Points are complex numbers in millimeters, with y upward and the axle at 0.
"""
import cmath
import math
import re
import xml.etree.ElementTree as ElementTree
from collections import namedtuple
from dataclasses import dataclass

SVG = "{http://www.w3.org/2000/svg}"

Pose = namedtuple("Pose", "axle pivot pin knee foot")


@dataclass
class Toy:
    frame: float
    crank: float
    coupler: float
    rocker: float
    foot: complex  # From the pin, with the knee along the real axis.
    knee_side: int  # 1 on the left, and -1 on the right.
    tilt_degrees: float
    turns_clockwise: bool = False

    @staticmethod
    def from_templates(file):
        """Measures between the holes, and follows the printed steps."""
        sheet = ElementTree.parse(file).getroot()
        frame, crank, rocker, (pin, knee, foot) = (
            [complex(float(hole.get("cx")), -float(hole.get("cy"))) for hole in part.iter(SVG + "circle")]
            for part in sheet.iter(SVG + "g")
        )
        words = " ".join(sheet.itertext())
        degrees, way = re.search(r"turn it ([\d.]+)° (\w+)", words).groups()
        return Toy(
            frame=abs(frame[1] - frame[0]),
            crank=abs(crank[1] - crank[0]),
            coupler=abs(knee - pin),
            rocker=abs(rocker[1] - rocker[0]),
            foot=(foot - pin) / (knee - pin) * abs(knee - pin),
            knee_side=1 if "knee on the left" in words else -1,
            tilt_degrees=float(degrees) * (-1 if way == "clockwise" else 1),
            turns_clockwise="Turn the crank clockwise" in words,
        )

    def poses(self, steps):
        """The joints at even steps as the crank turns counterclockwise from the frame."""
        tilt = math.radians(self.tilt_degrees)
        pivot, coupler, rocker = cmath.rect(self.frame, tilt), self.coupler, self.rocker
        poses = []
        for step in range(steps):
            pin = cmath.rect(self.crank, tilt + math.tau * step / steps)
            reach, heading = cmath.polar(pivot - pin)
            knee_angle = math.acos((coupler**2 + rocker**2 - reach**2) / (2 * coupler * rocker))
            assert 30 < math.degrees(knee_angle) < 150, "the knee is nearly straight or folded"
            heading += self.knee_side * math.acos((coupler**2 + reach**2 - rocker**2) / (2 * coupler * reach))
            along = cmath.rect(1, heading)
            poses.append(Pose(0j, pivot, pin, pin + coupler * along, pin + self.foot * along))
        return poses
