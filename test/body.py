#!/usr/bin/env python3
"""Runs the full search with a body's limits, and measures each toy from its templates alone."""
import re

from harness import EXAMPLE, HOOK, PEAK, TALL, Checks, main, points
from rebuilt import Toy

STEPS = 72_000


def figure(pattern, report):
    return float(re.search(pattern, report)[1])


def miss(report):
    return figure(r"misses the stride by (\S+)", report)


def span(values):
    return max(values) - min(values)


def distance_to_rod(point, start, end):
    share = min(max(((point - start) / (end - start)).real, 0), 1)
    return abs(point - start - (end - start) * share)


def dowel_gap(poses, wood):
    """The least gap between the pin's dowel and the rocker, or the pivot's dowel and the crank."""
    return min(
        min(distance_to_rod(pin, pivot, knee), distance_to_rod(pivot, axle, pin))
        for axle, pivot, pin, knee, _ in poses[::100]
    ) - wood / 2 - 2


def lowest_of_legs(heights, legs):
    """The least of one leg's heights and the other legs', at each moment."""
    apart = STEPS // legs
    return [min(heights[i::apart]) for i in range(apart)]


def ground(poses, legs):
    return lowest_of_legs([pose.foot.imag for pose in poses], legs)


def standing_clearance(poses, legs):
    """The least height of an axle, pivot, pin or knee above the foot that's lowest at that moment."""
    joints = [min(axle.imag, pivot.imag, pin.imag, knee.imag) for axle, pivot, pin, knee, _ in poses]
    return min(joint - foot for joint, foot in zip(lowest_of_legs(joints, legs), ground(poses, legs)))


class BodyChecks(Checks):
    def built_poses(self):
        return Toy.from_templates(self.folder / "toy/templates.svg").poses(STEPS)

    def usual_poses(self, options, doodle):
        self.report(options, doodle)
        return self.built_poses()

    def expect_figure(self, printed, measured, step, limit):
        """The printed figure is the measured one, rounded up to a step, and is within the limit."""
        # The samples here may fall 0.002 mm short of the peak where one foot takes over from another.
        self.assertLessEqual(measured, printed)
        self.assertLess(printed, measured + 0.022 + step)
        self.assertLessEqual(printed, float(limit))

    def steered_report(self, options, doodle=EXAMPLE):
        """Checks that the limits steered the search to a toy that's within them, and returns its report."""
        report, poses = self.report(options, doodle), self.built_poses()
        self.assertIn("Tried 1,048,576 linkages", report)
        self.assertIn("Without your limits", report)
        self.assertFalse(any(b"that toy" in drawing for drawing in self.drawings()))

        wood = int(given[1]) if (given := re.search(r"--wood (\d+)", options)) else 14
        self.assertGreater(dowel_gap(poses, wood), (0.5 if wood > 14 else 0) + 1e-9)
        if legs := re.search(r"--legs (\d)", options):
            self.assertGreaterEqual(standing_clearance(poses, int(legs[1])), 5)
        if room := re.search(r"--room (\d+)x(\d+)", options):
            joints = [joint for pose in poses for joint in pose]
            width, height = span([joint.real for joint in joints]), span([joint.imag for joint in joints])
            self.expect_figure(figure(r"(\d+) mm wide", report), width + wood, 1, room[1])
            self.expect_figure(figure(r"(\d+) mm high", report), height + wood, 1, room[2])
        if bob := re.search(r"--legs (\d) --bob (\S+)", options):
            self.expect_figure(figure(r"bobs by (\S+)", report), span(ground(poses, int(bob[1]))), 0.1, bob[2])
        return report


class AnyLimits(BodyChecks):
    def test_a_refusal_gives_its_reason_and_leaves_the_earlier_drawings_alone(self):
        self.report()
        earlier = self.drawings()
        for options, expected_code, word in [
            ("--room 1000x40", 1, "limits"),
            ("--bob 2", 2, "--legs"),
            ("--room 150", 2, "--room"),
            ("--legs 2 --bob 1.25", 2, "--bob"),
            ("--wood 9", 2, "--wood"),
            ("--wood 21", 2, "--wood"),
            ("--wood 12.5", 2, "--wood"),
        ]:
            with self.subTest(options):
                code, report, messages = self.run_program(options)
                self.assertEqual((code, report), (expected_code, ""))
                self.assertIn(word, messages)
                self.assertEqual(self.drawings(), earlier)

    def test_neither_the_cores_nor_a_cross_check_change_the_toy_under_the_hardest_limits(self):
        hardest = "--size 150 --room 200x200 --legs 6 --bob 0.1"
        report, drawings = self.steered_report(hardest), self.drawings()
        for cores, more in [("1", ""), ("3", ""), ("16", " --cross-check")]:
            with self.subTest(cores=cores):
                self.assertEqual(report, self.report(hardest + more, STET_CORES=cores))
                self.assertEqual(drawings, self.drawings())


class RoomAndBob(BodyChecks):
    def test_the_search_finds_close_fits_from_any_seed(self):
        for options, most in [
            ("--room 150x150", 1.00),
            ("--room 100x80", 2.20),
            ("--legs 2 --bob 4", 1.50),
            ("--room 150x150 --legs 4 --bob 2", 1.60),
        ]:
            for seed in range(1, 6):
                with self.subTest(options, seed=seed):
                    self.assertLessEqual(miss(self.steered_report(f"{options} --seed {seed}")), most)

    def test_a_toy_that_the_first_search_met_wins_if_the_second_finds_none_as_close(self):
        self.assertIn("misses the stride by 2.55 mm", self.steered_report("--legs 2 --bob 3 --seed 4", PEAK))

    def test_a_toy_that_is_tilted_into_its_room_by_a_worse_pairing_gets_that_miss(self):
        self.assertEqual(miss(self.steered_report("--size 25 --room 55x85")), 1.82)


class Wood(BodyChecks):
    def test_the_example_gets_its_usual_toy_in_any_wood(self):
        usual = self.report()
        for wood in range(10, 21):
            row = f"  wood    width           {wood}.0 mm\n"
            self.assertEqual(usual.replace("\nLay", f"{row}\nLay"), self.report(f"--wood {wood}"))

    def test_the_wood_counts_toward_the_sweep(self):
        self.assertIn("Tried 524,288 linkages", self.report("--wood 10 --room 185x216"))
        for options in ["--wood 15 --room 189x220", "--wood 10 --room 100x80", "--wood 20 --room 100x80"]:
            with self.subTest(options):
                self.steered_report(options)

    def test_a_toy_whose_pin_would_hit_its_rocker_or_crank_hit_its_pivot_is_passed_over(self):
        for name, doodle in [("hook", HOOK), ("zigzag", points("81,0 54,47 84,36 4,23"))]:
            with self.subTest(name):
                self.assertLess(dowel_gap(self.usual_poses("--size 45", doodle), 20), 0)
                self.steered_report("--size 45 --wood 20 --cross-check", doodle)

    def test_so_is_one_that_would_clear_by_a_hair(self):
        # The closest fits that don't touch would clear by only 0.011 and 0.017 mm.
        self.steered_report("--size 45 --room 75x80 --wood 20")
        report = self.steered_report("--size 45 --wood 20", HOOK)
        self.assertIn("it would miss by 1.60 mm.\nIn 20 mm wood, that toy could jam.\n\n", report)


class Legs(BodyChecks):
    def test_a_toy_that_would_sit_on_its_pivot_is_passed_over(self):
        self.assertLess(standing_clearance(self.usual_poses("", TALL), 2), 0)
        report = self.steered_report("--legs 2", TALL)
        self.assertLessEqual(miss(report), 1.50)
        self.assertIn("it would miss by 1.14 mm.\nOn 2 legs, that toy would come too near the ground.\n\n", report)

    def test_the_ground_steers_the_search_but_is_not_blamed_for_a_toy_that_was_only_too_large(self):
        # The closest fit in this room would sit on its frame.
        self.assertGreater(standing_clearance(self.usual_poses("--size 150", EXAMPLE), 2), 5.05)
        report = self.steered_report("--size 150 --legs 2 --room 200x150")
        self.assertLessEqual(miss(report), 7.00)
        self.assertNotIn("that toy", report)


main()
