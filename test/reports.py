#!/usr/bin/env python3
"""Runs the full search, and compares each report with the one that the owner asked for.

The expected reports are in reports/, so a failure shows the lines that changed.
"""
from harness import EXAMPLE, PEAK, PROJECT, Checks, main, points


class Reports(Checks):
    def expect(self, name, doodle, options=""):
        with self.subTest(name):
            expected = (PROJECT / f"test/reports/{name}.txt").read_bytes().decode()
            self.assertEqual(expected, self.report(options, doodle))

    def test_doodles_that_run_on_are_trimmed(self):
        self.expect("runs-on-part-of-a-lap", EXAMPLE + points("96,1 75,0 50,0"))
        self.expect("runs-on-two-laps", 3 * EXAMPLE, "--size 90 --cross-check")
        self.expect("runs-on-between-points", points("64,0 0,0 32,40 96,40 128,2 -4,2"))

    def test_doodles_that_nearly_run_on_are_kept_whole(self):
        self.expect("whole-figure-of-eight", points("0,0 30,15 50,0 30,-15 0,0 -30,15 -50,0 -30,-15"))
        self.expect("whole-leaving-the-other-way", points("94,0 0,0 50,20 96,2 100,0"))
        self.expect("whole-slight-overshoot", EXAMPLE + points("96,1 93,1"))

    def test_a_fit_is_poor_once_it_misses_by_more_than_5_percent(self):
        self.expect("miss-of-1.00", points("0,0 49,46 100,0"), "--size 20")
        self.expect("miss-of-1.01", PEAK, "--size 20")


main()
