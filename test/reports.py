#!/usr/bin/env python3
"""Runs the full search, and compares each report with the one that the owner asked for.

The expected reports are in reports/, so a failure shows the lines that changed.
"""
from harness import BOX, EXAMPLE, PEAK, PROJECT, TALL, Checks, main, points


class Reports(Checks):
    def expect(self, name, doodle, options=""):
        with self.subTest(name):
            expected = (PROJECT / f"test/reports/{name}.txt").read_bytes().decode()
            self.assertEqual(expected, self.report(options, doodle))

    def test_doodles_that_run_on_are_trimmed(self):
        self.expect("runs-on-part-of-a-lap", EXAMPLE + points("96,1 75,0 50,0"))
        self.expect("runs-on-two-laps", 3 * EXAMPLE, "--size 90 --cross-check")
        self.expect("runs-on-between-points", points("64,0 0,0 32,40 96,40 128,2 -4,2"))

    def test_doodles_that_nearly_run_on_are_kept_whole(self):
        self.expect("whole-figure-of-eight", points("0,0 30,15 50,0 30,-15 0,0 -30,15 -50,0 -30,-15"))
        self.expect("whole-leaving-the-other-way", points("94,0 0,0 50,20 96,2 100,0"))
        self.expect("whole-slight-overshoot", EXAMPLE + points("96,1 93,1"))

    def test_a_fit_is_poor_once_it_misses_by_more_than_5_percent(self):
        self.expect("miss-of-1.00", points("0,0 49,46 100,0"), "--size 20")
        self.expect("miss-of-1.01", PEAK, "--size 20")

    def test_a_toy_that_is_within_its_limits_gets_its_sweep_and_bob(self):
        self.expect("room-just-large-enough", EXAMPLE, "--room 189x220")
        self.expect("legs-6", BOX, "--legs 6")
        self.expect("bob-just-large-enough", EXAMPLE, "--cross-check --legs 3 --bob 3.1 --room 300x250")
        self.expect("bob-of-a-poor-fit", PEAK, "--size 20 --legs 5 --bob 1")

    def test_the_width_of_the_wood_is_in_the_table(self):
        self.expect("wood-19", EXAMPLE, "--wood 19")
        self.expect("wood-20-on-legs", EXAMPLE, "--wood 20 --legs 4 --cross-check")
        self.expect("wood-10", BOX, "--wood 10 --size 45 --seed 3")
        self.expect("wood-14", PEAK, "--wood 14 --size 20")

    def test_the_usual_toy_is_kept_if_it_stands_on_its_feet_and_does_not_jam(self):
        self.expect("tall", TALL)
        self.expect("tall-on-3-legs", TALL, "--legs 3 --cross-check")
        self.expect("claw-on-2-legs", points("60,47 100,38 95,5 92,56 15,58"), "--size 20 --legs 2")
        self.expect("wedge-in-wide-wood", points("19,59 8,41 35,9"), "--size 45 --wood 19")
        self.expect("boot-in-usual-wood", points("83,5 60,16 58,46 67,1"), "--size 45 --wood 14")


main()
