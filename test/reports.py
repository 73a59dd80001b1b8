#!/usr/bin/env python3
"""Runs the full search, and compares each report with the one that the owner asked for.

The expected reports are in reports/, so a failure shows the lines that changed.
"""
import re

from harness import BOX, EXAMPLE, HOOK, PEAK, PROJECT, TALL, Checks, main, points


class Reports(Checks):
    def expect(self, name, doodle, options=""):
        with self.subTest(name):
            expected = (PROJECT / f"test/reports/{name}.txt").read_bytes().decode()
            self.assertEqual(expected, self.report(options, doodle))

    def test_a_doodle_may_be_flat_or_spelled_in_other_ways(self):
        self.expect("flat", points("0,0 50,0 100,0"))
        box = "\ufeff# a box\r\n0,0\r\n\r\n 0 , 30  # a corner\r\n1e2\t30\r\n+100 0.0\r\n"
        self.expect("box-spelled-oddly", box, "--size 150 --seed -7")

    def test_doodles_that_run_on_are_trimmed(self):
        self.expect("runs-on-part-of-a-lap", EXAMPLE + points("96,1 75,0 50,0"))
        self.expect("runs-on-two-laps", 3 * EXAMPLE, "--size 90 --cross-check")
        self.expect("runs-on-between-points", points("64,0 0,0 32,40 96,40 128,2 -4,2"))

    def test_doodles_that_nearly_run_on_are_kept_whole(self):
        self.expect("whole-figure-of-eight", points("0,0 30,15 50,0 30,-15 0,0 -30,15 -50,0 -30,-15"))
        self.expect("whole-leaving-the-other-way", points("94,0 0,0 50,20 96,2 100,0"))
        self.expect("whole-slight-overshoot", EXAMPLE + points("96,1 93,1"))

    def test_a_fit_is_poor_once_it_misses_by_more_than_5_percent(self):
        self.expect("miss-of-1.00", points("0,0 49,46 100,0"), "--size 20")
        self.expect("miss-of-1.01", PEAK, "--size 20")

    def test_a_toy_that_is_within_its_limits_gets_its_sweep_and_bob(self):
        self.expect("room-just-large-enough", EXAMPLE, "--room 189x220")
        self.expect("legs-6", BOX, "--legs 6")
        self.expect("bob-just-large-enough", EXAMPLE, "--cross-check --legs 3 --bob 3.1 --room 300x250")
        self.expect("bob-of-a-poor-fit", PEAK, "--size 20 --legs 5 --bob 1")

    def test_the_width_of_the_wood_is_in_the_table(self):
        self.expect("wood-19", EXAMPLE, "--wood 19")
        self.expect("wood-20-on-legs", EXAMPLE, "--wood 20 --legs 4 --cross-check")
        self.expect("wood-10", BOX, "--wood 10 --size 45 --seed 3")
        self.expect("wood-14", PEAK, "--wood 14 --size 20")

    def test_the_usual_toy_is_kept_if_it_stands_on_its_feet_and_does_not_jam(self):
        self.expect("tall", TALL)
        self.expect("tall-on-3-legs", TALL, "--legs 3 --cross-check")
        self.expect("claw-on-2-legs", points("60,47 100,38 95,5 92,56 15,58"), "--size 20 --legs 2")
        self.expect("wedge-in-wide-wood", points("19,59 8,41 35,9"), "--size 45 --wood 19")
        self.expect("boot-in-usual-wood", points("83,5 60,16 58,46 67,1"), "--size 45 --wood 14")

    def test_a_toy_that_is_passed_over_gets_its_miss_and_any_harm_that_it_would_come_to(self):
        self.expect("room-and-bob", EXAMPLE, "--room 150x150 --legs 4 --bob 2")
        self.expect("tall-on-2-legs", TALL, "--legs 2")
        self.expect("hook-in-wide-wood", HOOK, "--size 45 --wood 20")
        self.expect("too-low-and-could-jam", points("70,0 23,83 73,94 27,64 36,21"), "--size 75 --legs 2 --wood 20")

    def test_the_readme_shows_what_its_examples_print(self):
        first, second = re.findall(r"```text\n(.*?)```", (PROJECT / "README.md").read_bytes().decode(), re.DOTALL)
        self.assertEqual(first, self.report())
        self.assertIn(second, self.report("--room 150x150 --legs 4 --bob 2"))


class Refusals(Checks):
    def expect(self, result, code, words):
        self.assertEqual(result[:2], (code, ""))
        self.assertIn(words, result[2])

    def test_a_bad_line_is_named_counting_comments_and_blank_lines(self):
        self.expect(self.run_program(doodle="# a step\n0 0\n\n50 20 5\n100 0\n"), 2, "line 4")

    def test_a_file_in_the_way_of_the_folder_is_named(self):
        (self.folder / "note.txt").write_text("A horse.\n")
        self.expect(self.run_program(saving_in="note.txt/toy"), 3, "note.txt")


main()
