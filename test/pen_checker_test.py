#!/usr/bin/env python3
"""Tests the school's older module on its own, as the school would run it."""

import sys
import unittest
from pathlib import Path

sys.dont_write_bytecode = True
sys.path.insert(0, str(Path(__file__).resolve().parent.parent / "legacy"))

from pen_checker import MoveError, check, trace

SQUARE = "repeat 4 [forward 2 left 90]"


class Tracing(unittest.TestCase):
    def test_square(self):
        corners = [(0, 0), (2, 0), (2, 2), (0, 2), (0, 0)]
        self.assertEqual(trace(SQUARE), list(zip(corners, corners[1:])))

    def test_every_heading(self):
        ends = [(3, 0), (3, -3), (0, -3), (-3, -3), (-3, 0), (-3, 3), (0, 3), (3, 3), (3, 0)]
        for eighths, end in enumerate(ends):
            self.assertEqual(trace(f"right {45 * eighths} forward 3"), [((0, 0), end)])

    def test_lifted_pen_draws_nothing(self):
        self.assertEqual(trace("PenUp forward 2\nPenDown back 1"), [((2, 0), (1, 0))])

    def test_repeats_nest(self):
        self.assertEqual(len(trace("repeat 2[repeat 3[forward 1] repeat 0[back 1]]")), 6)
        self.assertEqual(len(trace("repeat 1 [" * 5000 + "forward 1" + "]" * 5000)), 1)

    def test_limits_can_be_reached(self):
        self.assertEqual(len(trace("forward 1 " * 100_000)), 100_000)
        self.assertEqual(trace("back 1000000000"), [((0, 0), (-1_000_000_000, 0))])

    def test_mistakes_are_explained(self):
        for program, message in [
            ("fowrard 2", '"fowrard" isn\'t a command'),
            ("forward", "forward needs a whole number"),
            ("back 1.5", "back needs a whole number"),
            ("forward " + "9" * 5000, "the number after forward is too long"),
            ("left 60", "left 60 isn't a multiple of 45 degrees"),
            ("repeat 2 forward 1", "repeat needs a count of 0 or more, and then ["),
            ("repeat -1 [ ]", "repeat needs a count of 0 or more, and then ["),
            ("repeat 2 [ forward 1", "a repeat has no ]"),
            ("forward 1 ]", "a ] has no repeat"),
            ("forward 1 " * 100_001, "the program makes more than 100,000 moves"),
            ("repeat 999999999 [ ]", "the program makes more than 100,000 moves"),
            ("back 1000000001", "the pen runs off the grid"),
        ]:
            with self.assertRaises(MoveError) as caught:
                trace(program)
            self.assertEqual(str(caught.exception), message)


class Checking(unittest.TestCase):
    def test_same_segments_pass_however_they_are_written(self):
        self.assertTrue(check(SQUARE, "forward 2 right 270 " * 4))

    def test_same_square_drawn_another_way_fails(self):
        self.assertFalse(check(SQUARE, "left 90 repeat 4 [forward 2 right 90]"))
        self.assertFalse(check(SQUARE, "repeat 4 [forward 1 forward 1 left 90]"))
        self.assertFalse(check(SQUARE, "repeat 5 [forward 2 left 90]"))

    def test_unfinished_square_fails(self):
        self.assertFalse(check(SQUARE, "repeat 3 [forward 2 left 90]"))


unittest.main()
