#!/usr/bin/env python3
"""Reads the colors of the built site's panels in Chromium. Page tests can read only a canvas's."""
import re
import unittest

from support.chromium import GameTest


def is_red(color):
    red, green, blue = map(float, re.findall(r"[\d.]+", color)[:3])
    return red > 150 and red > 2 * max(green, blue)


class WarningsInRed(GameTest):
    def style_of(self, selector, name):
        return self.browser.evaluate(f"getComputedStyle(document.querySelector({selector!r})).{name}")

    def test_the_clock_turns_red_at_ten_seconds(self):
        self.open_game((320, 568))
        self.click(".village:last-child")  # This is Bluster Head.
        self.choose("Take off")
        self.run_frames(69.5)
        for clock, should_be_red in [("11 s", False), ("10 s", True)]:
            self.assertEqual(self.text_of("#clock"), clock)
            self.assertEqual(is_red(self.style_of("#clock", "color")), should_be_red)
            self.run_frames(1)

    def fly_until(self, is_done):
        """Gives the airspeed, and its panel's color, at the first tick for which that's true."""
        for _ in range(10 * 60):
            self.browser.evaluate("runFrame(1000 / 60)")
            knots, color = int(self.text_of("#knots")), self.style_of(".airspeed", "backgroundColor")
            if is_done(color):
                return knots, color
        self.fail("ten seconds went by")

    def test_the_airspeed_is_red_from_a_stall_until_the_plane_recovers(self):
        self.open_game()
        self.choose("Take off")
        usual = self.style_of(".airspeed", "backgroundColor")
        self.point_at(640, 558)  # This is the bottom of the writing area, and 58 is its top.
        self.run_frames(5)
        self.assertEqual(self.style_of(".airspeed", "backgroundColor"), usual)
        self.assertFalse(is_red(usual))

        self.point_at(640, 58)
        knots, color = self.fly_until(lambda color: color != usual)
        self.assertTrue(is_red(color), color)
        self.assertEqual(knots, 25)
        knots, color = self.fly_until(lambda color: not is_red(color))
        self.assertEqual((knots, color), (43, usual))


unittest.main()
