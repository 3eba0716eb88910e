#!/usr/bin/env python3
"""Scrubs with the right mouse button, on the built site in Chromium.

Stet's page tests can hold only the left button, so this sends the mouse's events by Chromium's
DevTools protocol. `stet test --scripts` runs it.
"""
import unittest

from support.chromium import GameTest


class RightButton(GameTest):
    def setUp(self):
        self.open_game()
        self.click("button.primary")  # This is Take off.
        self.point_at(*self.middle_of("#clearing"))

    def reading(self):
        return self.text_of("#reading")

    def test_it_scrubs_out_what_the_left_button_wrote_and_opens_no_menu(self):
        self.fly(5, expect_levers=[])
        self.press("left")
        self.fly(0.5, expect_levers=["Smoke"])
        self.release("left")
        self.fly(5, expect_levers=[])
        self.assertIn("The crowd guesses", self.reading())

        self.press("right")
        self.fly(5, expect_levers=["Scrub"])
        self.assertEqual(self.reading(), "The crowd sees an empty sky.")
        self.release("right")
        self.fly(0.5, expect_levers=[])
        self.assertEqual(self.browser.evaluate("menus.map(menu => menu.defaultPrevented)"), [True])

    def test_it_takes_over_from_the_left_button_while_both_are_held(self):
        self.press("left")
        self.press("right")
        self.fly(0.5, expect_levers=["Scrub"])
        self.release("right")
        self.fly(0.5, expect_levers=["Smoke"])
        self.press("right")
        self.release("left")
        self.fly(0.5, expect_levers=["Scrub"])

    def test_it_stops_scrubbing_wherever_it_is_let_go(self):
        controls = ["[aria-label=Pause]", "[aria-label=Smoke]"]
        for place in [*map(self.middle_of, controls), (-20, 300)]:
            with self.subTest(place=place):
                self.point_at(640, 300)
                self.press("right")
                self.point_at(*place)
                self.fly(0.5, expect_levers=["Scrub"])
                self.release("right")
                self.fly(0.5, expect_levers=[])

    def test_it_makes_no_smoke_over_the_smoke_lever(self):
        self.point_at(*self.middle_of("[aria-label=Smoke]"))
        self.press("right")
        self.fly(0.5, expect_levers=["Scrub"])

    def test_it_scrubs_and_opens_no_menu_wherever_it_is_pressed(self):
        controls = [f"[aria-label={label}]" for label in ["Smoke", "Scrub", "Sound", "Pause"]]
        for size in [(1280, 800), (800, 1000)]:
            self.browser.resize(*size)
            for part in [*controls, ".airspeed", ".count", ".crowd", ".purse", ".news", "#clearing"]:
                with self.subTest(size=size, part=part):
                    self.point_at(*self.middle_of(part))
                    self.press("right")
                    try:
                        self.fly(0.25, expect_levers=["Scrub"])
                    finally:
                        self.release("right")
                    self.fly(0.25, expect_levers=[])
                    self.assertTrue(self.browser.evaluate("menus.pop().defaultPrevented"))

    def test_it_takes_over_from_a_left_press_on_the_smoke_lever(self):
        self.point_at(*self.middle_of("[aria-label=Smoke]"))
        self.press("left")
        self.press("right")
        self.fly(0.25, expect_levers=["Scrub"])
        self.release("right")
        self.fly(0.25, expect_levers=["Smoke"])
        self.press("right")
        self.release("left")
        self.point_at(640, 600)
        self.fly(1, expect_levers=["Scrub"])
        self.assertGreater(int(self.text_of("#knots")), 85)  # It dives after the mouse.
        self.release("right")
        self.fly(0.25, expect_levers=[])


unittest.main()
