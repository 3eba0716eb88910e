#!/usr/bin/env python3
"""Pinches the built site in Chromium. Stet's page tests can't see what a zoom leaves in view."""
import unittest

from support.chromium import GameTest

NEEDED = ["[aria-label=Smoke]", "[aria-label=Scrub]", "[aria-label=Pause]", "#clock", "#clearing"]


class Zoom(GameTest):
    def view(self):
        return self.browser.evaluate("""(({ offsetLeft: x, offsetTop: y, width, height, scale }) =>
            ({ x, y, width, height, scale }))(visualViewport)""")

    def is_in_view(self, selector):
        box, view = self.box_of(selector), self.view()
        return all(view[start] <= box[start] and box[start] + box[size] <= view[start] + view[size]
                   for start, size in [("x", "width"), ("y", "height")])

    def pinch(self, place, first_gap, last_gap):
        """The gaps are on the glass. Chromium pays no heed to one that's under about 125."""
        (x, y), scale = place, self.view()["scale"]
        def fingers(gap):
            return {1: (x - gap / scale / 2, y), 2: (x + gap / scale / 2, y)}
        for finger, start in fingers(first_gap).items():
            self.touch(finger, start)
        self.slide(fingers(last_gap))
        self.lift(1)
        self.lift(2)

    def zoom_in(self, place, times=1.5):
        self.pinch(place, 130, 150 * times)
        self.assertGreater(self.view()["scale"], 1.1)

    def zoom_out(self, across=0.5, down=0.5):
        """0 and 1 are as near to the screen's edges as the fingers can go."""
        while (view := self.view())["scale"] > 1.001:
            side, top = 140 / view["scale"], 15 / view["scale"]
            self.pinch((side + across * (view["width"] - 2 * side),
                        top + down * (view["height"] - 2 * top)), 250, 100)
            self.assertLess(self.view()["scale"], view["scale"], "the pinch did nothing")

    def expect_waiting(self):
        boards = [self.text_of(board) for board in [".count", ".crowd", ".purse"]]
        self.run_frames(10)
        self.assertEqual([self.text_of(board) for board in [".count", ".crowd", ".purse"]], boards)
        self.assertIn("Pinch out", self.text_of("[role=alert]"))
        self.assertTrue(self.is_in_view("[role=alert]"))

    def expect_flying(self):
        self.assertEqual([part for part in NEEDED if not self.is_in_view(part)], [])
        self.assertIsNone(self.text_of("[role=alert]"))
        seconds = int(self.text_of("#clock").split()[0])
        self.run_frames(1)
        self.assertEqual(self.text_of("#clock"), f"{seconds - 1} s")

    def test_a_tour_that_takes_off_zoomed_in_waits_for_a_pinch(self):
        for phone in [(800, 390), (667, 375)]:
            with self.subTest(phone=phone):
                self.open_game(phone)
                self.tap(self.middle_of(".primary + button"))  # This is County tour.
                self.zoom_in(self.middle_of(".poster"))
                self.assertTrue(self.is_in_view(".primary"))
                view, (x, y) = self.view(), self.middle_of(".primary")
                self.tap((x - view["x"], y - view["y"]))
                self.expect_waiting()
                self.assertEqual(self.text_of("#clock"), "90 s")

                self.zoom_out()
                self.expect_flying()
                self.run_frames(90)
                self.assertEqual(self.text_of(".primary"), "On to Upper Bramble")


unittest.main()
