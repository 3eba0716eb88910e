#!/usr/bin/env python3
"""Pinches the built site in Chromium. Stet's page tests can't see what a zoom leaves in view."""
import random
import time
import unittest

from support.chromium import GameTest

NEEDED = ["[aria-label=Smoke]", "[aria-label=Scrub]", "[aria-label=Pause]", "#clock", "#clearing"]
PLACES = [(0, 0), (1, 0), (0.5, 0.5), (0, 1), (1, 1)]


class Zoom(GameTest):
    def view(self):
        return self.browser.evaluate("""(({ offsetLeft: x, offsetTop: y, width, height, scale }) =>
            ({ x, y, width, height, scale }))(visualViewport)""")

    def is_in_view(self, selector):
        box, view = self.box_of(selector), self.view()
        return all(view[start] <= box[start] and box[start] + box[size] <= view[start] + view[size]
                   for start, size in [("x", "width"), ("y", "height")])

    def pinch(self, place, first_gap, last_gap):
        """The gaps are on the glass. Chromium pays no heed to one that's under about 125."""
        (x, y), scale = place, self.view()["scale"]
        def fingers(gap):
            return {1: (x - gap / scale / 2, y), 2: (x + gap / scale / 2, y)}
        for finger, start in fingers(first_gap).items():
            self.touch(finger, start)
        self.slide(fingers(last_gap))
        self.lift(1)
        self.lift(2)

    def zoom_in(self, place, times=1.5):
        self.pinch(place, 130, 150 * times)
        self.assertGreater(self.view()["scale"], 1.1)

    def zoom_out(self, across=0.5, down=0.5):
        """0 and 1 are as near to the screen's edges as the fingers can go."""
        while (view := self.view())["scale"] > 1.001:
            side, top = 140 / view["scale"], 15 / view["scale"]
            self.pinch((side + across * (view["width"] - 2 * side),
                        top + down * (view["height"] - 2 * top)), 250, 100)
            self.assertLess(self.view()["scale"], view["scale"], "the pinch did nothing")

    def drag(self, across, down):
        view = self.view()
        self.touch(1, (view["width"] / 2, view["height"] / 2))
        self.slide({1: (across * view["width"], down * view["height"])})
        time.sleep(0.1)  # Or the page would glide on.
        self.lift(1)

    def expect_waiting(self, seconds=1):
        boards = [self.text_of(board) for board in [".count", ".crowd", ".purse"]]
        self.run_frames(seconds)
        self.assertEqual([self.text_of(board) for board in [".count", ".crowd", ".purse"]], boards)
        self.assertIn("Pinch out", self.text_of("[role=alert]"))
        self.assertTrue(self.is_in_view("[role=alert]"))

    def expect_flying(self):
        self.assertEqual([part for part in NEEDED if not self.is_in_view(part)], [])
        self.assertIsNone(self.text_of("[role=alert]"))
        seconds = int(self.text_of("#clock").split()[0])
        self.run_frames(1)
        self.assertEqual(self.text_of("#clock"), f"{seconds - 1} s")

    def test_a_tour_that_takes_off_zoomed_in_waits_for_a_pinch(self):
        for phone in [(800, 390), (667, 375)]:
            with self.subTest(phone=phone):
                self.open_game(phone)
                self.tap(self.middle_of(".primary + button"))  # This is County tour.
                self.zoom_in(self.middle_of(".poster"))
                self.assertTrue(self.is_in_view(".primary"))
                view, (x, y) = self.view(), self.middle_of(".primary")
                self.tap((x - view["x"], y - view["y"]))
                self.expect_waiting(10)
                self.assertEqual(self.text_of("#clock"), "90 s")

                self.zoom_out()
                self.expect_flying()
                self.run_frames(90)
                self.assertEqual(self.text_of(".primary"), "On to Upper Bramble")

    def try_every_way_into_a_flight(self, phone):
        draw = random.Random(str(phone))
        def try_way_in(panel, *buttons):
            self.zoom_in(self.middle_of(panel), times=draw.choice([1.2, 1.5, 2]))
            for button in buttons:
                self.choose(button)
            self.expect_waiting()
            self.drag(draw.random(), draw.random())
            self.expect_waiting()
            self.zoom_out(*draw.choice(PLACES))
            self.expect_flying()

        self.open_game(phone)
        try_way_in(".poster", "Take off")
        self.touch(1, self.middle_of("[aria-label=Smoke]"))
        self.fly(3, expect_levers=["Smoke"])
        self.lift(1)
        for buttons in [["Fly on"], ["Start again"], ["Villages", "County tour", "Take off"]]:
            self.choose("Pause")
            try_way_in("dialog", *buttons)
        for button in ["Pause", "Give up the tour", "Take off"]:
            self.choose(button)
        self.run_frames(91)
        try_way_in(".gazette", "Fly again")

    def test_however_a_sideways_flight_begins_it_goes_on_just_while_it_is_all_in_view(self):
        self.try_every_way_into_a_flight((800, 390))

    def test_however_an_upright_flight_begins_it_goes_on_just_while_it_is_all_in_view(self):
        self.try_every_way_into_a_flight((390, 800))

    def test_a_zoom_on_the_boards_in_mid_flight_stops_the_clock_too(self):
        self.open_game((390, 800))
        self.choose("Take off")
        self.expect_flying()
        self.zoom_in((195, 60))
        self.expect_waiting()
        self.zoom_out()
        self.expect_flying()

    def test_a_waiting_flight_can_be_paused_and_landed_by_the_keys(self):
        self.open_game((800, 390))
        self.choose("Take off")
        self.run_frames(65.5)
        self.assertEqual(self.text_of("#clock"), "25 s")
        self.browser.call("Emulation.setPageScaleFactor", pageScaleFactor=1.4)
        self.browser.evaluate("settle()")
        self.expect_waiting()

        self.press_escape()
        self.run_frames(1)
        self.assertEqual(self.text_of("dialog h2"), "Paused")
        self.assertIsNone(self.text_of("[role=alert]"))
        self.press_escape()
        self.expect_waiting()
        self.assertIsNone(self.text_of("dialog"))
        self.assertEqual(self.text_of("#clock"), "25 s")

        self.key_down("KeyL")
        self.assertEqual(self.text_of("#landing"), "Landed with 25 seconds to spare")
        self.assertIsNone(self.text_of("[role=alert]"))

    def test_a_pinch_anywhere_undoes_a_zoom_on_any_screen(self):
        self.open_game((800, 390))
        for buttons in [[], ["Take off"], ["Pause"]]:
            for button in buttons:
                self.choose(button)
            screen = self.browser.evaluate("document.querySelector('main').classList[0]")
            for across, down in PLACES:
                with self.subTest(screen=screen, place=(across, down)):
                    self.browser.call("Emulation.setPageScaleFactor", pageScaleFactor=1.4)
                    self.drag(1 - across, 1 - down)
                    self.zoom_out(across, down)
                    self.assertIsNotNone(self.text_of(f"main.{screen}"))

    def test_the_pinch_that_ends_a_wait_does_not_steer(self):
        self.open_game((800, 390))
        self.zoom_in(self.middle_of(".poster"))
        self.choose("Take off")
        self.zoom_out(0.5, 0)
        self.run_frames(1)
        self.assertEqual(self.text_of("#knots"), "75")

    def test_a_finger_that_rests_on_pause_for_a_pinch_does_not_press_it(self):
        self.open_game((390, 800))
        self.choose("Take off")
        self.browser.call("Emulation.setPageScaleFactor", pageScaleFactor=1.2)
        self.drag(0, 0)
        view, (x, y) = self.view(), self.middle_of("[aria-label=Pause]")
        x, y = x - view["x"], y - view["y"]
        self.touch(1, (x, y))
        self.touch(2, (x, y - 300))
        self.slide({2: (x, y - 120)})
        self.lift(2)
        self.slide({1: self.middle_of("[aria-label=Pause]")})  # It has moved, as the page shrank.
        self.lift(1)
        self.expect_flying()

    def test_flying_with_two_fingers_never_zooms(self):
        for phone in [(800, 390), (390, 800)]:
            self.open_game(phone)
            self.choose("Take off")
            self.touch(1, self.middle_of("#clearing"))
            self.touch(2, self.middle_of("[aria-label=Smoke]"))
            self.slide({1: (20, 20)})
            self.fly(0.5, expect_levers=["Smoke"])
            self.expect_flying()


unittest.main()
