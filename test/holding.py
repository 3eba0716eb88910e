#!/usr/bin/env python3
"""Presses and lets go of everything that asks for Smoke or Scrub, in drawn orders, in Chromium."""
import random
import unittest

from support.chromium import GameTest

SMOKE, SCRUB = "[aria-label=Smoke]", "[aria-label=Scrub]"

# What a finger and a left press ask for, by where they begin.
FINGER = {"#clearing": None, ".count": None, SMOKE: "Smoke", SCRUB: "Scrub"}
LEFT_PRESS = {"#clearing": "Smoke", ".count": "Smoke", SMOKE: "Smoke", SCRUB: "Scrub",
              "[aria-label=Sound]": None}
KEYS = {"Space": "Smoke", "KeyX": "Scrub"}


class Holding(GameTest):
    def move_mouse(self):
        self.under_mouse = self.draw.choice(list(LEFT_PRESS))
        self.point_at(*self.middle_of(self.under_mouse))
        return f"point at {self.under_mouse}"

    def toggle(self, holder, asks_for, press, release):
        if holder in self.asked:
            del self.asked[holder]
            release(holder)
            return f"let go of {holder}"
        self.asked[holder] = asks_for
        press(holder)
        return f"press {holder} for {asks_for}"

    def work_button(self):
        button = self.draw.choice(["left", "left", "right", "right", "middle"])
        asks_for = {"left": LEFT_PRESS[self.under_mouse], "right": "Scrub", "middle": None}[button]
        return self.toggle(button, asks_for, self.press, self.release)

    def work_key(self):
        key = self.draw.choice(list(KEYS))
        return self.toggle(key, KEYS[key], self.key_down, self.key_up)

    def work_finger(self):
        part = self.draw.choice([*FINGER, SMOKE])
        place = self.middle_of(part)
        return self.toggle(self.draw.randrange(4), FINGER[part],
                           lambda finger: self.touch(finger, place), self.lift)

    def slide_finger(self):
        if not self.fingers:
            return self.work_finger()
        finger, part = self.draw.choice(list(self.fingers)), self.draw.choice(list(FINGER))
        self.slide({finger: self.middle_of(part)})
        return f"slide {finger} to {part}"

    def try_steps(self, size, steps, is_phone=False):
        self.open_game()
        self.browser.resize(*size, is_phone)
        self.choose("Take off")
        self.draw, self.asked = random.Random(str(size)), {}
        story = [self.move_mouse()]
        for _ in range(200):
            story.append(self.draw.choice(steps)())
            self.browser.evaluate("runFrame(20)")
            wanted = [lever for lever in ["Scrub", "Smoke"] if lever in self.asked.values()]
            self.assertEqual(self.lit_levers(), wanted[:1], f"after {story[-6:]}")

    def test_the_plane_does_just_what_the_mouse_and_the_keys_ask(self):
        for size in [(1280, 800), (600, 800)]:
            with self.subTest(size=size):
                self.try_steps(size, [self.move_mouse, self.work_key] + [self.work_button] * 3)

    def test_the_plane_does_just_what_the_fingers_and_all_the_rest_ask(self):
        steps = [self.move_mouse, self.work_key, self.work_button, self.slide_finger]
        for size in [(390, 800), (800, 390)]:
            with self.subTest(size=size):
                self.try_steps(size, steps + [self.work_finger] * 6, is_phone=True)

    def test_the_levers_answer_while_a_finger_slides_about_on_a_board(self):
        self.open_game((390, 800))
        self.choose("Take off")
        self.touch(1, self.middle_of(".count"))
        self.slide({1: self.middle_of(".crowd")})
        self.touch(2, self.middle_of(SMOKE))
        self.fly(0.25, expect_levers=["Smoke"])
        self.slide({1: self.middle_of(".count")})
        self.fly(0.25, expect_levers=["Smoke"])


unittest.main()
