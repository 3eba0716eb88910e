#!/usr/bin/env python3
"""Restarts the graphics process of a Chromium that's playing the built site."""
import time
import unittest

from support.chromium import GameTest

# This has the canvas drawn by the graphics process, even on a machine with no GPU.
WITH_GPU = ["--enable-gpu", "--ignore-gpu-blocklist", "--use-angle=swiftshader",
            "--enable-unsafe-swiftshader"]

# Reading the sky's own pixels would make Chromium move it out of that process, so this copies it.
WATCH_SKY = """{
  const sky = document.querySelector("#sky");
  window.restarts = 0;
  sky.addEventListener("contextrestored", () => restarts++);
  window.pixels = () => {
    const pen = new OffscreenCanvas(sky.width, sky.height).getContext("2d");
    pen.drawImage(sky, 0, 0);
    return pen.getImageData(0, 0, sky.width, sky.height).data;
  };
  // This leaves out the bottom third, where the sun and the village are as bright as smoke.
  window.pixelsLike = color => {
    const [all, wanted] = [pixels(), color.match(/\\d+/g)];
    let count = 0;
    for (let at = 0; at < all.length * 2 / 3; at += 4)
      count += wanted.every((level, part) => Math.abs(all[at + part] - level) < 45);
    return count;
  };
}"""


class GraphicsRestart(GameTest):
    def setUp(self):
        self.open_game(flags=WITH_GPU)
        self.browser.resize(640, 400)  # A small sky is quicker to paint.
        self.browser.evaluate(WATCH_SKY)

    def restart_graphics(self):
        before = self.browser.evaluate("restarts")
        self.browser.call("Browser.crashGpuProcess")
        while self.browser.evaluate("restarts") == before:
            time.sleep(0.1)
        time.sleep(1)  # Each canvas comes back in its own time.

    def leaders_color(self):
        return self.browser.evaluate("document.querySelector('.news p').style.backgroundColor")

    def pixels_like(self, color):
        return self.browser.evaluate(f"pixelsLike({color!r})")

    def expect_smoke_to_show_as_it_is_laid(self):
        self.point_at(*self.middle_of("#clearing"))
        self.run_frames(3)
        color = self.leaders_color()
        before = self.pixels_like(color)
        self.press("left")
        self.fly(4, expect_levers=["Smoke"])
        self.release("left")
        self.assertGreater(self.pixels_like(color), before + 300)

    def test_old_smoke_comes_back_after_a_restart_in_a_pause(self):
        self.choose("Take off")
        self.expect_smoke_to_show_as_it_is_laid()
        smoke = self.pixels_like(self.leaders_color())
        self.choose("Pause")
        self.restart_graphics()
        self.choose("Fly on")
        self.run_frames(0.25)
        self.assertGreater(self.pixels_like(self.leaders_color()), smoke * 0.8)


unittest.main()
