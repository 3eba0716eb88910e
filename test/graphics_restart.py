#!/usr/bin/env python3
"""Restarts the graphics process of a Chromium that's playing the built site."""
import time
import unittest

from support.chromium import GameTest

# This has the canvas drawn by the graphics process, even on a machine with no GPU.
WITH_GPU = ["--enable-gpu", "--ignore-gpu-blocklist", "--use-angle=swiftshader",
            "--enable-unsafe-swiftshader"]

# Reading the sky's own pixels would make Chromium move it out of that process, so this copies it.
WATCH_SKY = """{
  const sky = document.querySelector("#sky");
  window.restarts = 0;
  sky.addEventListener("contextrestored", () => restarts++);
  window.pixels = () => {
    const pen = new OffscreenCanvas(sky.width, sky.height).getContext("2d");
    pen.drawImage(sky, 0, 0);
    return pen.getImageData(0, 0, sky.width, sky.height).data;
  };
  window.pixelsUnlike = earlier =>
    pixels().filter((level, at) => Math.abs(level - earlier[at]) > 8).length;
  // This leaves out the bottom third, where the sun and the village are as bright as smoke.
  window.pixelsLike = color => {
    const [all, wanted] = [pixels(), color.match(/\\d+/g)];
    let count = 0;
    for (let at = 0; at < all.length * 2 / 3; at += 4)
      count += wanted.every((level, part) => Math.abs(all[at + part] - level) < 45);
    return count;
  };
}"""


class GraphicsRestart(GameTest):
    def setUp(self):
        self.open_game(flags=WITH_GPU)
        self.browser.resize(640, 400)  # A small sky is quicker to paint.
        self.browser.evaluate(WATCH_SKY)

    def restart_graphics(self):
        before = self.browser.evaluate("restarts")
        self.browser.call("Browser.crashGpuProcess")
        while self.browser.evaluate("restarts") == before:
            time.sleep(0.1)
        time.sleep(1)  # Each canvas comes back in its own time.

    def run_frames(self, seconds):
        """Drawing without a real GPU is slow, so this throws away all but the last frame."""
        self.browser.evaluate(f"""(async () => {{
          for (let frame = 0; frame < {seconds} * 4; frame++) {{
            const done = runFrame(250);
            for (let turn = 0; turn < 20; turn++) await null;  // The page paints, but can't show it.
            document.querySelector("#sky").getContext("2d").reset();
            await done;
          }}
          await runFrame(0);
        }})()""")

    def leaders_color(self):
        return self.browser.evaluate("document.querySelector('.news p').style.backgroundColor")

    def pixels_like(self, color):
        return self.browser.evaluate(f"pixelsLike({color!r})")

    def expect_smoke_to_show_as_it_is_laid(self):
        self.point_at(230, 120)
        self.run_frames(4)
        color = self.leaders_color()
        before = self.pixels_like(color)
        self.point_at(420, 200)
        self.press("left")
        self.fly(4, expect_levers=["Smoke"])
        self.release("left")
        self.assertGreater(self.pixels_like(color), before + 300)

    def test_old_smoke_comes_back_after_a_restart_in_a_pause(self):
        self.choose("Take off")
        self.expect_smoke_to_show_as_it_is_laid()
        smoke = self.pixels_like(self.leaders_color())
        self.choose("Pause")
        self.restart_graphics()
        self.choose("Fly on")
        self.run_frames(0.25)
        self.assertGreater(self.pixels_like(self.leaders_color()), smoke * 0.8)

    def expect_the_same_picture_after_a_restart(self):
        self.browser.evaluate("runFrame(0).then(() => { window.earlier = pixels() })")
        self.restart_graphics()
        self.assertGreater(self.browser.evaluate("pixelsUnlike(earlier)"), 100_000, "not wiped")
        self.assertEqual(self.browser.evaluate("runFrame(0).then(() => pixelsUnlike(earlier))"), 0)

    def test_the_whole_picture_comes_back_on_the_menu_and_again_in_flight(self):
        self.expect_the_same_picture_after_a_restart()
        self.choose("Take off")
        self.expect_smoke_to_show_as_it_is_laid()
        self.expect_the_same_picture_after_a_restart()

        first_color = self.leaders_color()
        while self.leaders_color() == first_color:
            self.run_frames(1)
        self.expect_smoke_to_show_as_it_is_laid()

    def test_the_whole_picture_comes_back_on_the_last_screen(self):
        self.choose("Take off")
        self.expect_smoke_to_show_as_it_is_laid()
        self.run_frames(55)
        self.choose("Pause")
        self.choose("Land now")
        self.run_frames(3)
        self.expect_the_same_picture_after_a_restart()


unittest.main()
