import test_tabs { BrowserTab, css, wait }
import ./page_tests/browsing { is_on, is_smoky, numbers, point_to }
import ./page_tests/support/setup { open_game, reload, small_phone, take_off }

with test_tabs

test "there's blue sky above and green grass below" {
  tab = open_game()
  wait(500ms)
  (above, below) = (tab.color_at(css("#sky"), 640.0, 5.0), tab.color_at(css("#sky"), 5.0, 745.0))
  expect above.b > above.g and below.g > below.b
}

test "smoke is drawn where the plane flew while Space was held" {
  tab = take_off()
  tab.key_down("space")
  wait(2s)
  expect is_on(tab, "Smoke")
  tab.key_up("space")
  wait(2s)
  expect not is_on(tab, "Smoke")
  expect is_smoky(tab, -280.0, -160.0) and is_smoky(tab, -80.0, -160.0)
  expect not is_smoky(tab, 60.0, -160.0) and not is_smoky(tab, -80.0, -100.0)
}

fn knots_after_pulling(tab: BrowserTab) -> Int {
  wait(500ms)
  expect numbers(tab, "#knots") == [75]
  tab.key_down("up")
  wait(500ms)
  tab.key_up("up")
  wait(500ms)
  numbers(tab, "#knots")[0]
}

test "pulling climbs, and loses speed" { expect knots_after_pulling(take_off()) < 65 }

test "after a roll, pulling dives and gains speed" {
  tab = take_off()
  tab.press("left")
  expect knots_after_pulling(tab) > 85
}

test "a second roll puts the plane upright again" {
  tab = take_off()
  tab.press("left")
  wait(500ms)
  tab.press("right")
  expect knots_after_pulling(tab) < 65
}

test "pushing dives, and WASD flies as the arrows do" {
  set_time_limit(2m)
  (roll, key, does_dive) =
    each(("", "down", true), ("", "s", true), ("", "w", false), ("a", "w", true), ("d", "w", true))

  tab = take_off()
  if roll != "" { tab.press(roll) }
  tab.key_down(key)
  wait(750ms)
  knots = numbers(tab, "#knots")[0]
  expect if does_dive { knots > 80 } else { knots < 70 }
}

test "a key takes the stick from a mouse that's resting in the sky" {
  tab = take_off()
  point_to(tab, 350.0, -160.0)
  expect knots_after_pulling(tab) < 65
}

test "the plane follows the mouse, and writes while its button is down" {
  tab = take_off()
  point_to(tab, 300.0, 120.0)
  tab.pointer_down()
  wait(4s)
  tab.pointer_up()
  wait(250ms)
  expect is_smoky(tab, 0.0, -13.0) and not is_smoky(tab, 0.0, -160.0)
  expect not is_on(tab, "Smoke")
}

test "one finger steers without smoke, and a second works the lever even if it slides off" {
  tab = take_off()
  tab.finger_down(css("#sky"), 800.0, 200.0)
  wait(500ms)
  expect not is_on(tab, "Smoke")
  tab.finger_down("Smoke", 10.0, 10.0, finger: 2)
  tab.finger_move("Smoke", -200.0, 10.0, finger: 2)
  wait(500ms)
  expect is_on(tab, "Smoke")
  tab.finger_up(finger: 2)
  wait(500ms)
  expect not is_on(tab, "Smoke")
}

test "scrubbing takes over from smoke while both are held" {
  tab = take_off()
  tab.key_down("space")
  tab.key_down("x")
  wait(500ms)
  expect is_on(tab, "Scrub") and not is_on(tab, "Smoke")
  tab.key_up("x")
  wait(500ms)
  expect is_on(tab, "Smoke") and not is_on(tab, "Scrub")
}

test "Shift scrubs, and so does a finger on the lever" {
  tab = take_off()
  tab.key_down("shift")
  wait(250ms)
  expect is_on(tab, "Scrub")
  tab.key_up("shift")
  wait(250ms)
  expect not is_on(tab, "Scrub")
  tab.finger_down("Scrub", 10.0, 10.0)
  wait(250ms)
  expect is_on(tab, "Scrub")
  tab.cancel_touch()
  wait(250ms)
  expect not is_on(tab, "Scrub")
}

test "leaving the tab pauses the flight, and lets go of a held key" {
  tab = take_off()
  tab.key_down("x")
  wait(500ms)
  tab.hide()
  tab.show()
  tab.click("Fly on")
  wait(500ms)
  expect not is_on(tab, "Scrub")
}

test "after a pause, Space makes smoke and doesn't press Pause again" {
  tab = take_off()
  tab.click("Pause")
  tab.click("Fly on")
  tab.key_down("space")
  wait(500ms)
  expect is_on(tab, "Smoke")
  tab.key_up("space")
  expect not tab.is_visible("Fly on")
}

test "a pause holds when Space, which was down for smoke, is let go" {
  tab = take_off()
  tab.key_down("space")
  tab.click("Pause")
  tab.key_repeat("space")
  tab.key_up("space")
  expect tab.is_visible("Fly on")
}

test "a key that's held down does just what one press of it does" {
  set_time_limit(3m)
  tab = open_game(screen: small_phone)
  for (button, key, screen) in [
    ("Pause", "escape", "paused"),
    ("Pause", "enter", "paused"),
    ("Pause", "space", "flying"),
    ("Fly on", "escape", "flying"),
    ("Fly on", "enter", "flying"),
    ("Fly on", "space", "flying"),
    ("Villages", "enter", "menu"),
    ("Villages", "space", "menu"),
  ] {
    // A key that toggled on every repeat would be right after an even number of them.
    for repeats in 1..=2 {
      tab.click("Take off")
      if button != "Pause" { tab.click("Pause") }
      tab.focus(button)
      tab.key_down(key)
      for _ in 0..repeats { tab.key_repeat(key) }
      tab.key_up(key)
      expect tab.attribute(css("main"), "class") == "at-{screen} light"

      if screen == "flying" { tab.click("Pause") }
      if screen != "menu" { tab.click("Villages") }
    }
  }
}

test "sound that's turned off stays off after a reload" {
  tab = take_off()
  expect is_on(tab, "Sound")
  tab.click("Sound")
  reload(tab)
  tab.click("Take off")
  expect not is_on(tab, "Sound")
}

test "no order of clicks and reloads breaks the page" {
  set_time_limit(5m)
  open_game().run_random_steps(40)
}
