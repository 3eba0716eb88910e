// Flying by the keyboard.
import test_tabs { BrowserTab, css, wait }
import ./support/flying { point_to }
import ./support/looking { is_on, numbers }
import ./support/setup { open_game, small_phone, take_off }

with test_tabs

fn knots_after_pulling(tab: BrowserTab) -> Int {
  wait(500ms)
  expect numbers(tab, "#knots") == [75]
  tab.key_down("up")
  wait(500ms)
  tab.key_up("up")
  wait(500ms)
  numbers(tab, "#knots")[0]
}

test "pulling climbs, and loses speed" { expect knots_after_pulling(take_off()) < 65 }

test "after a roll, pulling dives and gains speed" {
  tab = take_off()
  tab.press("left")
  expect knots_after_pulling(tab) > 85
}

test "a second roll puts the plane upright again" {
  tab = take_off()
  tab.press("left")
  wait(500ms)
  tab.press("right")
  expect knots_after_pulling(tab) < 65
}

test "pushing dives, and WASD flies as the arrows do" {
  set_time_limit(2m)
  (roll, key, does_dive) =
    each(("", "down", true), ("", "s", true), ("", "w", false), ("a", "w", true), ("d", "w", true))

  tab = take_off()
  if roll != "" { tab.press(roll) }
  tab.key_down(key)
  wait(750ms)
  knots = numbers(tab, "#knots")[0]
  expect if does_dive { knots > 80 } else { knots < 70 }
}

test "a key takes the stick from a mouse that's resting in the sky" {
  tab = take_off()
  point_to(tab, 350.0, -160.0)
  expect knots_after_pulling(tab) < 65
}

test "scrubbing takes over from smoke while both are held" {
  tab = take_off()
  tab.key_down("space")
  tab.key_down("x")
  wait(500ms)
  expect is_on(tab, "Scrub") and not is_on(tab, "Smoke")
  tab.key_up("x")
  wait(500ms)
  expect is_on(tab, "Smoke") and not is_on(tab, "Scrub")
}

test "Shift scrubs, and so does a finger on the lever" {
  tab = take_off()
  tab.key_down("shift")
  wait(250ms)
  expect is_on(tab, "Scrub")
  tab.key_up("shift")
  wait(250ms)
  expect not is_on(tab, "Scrub")
  tab.finger_down("Scrub", 10.0, 10.0)
  wait(250ms)
  expect is_on(tab, "Scrub")
  tab.cancel_touch()
  wait(250ms)
  expect not is_on(tab, "Scrub")
}

test "a key that's held down does just what one press of it does" {
  set_time_limit(3m)
  tab = open_game(screen: small_phone)
  for (button, key, screen) in [
    ("Pause", "escape", "paused"),
    ("Pause", "enter", "paused"),
    ("Pause", "space", "flying"),
    ("Fly on", "escape", "flying"),
    ("Fly on", "enter", "flying"),
    ("Fly on", "space", "flying"),
    ("Villages", "enter", "preflight"),
    ("Villages", "space", "preflight"),
  ] {
    // A key that toggled on every repeat would be right after an even number of them.
    for repeats in 1..=2 {
      tab.click("Take off")
      if button != "Pause" { tab.click("Pause") }
      tab.focus(button)
      tab.key_down(key)
      for _ in 0..repeats { tab.key_repeat(key) }
      tab.key_up(key)
      expect tab.attribute(css("main"), "class") == "at-{screen} light"

      if screen == "flying" { tab.click("Pause") }
      if screen != "preflight" { tab.click("Villages") }
    }
  }
}

test "a pull and a push cancel out, until one is let go" {
  tab = take_off()
  tab.key_down("up")
  tab.key_down("down")
  for _ in 0..8 {
    wait(250ms)
    expect numbers(tab, "#knots") == [75]
  }

  tab.key_up("down")
  wait(500ms)
  expect numbers(tab, "#knots")[0] < 70
}

// The airspeed at each quarter second, for a half second with or without ↑, and then a second more.
fn knots_from_take_off(is_pulled: Bool = false, is_mouse_lowered: Bool = false) -> List<Int> {
  tab = take_off()
  wait(250ms)  // The page's first frame only starts its clock.
  if is_pulled { tab.key_down("up") }
  if is_mouse_lowered { point_to(tab, 0.0, 300.0) }
  var knots = List<Int>()
  for quarter in 1..=6 {
    wait(250ms)
    knots.extend(numbers(tab, "#knots"))
    if quarter == 2 and is_pulled { tab.key_up("up") }
  }

  tab.close()
  knots
}

test "a move of the mouse while ↑ is held counts for nothing, even once ↑ is let go" {
  set_time_limit(2m)
  climb = knots_from_take_off(is_pulled: true)
  expect climb[5] < 65
  expect knots_from_take_off(is_pulled: true, is_mouse_lowered: true) == climb
  expect knots_from_take_off(is_mouse_lowered: true)[5] > 85
}

test "with Ctrl held, Space lays no smoke" {
  tab = take_off()
  tab.key_down("ctrl")
  tab.key_down("space")
  wait(1s)
  expect not is_on(tab, "Smoke") and tab.is_visible("The crowd sees an empty sky.")
}

test "the first letter in README.md is read as an O, even if its timing is rough" {
  set_time_limit(2m)
  (delay, held) = each((1s, 3s), (2s, 3500ms))
  tab = take_off()
  wait(delay)
  for key in ["down", "space"] { tab.key_down(key) }
  wait(held)
  for key in ["down", "space"] { tab.key_up(key) }
  wait(1s)
  expect tab.texts(css("#reading")) == ["The crowd reads O, not C."]
  expect 80 <= numbers(tab, ".percent")[1] <= 90
}
