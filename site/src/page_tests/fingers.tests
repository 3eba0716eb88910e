// Flying by touch, with one finger or several at once.
import random { Rng }
import test_tabs { BrowserTab, css, wait }
import ./support/looking { is_on, middle_of, numbers }
import ./support/setup { take_off, upright_phone }

with test_tabs

const phones = [upright_phone, (568, 320)]

fn touch(tab: BrowserTab, part: Str, finger: Int) {
  (x, y) = middle_of(tab, part)
  tab.finger_down(css("main"), x, y, finger: finger)
}

fn slide_to(tab: BrowserTab, part: Str, finger: Int) {
  (x, y) = middle_of(tab, part)
  tab.finger_move(css("main"), x, y, finger: finger)
}

fn tap_with(tab: BrowserTab, part: Str, finger: Int) {
  touch(tab, part, finger)
  tab.finger_up(finger: finger)
}

test "Sound and Pause answer a second finger, and lifting the first presses nothing" {
  set_time_limit(2m)
  (tab, held) = (take_off(screen: each(phones), has_touch: true), each(css("#clearing"), "Smoke"))
  wait(250ms)  // The page's first frame only starts its clock.
  touch(tab, held, 1)
  wait(1s)
  tap_with(tab, "Sound", 2)
  expect not is_on(tab, "Sound")
  tap_with(tab, "Sound", 2)
  expect is_on(tab, "Sound")
  tap_with(tab, "Pause", 2)
  expect tab.is_visible("Fly on")

  tab.finger_up()
  wait(2s)
  expect tab.is_visible("Fly on") and tab.texts(css("#clock")) == ["89 s"]
  expect not tab.is_visible(css(".goals"))
  tab.tap("Fly on")
  wait(1s)
  expect tab.texts(css("#clock")) == ["88 s"] and not is_on(tab, "Smoke")
}

// Finger 1 or 2 comes down, slides or is lifted. It may slide onto a button, but never starts
// there.
fn fidget(tab: BrowserTab, edit down: Set<Int>, edit rng: Rng) {
  starts: List<Text> = [css("#clearing"), "Smoke", "Scrub", css(".airspeed"), css(".count")]
  ends = starts + ["Sound", "Pause"]
  finger = 1 + rng.below(2)
  if not down.has(finger) {
    touch(tab, starts[rng.below(starts.size)], finger)
    down.add(finger)
  } else if rng.chance(0.5) {
    slide_to(tab, ends[rng.below(ends.size)], finger)
  } else {
    tab.finger_up(finger: finger)
    down.swap_remove(finger)
  }
}

test "whatever other fingers do, Sound and Pause answer each tap once, and nothing else" {
  set_time_limit(5m)
  screen = each(phones)
  tab = take_off(screen: screen, has_touch: true)
  var rng = random.new(screen.0), down = Set<Int>(), has_sound = true
  for _ in 0..30 {
    button = if rng.chance(0.5) { "Sound" } else { "Pause" }
    for _ in 0..rng.below(4) { fidget(tab, edit down, edit rng) }
    touch(tab, button, 3)
    for _ in 0..rng.below(3) { fidget(tab, edit down, edit rng) }
    expect is_on(tab, "Sound") == has_sound and not tab.is_visible("Fly on")

    tab.finger_up(finger: 3)
    for finger in down { tab.finger_up(finger: finger) }
    down = Set<Int>()
    wait(500ms)
    expect tab.is_visible("Fly on") == (button == "Pause")
    if button == "Pause" { tab.press("escape") } else { has_sound = not has_sound }
    expect is_on(tab, "Sound") == has_sound
  }
}

test "Sound and Pause answer a tap while the browser has taken other fingers for a pinch" {
  set_time_limit(2m)
  tab = take_off(screen: upright_phone, has_touch: true)
  tab.finger_down(css("main"), 20.0, 60.0, finger: 1)
  tab.finger_down(css("main"), 370.0, 60.0, finger: 2)
  tab.finger_move(css("main"), 200.0, 60.0, finger: 2)
  tap_with(tab, "Sound", 3)
  expect not is_on(tab, "Sound")
  tap_with(tab, "Pause", 3)
  expect tab.is_visible("Fly on")
}

test "it's no tap if a finger slides onto Sound or Pause, or off it, or is interrupted" {
  set_time_limit(2m)
  (tab, button) = (take_off(screen: each(phones), has_touch: true), each("Sound", "Pause"))
  for (start, end) in [(css("#clearing"), button), (button, css("#clearing"))] {
    touch(tab, start, 1)
    slide_to(tab, end, 1)
    tab.finger_up()
  }

  touch(tab, button, 1)
  tab.cancel_touch()
  wait(500ms)
  expect is_on(tab, "Sound") and not tab.is_visible("Fly on")
}

test "a lone tap, a click and Enter each work Sound and Pause once, in any order" {
  set_time_limit(2m)
  tab = take_off(screen: each(phones), has_touch: true)
  for done, way in ["tap", "click", "enter", "tap", "enter", "click", "tap"] {
    for button in ["Sound", "Pause"] {
      match way {
        "tap" => tab.tap(button)
        "click" => tab.click(button)
        else => tab.press_in(button, "enter")
      }

      wait(500ms)
    }

    expect tab.is_visible("Fly on")
    tab.click("Fly on")
    expect is_on(tab, "Sound") == (done % 2 == 1)
  }
}

test "a lever is held until the last finger on it is lifted" {
  set_time_limit(2m)
  tab = take_off(screen: upright_phone, has_touch: true)
  wait(250ms)  // The page's first frame only starts its clock.
  for lever in ["Smoke", "Scrub"] {
    for (first_off, last_off) in [(1, 2), (2, 1)] {
      touch(tab, lever, 1)
      touch(tab, lever, 2)
      tab.finger_up(finger: first_off)
      wait(250ms)
      expect is_on(tab, lever)
      tab.finger_up(finger: last_off)
      wait(250ms)
      expect not is_on(tab, lever)
    }
  }

  touch(tab, "Smoke", 1)
  touch(tab, "Scrub", 2)
  wait(250ms)
  expect is_on(tab, "Scrub") and not is_on(tab, "Smoke")
  tab.finger_up(finger: 2)
  wait(250ms)
  expect is_on(tab, "Smoke") and not is_on(tab, "Scrub")
}

test "one finger steers without smoke, and a second works the lever even if it slides off" {
  tab = take_off()
  tab.finger_down(css("#sky"), 800.0, 200.0)
  wait(500ms)
  expect not is_on(tab, "Smoke")
  tab.finger_down("Smoke", 10.0, 10.0, finger: 2)
  tab.finger_move("Smoke", -200.0, 10.0, finger: 2)
  wait(500ms)
  expect is_on(tab, "Smoke")
  tab.finger_up(finger: 2)
  wait(500ms)
  expect not is_on(tab, "Smoke")
}

test "on an upright phone, a finger on a board does nothing" {
  set_time_limit(2m)
  tab = take_off(screen: upright_phone)
  tab.finger_down(css("main"), 300.0, 60.0)
  wait(1s)
  expect numbers(tab, "#knots") == [75] and not is_on(tab, "Smoke")
}
