// The mouse flies the plane from anywhere in the window, but for the buttons.
import test_tabs { BrowserTab, css, wait }
import ../rules/plane { Plane }
import ./support/flying { point_to }
import ./support/looking {
  camera_of, expect_outline, is_on, is_smoky, middle_of, numbers, writing_area,
}
import ./support/setup { take_off, upright_phone }

with test_tabs

test "the plane follows the mouse, and writes while its button is down" {
  tab = take_off()
  point_to(tab, 300.0, 120.0)
  tab.pointer_down()
  wait(4s)
  tab.pointer_up()
  wait(250ms)
  expect is_smoky(tab, 0.0, -13.0) and not is_smoky(tab, 0.0, -160.0)
  expect not is_on(tab, "Smoke")
}

fn point_at_middle_of(tab: BrowserTab, part: Str) {
  (x, y) = middle_of(tab, part)
  tab.point_at(css("main"), x, y)
}

test "in a tall window, the mouse pulls up and lays smoke over the match board" {
  set_time_limit(2m)
  tab = take_off(screen: (960, 1080))
  point_at_middle_of(tab, css("#sky"))
  point_at_middle_of(tab, css(".crowd"))
  wait(1s)
  expect numbers(tab, "#knots")[0] < 75

  tab.pointer_down()
  wait(250ms)
  expect is_on(tab, "Smoke")
  tab.pointer_up()
  wait(250ms)
  expect not is_on(tab, "Smoke")
}

test "a press on Sound lays no smoke if the mouse slips off it" {
  set_time_limit(2m)
  tab = take_off()
  point_at_middle_of(tab, "Sound")
  tab.pointer_down()
  point_at_middle_of(tab, css("#clearing"))
  point_at_middle_of(tab, "Sound")
  tab.pointer_up()
  wait(500ms)
  expect not is_on(tab, "Sound") and not is_on(tab, "Smoke")
}

const shapes = [(1280, 800), (568, 320), (700, 700), (800, 1000), (390, 800)]

// The airspeed of a plane that's led from take-off, for a second, to the middle of this part.
fn knots_if_led_to(tab: BrowserTab, part: Str) -> F64 {
  (sky, (x, y)) = (tab.bounding_box(css("#sky")), middle_of(tab, part))
  place = camera_of(tab).place_at(x - sky.x, y - sky.y)
  var plane = Plane {}
  for _ in 0..60 { plane.tick(plane.stick_toward(place)) }
  plane.speed / 2.0
}

test "in every shape of window, the mouse steers and lays smoke over all that isn't a button" {
  set_time_limit(10m)
  tab = take_off()
  wait(250ms)  // The page's first frame only starts its clock.
  for (width, height) in shapes {
    tab.resize(width, height)
    for selector in ["#clearing", ".count", ".crowd", ".purse", ".news", ".airspeed"] {
      tab.press("escape")
      tab.click("Start again")
      knots = knots_if_led_to(tab, css(selector))
      point_at_middle_of(tab, css(selector))
      wait(500ms)
      expect not is_on(tab, "Smoke")
      tab.pointer_down()
      wait(500ms)
      expect is_on(tab, "Smoke") and (F64(numbers(tab, "#knots")[0]) - knots).abs() < 1.0
      tab.pointer_up()
      wait(250ms)
      expect not is_on(tab, "Smoke")
    }
  }
}

test "a press does the job of the part where it began, wherever it's moved and let go" {
  set_time_limit(5m)
  tab = take_off(screen: each((568, 320), upright_phone))
  for start in ["Smoke", "Scrub", "Sound", "Pause", css(".crowd")] {
    point_at_middle_of(tab, start)
    tab.pointer_down()
    for part in [start, css("#clearing"), css(".count"), css(".airspeed"), "Sound"] {
      point_at_middle_of(tab, part)
      wait(250ms)
      expect is_on(tab, "Smoke") == (start == "Smoke" or start == css(".crowd"))
      expect is_on(tab, "Scrub") == (start == "Scrub")
    }

    tab.pointer_up()
    wait(250ms)
    expect not is_on(tab, "Smoke") and not is_on(tab, "Scrub")
  }

  // Only the press that began on Sound was a click on it.
  expect not is_on(tab, "Sound") and not tab.is_visible("Fly on")
}

test "the mouse leads to the place that it's over, where the panels have squeezed the sky" {
  set_time_limit(2m)
  tab = take_off(screen: (800, 790))
  wait(250ms)

  // The plane takes off 140 below the area's top, and stays level only if it's led along that line.
  expect_outline(tab)
  area = writing_area(tab)
  tab.point_at(css("#sky"), 400.0, area.y + area.height * 140.0 / 600.0)
  wait(1s)
  expect numbers(tab, "#knots") == [75]
}

test "a press on a lever doesn't steer, wherever it's moved" {
  tab = take_off()
  point_at_middle_of(tab, "Smoke")
  tab.pointer_down()
  point_at_middle_of(tab, css("#clearing"))
  wait(1s)
  expect is_on(tab, "Smoke") and numbers(tab, "#knots") == [75]
}

test "a button that's held through a pause counts again once the mouse moves" {
  tab = take_off()
  point_to(tab, 0.0, 0.0)
  tab.pointer_down()
  for _ in 0..2 { tab.press("escape") }
  wait(500ms)
  expect not is_on(tab, "Smoke")
  point_to(tab, 100.0, 0.0)
  wait(250ms)
  expect is_on(tab, "Smoke")
}
