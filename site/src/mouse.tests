// The mouse flies the plane from anywhere in the window, but for the buttons.
import test_tabs { BrowserTab, css, wait }
import ./browsing { is_on, numbers, take_off }

with test_tabs

// This goes by the place in the window, since a board lets the pointer through to what's under it.
fn point_at_middle_of(tab: BrowserTab, part: Str) {
  box = tab.bounding_box(part)
  tab.point_at(css("main"), box.x + box.width / 2.0, box.y + box.height / 2.0)
}

test "in a tall window, the mouse pulls up and lays smoke over the match board" {
  set_time_limit(2m)
  tab = take_off()
  tab.resize(960, 1080)
  point_at_middle_of(tab, css("#sky"))
  point_at_middle_of(tab, css(".crowd"))
  wait(1s)
  expect numbers(tab, "#knots")[0] < 75

  tab.pointer_down()
  wait(250ms)
  expect is_on(tab, "Smoke")
  tab.pointer_up()
  wait(250ms)
  expect not is_on(tab, "Smoke")
}

test "a press on Sound lays no smoke if the mouse slips off it" {
  set_time_limit(2m)
  tab = take_off()
  point_at_middle_of(tab, "Sound")
  tab.pointer_down()
  point_at_middle_of(tab, css("#clearing"))
  point_at_middle_of(tab, "Sound")
  tab.pointer_up()
  wait(500ms)
  expect not is_on(tab, "Sound") and not is_on(tab, "Smoke")
}
