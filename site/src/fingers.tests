// The controls of a flight, with several fingers on the screen at once.
import test_tabs { BrowserTab, css, open_blank_tab, wait }
import ./browsing { is_on }

with test_tabs

const phones = [(390, 800), (568, 320)]

fn take_off_by_touch(width: Int, height: Int) -> BrowserTab {
  tab = open_blank_tab()
  tab.add_touch_screen()
  tab.resize(width, height)
  tab.visit("/")
  tab.set_frame_rate(4)
  tab.tap("Take off")
  wait(250ms)  // The page's first frame only starts its clock.
  tab
}

// These go by the place in the window, since a board lets a finger through to what's under it.
fn middle_of(tab: BrowserTab, part: Str) -> (F64, F64) {
  box = tab.bounding_box(part)
  (box.x + box.width / 2.0, box.y + box.height / 2.0)
}

fn touch(tab: BrowserTab, part: Str, finger: Int) {
  (x, y) = middle_of(tab, part)
  tab.finger_down(css("main"), x, y, finger: finger)
}

fn tap_with(tab: BrowserTab, part: Str, finger: Int) {
  touch(tab, part, finger)
  tab.finger_up(finger: finger)
}

test "Sound and Pause answer a second finger, and lifting the first presses nothing" {
  set_time_limit(2m)
  ((width, height), held) = (each(phones), each(css("#clearing"), "Smoke"))
  tab = take_off_by_touch(width, height)
  touch(tab, held, 1)
  wait(1s)
  tap_with(tab, "Sound", 2)
  expect not is_on(tab, "Sound")
  tap_with(tab, "Sound", 2)
  expect is_on(tab, "Sound")
  tap_with(tab, "Pause", 2)
  expect tab.is_visible("Fly on")

  tab.finger_up()
  wait(2s)
  expect tab.is_visible("Fly on") and tab.texts(css("#clock")) == ["89 s"]
  expect not tab.is_visible(css(".goals"))
  tab.tap("Fly on")
  wait(1s)
  expect tab.texts(css("#clock")) == ["88 s"] and not is_on(tab, "Smoke")
}
