// Pausing a flight, and going on with it.
import test_tabs { css, wait }
import ./support/looking { is_on }
import ./support/setup { take_off }

with test_tabs

test "a pause stops the clock, and starting again resets it and clears the sky" {
  set_time_limit(2m)
  tab = take_off()
  tab.key_down("space")
  wait(2500ms)
  tab.key_up("space")
  tab.press("escape")
  wait(3s)
  tab.click("Fly on")
  expect tab.texts(css("#clock")) == ["88 s"]
  expect tab.has_text(css("#reading"), "The crowd guesses")
  tab.click("Pause")
  tab.click("Start again")
  expect tab.texts(css("#clock, #reading")) == ["90 s", "The crowd sees an empty sky."]
}

test "leaving the tab pauses the flight, and lets go of a held key" {
  tab = take_off()
  tab.key_down("x")
  wait(500ms)
  tab.hide()
  tab.show()
  tab.click("Fly on")
  wait(500ms)
  expect not is_on(tab, "Scrub")
}

test "after a pause, Space makes smoke and doesn't press Pause again" {
  tab = take_off()
  tab.click("Pause")
  tab.click("Fly on")
  tab.key_down("space")
  wait(500ms)
  expect is_on(tab, "Smoke")
  tab.key_up("space")
  expect not tab.is_visible("Fly on")
}

test "a pause holds when Space, which was down for smoke, is let go" {
  tab = take_off()
  tab.key_down("space")
  tab.click("Pause")
  tab.key_repeat("space")
  tab.key_up("space")
  expect tab.is_visible("Fly on")
}
