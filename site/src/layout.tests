import test_tabs { css, wait }
import ./browsing { open_game, take_off }

with test_tabs

test "on a small phone, neither the boards nor the levers cover the sky" {
  tab = take_off()
  tab.resize(360, 600)
  wait(250ms)
  sky = tab.bounding_box(css("#sky"))
  expect sky.width == 360.0 and sky.height > 320.0
  for panel in [".count", ".crowd", ".cockpit"] {
    expect not tab.bounding_box(css(panel)).overlaps(sky)
  }
}

test "on a phone that's on its side, Take off shows without scrolling" {
  tab = open_game()
  tab.resize(844, 360)
  button = tab.bounding_box("Take off")
  expect button.y + button.height < 340.0
}
