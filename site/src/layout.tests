import test_tabs { BoundingBox, BrowserTab, css, open_blank_tab, wait }
import ./browsing { is_within, open_game, take_off }

with test_tabs

test "on a small phone, neither the boards nor the levers cover the sky" {
  tab = take_off()
  tab.resize(360, 600)
  wait(250ms)
  sky = tab.bounding_box(css("#sky"))
  expect sky.width == 360.0 and sky.height > 320.0
  for panel in [".count", ".crowd", ".cockpit"] {
    expect not tab.bounding_box(css(panel)).overlaps(sky)
  }
}

test "on a phone that's on its side, Take off shows without scrolling" {
  tab = open_game()
  tab.resize(844, 360)
  button = tab.bounding_box("Take off")
  expect button.y + button.height < 340.0
}

test "on a phone that's on its side, the last screen shows all four matches" {
  set_time_limit(5m)
  tab = take_off(village: "Bluster Head")
  tab.resize(844, 340)
  wait(81s)
  expect tab.is_visible("Fly again")
  matches = tab.bounding_boxes(css(".percent"))
  expect matches.count(box => box.y + box.height <= 340.0) == 4
}

// Some pixels along the street, where the van drives and the placards bob.
fn street_colors(tab: BrowserTab) -> List<Int> {
  List.filled_by(24, step => Int(tab.color_at(css("#sky"), F64(step) * 25.0, 720.0).g))
}

test "with reduced motion, the menu holds still but a flight goes on" {
  set_time_limit(2m)
  tab = open_game()
  at_first = street_colors(tab)
  wait(3s)
  tab.set_reduced_motion(true)
  wait(500ms)
  stilled = street_colors(tab)
  wait(1s)
  expect stilled != at_first and street_colors(tab) == stilled

  tab.click("Take off")
  wait(1500ms)
  expect tab.texts(css("#clock")) == ["89 s"]
}

test "on a touch screen that's on its side, the levers sit side by side" {
  tab = open_blank_tab()
  tab.add_touch_screen()
  tab.resize(844, 360)
  tab.visit("/")
  tab.click("Take off")
  (smoke, scrub) = (tab.bounding_box("Smoke"), tab.bounding_box("Scrub"))
  expect smoke.y == scrub.y and smoke.height >= 44.0 and smoke.y + smoke.height < 360.0
}

test "at 280 by 915, both levers, the airspeed, Sound and Pause are wholly on the screen" {
  tab = take_off()
  tab.resize(280, 915)
  screen = BoundingBox { x: 0.0, y: 0.0, width: 280.0, height: 915.0 }
  for part in ["Smoke", "Scrub", css(".airspeed"), "Sound", "Pause"] {
    expect is_within(tab.bounding_box(part), screen)
  }
}
