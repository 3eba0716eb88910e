import test_tabs { BoundingBox, BrowserTab, css, wait }
import ./browsing { is_within }
import ./support/setup { fast_forward, open_game, take_off }

with test_tabs

test "on a small phone, neither the boards nor the levers cover the sky" {
  tab = take_off(screen: (360, 600))
  wait(250ms)
  sky = tab.bounding_box(css("#sky"))
  expect sky.width == 360.0 and sky.height > 320.0
  for panel in [".count", ".crowd", ".cockpit"] {
    expect not tab.bounding_box(css(panel)).overlaps(sky)
  }
}

test "on a phone that's on its side, Take off shows without scrolling" {
  tab = open_game(screen: (844, 360))
  button = tab.bounding_box("Take off")
  expect button.y + button.height < 340.0
}

test "on a phone that's on its side, the last screen shows all four matches" {
  set_time_limit(5m)
  tab = take_off(village: "Bluster Head", screen: (844, 340))
  wait(81s)
  expect tab.is_visible("Fly again")
  matches = tab.bounding_boxes(css(".percent"))
  expect matches.count(box => box.y + box.height <= 340.0) == 4
}

// Some pixels along the street, where the van drives and the placards bob.
fn street_colors(tab: BrowserTab) -> List<Int> {
  List.filled_by(24, step => Int(tab.color_at(css("#sky"), F64(step) * 25.0, 720.0).g))
}

test "with reduced motion, the menu holds still but a flight goes on" {
  set_time_limit(2m)
  tab = open_game()
  at_first = street_colors(tab)
  wait(3s)
  tab.set_reduced_motion(true)
  wait(500ms)
  stilled = street_colors(tab)
  wait(1s)
  expect stilled != at_first and street_colors(tab) == stilled

  tab.click("Take off")
  wait(1500ms)
  expect tab.texts(css("#clock")) == ["89 s"]
}

test "on a touch screen that's on its side, the levers sit side by side" {
  tab = take_off(screen: (844, 360), has_touch: true)
  (smoke, scrub) = (tab.bounding_box("Smoke"), tab.bounding_box("Scrub"))
  expect smoke.y == scrub.y and smoke.height >= 44.0 and smoke.y + smoke.height < 360.0
}

test "at 280 by 915, both levers, the airspeed, Sound and Pause are wholly on the screen" {
  tab = take_off(screen: (280, 915))
  screen = BoundingBox { x: 0.0, y: 0.0, width: 280.0, height: 915.0 }
  for part in ["Smoke", "Scrub", css(".airspeed"), "Sound", "Pause"] {
    expect is_within(tab.bounding_box(part), screen)
  }
}

// The text stops growing at a height of about 1130, so a taller window is no harder to fit.
fn expect_in_view_when_upright(tab: BrowserTab, controls: Str, control_count: Int) {
  for width in [280, 320, 360, 430, 568] {
    for height in [568, 740, 915, 1200] {
      tab.resize(width, height)
      screen = BoundingBox { x: 0.0, y: 0.0, width: F64(width), height: F64(height) }
      boxes = tab.bounding_boxes(css(controls))
      expect boxes.size == control_count and boxes.filter(box => not is_within(box, screen)) == []

      // Nor may a control's words or pictures spill out of it.
      contents = tab.bounding_boxes(css("{controls}, :is({controls}) :is(strong, small, img, svg)"))
      expect contents.filter(part => not boxes.any(box => is_within(part, box))) == []
    }
  }
}

test "in any upright window from 280 by 568, every control is wholly in view" {
  set_time_limit(10m)
  tab = open_game(has_touch: each(false, true))
  expect_in_view_when_upright(tab, "button", 6)

  tab.click("Take off")
  expect_in_view_when_upright(tab, ".cockpit > *", 5)
  tab.click("Pause")
  expect_in_view_when_upright(tab, "dialog button", 5)

  tab.click("Fly on")
  fast_forward(tab, 91s)
  expect_in_view_when_upright(tab, "button", 5)
}

test "in a narrow window, the boards' headings keep to one line, clear of the first name" {
  set_time_limit(2m)
  tab = take_off()
  for (width, height) in [(280, 568), (280, 915), (320, 915), (430, 1200)] {
    tab.resize(width, height)
    for board in [".count", ".crowd"] {
      header = tab.bounding_box(css("{board} header"))
      [title, figure] = tab.bounding_boxes(css("{board} header > *")) else panic("two are expected")
      expect is_within(title, header) and is_within(figure, header)
      expect title.x + title.width + 4.0 < figure.x
    }
  }
}

test "Sound and Pause are big enough to hit" {
  set_time_limit(2m)
  tab = take_off()
  for (width, height) in [(1280, 800), (390, 800)] {
    tab.resize(width, height)
    for label in ["Sound", "Pause"] {
      button = tab.bounding_box(label)
      expect button.width >= 30.0 and button.height >= 30.0
    }
  }
}
