// What's painted on the canvas.
import test_tabs { BrowserTab, css, wait }
import ./browsing { expect_outline, numbers, writing_area }
import ./support/setup { desktop, open_game, take_off, upright_phone }

with test_tabs

// Whether the plane's red is anywhere in a square of the canvas.
fn has_red_near(tab: BrowserTab, x: F64, y: F64, reach: Int) -> Bool {
  for down in -reach..=reach by 2 {
    for across in -reach..=reach by 2 {
      color = tab.color_at(css("#sky"), x + F64(across), y + F64(down))
      if color.r > 170 and color.g < 110 and color.b < 90 { return true }
    }
  }

  false
}

test "smoke that's laid off the side of a phone isn't read, there or on any screen" {
  set_time_limit(2m)
  tab = take_off(screen: each(upright_phone, desktop))
  wait(5250ms)
  tab.key_down("space")
  wait(250ms)
  tab.key_up("space")
  wait(3s)
  expect numbers(tab, ".percent") == [0, 0, 0, 0]
  expect tab.is_visible("The crowd sees an empty sky.")
}

test "no smoke stays behind the match board" {
  set_time_limit(2m)
  tab = take_off(screen: (1024, 768))
  tab.key_down("space")
  wait(6s)
  tab.key_up("space")
  wait(2s)

  edge = tab.bounding_box(css(".crowd")).x
  heights = List.filled_by(20, step => 140.0 + F64(step) * 4.0)
  expect heights.any(y => tab.color_at(css("#sky"), edge - 40.0, y).r > 175)
  expect not heights.any(y => tab.color_at(css("#sky"), edge + 20.0, y).r > 175)
}

test "a marker shows the plane while it's off the side of a phone" {
  set_time_limit(2m)
  tab = take_off(screen: upright_phone)
  wait(5500ms)
  expect has_red_near(tab, 364.0, 200.0, 24)
}

test "the marker shows while the plane is behind a board, and not where there's room to see it" {
  set_time_limit(2m)
  (width, is_marked) = each((1024, true), (1600, false))
  tab = take_off(screen: (width, 768))
  wait(5500ms)
  expect_outline(tab)
  area = writing_area(tab)
  expect has_red_near(tab, area.x + area.width * 0.94, area.y + area.height * 0.3, 12) == is_marked
}

// Some pixels along the street, where the van drives and the placards bob.
fn street_colors(tab: BrowserTab) -> List<Int> {
  List.filled_by(24, step => Int(tab.color_at(css("#sky"), F64(step) * 25.0, 720.0).g))
}

test "with reduced motion, the menu holds still but a flight goes on" {
  set_time_limit(2m)
  tab = open_game()
  at_first = street_colors(tab)
  wait(3s)
  tab.set_reduced_motion(true)
  wait(500ms)
  stilled = street_colors(tab)
  wait(1s)
  expect stilled != at_first and street_colors(tab) == stilled

  tab.click("Take off")
  wait(1500ms)
  expect tab.texts(css("#clock")) == ["89 s"]
}
