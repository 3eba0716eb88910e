// What's painted on the canvas.
import test_tabs { BrowserTab, css, wait }
import ./support/flying { lay_a_straight_line }
import ./support/looking { expect_outline, is_on, is_smoky, numbers, on_screen, writing_area }
import ./support/setup { desktop, open_game, take_off, upright_phone }

with test_tabs

test "there's blue sky above and green grass below" {
  tab = open_game()
  wait(500ms)
  (above, below) = (tab.color_at(css("#sky"), 640.0, 5.0), tab.color_at(css("#sky"), 5.0, 745.0))
  expect above.b > above.g and below.g > below.b
}

test "smoke is drawn where the plane flew while Space was held" {
  tab = take_off()
  tab.key_down("space")
  wait(2s)
  expect is_on(tab, "Smoke")
  tab.key_up("space")
  wait(2s)
  expect not is_on(tab, "Smoke")
  expect is_smoky(tab, -280.0, -160.0) and is_smoky(tab, -80.0, -160.0)
  expect not is_smoky(tab, 60.0, -160.0) and not is_smoky(tab, -80.0, -100.0)
}

// The guide is a pale band, so it's lighter than the bare sky at the same height.
fn has_guide(tab: BrowserTab, x: F64, y: F64) -> Bool {
  (across, down) = on_screen(x, y)
  bare = [20.0, 330.0, 950.0].map(edge => Int(tab.color_at(css("#sky"), edge, down).r)).sorted()[0]
  tab.color_at(css("#sky"), across, down).r > bare + 20
}

test "the guide in the sky is the leader's initial" {
  tab = take_off()
  wait(250ms)
  guide = (has_guide(tab, 0.0, -220.0), has_guide(tab, 180.0, -70.0), has_guide(tab, 60.0, 25.0))
  shown = match guide {
    (true, false, false) => "Cow"
    (true, true, false) => "Owl"
    (true, false, true) => "Goose"
    (false, true, false) => "Unicorn"
    else => "no letter"
  }

  expect tab.texts(css(".ahead .name")) == [shown]
}

// How many of some pixels along the plane's first line have the dark ink of a cross.
fn inked_pixels(tab: BrowserTab, from_x: F64 = -320.0) -> Int {
  (across, down) = on_screen(from_x, -153.0)
  List
    .filled_by(10, step => tab.color_at(css("#sky"), across + F64(step) * 3.0, down))
    .count(color => color.r == 0x23 and color.b == 0x44)
}

test "smoke that's off the letter is crossed out" {
  set_time_limit(2m)
  tab = take_off()
  tab.key_down("space")
  wait(1500ms)
  expect inked_pixels(tab) > 0
}

test "a lone stray puff is crossed out too" {
  set_time_limit(2m)
  tab = take_off()
  wait(250ms)

  // In one frame at this rate, the plane goes far enough for just one puff.
  tab.set_frame_rate(12)
  wait(250ms)
  tab.key_down("space")
  wait(84ms)
  tab.key_up("space")
  wait(1s)
  expect tab.has_text(css("#reading"), "The crowd guesses")
  expect inked_pixels(tab, from_x: -272.0) > 0
}

test "flying back through smoke leaves it, unless Scrub is held" {
  set_time_limit(2m)
  tab = take_off()
  tab.key_down("up")
  tab.key_down("space")
  wait(1s)
  tab.key_up("space")
  wait(2s)
  expect is_smoky(tab, -312.0, -162.0) and tab.has_text(css("#reading"), "The crowd guesses")

  tab.key_down("x")
  wait(3500ms)
  expect not is_smoky(tab, -312.0, -162.0) and tab.is_visible("The crowd sees an empty sky.")
}

// Whether the plane's red is anywhere in a square of the canvas.
fn has_red_near(tab: BrowserTab, x: F64, y: F64, reach: Int) -> Bool {
  for down in -reach..=reach by 2 {
    for across in -reach..=reach by 2 {
      color = tab.color_at(css("#sky"), x + F64(across), y + F64(down))
      if color.r > 170 and color.g < 110 and color.b < 90 { return true }
    }
  }

  false
}

test "smoke that's laid off the side of a phone isn't read, there or on any screen" {
  set_time_limit(2m)
  tab = take_off(screen: each(upright_phone, desktop))
  wait(5250ms)
  tab.key_down("space")
  wait(250ms)
  tab.key_up("space")
  wait(3s)
  expect numbers(tab, ".percent") == [0, 0, 0, 0]
  expect tab.is_visible("The crowd sees an empty sky.")
}

test "no smoke stays behind the match board" {
  set_time_limit(2m)
  tab = take_off(screen: (1024, 768))
  lay_a_straight_line(tab)
  wait(2s)

  edge = tab.bounding_box(css(".crowd")).x
  heights = List.filled_by(20, step => 140.0 + F64(step) * 4.0)
  expect heights.any(y => tab.color_at(css("#sky"), edge - 40.0, y).r > 175)
  expect not heights.any(y => tab.color_at(css("#sky"), edge + 20.0, y).r > 175)
}

test "a marker shows the plane while it's off the side of a phone" {
  set_time_limit(2m)
  tab = take_off(screen: upright_phone)
  wait(5500ms)
  expect has_red_near(tab, 364.0, 200.0, 24)
}

test "the marker shows while the plane is behind a board, and not where there's room to see it" {
  set_time_limit(2m)
  (width, is_marked) = each((1024, true), (1600, false))
  tab = take_off(screen: (width, 768))
  wait(5500ms)
  expect_outline(tab)
  area = writing_area(tab)
  expect has_red_near(tab, area.x + area.width * 0.94, area.y + area.height * 0.3, 12) == is_marked
}

// Some pixels along the street, where the van drives and the placards bob.
fn street_colors(tab: BrowserTab) -> List<Int> {
  List.filled_by(24, step => Int(tab.color_at(css("#sky"), F64(step) * 25.0, 720.0).g))
}

test "with reduced motion, the menu holds still but a flight goes on" {
  set_time_limit(2m)
  tab = open_game()
  at_first = street_colors(tab)
  wait(3s)
  tab.set_reduced_motion(true)
  wait(500ms)
  stilled = street_colors(tab)
  wait(1s)
  expect stilled != at_first and street_colors(tab) == stilled

  tab.click("Take off")
  wait(1500ms)
  expect tab.texts(css("#clock")) == ["89 s"]
}
