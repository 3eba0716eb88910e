// The pilot can see all the smoke that the crowd reads, and where the plane is.
import page { Rect }
import test_tabs { BoundingBox, BrowserTab, css, wait }
import ../rules/vector { Vector }
import ../rules/writing_area { area_reach }
import ./browsing { camera_of, is_within, numbers, screens }
import ./support/setup { desktop, fast_forward, take_off, upright_phone }

with test_tabs

// Whether the plane's red is anywhere in a square of the canvas.
fn has_red_near(tab: BrowserTab, x: F64, y: F64, reach: Int) -> Bool {
  for down in -reach..=reach by 2 {
    for across in -reach..=reach by 2 {
      color = tab.color_at(css("#sky"), x + F64(across), y + F64(down))
      if color.r > 170 and color.g < 110 and color.b < 90 { return true }
    }
  }

  false
}

test "smoke that's laid off the side of a phone isn't read, there or on any screen" {
  set_time_limit(2m)
  tab = take_off(screen: each(upright_phone, desktop))
  wait(5250ms)
  tab.key_down("space")
  wait(250ms)
  tab.key_up("space")
  wait(3s)
  expect numbers(tab, ".percent") == [0, 0, 0, 0]
  expect tab.is_visible("The crowd sees an empty sky.")
}

test "no smoke stays behind the match board" {
  set_time_limit(2m)
  tab = take_off(screen: (1024, 768))
  tab.key_down("space")
  wait(6s)
  tab.key_up("space")
  wait(2s)

  edge = tab.bounding_box(css(".crowd")).x
  heights = List.filled_by(20, step => 140.0 + F64(step) * 4.0)
  expect heights.any(y => tab.color_at(css("#sky"), edge - 40.0, y).r > 175)
  expect not heights.any(y => tab.color_at(css("#sky"), edge + 20.0, y).r > 175)
}

test "a marker shows the plane while it's off the side of a phone" {
  set_time_limit(2m)
  tab = take_off(screen: upright_phone)
  wait(5500ms)
  expect has_red_near(tab, 364.0, 200.0, 24)
}

test "the marker shows while the plane is behind a board, and not where there's room to see it" {
  set_time_limit(2m)
  (width, is_marked) = each((1024, true), (1600, false))
  tab = take_off(screen: (width, 768))
  wait(5500ms)
  area = area_on_screen(tab)
  expect has_red_near(tab, area.x + area.width * 0.94, area.y + area.height * 0.3, 12) == is_marked
}

// Where the writing area is in the window. During a flight, its outline has to agree.
fn area_on_screen(tab: BrowserTab) -> BoundingBox {
  (sky, area) = (tab.bounding_box(css("#sky")), camera_of(tab).box_around(Vector {}, area_reach))
  if not tab.is_visible("Fly again") { expect_outline(tab, area) }
  BoundingBox { x: sky.x + area.x, y: sky.y + area.y, width: area.width, height: area.height }
}

fn expect_outline(tab: BrowserTab, area: Rect) {
  // These places are away from the sun, against which the outline doesn't show.
  (x, y) = (area.x + area.width * 0.4, area.y + area.height * 0.08)
  for side in [area.x, area.x + area.width] { expect has_outline(tab, side, y, Vector(1.0, 0.0)) }
  for end in [area.y, area.y + area.height] { expect has_outline(tab, x, end, Vector(0.0, 1.0)) }
}

// The outline is paler than the sky that's a few steps across it.
fn has_outline(tab: BrowserTab, x: F64, y: F64, step: Vector) -> Bool {
  reds = [-4.0, 0.0, 4.0].map(
    steps => tab.color_at(css("#sky"), x + step.x * steps, y + step.y * steps).r
  )
  reds[1] > max(reds[0], reds[2])
}

fn expect_area_in_view(tab: BrowserTab, width: Int, height: Int, panel_count: Int = 9) {
  tab.resize(width, height)
  wait(250ms)
  (sky, area) = (tab.bounding_box(css("#sky")), area_on_screen(tab))
  screen = BoundingBox { x: 0.0, y: 0.0, width: F64(width), height: F64(height) }
  expect is_within(area, sky) and is_within(sky, screen)
  panels = tab.bounding_boxes(css(".board, .purse, .news, .cockpit > *, .gazette, .slip-board"))
  expect panels.size == panel_count
  expect panels.filter(panel => panel.overlaps(area) or not is_within(panel, screen)) == []
}

test "on every screen, all of the writing area is in view at the first box, the last and the end" {
  set_time_limit(10m)
  tab = take_off(has_touch: each(false, true))
  for (width, height) in screens { expect_area_in_view(tab, width, height) }

  fast_forward(tab, 57s)
  expect tab.has_text(css(".news"), "Last box")
  for (width, height) in screens { expect_area_in_view(tab, width, height) }

  fast_forward(tab, 27s)
  for (width, height) in screens {
    has_slip = width >= 600 and height >= 580
    expect_area_in_view(tab, width, height, panel_count: if has_slip { 4 } else { 3 })
    expect is_within(tab.bounding_box("Fly again"), tab.bounding_box(css(".gazette")))
  }
}

// These are the heights that the guide had before there was a writing area.
test "the guide gives up none of its height on an upright phone" {
  set_time_limit(2m)
  tab = take_off()
  for (width, height, guide) in [
    (390, 800, 214.0), (390, 664, 194.0), (360, 600, 165.0), (320, 568, 150.0),
  ] {
    tab.resize(width, height)
    wait(250ms)
    expect area_on_screen(tab).height / 600.0 * 440.0 >= guide
  }
}

test "the mouse leads to the place that it's over, where the panels have squeezed the sky" {
  set_time_limit(2m)
  tab = take_off(screen: (800, 790))
  wait(250ms)

  // The plane takes off 140 below the area's top, and stays level only if it's led along that line.
  area = area_on_screen(tab)
  tab.point_at(css("#sky"), 400.0, area.y + area.height * 140.0 / 600.0)
  wait(1s)
  expect numbers(tab, "#knots") == [75]
}
