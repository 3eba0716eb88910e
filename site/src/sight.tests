// The pilot can see all the smoke that the crowd reads, and where the plane is.
import test_tabs { BoundingBox, BrowserTab, css, open_blank_tab, wait }
import ./browsing { numbers, take_off }
import ./rules/writing_area { area_reach }
import ./scene/camera { Camera }

with test_tabs

// Whether the plane's red is anywhere in a square of the canvas.
fn has_red_near(tab: BrowserTab, x: F64, y: F64, reach: Int) -> Bool {
  for down in -reach..=reach by 2 {
    for across in -reach..=reach by 2 {
      color = tab.color_at(css("#sky"), x + F64(across), y + F64(down))
      if color.r > 170 and color.g < 110 and color.b < 90 { return true }
    }
  }

  false
}

test "smoke that's laid off the side of a phone isn't read, there or on any screen" {
  set_time_limit(2m)
  tab = take_off()
  tab.resize(each(390, 1280), 800)
  wait(5250ms)
  tab.key_down("space")
  wait(250ms)
  tab.key_up("space")
  wait(3s)
  expect numbers(tab, ".percent") == [0, 0, 0, 0]
  expect tab.is_visible("The crowd sees an empty sky.")
}

test "no smoke stays behind the match board" {
  set_time_limit(2m)
  tab = take_off()
  tab.resize(1024, 768)
  tab.key_down("space")
  wait(6s)
  tab.key_up("space")
  wait(2s)

  edge = tab.bounding_box(css(".crowd")).x
  heights = List.filled_by(20, step => 140.0 + F64(step) * 4.0)
  expect heights.any(y => tab.color_at(css("#sky"), edge - 40.0, y).r > 175)
  expect not heights.any(y => tab.color_at(css("#sky"), edge + 20.0, y).r > 175)
}

test "a marker shows the plane while it's off the side of a phone" {
  set_time_limit(2m)
  tab = take_off()
  tab.resize(390, 800)
  wait(5500ms)
  expect has_red_near(tab, 364.0, 200.0, 24)
}

const screens = [
  (390, 800), (800, 390), (1024, 768), (1280, 800), (320, 568), (360, 600), (390, 664),
  (568, 320), (667, 280), (768, 1024), (700, 700), (800, 790), (1920, 1080),
]

fn expect_area_in_view(tab: BrowserTab, width: Int, height: Int) {
  tab.resize(width, height)
  wait(250ms)
  sky = tab.bounding_box(css("#sky"))
  camera = Camera { width: sky.width, height: sky.height }
  corner = (area_reach * -1.0 - camera.place_at(0.0, 0.0)) * camera.scale()
  size = area_reach * (2.0 * camera.scale())
  area = BoundingBox { x: sky.x + corner.x, y: sky.y + corner.y, width: size.x, height: size.y }

  screen = BoundingBox { x: 0.0, y: 0.0, width: F64(width), height: F64(height) }
  expect is_within(area, sky) and is_within(sky, screen)
  panels = tab.bounding_boxes(css(".board, .news, .cockpit > *"))
  expect panels.size == 8
  expect panels.filter(panel => panel.overlaps(area) or not is_within(panel, screen)) == []
}

fn is_within(inner: BoundingBox, outer: BoundingBox) -> Bool {
  is_between_sides = outer.x <= inner.x and inner.x + inner.width <= outer.x + outer.width
  is_between_sides and outer.y <= inner.y and inner.y + inner.height <= outer.y + outer.height
}

test "on every screen, all of the writing area is in view at the first box and the last" {
  set_time_limit(10m)
  tab = open_blank_tab()
  if each(false, true) { tab.add_touch_screen() }
  tab.visit("/")
  tab.set_frame_rate(4)
  tab.click("Take off")
  for (width, height) in screens { expect_area_in_view(tab, width, height) }

  tab.resize(320, 568)  // A small sky is quicker to paint.
  wait(57s)
  expect tab.has_text(css(".news"), "Last box")
  for (width, height) in screens { expect_area_in_view(tab, width, height) }
}
