// The pilot can see all the smoke that the crowd reads, and where the plane is.
import test_tabs { BrowserTab, css, wait }
import ./browsing { numbers, take_off }

with test_tabs

// Whether the plane's red is anywhere in a square of the canvas.
fn has_red_near(tab: BrowserTab, x: F64, y: F64, reach: Int) -> Bool {
  for down in -reach..=reach by 2 {
    for across in -reach..=reach by 2 {
      color = tab.color_at(css("#sky"), x + F64(across), y + F64(down))
      if color.r > 170 and color.g < 110 and color.b < 90 { return true }
    }
  }

  false
}

test "smoke that's laid off the side of a phone isn't read, there or on any screen" {
  set_time_limit(2m)
  tab = take_off()
  tab.resize(each(390, 1280), 800)
  wait(5250ms)
  tab.key_down("space")
  wait(250ms)
  tab.key_up("space")
  wait(3s)
  expect numbers(tab, ".percent") == [0, 0, 0, 0]
  expect tab.is_visible("The crowd sees an empty sky.")
}

test "no smoke stays behind the match board" {
  set_time_limit(2m)
  tab = take_off()
  tab.resize(1024, 768)
  tab.key_down("space")
  wait(6s)
  tab.key_up("space")
  wait(2s)

  edge = tab.bounding_box(css(".crowd")).x
  heights = List.filled_by(20, step => 140.0 + F64(step) * 4.0)
  expect heights.any(y => tab.color_at(css("#sky"), edge - 40.0, y).r > 175)
  expect not heights.any(y => tab.color_at(css("#sky"), edge + 20.0, y).r > 175)
}

test "a marker shows the plane while it's off the side of a phone" {
  set_time_limit(2m)
  tab = take_off()
  tab.resize(390, 800)
  wait(5500ms)
  expect has_red_near(tab, 364.0, 200.0, 24)
}
