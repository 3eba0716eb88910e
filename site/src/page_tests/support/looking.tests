// Questions about what the page shows, and where.
import page { Rect }
import test_tabs { BoundingBox, BrowserTab, css }
import ../../rules/vector { Vector }
import ../../rules/writing_area { area_reach }
import ../../scene/camera { Camera }

pub fn is_on(tab: BrowserTab, lever: Str) -> Bool { tab.attribute(lever, "aria-pressed") == "true" }

// Where a place in the scene is, in a window of 1280 by 800.
pub fn on_screen(x: F64, y: F64) -> (F64, F64) { (640.0 + x / 1.2, (y + 370.0) / 1.2) }

// This is a place in the window, since a board lets a pointer through to what's under it.
pub fn middle_of(tab: BrowserTab, part: Str) -> (F64, F64) {
  box = tab.bounding_box(part)
  (box.x + box.width / 2.0, box.y + box.height / 2.0)
}

pub fn camera_of(tab: BrowserTab) -> Camera {
  (sky, room) = (tab.bounding_box(css("#sky")), tab.bounding_box(css("#clearing")))
  clearing = Rect { x: room.x - sky.x, y: room.y - sky.y, width: room.width, height: room.height }
  Camera { width: sky.width, height: sky.height, clearing }
}

// The sky where letters go is dark, and every smoke is bright. This looks to both sides of the
// place, since a cross that marks stray smoke can cover one of them.
pub fn is_smoky(tab: BrowserTab, x: F64, y: F64) -> Bool {
  (across, down) = on_screen(x, y)
  [-8.0, 8.0].any(aside => {
    color = tab.color_at(css("#sky"), across + aside, down)
    max(color.r, color.g) > 175
  })
}

pub fn numbers(tab: BrowserTab, selector: Str) -> List<Int> {
  tab.texts(css(selector)).map(text => {
    text.replace("%", "").to_int() else panic("that isn't a number")
  })
}

// Where the camera puts the writing area in the window.
pub fn writing_area(tab: BrowserTab) -> BoundingBox {
  (sky, area) = (tab.bounding_box(css("#sky")), camera_of(tab).box_around(Vector {}, area_reach))
  BoundingBox { x: sky.x + area.x, y: sky.y + area.y, width: area.width, height: area.height }
}

// In flight, the painted outline agrees with `writing_area`.
pub fn expect_outline(tab: BrowserTab) {
  area = camera_of(tab).box_around(Vector {}, area_reach)

  // These places are away from the sun, against which the outline doesn't show.
  (x, y) = (area.x + area.width * 0.4, area.y + area.height * 0.08)
  for side in [area.x, area.x + area.width] { expect has_outline(tab, side, y, Vector(1.0, 0.0)) }
  for end in [area.y, area.y + area.height] { expect has_outline(tab, x, end, Vector(0.0, 1.0)) }
}

// The outline is paler than the sky that's a few steps across it.
fn has_outline(tab: BrowserTab, x: F64, y: F64, step: Vector) -> Bool {
  reds = [-4.0, 0.0, 4.0].map(
    steps => tab.color_at(css("#sky"), x + step.x * steps, y + step.y * steps).r
  )
  reds[1] > max(reds[0], reds[2])
}
