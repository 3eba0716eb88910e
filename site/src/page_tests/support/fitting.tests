// What it means for a part of the page to fit its window, and the windows in which that's tried.
import test_tabs { BoundingBox, BrowserTab, css }
import ./looking { writing_area }
import ./setup { Screen }

pub const screens = [
  (390, 800), (800, 390), (1024, 768), (1280, 800), (320, 568), (360, 600), (390, 664),
  (568, 320), (667, 280), (768, 1024), (700, 700), (800, 790), (1920, 1080), (280, 568), (280, 915),
]

pub const smallest = [(280, 568), (568, 320)]

// These are just past the sizes at which the layout changes.
pub const tightest = [
  (280, 641), (280, 741), (600, 580), (599, 600), (600, 600), (581, 320), (581, 341), (581, 421),
  (600, 481), (921, 481),
]

const lines = ":is(h1, h2, p, li, th, td, button, .how > div, header > strong)"

pub fn is_within(inner: BoundingBox, outer: BoundingBox) -> Bool {
  is_between_sides = outer.x <= inner.x and inner.x + inner.width <= outer.x + outer.width
  is_between_sides and outer.y <= inner.y and inner.y + inner.height <= outer.y + outer.height
}

pub fn is_in_window(box: BoundingBox, screen: Screen) -> Bool {
  is_within(box, BoundingBox { x: 0.0, y: 0.0, width: F64(screen.0), height: F64(screen.1) })
}

// A smaller window has a button for the pay slip.
pub fn has_slip_board(screen: Screen) -> Bool { screen.0 >= 600 and screen.1 >= 580 }

// Everything in these panels is in the window, with no scrolling, and clear of everything else.
pub fn expect_panels_fit(tab: BrowserTab, screen: Screen, panels: Str) {
  frames = tab.bounding_boxes(css(panels))
  boxes = tab.bounding_boxes(css(":is({panels}) {lines}"))
  expect frames.filter(frame => not is_in_window(frame, screen)) == []
  expect boxes.filter(box => not frames.any(frame => is_within(box, frame))) == []
  expect boxes.filter(box => boxes.count(other => other.overlaps(box)) > 1) == []
  expect not tab.overflows_horizontally(css("{panels}, :is({panels}) {lines}"))
}

// All of the writing area is in the window, and so is every panel, clear of it.
pub fn expect_area_in_view(tab: BrowserTab, screen: Screen) {
  (sky, area) = (tab.bounding_box(css("#sky")), writing_area(tab))
  expect is_within(area, sky) and is_in_window(sky, screen) and area.height > 100.0

  panels =
    tab.bounding_boxes(css(".board, .purse, .news, .cockpit, .cockpit > *, .gazette, .slip-board"))
  is_in_flight = not tab.is_visible(css(".gazette"))
  expect panels.size == if is_in_flight { 10 } else if has_slip_board(screen) { 4 } else { 3 }
  expect panels.filter(panel => panel.overlaps(area) or not is_in_window(panel, screen)) == []
}
