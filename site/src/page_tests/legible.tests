// All of a tour can be read, and worked by touch, in every window that the game is meant for.
import test_tabs { BoundingBox, BrowserTab, css, wait }
import ../rules/vector { Vector }
import ../rules/writing_area { area_reach }
import ./browsing { camera_of, is_within, lay_a_straight_line, screens }
import ./support/setup { open_game, small_phone }

with test_tabs

const smallest = [(280, 568), (568, 320)]

// These are just past the sizes at which the layout changes.
const tightest = [
  (280, 641), (280, 741), (600, 580), (599, 600), (600, 600), (581, 320), (581, 341), (581, 421),
  (600, 481), (921, 481),
]

const flight_panels = ".board, .purse, .news, .cockpit"
const paper_panels = ".gazette, .board, .slip-board"
const lines = ":is(h1, h2, p, li, th, td, button, .how > div, header > strong)"

// Everything in these panels is on the screen, with no scrolling, and clear of everything else.
fn expect_legible(tab: BrowserTab, width: Int, height: Int, panels: Str) {
  screen = BoundingBox { x: 0.0, y: 0.0, width: F64(width), height: F64(height) }
  frames = tab.bounding_boxes(css(panels))
  boxes = tab.bounding_boxes(css(":is({panels}) {lines}"))
  expect frames.filter(frame => not is_within(frame, screen)) == []
  expect boxes.filter(box => not frames.any(frame => is_within(box, frame))) == []
  expect boxes.filter(box => boxes.count(other => other.overlaps(box)) > 1) == []
  expect not tab.overflows_horizontally(css("{panels}, :is({panels}) {lines}"))
}

fn expect_area_clear_of(tab: BrowserTab, panels: Str) {
  (sky, box) = (tab.bounding_box(css("#sky")), camera_of(tab).box_around(Vector {}, area_reach))
  area = BoundingBox { x: sky.x + box.x, y: sky.y + box.y, width: box.width, height: box.height }
  expect is_within(area, sky) and area.height > 100.0
  expect tab.bounding_boxes(css(panels)).filter(panel => panel.overlaps(area)) == []
}

fn expect_poster_legible(tab: BrowserTab) {
  for (width, height) in screens[..] + tightest[..] {
    if height < 320 { continue }  // That's too short to be meant for, and the poster scrolls.
    tab.resize(width, height)
    expect_legible(tab, width, height, ".poster")
  }
}

fn expect_flight_legible(tab: BrowserTab) {
  for (width, height) in tightest[..] + smallest[..] {
    tab.resize(width, height)
    expect_area_clear_of(tab, flight_panels)
    expect_legible(tab, width, height, flight_panels)
    expect tab.is_visible(css("#fee"))
  }
}

fn expect_paper_legible(tab: BrowserTab, total: Int) {
  for (width, height) in screens[..] + tightest[..] {
    tab.resize(width, height)
    expect_area_clear_of(tab, paper_panels)
    expect_legible(tab, width, height, paper_panels)
    has_slip = width >= 600 and height >= 580
    if not has_slip { tab.tap(css(".slip-button")) }
    expect tab.texts(css(".slip tr")).size == 6 and tab.texts(css(".total")) == ["Total {total}"]
    if not has_slip {
      expect_legible(tab, width, height, ".slip-panel")
      tab.tap(css(".slip-button"))
    }
  }
}

test "by touch alone, a whole tour can be flown and read in the smallest windows" {
  set_time_limit(15m)
  tab = open_game(screen: (280, 568), has_touch: true)

  // A straight line gets the longest stories, and is paid in Bluster Head, where Hen leads.
  for (way_on, fee) in [
    ("County tour", 0),
    ("On to Upper Bramble", 0),
    ("On to Bluster Head", 56),
  ] {
    tab.tap(way_on)
    expect_poster_legible(tab)
    tab.resize(280, 568)
    tab.tap("Take off")
    tab.finger_down("Smoke", 10.0, 10.0)
    wait(6s)
    tab.finger_up()
    for _ in 0..3 {
      expect_flight_legible(tab)
      wait(29s)
    }

    expect_paper_legible(tab, fee)
  }

  expect tab.texts(css(".rank")) == ["Puddle Jumper"] and tab.count(css("mark")) == 2
}

test "a single flight's paper fits every window too" {
  set_time_limit(10m)
  tab = open_game(screen: small_phone, has_touch: true)
  tab.tap("Take off")
  lay_a_straight_line(tab)
  wait(85s)
  expect_paper_legible(tab, 0)
}

fn expect_pause_legible(tab: BrowserTab) {
  for (width, height) in tightest[..] + smallest[..] {
    tab.resize(width, height)
    expect_legible(tab, width, height, "dialog")
    expect tab.is_visible("Land now")
  }
}

// A straight line gets the longest stories.
fn fly_a_line_and_land(tab: BrowserTab, width: Int, height: Int, flying_time: Duration) {
  tab.resize(width, height)
  tab.tap("Take off")
  tab.finger_down("Smoke", 10.0, 10.0)
  wait(6s)
  tab.finger_up()
  wait(flying_time - 15500ms)
  tab.tap("Pause")
  expect_pause_legible(tab)
  tab.resize(width, height)
  expect tab.texts(css("#clock")) == ["10 s"]
  tab.tap("Land now")
  expect tab.is_visible("Landed with 10 seconds to spare")
  wait(1s)  // Any sooner, a tap in the same place is dropped as the second half of a double tap.
}

test "by touch alone, a single flight can be landed early in the smallest windows" {
  set_time_limit(10m)
  (tab, (width, height)) = (open_game(has_touch: true), each(smallest))
  fly_a_line_and_land(tab, width, height, 90s)
  expect_paper_legible(tab, 0)
}

test "by touch alone, each flight of a tour can be landed early in the smallest windows" {
  set_time_limit(15m)
  tab = open_game(has_touch: true)
  for (way_on, (width, height), flying_time, fee) in [
    ("County tour", (568, 320), 90s, 0),
    ("On to Upper Bramble", (280, 568), 85s, 0),
    ("On to Bluster Head", (568, 320), 80s, 56),
  ] {
    tab.tap(way_on)
    fly_a_line_and_land(tab, width, height, flying_time)
    expect_paper_legible(tab, fee)
  }

  expect tab.texts(css(".rank")) == ["Puddle Jumper"] and tab.count(css("mark")) == 2
}

test "a pause before the last box fits too, with its note about landing" {
  set_time_limit(5m)
  tab = open_game(has_touch: each(false, true))
  if each(false, true) { tab.click("County tour") }
  tab.click("Take off")
  tab.click("Pause")
  expect_pause_legible(tab)
}

test "the menu fits every window, with a best fee for each village and a best tour" {
  set_time_limit(5m)
  logbook = `{"fees":{"puddle":1020,"bramble":1000,"bluster":980},"tour":3000}`
  tab = open_game(has_touch: each(false, true), logbook: logbook)
  expect tab.count(css(".best-fee, #best-tour")) == 4
  expect_poster_legible(tab)
}
