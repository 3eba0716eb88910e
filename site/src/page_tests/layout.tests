// What fits in which window, screen by screen.
import test_tabs { BrowserTab, css, wait }
import ./support/fitting {
  expect_area_in_view, expect_panels_fit, has_slip_board, is_in_window, is_within, screens,
  smallest, tightest,
}
import ./support/flying { lay_a_straight_line }
import ./support/looking { expect_outline, writing_area }
import ./support/setup {
  Screen, fast_forward, open_game, resize, small_phone, take_off, upright_phone,
}

with test_tabs

// The menu and the briefings

fn expect_poster_fits(tab: BrowserTab) {
  for screen in screens[..] + tightest[..] {
    if screen.1 < 320 { continue }  // That's too short to be meant for, and the poster scrolls.
    resize(tab, screen)
    expect_panels_fit(tab, screen, ".poster")
  }
}

test "on a phone that's on its side, Take off shows without scrolling" {
  tab = open_game(screen: (844, 360))
  button = tab.bounding_box("Take off")
  expect button.y + button.height < 340.0
}

test "the menu fits every window, with a best fee for each village and a best tour" {
  set_time_limit(5m)
  logbook = `{"fees":{"puddle":1020,"bramble":1000,"bluster":980},"tour":3000}`
  tab = open_game(has_touch: each(false, true), logbook: logbook)
  expect tab.count(css(".best-fee, #best-tour")) == 4
  expect_poster_fits(tab)
}

// A flight

fn expect_flight_fits(tab: BrowserTab) {
  for screen in tightest[..] + smallest[..] {
    resize(tab, screen)
    expect_area_in_view(tab, screen)
    expect_panels_fit(tab, screen, ".board, .purse, .news, .cockpit")
    expect tab.is_visible(css("#fee"))
  }
}

test "on a small phone, neither the boards nor the levers cover the sky" {
  tab = take_off(screen: (360, 600))
  wait(250ms)
  sky = tab.bounding_box(css("#sky"))
  expect sky.width == 360.0 and sky.height > 320.0
  for panel in [".count", ".crowd", ".cockpit"] {
    expect not tab.bounding_box(css(panel)).overlaps(sky)
  }
}

test "on a touch screen that's on its side, the levers sit side by side" {
  tab = take_off(screen: (844, 360), has_touch: true)
  (smoke, scrub) = (tab.bounding_box("Smoke"), tab.bounding_box("Scrub"))
  expect smoke.y == scrub.y and smoke.height >= 44.0 and smoke.y + smoke.height < 360.0
}

test "at 280 by 915, both levers, the airspeed, Sound and Pause are wholly on the screen" {
  tab = take_off(screen: (280, 915))
  for part in ["Smoke", "Scrub", css(".airspeed"), "Sound", "Pause"] {
    expect is_in_window(tab.bounding_box(part), (280, 915))
  }
}

test "in a narrow window, the boards' headings keep to one line, clear of the first name" {
  set_time_limit(2m)
  tab = take_off()
  for (width, height) in [(280, 568), (280, 915), (320, 915), (430, 1200)] {
    tab.resize(width, height)
    for board in [".count", ".crowd"] {
      header = tab.bounding_box(css("{board} header"))
      [title, figure] = tab.bounding_boxes(css("{board} header > *")) else panic("two are expected")
      expect is_within(title, header) and is_within(figure, header)
      expect title.x + title.width + 4.0 < figure.x
    }
  }
}

test "Sound and Pause are big enough to hit" {
  set_time_limit(2m)
  tab = take_off()
  for (width, height) in [(1280, 800), (390, 800)] {
    tab.resize(width, height)
    for label in ["Sound", "Pause"] {
      button = tab.bounding_box(label)
      expect button.width >= 30.0 and button.height >= 30.0
    }
  }
}

test "on an upright phone, the guide is tall enough to write over" {
  set_time_limit(2m)
  tab = take_off()
  for (screen, least_height) in [
    (upright_phone, 214.0),
    ((390, 664), 194.0),
    ((360, 600), 165.0),
    (small_phone, 150.0),
  ] {
    resize(tab, screen)
    wait(250ms)
    expect_outline(tab)
    expect writing_area(tab).height / 600.0 * 440.0 >= least_height
  }
}

// The pause

fn expect_pause_fits(tab: BrowserTab) {
  for screen in tightest[..] + smallest[..] {
    resize(tab, screen)
    expect_panels_fit(tab, screen, "dialog")
    expect tab.is_visible("Land now")
  }
}

test "a pause before the last box fits too, with its note about landing" {
  set_time_limit(5m)
  tab = open_game(has_touch: each(false, true))
  if each(false, true) { tab.click("County tour") }
  tab.click("Take off")
  tab.click("Pause")
  expect_pause_fits(tab)
}

// The last screen

fn expect_paper_fits(tab: BrowserTab, total: Int) {
  for screen in screens[..] + tightest[..] {
    resize(tab, screen)
    expect_area_in_view(tab, screen)
    expect_panels_fit(tab, screen, ".gazette, .board, .slip-board")
    has_slip = has_slip_board(screen)
    if not has_slip { tab.tap(css(".slip-button")) }
    expect tab.texts(css(".slip tr")).size == 6 and tab.texts(css(".total")) == ["Total {total}"]
    if not has_slip {
      expect_panels_fit(tab, screen, ".slip-panel")
      tab.tap(css(".slip-button"))
    }
  }
}

test "on a phone that's on its side, the last screen shows all four matches" {
  set_time_limit(5m)
  tab = take_off(village: "Bluster Head", screen: (844, 340))
  wait(81s)
  expect tab.is_visible("Fly again")
  matches = tab.bounding_boxes(css(".percent"))
  expect matches.count(box => box.y + box.height <= 340.0) == 4
}

test "a single flight's paper fits every window too" {
  set_time_limit(10m)
  tab = open_game(screen: small_phone, has_touch: true)
  tab.tap("Take off")
  lay_a_straight_line(tab)
  wait(85s)
  expect_paper_fits(tab, 0)
}

// Each screen in turn

// The text stops growing at a height of about 1130, so a taller window is no harder to fit.
fn expect_in_view_when_upright(tab: BrowserTab, controls: Str, control_count: Int) {
  for width in [280, 320, 360, 430, 568] {
    for height in [568, 740, 915, 1200] {
      tab.resize(width, height)
      boxes = tab.bounding_boxes(css(controls))
      expect boxes.size == control_count
      expect boxes.filter(box => not is_in_window(box, (width, height))) == []

      // Nor may a control's words or pictures spill out of it.
      contents = tab.bounding_boxes(css("{controls}, :is({controls}) :is(strong, small, img, svg)"))
      expect contents.filter(part => not boxes.any(box => is_within(part, box))) == []
    }
  }
}

test "in any upright window from 280 by 568, every control is wholly in view" {
  set_time_limit(10m)
  tab = open_game(has_touch: each(false, true))
  expect_in_view_when_upright(tab, "button", 6)

  tab.click("Take off")
  expect_in_view_when_upright(tab, ".cockpit > *", 5)
  tab.click("Pause")
  expect_in_view_when_upright(tab, "dialog button", 5)

  tab.click("Fly on")
  fast_forward(tab, 91s)
  expect_in_view_when_upright(tab, "button", 5)
}

fn expect_outline_in_view(tab: BrowserTab) {
  for screen in screens {
    resize(tab, screen)
    wait(250ms)
    expect_outline(tab)
    expect_area_in_view(tab, screen)
  }
}

test "on every screen, all of the writing area is in view at the first box, the last and the end" {
  set_time_limit(10m)
  tab = open_game(has_touch: each(false, true))
  tab.click("Take off")
  expect_outline_in_view(tab)

  fast_forward(tab, 57s)
  expect tab.has_text(css(".news"), "Last box")
  expect_outline_in_view(tab)

  fast_forward(tab, 27s)
  for screen in screens {
    resize(tab, screen)
    wait(250ms)
    expect_area_in_view(tab, screen)
    expect is_within(tab.bounding_box("Fly again"), tab.bounding_box(css(".gazette")))
  }
}

test "by touch alone, a whole tour can be flown and read in the smallest windows" {
  set_time_limit(15m)
  tab = open_game(screen: (280, 568), has_touch: true)

  // A straight line gets the longest stories, and is paid in Bluster Head, by `hen_starts`.
  for (way_on, fee) in [
    ("County tour", 0),
    ("On to Upper Bramble", 0),
    ("On to Bluster Head", 56),
  ] {
    tab.tap(way_on)
    expect_poster_fits(tab)
    tab.resize(280, 568)
    tab.tap("Take off")
    lay_a_straight_line(tab, by_touch: true)
    for _ in 0..3 {
      expect_flight_fits(tab)
      wait(29s)
    }

    expect_paper_fits(tab, fee)
  }

  expect tab.texts(css(".rank")) == ["Puddle Jumper"] and tab.count(css("mark")) == 2
}

// A straight line gets the longest stories.
fn fly_a_line_and_land(tab: BrowserTab, screen: Screen, flying_time: Duration) {
  resize(tab, screen)
  tab.tap("Take off")
  lay_a_straight_line(tab, by_touch: true)
  wait(flying_time - 15500ms)
  tab.tap("Pause")
  expect_pause_fits(tab)
  resize(tab, screen)
  expect tab.texts(css("#clock")) == ["10 s"]
  tab.tap("Land now")
  expect tab.is_visible("Landed with 10 seconds to spare")
  wait(1s)  // Any sooner, a tap in the same place is dropped as the second half of a double tap.
}

test "by touch alone, a single flight can be landed early in the smallest windows" {
  set_time_limit(10m)
  (tab, screen) = (open_game(has_touch: true), each(smallest))
  fly_a_line_and_land(tab, screen, 90s)
  expect_paper_fits(tab, 0)
}

test "by touch alone, each flight of a tour can be landed early in the smallest windows" {
  set_time_limit(15m)
  tab = open_game(has_touch: true)
  for (way_on, screen, flying_time, fee) in [
    ("County tour", (568, 320), 90s, 0),
    ("On to Upper Bramble", (280, 568), 85s, 0),
    ("On to Bluster Head", (568, 320), 80s, 56),
  ] {
    tab.tap(way_on)
    fly_a_line_and_land(tab, screen, flying_time)
    expect_paper_fits(tab, fee)
  }

  expect tab.texts(css(".rank")) == ["Puddle Jumper"] and tab.count(css("mark")) == 2
}
