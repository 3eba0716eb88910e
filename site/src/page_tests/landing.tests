// Landing early, as the page shows it.
import test_tabs { BrowserTab, becomes_true, css, wait }
import ./support/flying { lay_a_straight_line, write_an_o }
import ./support/looking { is_smoky, numbers }
import ./support/setup {
  desktop, fast_forward, open_game, reload, resize, small_phone, start_tour, take_off,
}

with test_tabs

fn land_from_the_pause(tab: BrowserTab, clock: Str) {
  tab.click("Pause")
  expect tab.texts(css("#clock")) == [clock]
  tab.click("Land now")
}

test "Land now brings the usual last screen and a best fee, and the next flight starts afresh" {
  set_time_limit(10m)
  tab = take_off()
  wait(40s)
  write_an_o(tab)
  resize(tab, small_phone)
  var matches = List<Int>()
  for _ in 61..=64 {
    wait(1s)
    matches.push(numbers(tab, ".percent")[1])
  }

  wait(500ms)
  resize(tab, desktop)
  land_from_the_pause(tab, "26 s")
  expect matches.map(percent => percent / 10) == [8, 8, 8, 8] and numbers(tab, ".percent")[1] == 81
  expect tab.texts(css("h1, #landing, #paid"))
    == ["Three cheers for Owl!", "Landed with 26 seconds to spare", "Fee 244 coins New best"]
  expect tab.texts(css(".slip :is(tr:last-child:has(td), p)"))
    == ["5 Owl 32 50", "Cheer 162", "Total 244"]
  expect tab.texts(css(".earned + span strong")) == ["True result", "Copperplate"]
  expect tab.is_focused(css("h1")) and tab.is_visible("Next village")

  wait(5s)
  expect tab.color_at(css("#sky"), 898.0, 597.0).g == 0xcf  // This is Owl's balloon.

  tab.click("Fly again")
  fast_forward(tab, 91s)
  expect tab.texts(css("#landing, #paid, #clock")) == ["Fee 0 coins", "0 s"]
  reload(tab)
  expect tab.texts(css(".best-fee")) == ["Best fee 244"] and tab.count(css(".earned")) == 2
}

test "Land now waits for the last box, and the pause says so" {
  set_time_limit(5m)
  tab = take_off(screen: small_phone)
  wait(59500ms)
  for (opened, is_refused) in [("4 of 5 boxes", true), ("5 of 5 boxes", false)] {
    tab.click("Pause")
    expect tab.texts(css("#opened")) == [opened] and tab.is_disabled("Land now") == is_refused
    expect tab.is_visible("You can land once the last box is in.") == is_refused
    tab.click("Fly on")
    wait(1s)
  }
}

test "each landed flight of a tour counts toward it, and toward its village's best" {
  set_time_limit(10m)
  tab = start_tour()
  tab.click("Take off")
  write_an_o(tab)
  resize(tab, small_phone)
  wait(58500ms)
  land_from_the_pause(tab, "12 s")
  expect tab.texts(css("#landing, .takings"))
    == ["Landed with 12 seconds to spare", "Fee 84 coins New best", "Tour so far 84 coins"]

  tab.click("On to Upper Bramble")
  tab.click("Take off")
  wait(80500ms)
  land_from_the_pause(tab, "5 s")
  expect tab.texts(css("h1, #landing, .takings")) == [
    "Village stares at empty sky",
    "Landed with 5 seconds to spare",
    "Fee 0 coins",
    "Tour so far 84 coins",
  ]

  tab.click("On to Bluster Head")
  tab.click("Take off")
  lay_a_straight_line(tab)
  wait(64500ms)
  land_from_the_pause(tab, "10 s")
  expect tab.texts(css("#landing, .takings")) == [
    "Landed with 10 seconds to spare",
    "Fee 56 coins New best",
    "Tour 140 coins New best",
    "Rank Puddle Jumper",
  ]

  reload(tab)
  expect tab.texts(css(".best-fee, #best-tour"))
    == ["Best fee 84", "Best fee 56", "Best tour 140, Puddle Jumper"]
}

// With Hen ahead, a straight line earns 56.
fn fly_a_line_until_ten_seconds_are_left() -> BrowserTab {
  tab = take_off(village: "Bluster Head", screen: small_phone)
  lay_a_straight_line(tab)
  wait(64500ms)
  expect tab.texts(css("#clock")) == ["10 s"]
  tab
}

// The paper's figures, the matches, and the smoke's color all along the line that was laid.
fn outcome(tab: BrowserTab) -> (List<Text>, List<Int>, List<Bool>) {
  resize(tab, desktop)
  wait(250ms)
  smoke = List.filled_by(72, step => is_smoky(tab, F64(step - 36) * 10.0, -160.0))
  (tab.texts(css("#landing, #paid, #clock")), numbers(tab, ".percent"), smoke)
}

test "a minute after L, all is as it was, whatever has been held or pressed" {
  set_time_limit(10m)
  tab = fly_a_line_until_ten_seconds_are_left()
  tab.press("l")
  as_left = outcome(tab)
  expect as_left.0 == ["Landed with 10 seconds to spare", "Fee 56 coins New best", "10 s"]
  expect as_left.2.has(true) and as_left.2.has(false) and tab.count(css(".earned")) == 0

  resize(tab, small_phone)
  for key in ["space", "x", "l"] {
    tab.key_down(key)
    wait(20s)
    tab.key_up(key)
  }

  expect outcome(tab) == as_left
}

test "L lands in a pause too, or with Goals open or Shift held, but not with Ctrl, Alt or Meta" {
  set_time_limit(10m)
  tab = fly_a_line_until_ten_seconds_are_left()
  (buttons, key) = each((0, "shift+l"), (1, "l"), (2, "l"))
  for button in ["Pause", "Goals"][..buttons] { tab.click(button) }
  for chord in ["ctrl+l", "alt+l", "meta+l"] { tab.press(chord) }
  expect not tab.is_visible("Fly again")

  tab.press(key)
  expect tab.is_visible("Landed with 10 seconds to spare") and tab.is_focused(css("h1"))
  expect not tab.is_visible("Fly on") and not tab.is_visible(css(".goals-panel"))
}

test "L does nothing before the last box, paused or not, even if it's held until that comes" {
  set_time_limit(5m)
  tab = take_off(screen: small_phone)
  wait(59500ms)
  tab.click("Pause")
  tab.press("l")
  tab.click("Fly on")
  tab.key_down("l")
  wait(1s)
  tab.key_repeat("l")
  tab.key_up("l")
  wait(1s)
  expect tab.texts(css("#clock")) == ["29 s"] and not tab.is_visible("Fly again")
  tab.press("l")
  expect tab.is_visible("Landed with 29 seconds to spare")
}

fn sky_colors(tab: BrowserTab) -> List<Int> {
  List.filled_by(400, at => {
    Int(tab.color_at(css("#sky"), F64(at % 20) * 16.0, F64(at / 20) * 28.0).g)
  })
}

test "L does nothing on the menu or in a briefing, even once the display has had its last box" {
  set_time_limit(10m)
  (tab, is_tour) = (open_game(screen: small_phone), each(false, true))
  if is_tour { tab.click("County tour") }
  before = tab.screen()
  wait(55s)
  tab.press("l")
  at_press = sky_colors(tab)
  wait(2s)
  expect sky_colors(tab) != at_press
  expect tab.screen() == before and tab.stored(:local, "logbook") is none
}

test "a landed flight's picture is named after its village" {
  set_time_limit(5m)
  tab = fly_a_line_until_ten_seconds_are_left()
  tab.press("l")
  tab.click("Save a picture")
  expect becomes_true(5s, () => tab.downloads().size == 1)
  expect tab.downloads()[0].name == "smoke-over-bluster.png"
}
