// The county tour, as the page shows it.
import test_tabs { BrowserTab, css, wait }
import ./support/flying { lay_a_straight_line, write_an_o }
import ./support/setup { reload, resize, small_phone, start_tour }

with test_tabs

fn choices(tab: BrowserTab) -> List<Text> { tab.texts(css(":is(.choices, dialog) button")) }

fn expect_briefing(tab: BrowserTab, village: Str, seconds: Int) {
  expect tab.texts(css("h1")) == [village] and tab.is_focused("Take off")
  expect tab.is_visible("The last box arrives with {seconds} seconds of flying left.")
  expect choices(tab) == ["Take off", "Give up the tour", "Goals"]
}

fn fly_an_o_over_little_puddle(tab: BrowserTab) {
  expect_briefing(tab, "Little Puddle", 30)
  tab.press("enter")
  expect tab.texts(css(".ahead .name")) == ["Owl"]
  write_an_o(tab)
  resize(tab, small_phone)
  wait(71s)
}

test "a tour flies each village once, whatever is cheered, and ends on its total and a rank" {
  set_time_limit(10m)
  tab = start_tour()
  fly_an_o_over_little_puddle(tab)
  expect tab.texts(css(".takings")) == ["Fee 84 coins New best", "Tour so far 84 coins"]
  expect choices(tab)
    == ["On to Upper Bramble", "Give up the tour", "Pay slip", "Goals", "Save a picture"]

  tab.press_in("On to Upper Bramble", "enter")
  expect_briefing(tab, "Upper Bramble", 25)
  tab.click("Take off")
  expect tab.texts(css("#fee, #clock")) == ["85 s", "0"]
  wait(90s)
  expect tab.texts(css("h1, .takings"))
    == ["Village stares at empty sky", "Fee 0 coins", "Tour so far 84 coins"]

  tab.click("On to Bluster Head")
  expect_briefing(tab, "Bluster Head", 20)
  tab.click("Take off")
  lay_a_straight_line(tab)
  wait(80s)
  expect tab.texts(css(".tour li")) == ["Little Puddle 84", "Upper Bramble 0", "Bluster Head 56"]
  expect tab.texts(css(".takings"))
    == ["Fee 56 coins New best", "Tour 140 coins New best", "Rank Puddle Jumper"]
  expect choices(tab) == ["Tour again", "Villages", "Pay slip", "Goals", "Save a picture"]

  tab.click("Tour again")
  expect_briefing(tab, "Little Puddle", 30)
  tab.click("Take off")
  wait(91s)
  expect tab.texts(css(".takings")) == ["Fee 0 coins", "Tour so far 0 coins"]
  tab.click("Give up the tour")
  for _ in 0..2 {
    expect tab.texts(css(".best-fee, #best-tour"))
      == ["Best fee 84", "Best fee 56", "Best tour 140, Puddle Jumper"]
    reload(tab)
  }
}

test "a briefing waits for longer than the display behind it lasts, and saves nothing" {
  set_time_limit(5m)
  tab = start_tour(screen: small_phone)
  wait(85s)
  expect_briefing(tab, "Little Puddle", 30)
  expect tab.stored(:local, "logbook") is none
  tab.click("Give up the tour")
  expect choices(tab) == ["Take off", "County tour", "Goals"]
}

test "giving up or reloading ends a tour, and keeps just its finished flights' bests" {
  set_time_limit(10m)
  tab = start_tour()
  fly_an_o_over_little_puddle(tab)
  tab.click("On to Upper Bramble")
  tab.click("Take off")
  wait(86s)
  tab.click("On to Bluster Head")
  tab.click("Take off")
  lay_a_straight_line(tab)
  wait(13s)
  expect tab.texts(css("#fee")) == ["56"]
  tab.click("Pause")
  expect choices(tab) == ["Fly on", "Land now", "Give up the tour", "Goals"]
  if each(false, true) { reload(tab) } else { tab.click("Give up the tour") }
  expect tab.texts(css(".village:first-child .best-fee")) == ["Best fee 84"]
  expect tab.count(css(".best-fee")) == 1 and tab.count(css("#best-tour")) == 0

  tab.click("Take off")
  wait(91s)
  expect tab.is_visible("Fly again") and tab.texts(css(".takings")) == ["Fee 0 coins"]
}
