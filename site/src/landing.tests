// Landing early, as the page shows it.
import test_tabs { BrowserTab, css, wait }
import ./browsing { lay_a_straight_line, numbers, open_game, take_off, write_an_o }

with test_tabs

fn land_from_the_pause(tab: BrowserTab, clock: Str) {
  tab.click("Pause")
  expect tab.texts(css("#clock")) == [clock]
  tab.click("Land now")
}

test "Land now brings the usual last screen and a best fee, and the next flight starts afresh" {
  set_time_limit(10m)
  tab = take_off()
  wait(40s)
  write_an_o(tab)
  tab.resize(320, 568)  // A small sky is quicker to paint.
  var matches = List<Int>()
  for _ in 61..=64 {
    wait(1s)
    matches.push(numbers(tab, ".percent")[1])
  }

  wait(500ms)
  tab.resize(1280, 800)
  land_from_the_pause(tab, "26 s")
  expect matches.map(percent => percent / 10) == [8, 8, 8, 8] and numbers(tab, ".percent")[1] == 81
  expect tab.texts(css("h1, #landing, #paid"))
    == ["Three cheers for Owl!", "Landed with 26 seconds to spare", "Fee 244 coins New best"]
  expect tab.texts(css(".slip :is(tr:last-child:has(td), p)"))
    == ["5 Owl 32 50", "Cheer 162", "Total 244"]
  expect tab.texts(css(".earned + span strong")) == ["True result", "Copperplate"]
  expect tab.is_focused(css("h1")) and tab.is_visible("Next village")

  wait(5s)
  expect tab.color_at(css("#sky"), 898.0, 597.0).g == 0xcf  // This is Owl's balloon.

  tab.resize(320, 568)
  tab.click("Fly again")
  wait(91s)
  tab.resize(1280, 800)
  expect tab.texts(css("#landing, #paid, #clock")) == ["Fee 0 coins", "0 s"]
  tab.reload()
  expect tab.texts(css(".best-fee")) == ["Best fee 244"] and tab.count(css(".earned")) == 2
}

test "Land now waits for the last box, and the pause says so" {
  set_time_limit(5m)
  tab = take_off()
  tab.resize(320, 568)  // A small sky is quicker to paint.
  wait(59500ms)
  for (opened, is_refused) in [("4 of 5 boxes", true), ("5 of 5 boxes", false)] {
    tab.click("Pause")
    expect tab.texts(css("#opened")) == [opened] and tab.is_disabled("Land now") == is_refused
    expect tab.is_visible("You can land once the last box is in.") == is_refused
    tab.click("Fly on")
    wait(1s)
  }
}

// With one election skipped, Owl leads at first in Little Puddle, and Hen in Bluster Head.
test "each landed flight of a tour counts toward it, and toward its village's best" {
  set_time_limit(10m)
  tab = open_game()
  tab.click(css(".village strong", text: "Upper Bramble"))
  tab.click("County tour")
  tab.click("Take off")
  write_an_o(tab)
  tab.resize(320, 568)  // A small sky is quicker to paint.
  wait(58500ms)
  land_from_the_pause(tab, "12 s")
  expect tab.texts(css("#landing, .takings"))
    == ["Landed with 12 seconds to spare", "Fee 84 coins New best", "Tour so far 84 coins"]

  tab.click("On to Upper Bramble")
  tab.click("Take off")
  wait(80500ms)
  land_from_the_pause(tab, "5 s")
  expect tab.texts(css("h1, #landing, .takings")) == [
    "Village stares at empty sky",
    "Landed with 5 seconds to spare",
    "Fee 0 coins",
    "Tour so far 84 coins",
  ]

  tab.click("On to Bluster Head")
  tab.click("Take off")
  lay_a_straight_line(tab)
  wait(64500ms)
  land_from_the_pause(tab, "10 s")
  expect tab.texts(css("#landing, .takings")) == [
    "Landed with 10 seconds to spare",
    "Fee 56 coins New best",
    "Tour 140 coins New best",
    "Rank Puddle Jumper",
  ]

  tab.reload()
  expect tab.texts(css(".best-fee, #best-tour"))
    == ["Best fee 84", "Best fee 56", "Best tour 140, Puddle Jumper"]
}
