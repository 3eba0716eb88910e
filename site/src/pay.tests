// What the page shows of the fee.
import test_tabs { BrowserTab, css, wait }
import ./browsing { lay_a_straight_line, take_off }

with test_tabs

fn purse(tab: BrowserTab) -> List<Text> { tab.texts(css("#fee, #wages, #scoop, #crier")) }

// Hen leads the first election there, so a straight line is paid 4 for each of seconds 5 to 18.
fn start_earning() -> BrowserTab {
  tab = take_off(village: "Bluster Head")
  tab.resize(320, 568)  // A small sky is quicker to paint.
  tab
}

test "the fee, the latest second's wages and the boxes toward Town crier show in flight" {
  set_time_limit(2m)
  tab = start_earning()
  expect tab.texts(css(".ahead .name")) == ["Hen"] and purse(tab) == ["0", "no pay", "–", "0 of 3"]
  lay_a_straight_line(tab)
  wait(8500ms)
  expect purse(tab) == ["40", "+4", "–", "0 of 3"]
  wait(1s)
  expect purse(tab) == ["44", "+4", "–", "1 of 3"]
  wait(3s)
  expect purse(tab) == ["56", "+4", "–", "1 of 3"]
  wait(1s)
  expect purse(tab) == ["56", "no pay", "–", "1 of 3"]
}

fn pause_for_a_minute(tab: BrowserTab) {
  tab.click("Pause")
  wait(1m)
  tab.click("Fly on")
}

test "a pause stops the wages, and an open scoop's time" {
  set_time_limit(5m)
  tab = start_earning()
  lay_a_straight_line(tab)
  wait(500ms)
  pause_for_a_minute(tab)
  expect purse(tab) == ["8", "+4", "–", "0 of 3"]

  wait(30s)
  expect purse(tab) == ["56", "no pay", "4 s left", "1 of 3"]
  pause_for_a_minute(tab)
  expect purse(tab) == ["56", "no pay", "4 s left", "1 of 3"]
  wait(3s)
  expect tab.texts(css("#scoop")) == ["1 s left"]
  wait(1s)
  expect tab.texts(css("#scoop")) == ["–"]
}
