// The bests that the browser remembers.
import test_tabs { BrowserTab, css, open_blank_tab, wait }
import ./browsing { lay_a_straight_line }

with test_tabs

fn open_with(logbook: Str) -> BrowserTab {
  tab = open_blank_tab()
  tab.store(:local, "logbook", logbook)
  tab.resize(320, 568)  // A small sky is quicker to paint.
  tab.visit("/")
  tab.set_frame_rate(4)
  tab
}

// With Hen ahead in Bluster Head, a straight line earns 56 by its eighteenth second.
fn start_earning_56(tab: BrowserTab) {
  tab.click(css(".village strong", text: "Bluster Head"))
  tab.click("Take off")
  while tab.texts(css(".ahead .name")) != ["Hen"] {
    tab.click("Pause")
    tab.click("Start again")
  }

  lay_a_straight_line(tab)
}

test "rosettes that were saved before there were fees stay, beside a new best fee" {
  set_time_limit(5m)
  tab = open_with(`{"rosettes":{"bluster":2}}`)
  expect tab.count(css(".village:last-child .earned")) == 2 and tab.count(css(".best-fee")) == 0

  start_earning_56(tab)
  wait(75s)
  expect tab.texts(css("#paid")) == ["Fee 56 coins New best"]
  tab.click("Villages")
  for _ in 0..2 {
    expect tab.count(css(".village:last-child .earned")) == 2
    expect tab.texts(css(".village:last-child .best-fee")) == ["Best fee 56"]
    expect tab.count(css(".best-fee")) == 1
    tab.reload()
  }
}

test "a fee is judged by the best that any tab has saved, and equaling that isn't new" {
  set_time_limit(5m)
  tab = open_with(`{"fees":{"bluster":55}}`)
  start_earning_56(tab)
  tab.store(:local, "logbook", `{"fees":{"bluster":56,"puddle":1020}}`, is_heard: false)
  wait(75s)
  expect tab.texts(css("#paid")) == ["Fee 56 coins"]
  tab.click("Villages")
  expect tab.texts(css(".best-fee")) == ["Best fee 1,020", "Best fee 56"]
}

test "neither a flight that's started again nor the menu's display saves a fee" {
  set_time_limit(5m)
  before = `{"fees":{"bluster":30}}`
  tab = open_with(before)
  start_earning_56(tab)
  wait(13s)
  expect tab.texts(css("#fee")) == ["56"]
  tab.click("Pause")
  tab.click("Start again")
  expect tab.texts(css("#fee")) == ["0"]
  tab.click("Pause")
  tab.click("Villages")
  wait(75s)
  expect tab.texts(css(".best-fee")) == ["Best fee 30"] and tab.stored(:local, "logbook") == before
}

test "the menu gives the best tour with its rank" {
  (total, shown) = each((1399, "1,399, Barnstormer"), (1400, "1,400, Skywriter"))
  expect open_with("\{\"tour\":{total}}").texts(css("#best-tour")) == ["Best tour {shown}"]
}
