// The bests that the browser remembers.
import test_tabs { BrowserTab, css, wait }
import ./support/flying { lay_a_straight_line }
import ./support/setup { choose_flight, open_game, reload, small_phone }

with test_tabs

// With Hen ahead in Bluster Head, a straight line earns 56 by its eighteenth second.
fn start_earning_56(tab: BrowserTab) {
  choose_flight(tab, "Bluster Head", election: :hen_starts)
  tab.click("Take off")
  lay_a_straight_line(tab)
}

test "a logbook that has only rosettes keeps them, beside a new best fee" {
  set_time_limit(5m)
  tab = open_game(screen: small_phone, logbook: `{"rosettes":{"bluster":2}}`)
  expect tab.count(css(".village:last-child .earned")) == 2 and tab.count(css(".best-fee")) == 0

  start_earning_56(tab)
  wait(75s)
  expect tab.texts(css("#paid")) == ["Fee 56 coins New best"]
  tab.click("Villages")
  for _ in 0..2 {
    expect tab.count(css(".village:last-child .earned")) == 2
    expect tab.texts(css(".village:last-child .best-fee")) == ["Best fee 56"]
    expect tab.count(css(".best-fee")) == 1
    reload(tab)
  }
}

test "a fee is judged by the best that any tab has saved, and equaling that isn't new" {
  set_time_limit(5m)
  tab = open_game(screen: small_phone, logbook: `{"fees":{"bluster":55}}`)
  start_earning_56(tab)
  tab.store(:local, "logbook", `{"fees":{"bluster":56,"puddle":1020}}`, is_heard: false)
  wait(75s)
  expect tab.texts(css("#paid")) == ["Fee 56 coins"]
  tab.click("Villages")
  expect tab.texts(css(".best-fee")) == ["Best fee 1,020", "Best fee 56"]
}

test "neither a flight that's started again nor the menu's display saves a fee" {
  set_time_limit(5m)
  before = `{"fees":{"bluster":30}}`
  tab = open_game(screen: small_phone, logbook: before)
  start_earning_56(tab)
  wait(13s)
  expect tab.texts(css("#fee")) == ["56"]
  tab.click("Pause")
  tab.click("Start again")
  expect tab.texts(css("#fee")) == ["0"]
  tab.click("Pause")
  tab.click("Villages")
  wait(75s)
  expect tab.texts(css(".best-fee")) == ["Best fee 30"] and tab.stored(:local, "logbook") == before
}

test "the menu gives the best tour with its rank" {
  (total, shown) = each((1399, "1,399, Barnstormer"), (1400, "1,400, Skywriter"))
  tab = open_game(screen: small_phone, logbook: "\{\"tour\":{total}}")
  expect tab.texts(css("#best-tour")) == ["Best tour {shown}"]
}

test "a logbook that's cut short opens with no bests, and a flight can be finished" {
  set_time_limit(5m)
  tab = open_game(screen: small_phone, logbook: `{"fees":{"puddle":3`)
  expect tab.count(css(".village")) == 3 and tab.count(css(".earned, .best-fee, #best-tour")) == 0
  tab.click("Take off")
  wait(91s)
  expect tab.is_visible("Fly again") and tab.texts(css("#paid")) == ["Fee 0 coins"]
}
