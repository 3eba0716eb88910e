// What the page shows of the fee.
import test_tabs { BrowserTab, css, wait }
import ./support/flying { lay_a_straight_line, write_an_o }
import ./support/looking { numbers, on_screen }
import ./support/setup { desktop, resize, small_phone, take_off }

with test_tabs

fn purse(tab: BrowserTab) -> List<Text> { tab.texts(css("#fee, #wages, #scoop, #crier")) }

// With Hen ahead, a straight line is paid 4 for each of seconds 5 to 18.
test "the fee, the latest second's wages and the boxes toward Town crier show in flight" {
  set_time_limit(2m)
  tab = take_off(village: "Bluster Head", screen: small_phone)
  expect tab.texts(css(".ahead .name")) == ["Hen"] and purse(tab) == ["0", "no pay", "–", "0 of 3"]
  lay_a_straight_line(tab)
  wait(8500ms)
  expect purse(tab) == ["40", "+4", "–", "0 of 3"]
  wait(1s)
  expect purse(tab) == ["44", "+4", "–", "1 of 3"]
  wait(3s)
  expect purse(tab) == ["56", "+4", "–", "1 of 3"]
  wait(1s)
  expect purse(tab) == ["56", "no pay", "–", "1 of 3"]
}

fn pause_for_a_minute(tab: BrowserTab) {
  tab.click("Pause")
  wait(1m)
  tab.click("Fly on")
}

test "a pause stops the wages, and an open scoop's time" {
  set_time_limit(5m)
  tab = take_off(village: "Bluster Head", screen: small_phone)
  lay_a_straight_line(tab)
  wait(500ms)
  pause_for_a_minute(tab)
  expect purse(tab) == ["8", "+4", "–", "0 of 3"]

  wait(30s)
  expect purse(tab) == ["56", "no pay", "4 s left", "1 of 3"]
  pause_for_a_minute(tab)
  expect purse(tab) == ["56", "no pay", "4 s left", "1 of 3"]
  wait(3s)
  expect tab.texts(css("#scoop")) == ["1 s left"]
  wait(1s)
  expect tab.texts(css("#scoop")) == ["–"]
}

// Whether a tossed coin's gold is anywhere along a line across the scene.
fn has_coin_at(tab: BrowserTab, y: F64) -> Bool {
  List.filled_by(60, step => on_screen(F64(step - 30) * 10.0, y)).any(((across, down)) => {
    color = tab.color_at(css("#sky"), across, down)
    (color.r, color.g, color.b) == (0xff, 0xc9, 0x3c)
  })
}

test "a scoop is announced, and the crowd tosses coins below the smoke unless motion is reduced" {
  set_time_limit(10m)
  is_calm = each(false, true)
  tab = take_off()
  tab.set_reduced_motion(is_calm)
  wait(40s)
  write_an_o(tab)
  expect tab.texts(css(".ahead .name, .ahead .initial")) == ["Owl", "O"]
  expect purse(tab) == ["0", "no pay", "10 s left", "0 of 3"] and not has_coin_at(tab, 400.0)

  wait(1s)
  expect purse(tab) == ["58", "+8", "+50!", "0 of 3"]
  expect tab.texts(css(".purse [role=status]")) == ["Scoop! That’s 50 coins."]
  wait(750ms)
  expect has_coin_at(tab, 400.0) == not is_calm and not has_coin_at(tab, 300.0)
  wait(500ms)
  expect purse(tab) == ["66", "+8", "+50!", "0 of 3"]
}

fn slip(tab: BrowserTab) -> List<Text> { tab.texts(css(".slip :is(tr, p)")) }

test "the last screen has the fee and its pay slip, which don't move however long it's left" {
  set_time_limit(10m)
  tab = take_off()
  var leaders = tab.texts(css(".ahead .name"))
  for time in [16s, 15s] {
    wait(time)
    leaders += tab.texts(css(".ahead .name"))
  }

  wait(9s)
  write_an_o(tab)
  resize(tab, small_phone)
  var matches = List<Int>()
  for _ in 61..=90 {
    wait(1s)
    matches.push(numbers(tab, ".percent")[1])
  }

  resize(tab, desktop)
  expect leaders == ["Cow", "Cow", "Unicorn"]
  expect (matches.sum(percent => percent / 10), matches[29]) == (222, 75)
  paid: List<Text> = [
    "Box Leader Wages Scoop", "1 Cow 0 0", "2 Cow 0 0", "3 Unicorn 0 0", "4 Unicorn 0 0",
    "5 Owl 222 50", "Cheer 150", "Total 422",
  ]

  expect slip(tab) == paid and tab.texts(css("#paid strong")) == ["422 coins"]
  expect not tab.is_visible(css(".slip-button"))

  resize(tab, small_phone)
  wait(1m)
  expect slip(tab) == [] and tab.texts(css("#paid strong")) == ["422 coins"]
  tab.press_in(css(".slip-button"), "enter")
  expect slip(tab) == paid
}
