import test_tabs { css, wait }
import ./browsing { numbers, open_game, take_off }

with test_tabs

test "the tally is the sum of the boxes shown so far, and its leader is the one announced" {
  set_time_limit(5m)
  tab = take_off(village: "Upper Bramble")
  names = tab.texts(css(".name"))
  expect names == ["Fox", "Pig", "Rabbit", "Badger"]

  var sums: List<Int> = [0, 0, 0, 0]
  for box in 1..=5 {
    wait(if box == 1 { 500ms } else { 15s })
    for at, gain in numbers(tab, ".gain") { sums[at] += gain }
    expect tab.texts(css("#opened")) == ["{box} of 5 boxes"]
    expect numbers(tab, ".votes") == sums

    leader = names[[0, 1, 2, 3].sorted_by(at => -sums[at])[0]]
    expect tab.texts(css(".ahead .name")) == [leader] and tab.has_text(css(".news"), leader)
  }
}

test "the last box arrives with the time that the menu stated" {
  set_time_limit(5m)
  tab = open_game()
  tab.click(css(".village strong", text: "Bluster Head"))
  expect tab.is_visible("The last box arrives with 20 seconds of flying left.")
  tab.click("Take off")
  wait(59500ms)
  expect tab.texts(css("#opened, #clock")) == ["4 of 5 boxes", "21 s"]
  expect tab.is_visible("Next box in 1 s. The last comes with 20 s left.")
  wait(1s)
  expect tab.texts(css("#opened, #clock")) == ["5 of 5 boxes", "20 s"]
}

test "a pause stops the clock, and starting again resets it and clears the sky" {
  set_time_limit(2m)
  tab = take_off()
  tab.key_down("space")
  wait(2500ms)
  tab.key_up("space")
  tab.press("escape")
  wait(3s)
  tab.click("Fly on")
  expect tab.texts(css("#clock")) == ["88 s"]
  expect tab.has_text(css("#reading"), "The crowd reads")
  tab.click("Pause")
  tab.click("Start again")
  expect tab.texts(css("#clock, #reading")) == ["90 s", "The crowd sees an empty sky."]
}
