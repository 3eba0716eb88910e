import test_tabs { BrowserTab, css, wait }
import ./browsing { is_smoky, numbers, on_screen }
import ./support/setup { Election, choose_flight, open_game, small_phone, take_off }

with test_tabs

test "the tally is the sum of the boxes shown so far, and its leader is the one announced" {
  set_time_limit(5m)
  tab = take_off(village: "Upper Bramble")
  names = tab.texts(css(".name"))
  expect names == ["Fox", "Pig", "Rabbit", "Badger"]

  var sums: List<Int> = [0, 0, 0, 0]
  for box in 1..=5 {
    wait(if box == 1 { 500ms } else { 15s })
    for at, gain in numbers(tab, ".gain") { sums[at] += gain }
    expect tab.texts(css("#opened")) == ["{box} of 5 boxes"]
    expect numbers(tab, ".votes") == sums

    leader = names[[0, 1, 2, 3].sorted_by(at => -sums[at])[0]]
    expect tab.texts(css(".ahead .name")) == [leader] and tab.has_text(css(".news"), leader)
  }
}

test "the last box arrives with the time that the menu stated" {
  set_time_limit(5m)
  tab = open_game()
  choose_flight(tab, "Bluster Head")
  expect tab.is_visible("The last box arrives with 20 seconds of flying left.")
  tab.click("Take off")
  wait(59500ms)
  expect tab.texts(css("#opened, #clock")) == ["4 of 5 boxes", "21 s"]
  expect tab.is_visible("Next box in 1 s. The last comes with 20 s left.")
  wait(1s)
  expect tab.texts(css("#opened, #clock")) == ["5 of 5 boxes", "20 s"]
}

test "the clock keeps the same time on a fast screen" {
  set_time_limit(2m)
  tab = take_off(screen: small_phone)
  tab.set_frame_rate(each(50, 144))
  wait(1700ms)
  expect tab.texts(css("#clock")) == ["89 s"]
  wait(400ms)
  expect tab.texts(css("#clock")) == ["88 s"]
}

test "a pause stops the clock, and starting again resets it and clears the sky" {
  set_time_limit(2m)
  tab = take_off()
  tab.key_down("space")
  wait(2500ms)
  tab.key_up("space")
  tab.press("escape")
  wait(3s)
  tab.click("Fly on")
  expect tab.texts(css("#clock")) == ["88 s"]
  expect tab.has_text(css("#reading"), "The crowd guesses")
  tab.click("Pause")
  tab.click("Start again")
  expect tab.texts(css("#clock, #reading")) == ["90 s", "The crowd sees an empty sky."]
}

test "at exactly 40%, the board says that the crowd reads the letter, rightly or not" {
  set_time_limit(2m)
  (election, verdict) = each(
    (Election.usual, "The crowd reads H. Right!"),
    (Election.owl_starts, "The crowd reads H, not N."),
  )

  tab = take_off(village: "Bluster Head", election: election)
  tab.key_down("space")
  wait(6s)
  tab.key_up("space")
  wait(9s)
  expect numbers(tab, ".percent")[0] == 40 and tab.texts(css("#reading")) == [verdict]
}

// The guide is a pale band, so it's lighter than the bare sky at the same height.
fn has_guide(tab: BrowserTab, x: F64, y: F64) -> Bool {
  (across, down) = on_screen(x, y)
  bare = [20.0, 330.0, 950.0].map(edge => Int(tab.color_at(css("#sky"), edge, down).r)).sorted()[0]
  tab.color_at(css("#sky"), across, down).r > bare + 20
}

test "the guide in the sky is the leader's initial" {
  tab = take_off()
  wait(250ms)
  guide = (has_guide(tab, 0.0, -220.0), has_guide(tab, 180.0, -70.0), has_guide(tab, 60.0, 25.0))
  shown = match guide {
    (true, false, false) => "Cow"
    (true, true, false) => "Owl"
    (true, false, true) => "Goose"
    (false, true, false) => "Unicorn"
    else => "no letter"
  }

  expect tab.texts(css(".ahead .name")) == [shown]
}

test "the bars and the placards show the figures on the boards" {
  set_time_limit(2m)
  tab = take_off()
  tab.key_down("space")
  wait(3s)

  (votes, matches) = (numbers(tab, ".votes"), numbers(tab, ".percent"))
  for at in 0..4 {
    share = (F64(votes[at]) / F64(votes.sorted()[3]) * 100.0).round().to_int_clamped()
    expect has_bar(tab, ".count", at, share) and has_bar(tab, ".crowd", at, matches[at])
  }

  best = [0, 1, 2, 3].sorted_by(at => -matches[at])[0]
  expect tab.texts(css(".ahead .initial")) == [["C", "O", "G", "U"][best]]
  expect Int(tab.color_at(css("#sky"), 725.0, 742.0).g) == [0x6f, 0xcf, 0xf0, 0xb0][best]
}

fn has_bar(tab: BrowserTab, board: Str, at: Int, percent: Int) -> Bool {
  style = tab.attribute(css("{board} li:nth-child({at + 1}) .fill"), "style") else return false
  style.contains("width: {percent}%")
}

// How many of some pixels along the plane's first line have the dark ink of a cross.
fn inked_pixels(tab: BrowserTab, from_x: F64 = -320.0) -> Int {
  (across, down) = on_screen(from_x, -153.0)
  List
    .filled_by(10, step => tab.color_at(css("#sky"), across + F64(step) * 3.0, down))
    .count(color => color.r == 0x23 and color.b == 0x44)
}

test "smoke that's off the letter is crossed out" {
  set_time_limit(2m)
  tab = take_off()
  tab.key_down("space")
  wait(1500ms)
  expect inked_pixels(tab) > 0
}

test "a lone stray puff is crossed out too" {
  set_time_limit(2m)
  tab = take_off()
  wait(250ms)

  // In one frame at this rate, the plane goes far enough for just one puff.
  tab.set_frame_rate(12)
  wait(250ms)
  tab.key_down("space")
  wait(84ms)
  tab.key_up("space")
  wait(1s)
  expect tab.has_text(css("#reading"), "The crowd guesses")
  expect inked_pixels(tab, from_x: -272.0) > 0
}

test "flying back through smoke leaves it, unless Scrub is held" {
  set_time_limit(2m)
  tab = take_off()
  tab.key_down("up")
  tab.key_down("space")
  wait(1s)
  tab.key_up("space")
  wait(2s)
  expect is_smoky(tab, -312.0, -162.0) and tab.has_text(css("#reading"), "The crowd guesses")

  tab.key_down("x")
  wait(3500ms)
  expect not is_smoky(tab, -312.0, -162.0) and tab.is_visible("The crowd sees an empty sky.")
}
