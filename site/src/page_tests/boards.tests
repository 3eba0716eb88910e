// What the boards say of the count, the clock and the crowd.
import test_tabs { BrowserTab, css, wait }
import ./support/flying { lay_a_straight_line }
import ./support/looking { numbers }
import ./support/setup { Election, choose_flight, open_game, small_phone, take_off }

with test_tabs

test "the tally is the sum of the boxes shown so far, and its leader is the one announced" {
  set_time_limit(5m)
  tab = take_off(village: "Upper Bramble")
  names = tab.texts(css(".name"))
  expect names == ["Fox", "Pig", "Rabbit", "Badger"]

  var sums: List<Int> = [0, 0, 0, 0]
  for box in 1..=5 {
    wait(if box == 1 { 500ms } else { 15s })
    for at, gain in numbers(tab, ".gain") { sums[at] += gain }
    expect tab.texts(css("#opened")) == ["{box} of 5 boxes"]
    expect numbers(tab, ".votes") == sums

    leader = names[[0, 1, 2, 3].sorted_by(at => -sums[at])[0]]
    expect tab.texts(css(".ahead .name")) == [leader] and tab.has_text(css(".news"), leader)
  }
}

test "the last box arrives with the time that the menu stated" {
  set_time_limit(5m)
  tab = open_game()
  choose_flight(tab, "Bluster Head")
  expect tab.is_visible("The last box arrives with 20 seconds of flying left.")
  tab.click("Take off")
  wait(59500ms)
  expect tab.texts(css("#opened, #clock")) == ["4 of 5 boxes", "21 s"]
  expect tab.is_visible("Next box in 1 s. The last comes with 20 s left.")
  wait(1s)
  expect tab.texts(css("#opened, #clock")) == ["5 of 5 boxes", "20 s"]
}

test "the clock keeps the same time on a fast screen" {
  set_time_limit(2m)
  tab = take_off(screen: small_phone)
  tab.set_frame_rate(each(50, 144))
  wait(1700ms)
  expect tab.texts(css("#clock")) == ["89 s"]
  wait(400ms)
  expect tab.texts(css("#clock")) == ["88 s"]
}

test "at exactly 40%, the board says that the crowd reads the letter, rightly or not" {
  set_time_limit(2m)
  (election, verdict) = each(
    (Election.usual, "The crowd reads H. Right!"),
    (Election.owl_starts, "The crowd reads H, not N."),
  )

  tab = take_off(village: "Bluster Head", election: election)
  lay_a_straight_line(tab)
  wait(9s)
  expect numbers(tab, ".percent")[0] == 40 and tab.texts(css("#reading")) == [verdict]
}

test "the bars and the placards show the figures on the boards" {
  set_time_limit(2m)
  tab = take_off()
  tab.key_down("space")
  wait(3s)

  (votes, matches) = (numbers(tab, ".votes"), numbers(tab, ".percent"))
  for at in 0..4 {
    share = (F64(votes[at]) / F64(votes.sorted()[3]) * 100.0).round().to_int_clamped()
    expect has_bar(tab, ".count", at, share) and has_bar(tab, ".crowd", at, matches[at])
  }

  best = [0, 1, 2, 3].sorted_by(at => -matches[at])[0]
  expect tab.texts(css(".ahead .initial")) == [["C", "O", "G", "U"][best]]
  expect Int(tab.color_at(css("#sky"), 725.0, 742.0).g) == [0x6f, 0xcf, 0xf0, 0xb0][best]
}

fn has_bar(tab: BrowserTab, board: Str, at: Int, percent: Int) -> Bool {
  style = tab.attribute(css("{board} li:nth-child({at + 1}) .fill"), "style") else return false
  style.contains("width: {percent}%")
}

test "once the last box is in, the count says so" {
  set_time_limit(5m)
  tab = take_off(village: "Bluster Head", screen: small_phone)
  wait(60500ms)
  expect tab.texts(css("#opened, #next-box")) == ["5 of 5 boxes", "Every vote is in."]
}
