import test_tabs { css, wait }
import ./browsing { numbers, take_off }

with test_tabs

fn position_of_most(figures: [Int]) -> Int { [0, 1, 2, 3].sorted_by(at => -figures[at])[0] }

test "the paper and the balloons follow the best match, and a held Space skips nothing" {
  set_time_limit(5m)
  tab = take_off(village: "Bluster Head")
  wait(76s)
  tab.key_down("space")
  wait(5s)
  tab.key_up("space")

  (names, votes) = (tab.texts(css(".name")), numbers(tab, ".votes"))
  (winner, pick) = (position_of_most(votes), position_of_most(numbers(tab, ".percent")))
  expect pick != winner
  expect tab.texts(css("h1")) == ["{names[pick]} cheered by mistake"]
  expect tab.has_text(css("#story"), "{names[winner]} won with {votes[winner]} votes")

  // The balloon that rises on the right is in the color of the mascot that was cheered.
  wait(5s)
  balloon = tab.color_at(css("#sky"), 898.0, 597.0)
  expect Int(balloon.g) == [0x74, 0xf0, 0xe0, 0xa6][pick]

  tab.click("Fly again")
  expect tab.texts(css("#opened, #clock")) == ["1 of 5 boxes", "80 s"]
  expect numbers(tab, ".percent") == [0, 0, 0, 0]
}

test "with no smoke, nobody is cheered" {
  set_time_limit(5m)
  tab = take_off(village: "Bluster Head")
  wait(81s)
  expect tab.texts(css("h1")) == ["Village stares at empty sky"]
  tab.click("Villages")
  expect tab.is_visible("Take off")
}
