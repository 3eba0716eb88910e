// The last screen: the paper, the cheer and the rosettes.
import test_tabs { BrowserTab, becomes_true, css, wait }
import ./support/flying { lay_a_straight_line, write_an_o }
import ./support/looking { numbers }
import ./support/setup {
  Election, choose_flight, fast_forward, open_game, reload, small_phone, take_off,
}

with test_tabs

fn position_of_most(figures: [Int]) -> Int { [0, 1, 2, 3].sorted_by(at => -figures[at])[0] }

test "the paper and the balloons follow the best match, and a held Space skips nothing" {
  set_time_limit(5m)
  tab = take_off(village: "Bluster Head")
  wait(76s)
  tab.key_down("space")
  wait(5s)
  tab.key_up("space")

  (names, votes) = (tab.texts(css(".name")), numbers(tab, ".votes"))
  (winner, pick) = (position_of_most(votes), position_of_most(numbers(tab, ".percent")))
  expect pick != winner
  expect tab.texts(css("h1")) == ["{names[pick]} cheered by mistake"]
  expect tab.has_text(css("#story"), "{names[winner]} won with {votes[winner]} votes")

  // The balloon that rises on the right is in the color of the mascot that was cheered.
  wait(5s)
  balloon = tab.color_at(css("#sky"), 898.0, 597.0)
  expect Int(balloon.g) == [0x74, 0xf0, 0xe0, 0xa6][pick]

  tab.click("Fly again")
  expect tab.texts(css("#opened, #clock")) == ["1 of 5 boxes", "80 s"]
  expect numbers(tab, ".percent") == [0, 0, 0, 0]
}

test "with no smoke, nobody is cheered" {
  set_time_limit(5m)
  tab = take_off(village: "Bluster Head")
  wait(81s)
  expect tab.texts(css("h1")) == ["Village stares at empty sky"]
  tab.click("Villages")
  expect tab.is_visible("Take off")
}

fn end_on_a_guess(election: Election) -> BrowserTab {
  tab = take_off(election: election)
  lay_a_straight_line(tab)
  fast_forward(tab, 85s)
  expect numbers(tab, ".percent") == [6, 6, 9, 3]
  tab
}

test "a lucky guess is cheered, but earns no rosette and no next village" {
  set_time_limit(5m)
  tab = end_on_a_guess(:goose_wins)
  expect tab.texts(css(".ahead .name")) == ["Goose"]
  expect tab.texts(css("h1, #reading")) == ["Lucky guess for Goose", "The crowd guesses G."]
  expect tab.has_text(css("#story"), "Its match was 9%, and 40% was needed.")
  expect tab.texts(css("#paid")) == ["Fee 0 coins"]
  expect tab.count(css(".earned")) == 0 and not tab.is_visible("Next village")

  wait(5s)
  expect tab.color_at(css("#sky"), 898.0, 597.0).g == 0xf0  // This is Goose's balloon.
  tab.click("Villages")
  expect tab.count(css(".earned")) == 0
}

test "a wrong guess is still a mistake" {
  set_time_limit(5m)
  tab = end_on_a_guess(:cow_wins)
  expect tab.texts(css("h1, #reading"))
    == ["Goose cheered by mistake", "The crowd guesses G, not C."]
}

test "an O written by mouse after the last box wins two rosettes, which outlast a reload" {
  set_time_limit(10m)
  tab = take_off()
  wait(61s)
  expect tab.texts(css(".ahead .name")) == ["Owl"]
  write_an_o(tab)
  wait(14s)
  expect tab.texts(css("h1")) == ["Three cheers for Owl!"]
  expect tab.texts(css("#reading")) == ["The crowd reads O. Right!"]
  expect tab.texts(css(".earned + span strong")) == ["True result", "Copperplate"]

  tab.click("Save a picture")
  expect becomes_true(5s, () => tab.downloads().size == 1)

  tab.click("Next village")
  expect tab.texts(css("[aria-pressed=true] strong")) == ["Upper Bramble"]
  reload(tab)
  expect tab.count(css(".village:first-child .earned")) == 2 and tab.count(css(".earned")) == 2

  // A worse flight doesn't take them away.
  tab.click("Take off")
  wait(91s)
  expect tab.count(css(".earned")) == 0
  tab.click("Villages")
  expect tab.count(css(".earned")) == 2
}

fn take_off_with_reduced_motion() -> BrowserTab {
  tab = open_game(screen: small_phone)
  tab.set_reduced_motion(true)
  choose_flight(tab, "Bluster Head")
  tab.click("Take off")
  tab
}

fn saved_picture(tab: BrowserTab) -> List<u8> {
  earlier = tab.downloads().size
  tab.click("Save a picture")
  expect becomes_true(5s, () => tab.downloads().size == earlier + 1)
  tab.downloads()[earlier].body
}

test "with reduced motion, the last picture is the same whenever the smoke was scrubbed" {
  set_time_limit(10m)
  time_left = each(250ms, 500ms, 2s)
  (clean, scrubbed) = (take_off_with_reduced_motion(), take_off_with_reduced_motion())
  wait(79750ms - time_left)
  for tab in [clean, scrubbed] { tab.set_frame_rate(12) }
  wait(250ms)
  scrubbed.key_down("space")
  wait(84ms)
  for tab in [clean, scrubbed] { tab.key_down("x") }
  wait(time_left + 1s)

  expect scrubbed.texts(css("h1")) == ["Village stares at empty sky"]
  is_same = saved_picture(scrubbed) == saved_picture(clean)
  expect is_same
}
