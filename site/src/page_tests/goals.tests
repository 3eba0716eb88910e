// The pilot can always find out what the rosettes ask for, what's paid, and what landing costs.
import test_tabs { BrowserTab, css, wait }
import ./support/fitting { is_in_window, is_within, screens }
import ./support/setup { fast_forward, open_game, resize, take_off, upright_phone }

with test_tabs

const goals: List<Text> = [
  "The winner is cheered with a match of 40% or more.",
  "The crowd picks the leader at 40% or more, just before 3 or more of the boxes.",
  "The winner is cheered with a match of 80% or more.",
  "A tenth of the match, each second that the crowd picks the leader at 40% or more.",
  "50 for earning wages within 10 seconds of a box that changes the leader.",
  "True result pays twice the final match.",
  "After the last box, press L, or Land now in the pause. You lose any open scoop, and the wages for every second that you don’t finish.",
]

test "on a phone, a finger can bring up the goals on the last screen" {
  set_time_limit(5m)
  tab = take_off(screen: upright_phone, has_touch: true)
  wait(91s)
  tab.tap("Goals")
  expect tab.texts(css("dt"))
    == ["True result", "Town crier", "Copperplate", "Wages", "Scoop", "Cheer", "Landing"]
  expect tab.texts(css("dd")) == goals
}

fn expect_goals_within_reach(tab: BrowserTab) {
  for screen in screens {
    resize(tab, screen)
    expect is_in_window(tab.bounding_box("Goals"), screen)
    tab.tap("Goals")
    expect tab.texts(css(".goals-panel dd")) == goals
    panel = tab.bounding_box(css(".goals-panel"))
    expect is_in_window(panel, screen)
    expect tab.bounding_boxes(css(".goals-panel dd")).all(goal => is_within(goal, panel))
    tab.tap("Goals")
    expect not tab.is_visible(css(".goals-panel"))
  }
}

test "on every screen, the goals are a tap away on the menu, in a pause and at the end" {
  set_time_limit(10m)
  tab = open_game(has_touch: true)
  expect_goals_within_reach(tab)

  tab.tap("Take off")
  tab.tap("Pause")
  expect_goals_within_reach(tab)

  tab.tap("Fly on")
  fast_forward(tab, 91s)
  expect tab.is_visible("Fly again")
  expect_goals_within_reach(tab)
}

test "in a pause, a held Enter opens the goals, and a held Escape closes nothing else" {
  tab = take_off()
  tab.click("Pause")
  tab.focus("Goals")
  for (key, are_shown) in [("enter", true), ("escape", false)] {
    tab.key_down(key)
    tab.key_repeat(key)
    tab.key_up(key)
    expect tab.is_visible(goals[0]) == are_shown and tab.is_visible("Fly on")
  }
}
