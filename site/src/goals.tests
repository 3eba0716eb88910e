// The pilot can always find out what the rosettes ask for.
import test_tabs { BoundingBox, BrowserTab, css, open_blank_tab, wait }
import ./browsing { is_within, screens }

with test_tabs

const goals = [
  "The winner is cheered with a match of 40% or more.",
  "The crowd picks the leader at 40% or more, just before 3 or more of the boxes.",
  "The winner is cheered with a match of 80% or more.",
]

test "on a phone, a finger can bring up the goals on the last screen" {
  set_time_limit(5m)
  tab = open_blank_tab()
  tab.add_touch_screen()
  tab.resize(390, 800)
  tab.visit("/")
  tab.set_frame_rate(4)
  tab.tap("Take off")
  wait(91s)
  if tab.is_visible("Goals") { tab.tap("Goals") }
  for goal in goals { expect tab.is_visible(goal) }
}

fn expect_goals_within_reach(tab: BrowserTab) {
  for (width, height) in screens {
    tab.resize(width, height)
    screen = BoundingBox { x: 0.0, y: 0.0, width: F64(width), height: F64(height) }
    has_button = tab.is_visible("Goals")
    if has_button {
      expect is_within(tab.bounding_box("Goals"), screen)
      tab.tap("Goals")
    }

    for goal in goals {
      expect tab.is_visible(goal) and is_within(tab.bounding_box(css("*", text: goal)), screen)
    }

    if has_button { tab.tap("Goals") }
  }
}

test "on every screen, the goals are at most a tap away on the menu, in a pause and at the end" {
  set_time_limit(10m)
  tab = open_blank_tab()
  tab.add_touch_screen()
  tab.visit("/")
  tab.set_frame_rate(4)
  expect_goals_within_reach(tab)

  tab.tap("Take off")
  tab.tap("Pause")
  expect_goals_within_reach(tab)

  tab.tap("Fly on")
  tab.resize(320, 568)  // A small sky is quicker to paint.
  wait(91s)
  expect tab.is_visible("Fly again")
  expect_goals_within_reach(tab)
}
