// The pilot can always find out what the rosettes ask for.
import test_tabs { BrowserTab, css, open_blank_tab, wait }

with test_tabs

const goals = [
  "The winner is cheered with a match of 40% or more.",
  "The crowd picks the leader at 40% or more, just before 3 or more of the boxes.",
  "The winner is cheered with a match of 80% or more.",
]

test "on a phone, a finger can bring up the goals on the last screen" {
  set_time_limit(5m)
  tab = open_blank_tab()
  tab.add_touch_screen()
  tab.resize(390, 800)
  tab.visit("/")
  tab.set_frame_rate(4)
  tab.tap("Take off")
  wait(91s)
  if tab.is_visible("Goals") { tab.tap("Goals") }
  for goal in goals { expect tab.is_visible(goal) }
}
