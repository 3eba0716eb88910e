// The page as a whole. Each part of it has its own tests in page_tests/.
import test_tabs
import ./page_tests/support/looking { is_on }
import ./page_tests/support/setup { open_game, reload, take_off }

with test_tabs

test "sound that's turned off stays off after a reload" {
  tab = take_off()
  expect is_on(tab, "Sound")
  tab.click("Sound")
  reload(tab)
  tab.click("Take off")
  expect not is_on(tab, "Sound")
}

test "no order of clicks and reloads breaks the page" {
  set_time_limit(5m)
  open_game().run_random_steps(40)
}
