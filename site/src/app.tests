import test_tabs { css, open_tab, wait }

with test_tabs

test "there's blue sky above and green grass below" {
  tab = open_tab("/")
  wait(100ms)
  (above, below) = (tab.color_at(css("#sky"), 640.0, 5.0), tab.color_at(css("#sky"), 5.0, 745.0))
  expect above.b > above.g and below.g > below.b
}
