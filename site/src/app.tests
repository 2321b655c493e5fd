import test_tabs { css, open_tab, wait }

with test_tabs

test "there's blue sky above pale clouds" {
  tab = open_tab("/")
  wait(100ms)
  (above, below) = (tab.color_at(css("#sky"), 640.0, 40.0), tab.color_at(css("#sky"), 640.0, 600.0))
  expect above.b > above.r + 80
  expect below.r > 150 and below.g > 150 and below.b > 200
}
