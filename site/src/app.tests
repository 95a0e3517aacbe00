import test_tabs { css, open_tab, wait }

with test_tabs

test "a red bus stands under a blue sky" {
  tab = open_tab("/")
  wait(100ms)
  sky = tab.color_at(css("canvas"), 900.0, 15.0)
  roof = tab.color_at(css("canvas"), 1000.0, 115.0)
  expect sky.b > sky.r and roof.r > roof.b
}
