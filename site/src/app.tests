import test_tabs { css, open_tab }

with test_tabs

test "the page paints a blue sky over green hills" {
  tab = open_tab("/")
  (sky, hill) = (tab.color_at(css("#sky"), 5.0, 5.0), tab.color_at(css("#sky"), 450.0, 640.0))
  expect sky.b > sky.g > sky.r and hill.g > max(hill.r, hill.b)
}
