import test_tabs { css, open_tab }

test "the page draws a ball" with test_tabs {
  tab = open_tab("/")
  expect tab.color_at(css("canvas"), 210.0, 210.0).a == 255
  expect tab.color_at(css("canvas"), 10.0, 10.0).a == 0
}
