import test_tabs { css, open_tab }

test "the courtyard is painted" with test_tabs {
  tab = open_tab("/")
  expect tab.color_at(css("#yard"), 300.0, 300.0).a == 255
}
