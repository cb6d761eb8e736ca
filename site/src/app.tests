import test_tabs { css, open_tab, wait }

with test_tabs

test "the tower is drawn" {
  tab = open_tab("/")
  wait(100ms)
  expect tab.color_at(css("#tower"), 5.0, 5.0).a == 255
}
