import test_tabs { css, open_tab, role }

test "the whole cast is drawn" with test_tabs {
  tab = open_tab("/")
  expect tab.count(css("svg")) == 12
  expect tab.is_visible(role(:img, "Gary, as a bear"))
}
