import test_tabs { css, open_tab, role, wait }

with test_tabs

test "the first specimen is named, and its viewing side is marked" {
  tab = open_tab("/")
  expect tab.count(css(".tag")) == 3 and tab.count(css(".sight")) == 2
  expect tab.is_visible(role(:img, "The cut face is seen from above"))
}
