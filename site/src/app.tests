import test_tabs { css, open_tab }

with test_tabs

test "a first visit shows the sample tower" {
  tab = open_tab("/")
  expect tab.count(css(".cell")) == 300
  expect (tab.count(css(".cell.sold")), tab.count(css(".cell.fixed"))) == (18, 3)
}
