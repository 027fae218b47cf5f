// The page as a whole. The tests of its parts are in views/.
import test_tabs { css, open_tab }
import ./views/helpers { cell, open_small }

with test_tabs

test "a first visit shows the sample tower" {
  tab = open_tab("/")
  expect tab.count(css(".cell")) == 300
  expect (tab.count(css(".cell.sold")), tab.count(css(".cell.fixed"))) == (18, 3)
}

test "the page fits a phone, where choosing an apartment scrolls to it" {
  set_time_limit(120s)
  tab = open_tab("/")
  tab.resize(360, 740)
  expect not tab.overflows_horizontally(css("html"))
  tab.click(cell(2006))
  expect 0.0 <= tab.bounding_box(css(".receipt")).y < 600.0
  for target in [css(".flag", showing: "than 1906"), "Edit “Launch offer”", "Price list"] {
    tab.click(target)
    expect not tab.overflows_horizontally(css("html"))
  }
}

test "Escape in a field leaves the pane open" {
  tab = open_small()
  tab.click(cell(301))
  tab.press_in("Your own price", "escape")
  expect tab.is_visible("Apartment 301")
}

test "no run of clicks and typing makes the page panic" {
  set_time_limit(6m)
  open_small().run_random_steps(300)
}
