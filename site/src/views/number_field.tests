import test_tabs { BrowserTab, css, open_tab }
import ./helpers { enter }

with test_tabs

const percent = "Percent of the price so far"
const target = "Revenue target"

// What a field shows, and the base rate.
fn figures(tab: BrowserTab, field: Str) -> List<Text> {
  [tab.value(field)] + tab.texts(css("#rate dt + dd"))
}

test "Ctrl+Z undoes a percentage that was just entered" {
  set_time_limit(120s)
  tab = open_tab("/")
  tab.click("Edit Harbor view")
  enter(tab, percent, "16%")
  expect figures(tab, percent) == ["16%", "$9,599.35"]
  tab.press("control+z")
  expect figures(tab, percent) == ["12%", "$9,776.55"] and tab.is_focused(percent)
  tab.reload()
  tab.click("Edit Harbor view")
  expect figures(tab, percent) == ["12%", "$9,776.55"]
}

test "Undo's and Redo's keys work in the target, but only edit text that's being typed" {
  set_time_limit(120s)
  tab = open_tab("/")
  enter(tab, target, "250m")
  expect figures(tab, target) == ["$250,000,000", "$9,065.35"]
  tab.press("control+z")
  expect figures(tab, target) == ["$268,000,000", "$9,776.55"]
  tab.press("control+shift+z")
  expect figures(tab, target) == ["$250,000,000", "$9,065.35"]
  tab.type(target, "260m")
  tab.press("control+z")
  expect figures(tab, target)[1] == "$9,065.35" and tab.value(target) != "260m"
}
