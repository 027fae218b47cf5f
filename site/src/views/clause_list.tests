import test_tabs { BrowserTab, css, role }
import ./helpers { cells, enter, open_small }

with test_tabs

fn names(tab: BrowserTab) -> List<Text> { tab.texts(css(".clause strong")) }

test "each clause says what it does, and to which apartments" {
  tab = open_small()
  expect names(tab) == ["Park", "Lucky two"]
  expect tab.texts(css(".clause .effect")) == ["+10%", "+$20,000"]
  expect tab.texts(css(".clause .scope")) == ["Park", "Floor 2"]
}

test "switching a clause off spreads its money over the open apartments" {
  tab = open_small()
  tab.click("Apply Lucky two")

  // $3,680,000 over 364 m² is $10,110 for each.
  expect cells(tab) == "450k 890k 505k 890k 505k 890k"
  tab.click("Apply Lucky two")
  expect cells(tab) == "450k 880k 520k 900k 500k 880k"
}

test "a new clause goes last" {
  tab = open_small()
  tab.click("Add clause")
  tab.click("Floor premium")
  tab.click("All clauses")
  expect names(tab) == ["Park", "Lucky two", "Floor premium"]
  expect tab.texts(css(".clause .effect"))[2] == "+$1,000 a floor"
}

fn add_outlook_premium(tab: BrowserTab) {
  tab.click("Add clause")
  tab.click(role(:menuitem, "Outlook premium"))
  tab.click("All clauses")
}

test "a new clause whose name is taken gets the lowest free number, and a typed name stays" {
  tab = open_small()
  for _ in 0..3 { add_outlook_premium(tab) }
  expect names(tab)[2..] == ["Outlook premium", "Outlook premium 2", "Outlook premium 3"]
  tab.click("Edit Outlook premium 2")
  enter(tab, "Name", "Park")
  tab.click("All clauses")
  add_outlook_premium(tab)
  tab.reload()
  expect names(tab)
    == ["Park", "Lucky two", "Outlook premium", "Park", "Outlook premium 3", "Outlook premium 2"]
}

test "a sum that's moved above a percentage is multiplied by it" {
  tab = open_small()
  tab.type("Round prices to", "$1")
  tab.press_in("Move Lucky two", "space")
  tab.press("up")
  tab.press("space")
  expect names(tab) == ["Lucky two", "Park"]

  // 202 now gets $22,000, and the base rate falls to $9,994.51 to make up for that.
  expect cells(tab) == "450k 880k 520k 902k 500k 880k"
}
