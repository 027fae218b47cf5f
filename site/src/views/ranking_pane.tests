import test_tabs { css }
import ../rules/fixtures { flat, rules_of }
import ../rules/project { Project }
import ../rules/tower { Tower }
import ./helpers { cells, flagged, open_project, open_small }

with test_tabs

test "ranking fewer features flags more pairs, and moves no price" {
  tab = open_small()
  tab.click("Ranking")
  tab.click("Rank by floor")
  expect flagged(tab)
    == ["102 is cheaper than 202", "301 is cheaper than 201", "302 is cheaper than 202"]
  expect cells(tab) == "450k 880k 520k 900k 500k 880k"
  tab.click("Rank by floor")
  expect flagged(tab).size == 2
}

test "the last ranked feature can't be switched off" {
  tab = open_small()
  tab.click("Ranking")
  for feature in ["area", "layout", "outlook", "balcony", "noise"] {
    tab.click("Rank by {feature}")
  }

  expect tab.is_disabled("Rank by floor")
  expect tab.has_text(css(".causes"), "Unranked area")
}

test "moving an outlook up changes which apartment is better" {
  tower =
    Tower([flat(1, outlook: :park, status: :fixed(600_000)), flat(1, door: 2, outlook: :skyline)])
  tab = open_project(Project { name: "Views", tower, rules: rules_of([]) })
  expect tab.is_visible("Every price is in order")
  tab.click("Ranking")
  tab.press_in("Move Skyline", "space")
  tab.press("up")
  tab.press("space")
  expect flagged(tab) == ["102 is cheaper than 101"]
}

test "editing a clause from a pair leaves the ranking" {
  tab = open_small()
  tab.click("Ranking")
  tab.click(css(".cause"))
  tab.click("Edit clause")
  expect tab.value("Name") == "Lucky two"
  tab.click("Ranking")
  expect tab.is_visible("Rank by floor") and tab.count(css(".caption:not(.hint)")) == 0
}
