import test_tabs { BrowserTab, css }
import ../rules/apartment { Floors }
import ../rules/fixtures { launch_day }
import ../rules/publishing
import ./helpers { changes, enter, open_project, open_small, small_project }

with test_tabs

fn in_tone(tab: BrowserTab, tone: Int) -> List<Text> { tab.texts(css(".cell.tone-{tone}")) }

test "changes are listed by size and then by number, and color the tower" {
  var project = publishing.published(small_project(), Floors {}, launch_day)
  expect project.tower.change_price(1, :fix(880_001))
  expect project.tower.change_price(2, :sell(550_000))
    and project.tower.change_price(5, :sell(850_000))
  tab = open_project(project)
  tab.click("Releases")
  tab.click("Compare release 1 with today")
  expect tab.texts(css("#changes")) == ["2 rises, 1 fall and a net +$1."]
  expect changes(tab) == [
    "201 $520,000 $550,000 +$30,000 Sold",
    "302 $880,000 $850,000 −$30,000 Sold",
    "102 $880,000 $880,001 +$1 Fixed",
  ]

  // These are the largest fall, no change, the smallest rise, the largest, and not in the release.
  expect [10, 13, 14, 16, 17].map(tone => in_tone(tab, tone).join(" "))
    == ["850k", "900k 500k", "880k", "550k", "450k"]
  expect tab.texts(css(".legend li")).filter(it => it != "")
    == ["−$30,000", "+$30,000", "Not in the release"]

  tab.click("Open 102")
  enter(tab, "Your own price", "880k")
  expect tab.texts(css("#changes")) == ["1 rise, 1 fall and a net $0."]
  tab.click("All releases")
  expect in_tone(tab, 13) == [] and tab.is_visible("Color by")
}

test "a comparison ends at Escape, or when its release goes" {
  tab = open_small()
  for step in ["Releases", "Publish…", "Publish", "Compare release 1 with today"] {
    tab.click(step)
  }

  expect tab.texts(css("#changes")) == ["Every price is as it was published."]
    and in_tone(tab, 13).size == 5
  tab.press("escape")
  for step in ["Compare release 1 with today", "Undo", "Undo it", "Publish…", "Publish"] {
    tab.click(step)
  }

  expect tab.count(css("#changes")) == 0 and in_tone(tab, 13) == []
}
