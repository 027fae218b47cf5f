import json
import test_tabs { BrowserTab, css, open_blank_tab, open_tab }
import time
import ../rules/fixtures { flat, launch_day }
import ../rules/project { Project }
import ../rules/tower { Tower }
import ./helpers {
  cell, choose_floors, enter, half_published, downloaded_rows, newest_download, publish_floors,
  open_project, open_small, question, small_project,
}

with test_tabs

fn listed(tab: BrowserTab) -> List<Text> { tab.texts(css(".releases :is(strong, small)")) }

test "a release is made after a yes, and is one step for Undo" {
  tab = open_small()
  choose_floors(tab, 1, 2)
  tab.click("Publish…")
  expect question(tab) == [
    "Publish floors 1 to 2?",
    "That holds 3 apartments at the prices showing, $2,300,000 in all. 2 pairs out of order include one of them.",
  ]
  tab.click("Cancel")
  expect tab.is_visible("There are no releases.") and tab.is_disabled("Undo")
  tab.click("Publish…")
  tab.click("Publish")
  expect listed(tab)[2] == "3 apartments · $2,300,000" and tab.count(css(".cell.published")) == 3

  tab.click("Undo")
  expect question(tab)[1] == "That removes 1 release, and drops or changes 3 published prices."
  tab.click("Undo it")
  expect listed(tab) == [] and tab.count(css(".cell.published")) == 0 and tab.is_disabled("Undo")
  tab.click("Redo")
  expect question(tab) == [] and listed(tab)[0] == "Release 1"
}

test "a release is dated where it was published, and keeps that date elsewhere" {
  home = open_small()
  for (floor, zone, hours_ahead) in [(2, "Pacific/Kiritimati", 14), (3, "Pacific/Pago_Pago", -11)] {
    tab = open_blank_tab()
    tab.set_time_zone(zone)
    tab.visit("/")
    publish_floors(tab, floor, floor)
    today = time.date(Clock.now() + 1h * hours_ahead)
    expect tab.has_text(css(".releases li:last-child"), " {today.day}, {today.year}")
  }

  // The two are 25 hours apart.
  home.click("Releases")
  expect listed(home)[1] != listed(home)[4]
}

test "a release's file stays as it stood, while the price list's follows the rules" {
  tab = open_project(half_published())
  enter(tab, "Revenue target", "1,748,000")
  expect tab.is_visible("801, $900,000, Open")
    and tab.texts(css(".flag small")) == ["Published prices"]
  tab.click("Download price list")
  expect downloaded_rows(tab)[2]
    == "901,9,1,2 bed,80,Park,No balcony,Quiet,Published,848000,900000,54000,0,-106000"

  tab.click("Edit Park view")
  tab.click("Delete clause")
  tab.click(cell(901))
  tab.click("Correct its features")
  enter(tab, "Its area in m²", "85")
  expect tab.is_visible("901, $848,000, Published")
  tab.click("Releases")
  expect listed(tab) == ["Release 1", "Mar 1, 2027", "1 apartment · $848,000"]
  tab.click("Download release 1")
  expect newest_download(tab).name == "Two release 1.csv"
  expect downloaded_rows(tab) == [
    "Apartment,Floor,Door,Layout,Area,Outlook,Balcony,Noise,Status,Price,Base,1. Park view,Rounding,Held price",
    "901,9,1,2 bed,80,Park,No balcony,Quiet,Published,848000,800000,48000,0,0",
  ]
}

test "a yes publishes nothing if the work has changed, whether or not this tab has heard" {
  for is_heard in [true, false] {
    tab = open_small()
    tab.click("Releases")
    tab.click("Publish…")
    var changed = small_project()
    changed.rules.target = 5_000_000
    tab.store(:unsent, "project", json.encode(changed), is_heard: is_heard)
    tab.click("Publish")
    expect tab.stored(:unsent, "project") == json.encode(changed) and listed(tab) == []
    expect tab.has_text(
      css(".toast"),
      "Your work changed while you were being asked, so nothing was published.",
    )
    tab.close()
  }
}

test "a 51st release is refused, in a tower of one floor" {
  var project = Project { ..small_project(), tower: Tower([flat(1)]) }
  for _ in 0..50 {
    project = publishing.published(project, Floors {}, launch_day)
    project.tower.reopen(:one(101))
  }

  tab = open_project(project)
  tab.click("Releases")
  tab.click("Publish…")
  expect question(tab) == [] and tab.count(css(".releases li")) == 50
  expect tab.has_text(css(".toast"), "A project can have 50 releases, and this one has that many.")
}

test "reopening floors is one step, which leaves sold and fixed prices and other floors alone" {
  tab = open_project(publishing.published(small_project(), Floors {}, launch_day))
  tab.click(cell(202))
  enter(tab, "Your own price", "910k")
  choose_floors(tab, 1, 2)
  tab.click("Reopen…")
  expect question(tab)[0] == "Reopen floors 1 to 2?" and question(tab)[1].starts_with("2 published")
  tab.click("Cancel")
  expect tab.is_visible("0 open, 4 published, 1 sold, 1 fixed")
  tab.click("Reopen…")
  tab.click("Reopen")
  expect tab.is_visible("2 open, 2 published, 1 sold, 1 fixed")
  expect tab.texts(css(".cell:is(.sold, .fixed, .published)")) == ["450k", "910k", "500k", "880k"]

  tab.click("Reopen…")
  expect question(tab) == []
  expect tab.has_text(css(".toast"), "There's no published price to reopen for floors 1 to 2.")
  tab.click("Undo")
  expect tab.is_visible("0 open, 4 published, 1 sold, 1 fixed")
}

test "a yes reopens nothing if another tab has changed the work, and the page says why" {
  for button in ["Reopen…", "Reopen 901…"] {
    for (number, price) in [(801, "$800,000"), (901, "$848,000")] {
      tab = open_project(half_published())
      other = open_tab("/")
      tab.click("Releases")
      tab.click(cell(901))
      tab.click(button)
      other.click(cell(number))
      other.click("Sell at {price}")
      saved = tab.stored(:unsent, "project")
      tab.click("Reopen")
      expect tab.stored(:unsent, "project") == saved
      expect tab.has_text(
        css(".toast"),
        "Your work changed while you were being asked, so nothing was reopened.",
      )
      for it in [tab, other] { it.close() }
    }
  }
}

test "a yes does nothing if another tab has loaded a taller tower, and the page says why" {
  for verb in ["Publish", "Reopen"] {
    tab = open_project(half_published())
    tab.click("Releases")
    tab.click("{verb}…")
    taller = json.encode(Project { ..small_project(), tower: Tower([flat(20)]) })
    tab.store(:unsent, "project", taller)
    tab.click(verb)
    expect tab.stored(:unsent, "project") == taller and tab.is_visible("On floors 1 to 20")
    expect tab.has_text(css(".toast"), "Your work changed while you were being asked")
    tab.close()
  }
}
