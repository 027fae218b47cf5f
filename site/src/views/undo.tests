// Undo and Redo, and the questions that they ask.
import json
import test_tabs { BrowserTab, css, open_tab }
import ./helpers {
  cell, downloaded_rows, enter, half_published, lifted_sample_loses, newest_download, offer_file,
  offer_own_price_list, open_project, open_small, publish_floors, published_sample, question,
  reopen_floors, small_project, with_empty_columns,
}

with test_tabs

test "changes can be undone and redone, and outlast a reload" {
  tab = open_small()
  enter(tab, "Revenue target", "5m")
  enter(tab, "Revenue target", "6m")
  enter(tab, "Revenue target", "6,000,000")
  tab.click("Undo")
  expect tab.value("Revenue target") == "$5,000,000"
  tab.press("control+z")
  expect tab.value("Revenue target") == "$4,130,000" and tab.is_disabled("Undo")
  tab.click("Redo")
  tab.reload()
  expect tab.value("Revenue target") == "$5,000,000"
}

test "Undo can't take back what another tab did" {
  tab = open_small()
  other = open_tab("/")
  enter(tab, "Revenue target", "5m")
  enter(other, "Revenue target", "6m")
  expect tab.value("Revenue target") == "$6,000,000" and tab.is_disabled("Undo")
}

test "Undo says so when it takes back a sale" {
  tab = open_small()
  tab.click(cell(301))
  tab.click("Sell at $500,000")
  enter(tab, "Revenue target", "5m")
  tab.click("Undo")
  expect tab.count(css(".toast")) == 0 and tab.is_visible("301, $500,000, Sold")
  tab.click("Undo")
  tab.click("Undo it")
  expect tab.has_text(css(".toast"), "That took back 1 sold or fixed price.")
}

test "Undo asks before it drops a sale, and a no leaves the step to take" {
  tab = open_tab("/")
  tab.click(cell(106))
  tab.click("Sell at $806,500")
  tab.press("control+z")
  asked = question(tab)
  expect asked == ["Undo this step?", "That drops or changes 1 sale: 106 at $806,500."]
  tab.click("Cancel")
  expect tab.is_visible("106, $806,500, Sold") and tab.is_disabled("Redo")
  tab.click("Undo")
  expect question(tab) == asked
  tab.click("Undo it")
  expect tab.is_visible("106, $806,500, Open")
  tab.click("Redo")
  expect question(tab) == [] and tab.is_visible("106, $806,500, Sold")
}

test "Redo asks before it cancels a sale again, and a fixed price only gets a notice" {
  tab = open_tab("/")
  tab.click(cell(105))
  tab.click("Cancel sale…")
  tab.click("Cancel the sale")
  tab.click("Undo")
  expect question(tab) == [] and tab.is_visible("105, $1,031,500, Sold")
  tab.press("control+shift+z")
  expect question(tab) == ["Redo this step?", "That drops or changes 1 sale: 105 at $1,031,500."]
  tab.press("escape")
  expect tab.is_visible("105, $1,031,500, Sold") and tab.count(css(".toast")) == 0

  tab.click(cell(106))
  tab.click("Fix at $806,500")
  tab.click("Undo")
  expect question(tab) == [] and tab.is_visible("106, $806,500, Open")
  expect tab.has_text(css(".toast"), "That took back 1 sold or fixed price.")
}

test "the question names five sales and counts the rest, and leaves out fixed prices" {
  tab = open_small()
  tab.click("Project")
  tab.click("Reset to the sample")
  tab.click("Replace")
  tab.click("Undo")
  expect question(tab)[1]
    == "That drops or changes 18 sales: 105 at $1,031,500, 108 at $1,031,500, 112 at $394,000, 206 at $811,000, 207 at $811,000 and 13 more."
}

test "Undo asks before it changes a sale's price, or makes it a fixed price again" {
  tab = open_small()
  tab.click(cell(301))
  tab.click("Fix at $500,000")
  tab.click("Sell at $500,000")
  tab.click("Undo")
  expect question(tab)[1] == "That drops or changes 1 sale: 301 at $500,000."
  tab.click("Undo it")
  expect tab.is_visible("301, $500,000, Fixed")

  tab.click("Project")
  offer_file(tab, "b.json", json.encode(small_project()).replace("450000", "470000"))
  tab.click("Replace")
  tab.click("Undo")
  expect question(tab)[1] == "That drops or changes 1 sale: 101 at $470,000."
}

test "Undo and Redo don't ask about a published price that's only sold or fixed" {
  tab = open_project(half_published())
  tab.click(cell(901))
  enter(tab, "Your own price", "860k")
  tab.click("Return to the published $848,000")
  for (step, shown) in [
    ("Undo", "$860,000, Fixed"),
    ("Undo", "$848,000, Published"),
    ("Redo", "$860,000, Fixed"),
  ] {
    tab.click(step)
    expect question(tab) == [] and tab.is_visible("901, {shown}")
  }

  tab.click("Sell at $860,000")
  tab.click("Cancel sale…")
  tab.click("Cancel the sale")
  tab.click("Undo")
  expect question(tab) == [] and tab.is_visible("901, $860,000, Sold")
}

test "Redo asks before it removes a release, though the published prices stay" {
  tab = open_project(half_published())
  offer_own_price_list(tab)
  tab.click("Replace")
  tab.click("Undo")
  expect question(tab) == []
  tab.click("Redo")
  expect question(tab) == ["Redo this step?", "That removes 1 release."]
}

test "Redo asks before it loses last published prices that are in no release" {
  set_time_limit(120s)
  tab = open_project(published_sample(15))
  offer_own_price_list(tab)
  tab.click("Replace")
  reopen_floors(tab, 1, 15)
  for step in ["No price cuts", "Clauses", "Edit Harbor view"] { tab.click(step) }
  enter(tab, "Percent of the price so far", "16")
  offer_own_price_list(tab)
  expect question(tab)[1].contains(lifted_sample_loses)
  tab.click("Replace")
  expect tab.is_visible("No price is lifted")
  tab.click("Undo")
  expect question(tab) == [] and tab.has_text(css("#lifts"), "105 prices are lifted")
  tab.click("Redo")
  expect question(tab) == ["Redo this step?", "147 last published prices would go."]
  tab.click("Cancel")
  expect tab.has_text(css("#lifts"), "105 prices are lifted")
  tab.click("Redo")
  tab.click("Redo it")
  expect tab.is_visible("No price is lifted")
}

test "a load, its Undo and its Redo each tell of what they lose" {
  set_time_limit(120s)
  tab = open_tab("/")
  publish_floors(tab, 1, 15)
  reopen_floors(tab, 1, 5)
  for step in ["No price cuts", "Clauses", "Edit Harbor view"] { tab.click(step) }
  enter(tab, "Percent of the price so far", "16")
  for step in ["Download price list", "Project"] { tab.click(step) }
  edited = downloaded_rows(tab).map(row => match row.cut(',').0 {
    "105" => row.replace("Sold,1031500", "Open,")
    "1206" => row.replace("Published,998500", "Published,999000")
    else => row
  })

  offer_file(tab, "mine.csv", with_empty_columns(edited, ["Notes"]))
  expect question(tab)[1]
    == [
      "The tower will have 300 apartments: 184 open, 96 published, 17 sold, 3 fixed.",
      "1 column is ignored: “Notes”.",
      "That drops or changes 1 sold or fixed price.",
      "That removes 1 release, and drops or changes 1 published price.",
      "51 last published prices won't be kept, and 49 of those apartments would then cost less.",
      "183 open rows have a price that the rules will set.",
      "To keep such a price, give its row the status Fixed.",
      "Undo can bring back what you have now, but not after a reload or a change in another tab.",
      "To keep it, download a backup first.",
    ].join(" ")

  for step in ["Replace", "Undo"] { tab.click(step) }
  expect question(tab)[1] == "That drops or changes 1 published price."
  for step in ["Undo it", "Redo"] { tab.click(step) }
  expect question(tab)[1]
    == [
      "That drops or changes 1 sale: 105 at $1,031,500.",
      "That removes 1 release, and drops or changes 1 published price.",
      "51 last published prices would go.",
    ].join(" ")

  tab.click("Redo it")
  expect tab.is_visible("That took back 1 sold or fixed price.")
}

// Leaves floors 1 to 15 open, with last published prices that are in no release.
fn publish_by_file_and_reopen(tab: BrowserTab) {
  publish_floors(tab, 1, 15)
  offer_own_price_list(tab)
  tab.click("Replace")
  reopen_floors(tab, 1, 15)
}

test "a load tells of swapping one last published price for another, but Undo and Redo don't" {
  set_time_limit(120s)
  tab = open_tab("/")
  publish_by_file_and_reopen(tab)
  for step in ["No price cuts", "Project", "Download backup", "Done"] { tab.click(step) }
  backup = newest_download(tab)
  enter(tab, "Revenue target", "275,000,000")
  publish_by_file_and_reopen(tab)
  expect tab.is_visible("1210, $904,000, Open")

  tab.click("Project")
  offer_file(tab, backup.name, backup.body)
  expect question(tab)[1].contains(
    " 147 last published prices won't be kept, and 147 of those apartments would then cost less. "
  )
  for (step, price) in [("Replace", "$879,500"), ("Undo", "$904,000"), ("Redo", "$879,500")] {
    tab.click(step)
    expect question(tab) == [] and tab.is_visible("1210, {price}, Open")
  }
}

type Meddling = sells | sells_unheard | changes_and_undoes

test "a yes to Undo does nothing if another tab has changed the work, and the page says why" {
  for meddling in Meddling.all {
    tab = open_small()
    other = open_tab("/")
    tab.click(cell(301))
    tab.click("Sell at $500,000")
    tab.click("Undo")
    match meddling {
      :sells => {
        other.click(cell(302))
        other.click("Sell at $880,000")
      }
      :sells_unheard => {
        var sold = small_project()
        expect sold.tower.change_price(4, :sell(500_000))
          and sold.tower.change_price(5, :sell(880_000))
        tab.store(:unsent, "project", json.encode(sold), is_heard: false)
      }
      :changes_and_undoes => {
        enter(other, "Revenue target", "5m")
        other.click("Undo")
      }
    }

    saved = tab.stored(:unsent, "project")
    tab.click("Undo it")
    expect tab.stored(:unsent, "project") == saved and tab.is_visible("301, $500,000, Sold")
    expect tab.has_text(
      css(".toast"),
      "Your work changed while you were being asked, so Undo did nothing.",
    )
    for it in [tab, other] { it.close() }
  }
}

test "a yes to Undo is taken though the browser can't save" {
  tab = open_small()
  tab.set_storage_full(true)
  tab.click(cell(301))
  tab.click("Sell at $500,000")
  tab.click("Undo")
  tab.click("Undo it")
  expect tab.is_visible("301, $500,000, Open")
}

test "Ctrl+Z that's held down stops at the question, and a yes takes one step" {
  tab = open_small()
  enter(tab, "Revenue target", "4,130,100")
  tab.click(cell(301))
  tab.click("Sell at $500,000")
  for _ in 0..3 { tab.press("control+z") }
  tab.click("Undo it")
  expect question(tab) == [] and tab.is_visible("301, $500,000, Open")
  expect tab.value("Revenue target") == "$4,130,100"
}

test "Redo can't bring back a sale behind a question" {
  tab = open_small()
  tab.click(cell(301))
  tab.click("Sell at $500,000")
  tab.click("Undo")
  tab.click("Undo it")
  tab.click("Project")
  tab.click("Reset to the sample")
  tab.press("control+shift+z")
  expect tab.count(css(".cell.sold")) == 1
  tab.click("Cancel")
  tab.click("Done")
  tab.press("control+shift+z")
  expect tab.is_visible("301, $500,000, Sold")
}
