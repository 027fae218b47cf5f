import json
import test_tabs { BrowserTab, css, open_tab, role }
import ./views/helpers {
  cell, changes, choose_floors, download_prices, downloaded_rows, enter, load_file, moves,
  newest_download, open_small, question, rate_counts_and_gap, small_project,
}

with test_tabs

test "a first visit shows the sample tower" {
  tab = open_tab("/")
  expect tab.count(css(".cell")) == 300
  expect (tab.count(css(".cell.sold")), tab.count(css(".cell.fixed"))) == (18, 3)
}

test "the page fits a phone, where choosing an apartment scrolls to it" {
  set_time_limit(120s)
  tab = open_tab("/")
  tab.resize(360, 740)
  expect not tab.overflows_horizontally(css("html"))
  tab.click(cell(2006))
  expect 0.0 <= tab.bounding_box(css(".receipt")).y < 600.0
  for target in [css(".flag", showing: "than 1906"), "Edit “Launch offer”", "Price list"] {
    tab.click(target)
    expect not tab.overflows_horizontally(css("html"))
  }
}

test "Escape in a field leaves the pane open" {
  tab = open_small()
  tab.click(cell(301))
  tab.press_in("Your own price", "escape")
  expect tab.is_visible("Apartment 301")
}

test "no run of clicks and typing makes the page panic" {
  set_time_limit(6m)
  open_small().run_random_steps(300)
}

test "a tab that hasn't heard of a sale can't take it back, or sell the apartment again" {
  for step in ["Undo", "Apply Park", "Sell at $500,000", "Fix at $500,000"] {
    tab = open_small()
    enter(tab, "Revenue target", "4,130,100")
    tab.click(cell(301))

    var sold = small_project()
    expect sold.tower.set_status(4, :sold(777_000))
    tab.store(:unsent, "project", json.encode(sold), is_heard: false)
    expect tab.is_visible("301, $500,000, Open")
    tab.click(step)
    expect tab.is_visible("301, $777,000, Sold")
    tab.reload()
    expect tab.is_visible("301, $777,000, Sold")
    tab.close()
  }
}

// A test can't kill its browser, so this does what that does, and puts `:local` back as it was.
test "a sale outlasts a crash" {
  tab = open_small()
  on_disk = tab.stored(:local, "project")
  tab.click(cell(301))
  tab.click("Sell at $500,000")
  tab.store(:local, "project", on_disk, is_heard: false)
  tab.reload()
  expect tab.attribute(cell(301), "aria-label") == "301, $500,000, Sold"
}

fn open_older(saved: Str) -> BrowserTab {
  tab = open_tab("/")
  tab.store(:local, "project", saved)
  tab.reload()
  tab
}

test "work that an earlier version saved is opened, and keeps its sales through a change" {
  tab = open_older(json.encode(small_project()))
  expect tab.is_visible("101, $450,000, Sold")
  enter(tab, "Revenue target", "5m")
  tab.reload()
  expect tab.is_visible("101, $450,000, Sold") and tab.value("Revenue target") == "$5,000,000"
}

test "damaged work from an earlier version is reported until there's new work, and left alone" {
  tab = open_older("damaged")
  expect tab.has_text(role(:alert), "couldn't be read")
  enter(tab, "Revenue target", "300m")
  expect tab.count(role(:alert)) == 0 and tab.stored(:local, "project") == "damaged"
}

fn publish_the_lower_floors(tab: BrowserTab) {
  before = download_prices(tab)
  choose_floors(tab, 1, 15)
  tab.click("Publish…")
  expect question(tab)[1]
    == "That holds 147 apartments at the prices showing, $117,251,500 in all. 19 pairs out of order include one of them."
  tab.click("Publish")
  expect rate_counts_and_gap(tab)
    == ["$9,776.54", "132 open, 147 published, 18 sold, 3 fixed", "$200 short"]
  expect moves(before, download_prices(tab)) == [("2411", "Open", -500)]
  expect tab.is_visible("40 pairs out of order")
  expect tab.texts(css(".cause :is(span, b)")).join(" ")
    == "Published prices 19 “Launch offer” 18 Fixed prices 4 Sold prices 2"
  tab.click("Publish…")
  expect question(tab) == [] and tab.has_text(css(".toast"), "Nothing is open on floors 1 to 15")
}

fn sell_one_and_raise_the_target(tab: BrowserTab) {
  before = download_prices(tab)
  tab.click(cell(106))
  expect tab.is_visible("Sell at $806,500")
  tab.type("Your own price", "766,000")
  tab.click("Sell at $766,000")
  moved = moves(before, download_prices(tab))
  expect moved.size == 79 and moved.count(it => it.1 == "Open" and it.2 > 0) == 78
  expect rate_counts_and_gap(tab)[0] == "$9,779.70"
  tab.click("Compare release 1 with today")
  expect changes(tab) == ["106 $806,500 $766,000 −$40,500 Sold"]
  tab.click("All releases")

  enter(tab, "Revenue target", "275m")
  tab.click(cell(107))
  expect rate_counts_and_gap(tab)[0] == "$10,299.01"
    and tab.is_visible("The rules now ask $848,500.")
  expect tab.texts(css(".receipt dt"))[1..3] == ["Faces a wall −4%", "Balcony +$18,000"]
  expect tab.texts(css(".receipt dd")) == ["$821,230", "−$32,849", "+$18,000", "+$119", "$806,500"]
}

fn reopen_the_lower_floors(tab: BrowserTab) {
  choose_floors(tab, 1, 15)
  tab.click("Reopen…")
  expect question(tab)[1].starts_with("146 published apartments")
  tab.click("Reopen")
  expect rate_counts_and_gap(tab)[0] == "$10,055.50"
  expect tab.is_visible("107, $829,000, Open") and tab.is_visible("106, $766,000, Sold")
  tab.click("Compare release 1 with today")
  expect tab.is_visible("146 rises, 1 fall and a net +$3,239,000.")
  expect changes(tab)[..4].map(it => Text(it.cut(' ').0)) == ["106", "1305", "1308", "1505"]
  expect changes(tab)[1..4].all(it => it.ends_with(" +$36,500 Open"))
  tab.click("All releases")
}

fn publish_all_floors(tab: BrowserTab) {
  tab.click("Publish…")
  expect question(tab) == [
    "Publish floors 1 to 31?",
    "That holds 278 apartments at the prices showing, $257,088,000 in all. 87 pairs out of order include one of them. Of the 146 published before, 146 rise and none fall from the last published price.",
  ]
  tab.click("Publish")
  expect rate_counts_and_gap(tab)
    == ["None", "0 open, 278 published, 19 sold, 3 fixed", "$200 short"]
  expect tab.has_text(css("#release"), "release 2,")
  expect tab.texts(css(".receipt dd")) == ["$844,662", "−$33,786", "+$18,000", "+$124", "$829,000"]
  tab.click("Undo")
  expect question(tab)[1] == "That removes 1 release, and drops or changes 278 published prices."
  tab.click("Cancel")
  expect tab.count(css(".releases li")) == 2
}

fn cancel_sale(tab: BrowserTab, number: Int) {
  for step in [cell(number), "Cancel sale…", "Cancel the sale"] { tab.click(step) }
}

test "the sample is published in stages, which a reload and a backup keep" {
  set_time_limit(4m)
  tab = open_tab("/")
  publish_the_lower_floors(tab)
  tab.click("Download release 1")
  first_release = downloaded_rows(tab)
  expect first_release.size == 148
  sell_one_and_raise_the_target(tab)
  reopen_the_lower_floors(tab)
  tab.click("Download release 1")
  expect downloaded_rows(tab) == first_release
  publish_all_floors(tab)

  cancel_sale(tab, 106)
  expect tab.is_visible("106, $806,500, Published")
    and rate_counts_and_gap(tab)[2] == "$40,300 over"
  expect tab.has_text(css("#release"), "release 1,")
  cancel_sale(tab, 105)
  expect tab.texts(css("#status")) == ["Open"]

  (prices, saved) = (download_prices(tab), tab.stored(:unsent, "project"))
  tab.reload()
  expect download_prices(tab) == prices
  for step in ["Project", "Download backup", "Reset to the sample"] { tab.click(step) }
  expect question(tab)[1]
    .contains("That removes 2 releases, and drops or changes 279 published prices.")
  tab.click("Replace")
  tab.click("Releases")
  expect tab.is_visible("There are no releases.")

  load_file(tab, "backup.json", newest_download(tab).body)
  expect download_prices(tab) == prices and tab.stored(:unsent, "project") == saved
  tab.click("Download release 1")
  expect downloaded_rows(tab) == first_release
}
