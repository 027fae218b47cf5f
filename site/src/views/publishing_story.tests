// One long story, in which the sample is published in stages. The short tests of publishing are in
// release_list.tests.
import json
import test_tabs { BrowserTab, css, open_tab }
import ./helpers {
  cell, changes, choose_floors, download_prices, downloaded_rows, enter, load_file, moves,
  newest_download, question, rate_counts_and_gap,
}

with test_tabs

fn publish_the_lower_floors(tab: BrowserTab) {
  before = download_prices(tab)
  choose_floors(tab, 1, 15)
  tab.click("Publish…")
  expect question(tab)[1]
    == "That holds 147 apartments at the prices showing, $117,251,500 in all. 19 pairs out of order include one of them."
  tab.click("Publish")
  expect rate_counts_and_gap(tab)
    == ["$9,776.54", "132 open, 147 published, 18 sold, 3 fixed", "$200 short"]
  expect moves(before, download_prices(tab)) == [("2411", "Open", -500)]
  expect tab.is_visible("40 pairs out of order")
  expect tab.texts(css(".cause :is(span, b)")).join(" ")
    == "Published prices 19 “Launch offer” 18 Fixed prices 4 Sold prices 2"
  tab.click("Publish…")
  expect question(tab) == [] and tab.has_text(css(".toast"), "Nothing is open on floors 1 to 15")
}

fn sell_one_and_raise_the_target(tab: BrowserTab) {
  before = download_prices(tab)
  tab.click(cell(106))
  expect tab.is_visible("Sell at $806,500")
  tab.type("Your own price", "766,000")
  tab.click("Sell at $766,000")
  moved = moves(before, download_prices(tab))
  expect moved.size == 79 and moved.count(it => it.1 == "Open" and it.2 > 0) == 78
  expect rate_counts_and_gap(tab)[0] == "$9,779.70"
  tab.click("Compare release 1 with today")
  expect changes(tab) == ["106 $806,500 $766,000 −$40,500 Sold"]
  tab.click("All releases")

  enter(tab, "Revenue target", "275m")
  tab.click(cell(107))
  expect rate_counts_and_gap(tab)[0] == "$10,299.01"
    and tab.is_visible("The rules now ask $848,500.")
  expect tab.texts(css(".receipt dt"))[1..3] == ["Faces a wall −4%", "Balcony +$18,000"]
  expect tab.texts(css(".receipt dd")) == ["$821,230", "−$32,849", "+$18,000", "+$119", "$806,500"]
}

fn reopen_the_lower_floors(tab: BrowserTab) {
  choose_floors(tab, 1, 15)
  tab.click("Reopen…")
  expect question(tab)[1].starts_with("146 published apartments")
  tab.click("Reopen")
  expect rate_counts_and_gap(tab)[0] == "$10,055.50"
  expect tab.is_visible("107, $829,000, Open") and tab.is_visible("106, $766,000, Sold")
  tab.click("Compare release 1 with today")
  expect tab.is_visible("146 rises, 1 fall and a net +$3,239,000.")
  expect changes(tab)[..4].map(it => Text(it.cut(' ').0)) == ["106", "1305", "1308", "1505"]
  expect changes(tab)[1..4].all(it => it.ends_with(" +$36,500 Open"))
  tab.click("All releases")
}

fn publish_all_floors(tab: BrowserTab) {
  tab.click("Publish…")
  expect question(tab) == [
    "Publish floors 1 to 31?",
    "That holds 278 apartments at the prices showing, $257,088,000 in all. 87 pairs out of order include one of them. Of the 146 published before, 146 rise and none fall from the last published price.",
  ]
  tab.click("Publish")
  expect rate_counts_and_gap(tab)
    == ["None", "0 open, 278 published, 19 sold, 3 fixed", "$200 short"]
  expect tab.has_text(css("#release"), "release 2,")
  expect tab.texts(css(".receipt dd")) == ["$844,662", "−$33,786", "+$18,000", "+$124", "$829,000"]
  tab.click("Undo")
  expect question(tab)[1] == "That removes 1 release, and drops or changes 278 published prices."
  tab.click("Cancel")
  expect tab.count(css(".releases li")) == 2
}

fn cancel_sale(tab: BrowserTab, number: Int) {
  for step in [cell(number), "Cancel sale…", "Cancel the sale"] { tab.click(step) }
}

test "the sample is published in stages, which a reload and a backup keep" {
  set_time_limit(4m)
  tab = open_tab("/")
  publish_the_lower_floors(tab)
  tab.click("Download release 1")
  first_release = downloaded_rows(tab)
  expect first_release.size == 148
  sell_one_and_raise_the_target(tab)
  reopen_the_lower_floors(tab)
  tab.click("Download release 1")
  expect downloaded_rows(tab) == first_release
  publish_all_floors(tab)

  cancel_sale(tab, 106)
  expect tab.is_visible("106, $806,500, Published")
    and rate_counts_and_gap(tab)[2] == "$40,300 over"
  expect tab.has_text(css("#release"), "release 1,")
  cancel_sale(tab, 105)
  expect tab.texts(css("#status")) == ["Open"]

  (prices, saved) = (download_prices(tab), tab.stored(:unsent, "project"))
  tab.reload()
  expect download_prices(tab) == prices
  for step in ["Project", "Download backup", "Reset to the sample"] { tab.click(step) }
  expect question(tab)[1]
    .contains("That removes 2 releases, and drops or changes 279 published prices.")
  tab.click("Replace")
  tab.click("Releases")
  expect tab.is_visible("There are no releases.")

  load_file(tab, "backup.json", newest_download(tab).body)
  expect download_prices(tab) == prices and tab.stored(:unsent, "project") == saved
  tab.click("Download release 1")
  expect downloaded_rows(tab) == first_release
}
