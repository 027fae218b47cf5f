// The switch "No price cuts", and the prices that it lifts.
import test_tabs { BrowserTab, css, open_tab, role }
import ./helpers {
  both_open, cell, download_prices, downloaded_rows, enter, figure, lifted_sample, load_file, moves,
  newest_download, open_project, publish_and_reopen, question, rate_counts_and_gap, reopen_floors,
}

with test_tabs

// 901 was published at $848,000 and reopened. Then the switch went on, and the target came down.
fn open_lifted() -> BrowserTab {
  tab = open_project(both_open())
  publish_and_reopen(tab, 9, 9)
  tab.click("No price cuts")
  enter(tab, "Revenue target", "1,600,000")
  tab
}

// The prices of 801 and 901, and what's said of the lifts.
fn outcome(tab: BrowserTab) -> List<Text> {
  [801, 901].map(it => tab.attribute(cell(it), "aria-label") else "") + tab.texts(css("#lifts"))
}

fn receipt(tab: BrowserTab, number: Int) -> List<Text> {
  tab.click(cell(number))
  tab.texts(css(".receipt > :not(.sum) > *"))
}

// The columns of the newest CSV file, from Status on.
fn priced_columns(tab: BrowserTab) -> List<Text> {
  downloaded_rows(tab).map(row => row.split(',').list()[8..].join(","))
}

const lifted_parts: List<Text> = [
  "Base 80 m² × $9,400.00",
  "$752,000",
  "Park view +6%",
  "+$45,120",
  "No price cuts rules ask $797,120",
  "+$50,880",
]

fn expect_one_lifted(tab: BrowserTab) {
  expect tab.is_checked("No price cuts")
  expect outcome(tab)
    == ["801, $752,000, Open", "901, $848,000, Open", "1 price is lifted, by $50,880"]
  expect figure(tab, "rate")[0] == "$9,400.00" and figure(tab, "gap")[0] == "None"
  expect receipt(tab, 901) == lifted_parts
  tab.click("Download price list")
  expect priced_columns(tab) == [
    "Status,Price,Base,1. Park view,Rounding,No price cuts,Held price",
    "Open,752000,752000,0,0,0,0",
    "Open,848000,752000,45120,0,50880,0",
  ]
}

test "a price is lifted and another gives way, which a reload and a backup keep" {
  set_time_limit(120s)
  tab = open_lifted()
  expect_one_lifted(tab)
  tab.reload()
  expect_one_lifted(tab)

  for step in ["Project", "Download backup", "Reset to the sample", "Replace"] { tab.click(step) }
  expect not tab.is_checked("No price cuts") and tab.is_visible("No price is lifted")
  load_file(tab, "backup.json", newest_download(tab).body)
  expect_one_lifted(tab)
}

test "a lifted price rises as usual once the rules ask more" {
  tab = open_lifted()
  enter(tab, "Revenue target", "1,730,400")
  expect figure(tab, "rate")[0] == "$10,500.00"
  expect outcome(tab) == ["801, $840,000, Open", "901, $890,400, Open", "No price is lifted"]
  expect receipt(tab, 801) == ["Base 80 m² × $10,500.00", "$840,000"]
  expect receipt(tab, 901) == ["Base 80 m² × $10,500.00", "$840,000", "Park view +6%", "+$50,400"]
}

test "switching is one step for Undo and Redo, and asks nothing" {
  tab = open_lifted()
  cut: List<Text> = ["801, $776,699, Open", "901, $823,301, Open", "No price is lifted"]
  tab.click("No price cuts")
  expect question(tab) == [] and outcome(tab) == cut
  tab.click("Download price list")
  expect priced_columns(tab)[0] == "Status,Price,Base,1. Park view,Rounding,Held price"
  tab.click("Undo")
  expect question(tab) == []
  expect_one_lifted(tab)
  tab.click("Redo")
  expect question(tab) == [] and outcome(tab) == cut and not tab.is_checked("No price cuts")
  tab.press_in("No price cuts", "control+z")
  expect_one_lifted(tab)
}

test "a lifted price isn't rounded" {
  tab = open_lifted()
  tab.type("Round prices to", "$5,000")
  expect outcome(tab)[..2] == ["801, $750,000, Open", "901, $848,000, Open"]
  expect figure(tab, "gap") == ["$2,000 short", "Left by rounding. No base rate comes closer"]
}

test "a price is lifted to its last published one, and not its highest" {
  tab = open_lifted()
  tab.click("No price cuts")
  publish_and_reopen(tab, 9, 9)
  tab.click("No price cuts")
  enter(tab, "Revenue target", "1,543,301")
  expect outcome(tab)
    == ["801, $720,000, Open", "901, $823,301, Open", "1 price is lifted, by $60,101"]
}

test "with every open price at its last published one, the gap is put down to the switch" {
  tab = open_project(both_open())
  publish_and_reopen(tab, 8, 9)
  tab.click("No price cuts")
  enter(tab, "Revenue target", "1,600,000")
  tab.click("Clauses")
  tab.click("Edit Park view")
  enter(tab, "Percent of the price so far", "2")
  expect figure(tab, "rate")[0] == "$10,000.00"
  expect outcome(tab)
    == ["801, $800,000, Open", "901, $848,000, Open", "1 price is lifted, by $32,000"]
  expect figure(tab, "gap") == ["$48,000 over", "Coming closer would take a price cut"]
}

test "a lifted price is published as it shows, and its release keeps the lift" {
  tab = open_lifted()
  tab.click("Publish…")
  expect question(tab)[1].contains("$848,000 in all") and question(tab)[1].contains("none fall")
  tab.click("Publish")
  expect outcome(tab) == ["801, $752,000, Open", "901, $848,000, Published", "No price is lifted"]
  tab.click("No price cuts")
  tab.reload()
  expect receipt(tab, 901) == lifted_parts and tab.is_visible("The rules now ask $797,120.")
  tab.click("Releases")
  tab.click("Download release 2")
  expect priced_columns(tab) == [
    "Status,Price,Base,1. Park view,Rounding,No price cuts,Held price",
    "Published,848000,752000,45120,0,50880,0",
  ]

  tab.click("No price cuts")
  tab.click("Download release 1")
  expect priced_columns(tab)[0] == "Status,Price,Base,1. Park view,Rounding,Held price"
}

test "a CSV file leaves the switch alone, and the prices that it publishes count" {
  tab = open_lifted()
  load_file(
    tab,
    "mine.csv",
    """
      Floor,Door,Layout,Area,Outlook,Balcony,Noise,Status,Price
      8,1,2 bed,80,Street,No balcony,Quiet,Published,810001
      9,1,2 bed,80,Park,No balcony,Quiet,Published,870002
      10,1,2 bed,80,Street,No balcony,Quiet,Open,900000
      """,
  )
  enter(tab, "Revenue target", "2,400,003")
  reopen_floors(tab, 8, 9)
  expect tab.is_checked("No price cuts") and tab.is_visible("1001, $720,000, Open")
  expect outcome(tab)
    == ["801, $810,001, Open", "901, $870,002, Open", "2 prices are lifted, by $196,803 in all"]
}

test "a price can be fixed below its last published one, and is lifted again once it's freed" {
  tab = open_lifted()
  tab.click(cell(901))
  enter(tab, "Your own price", "810k")
  expect outcome(tab) == ["801, $790,000, Open", "901, $810,000, Fixed", "No price is lifted"]
  tab.click("Let the rules price it")
  expect_one_lifted(tab)
}

test "the warning about $0 doesn't count a lifted price" {
  set_time_limit(120s)
  tab = open_project(lifted_sample())
  enter(tab, "Revenue target", "130m")
  expect figure(tab, "rate")[0] == "$0.00" and tab.has_text(css("#lifts"), "147 prices are lifted")
  expect tab.texts(role(:alert))[0].starts_with("132 open prices ran into $0")
}

test "turning the switch on moves no price in a sample that was all published and reopened" {
  set_time_limit(120s)
  tab = open_tab("/")
  before = download_prices(tab)
  publish_and_reopen(tab, 1, 31)
  tab.click("No price cuts")
  expect download_prices(tab) == before and tab.is_visible("No price is lifted")
  expect rate_counts_and_gap(tab) == ["$9,776.59", "279 open, 18 sold, 3 fixed", "$300 over"]
}

test "the switch stops the cuts that a higher premium makes on the sample's reopened floors" {
  set_time_limit(120s)
  tab = open_tab("/")
  before = download_prices(tab)
  publish_and_reopen(tab, 1, 15)
  for step in ["Clauses", "Edit Harbor view"] { tab.click(step) }
  enter(tab, "Percent of the price so far", "16")
  lower = before.count(it => it.0.size == 3 or it.0 < "1600")
  cuts = moves(before[..lower], download_prices(tab)[..lower]).map(it => it.2).filter(it => it < 0)
  expect (cuts.size, cuts.min()) == (105, -19_000)
  tab.click("No price cuts")
  expect moves(before[..lower], download_prices(tab)[..lower]).all(it => it.2 > 0)

  // The file has a row for each lift, and the note by the switch adds those up.
  rows = downloaded_rows(tab)[1..].map(row => row.split(',').list().map(it => it.to_int() else 0))
  lifts = rows.map(row => row[row.size - 2]).filter(it => it > 0)
  expect lifts.size >= 105
  expect tab.is_visible("{lifts.size} prices are lifted, by ${lifts.sum().with_commas()} in all")
}
