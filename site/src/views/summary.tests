import test_tabs { BrowserTab, css, role, wait }
import ../rules/fixtures { flat }
import ../rules/project { Project }
import ../rules/tower { Tower }
import ./helpers {
  both_open, cell, cells, downloaded_rows, enter, lifted_sample, load_file, newest_download,
  open_project, open_small, publish_and_reopen, question, reopen_floors, small_project,
}

with test_tabs

fn figure(tab: BrowserTab, id: Str) -> List<Text> { tab.texts(css("#{id} dd")) }

test "a new target moves the base rate and the open prices, but not the sold one" {
  tab = open_small()
  expect figure(tab, "total") == ["$4,130,000", "5 open, 1 sold, 0 fixed"]
  tab.type("Round prices to", "$1")
  expect figure(tab, "rate")[0] == "$10,000.00"

  // With the park's premium, the open apartments count as 364 m².
  enter(tab, "Revenue target", "4.494m")
  expect tab.value("Revenue target") == "$4,494,000"
  expect figure(tab, "rate")[0] == "$11,000.00"
  expect cells(tab) == "450k 968k 570k 988k 550k 968k"
  expect figure(tab, "gap") == ["None", "The prices add up to the target exactly"]
}

test "the gap that rounding leaves is shown, with its direction" {
  tab = open_small()
  enter(tab, "Revenue target", "4,130,300")
  expect figure(tab, "total")[0] == "$4,130,000"
  expect figure(tab, "gap") == ["$300 short", "Left by rounding. No base rate comes closer"]
  enter(tab, "Revenue target", "4,129,600")
  expect figure(tab, "gap")[0] == "$400 over"
}

test "a target that's out of reach says so" {
  tab = open_small()
  expect tab.count(role(:alert)) == 0

  // The sale, the two $20,000 premiums and three prices of one step come to $493,000.
  enter(tab, "Revenue target", "400k")
  expect figure(tab, "gap") == ["$93,000 over", "Even a base rate of $0 brings in more"]
  expect tab.has_text(role(:alert), "5 open prices ran into $0")
  enter(tab, "Revenue target", "400m")
  expect figure(tab, "gap") == ["$35,510,000 short", "No base rate reaches the target"]
}

test "a target that can't be read is refused, with the reason" {
  tab = open_small()
  for text in ["lots", "0", "-4m", "4,5m", "1001b"] {
    enter(tab, "Revenue target", text)
    expect tab.texts(role(:alert))
      == ["“{text}” wasn't used. Enter whole dollars from $1 to $1,000,000,000,000."]
    expect tab.value("Revenue target") == "$4,130,000" and tab.is_disabled("Undo")
  }

  enter(tab, "Revenue target", "5m")
  expect tab.count(role(:alert)) == 0
}

test "a refusal doesn't move what's being clicked, and goes after a while" {
  tab = open_small()
  before = tab.bounding_box("Edit Park")
  tab.type("Revenue target", "9000000000000000")
  tab.focus("Edit Park")
  expect tab.count(role(:alert)) == 1 and tab.bounding_box("Edit Park") == before
  wait(9s)
  expect tab.count(role(:alert)) == 0
}

test "a tower with nothing open has no base rate, whether or not it meets the target" {
  tower = Tower([flat(1, status: :sold(450_000)), flat(2, status: :fixed(500_000))])
  tab = open_project(Project { ..small_project(), tower })
  expect figure(tab, "total") == ["$950,000", "0 open, 1 sold, 1 fixed"]
  expect figure(tab, "gap") == ["$3,180,000 short", "Every price is sold or fixed"]
  expect figure(tab, "rate")[0] == "None"
  enter(tab, "Revenue target", "950k")
  expect figure(tab, "gap") == ["None", "The prices add up to the target exactly"]
  expect figure(tab, "rate")[0] == "None"
}

test "a published price is held, and has its own count, mark and cause" {
  tab = open_small()
  expect not tab.has_text(css(".marks"), "Published")
  tower = Tower([flat(1), flat(3, status: :published(500_000))])
  other = open_project(Project { ..small_project(), tower })
  expect figure(other, "total") == ["$4,130,000", "1 open, 1 published, 0 sold, 0 fixed"]
  expect other.texts(css(".cell.published")) == ["500k"]
    and other.has_text(css(".marks"), "Published")
  expect other.texts(css(".cause span")) == ["Published prices"]
  other.click(cell(101))
  enter(other, "Your own price", "400k")
  expect figure(other, "gap") == ["$3,230,000 short", "Every price is published, sold or fixed"]
  expect figure(other, "rate")[0] == "None"
}

// 901 was published at $848,000 and reopened. Then the switch went on, and the target came down.
fn open_lifted() -> BrowserTab {
  tab = open_project(both_open())
  publish_and_reopen(tab, 9, 9)
  tab.click("No price cuts")
  enter(tab, "Revenue target", "1,600,000")
  tab
}

// The prices of 801 and 901, and what's said of the lifts.
fn outcome(tab: BrowserTab) -> List<Text> {
  [801, 901].map(it => tab.attribute(cell(it), "aria-label") else "") + tab.texts(css("#lifts"))
}

fn receipt(tab: BrowserTab, number: Int) -> List<Text> {
  tab.click(cell(number))
  tab.texts(css(".receipt > :not(.sum) > *"))
}

// The columns of the newest CSV file, from Status on.
fn priced_columns(tab: BrowserTab) -> List<Text> {
  downloaded_rows(tab).map(row => row.split(',').list()[8..].join(","))
}

const lifted_parts: List<Text> = [
  "Base 80 m² × $9,400.00",
  "$752,000",
  "Park view +6%",
  "+$45,120",
  "No price cuts rules ask $797,120",
  "+$50,880",
]

fn expect_one_lifted(tab: BrowserTab) {
  expect tab.is_checked("No price cuts")
  expect outcome(tab)
    == ["801, $752,000, Open", "901, $848,000, Open", "1 price is lifted, by $50,880"]
  expect figure(tab, "rate")[0] == "$9,400.00" and figure(tab, "gap")[0] == "None"
  expect receipt(tab, 901) == lifted_parts
  tab.click("Download price list")
  expect priced_columns(tab) == [
    "Status,Price,Base,1. Park view,Rounding,No price cuts,Held price",
    "Open,752000,752000,0,0,0,0",
    "Open,848000,752000,45120,0,50880,0",
  ]
}

test "a price is lifted and another gives way, which a reload and a backup keep" {
  set_time_limit(120s)
  tab = open_lifted()
  expect_one_lifted(tab)
  tab.reload()
  expect_one_lifted(tab)

  for step in ["Project", "Download backup", "Reset to the sample", "Replace"] { tab.click(step) }
  expect not tab.is_checked("No price cuts") and tab.is_visible("No price is lifted")
  load_file(tab, "backup.json", newest_download(tab).body)
  expect_one_lifted(tab)
}

test "a lifted price rises as usual once the rules ask more" {
  tab = open_lifted()
  enter(tab, "Revenue target", "1,730,400")
  expect figure(tab, "rate")[0] == "$10,500.00"
  expect outcome(tab) == ["801, $840,000, Open", "901, $890,400, Open", "No price is lifted"]
  expect receipt(tab, 801) == ["Base 80 m² × $10,500.00", "$840,000"]
  expect receipt(tab, 901) == ["Base 80 m² × $10,500.00", "$840,000", "Park view +6%", "+$50,400"]
}

test "switching is one step for Undo and Redo, and asks nothing" {
  tab = open_lifted()
  cut: List<Text> = ["801, $776,699, Open", "901, $823,301, Open", "No price is lifted"]
  tab.click("No price cuts")
  expect question(tab) == [] and outcome(tab) == cut
  tab.click("Download price list")
  expect priced_columns(tab)[0] == "Status,Price,Base,1. Park view,Rounding,Held price"
  tab.click("Undo")
  expect question(tab) == []
  expect_one_lifted(tab)
  tab.click("Redo")
  expect question(tab) == [] and outcome(tab) == cut and not tab.is_checked("No price cuts")
  tab.press_in("No price cuts", "control+z")
  expect_one_lifted(tab)
}

test "a lifted price isn't rounded" {
  tab = open_lifted()
  tab.type("Round prices to", "$5,000")
  expect outcome(tab)[..2] == ["801, $750,000, Open", "901, $848,000, Open"]
  expect figure(tab, "gap") == ["$2,000 short", "Left by rounding. No base rate comes closer"]
}

test "a price is lifted to its last published one, and not its highest" {
  tab = open_lifted()
  tab.click("No price cuts")
  publish_and_reopen(tab, 9, 9)
  tab.click("No price cuts")
  enter(tab, "Revenue target", "1,543,301")
  expect outcome(tab)
    == ["801, $720,000, Open", "901, $823,301, Open", "1 price is lifted, by $60,101"]
}

test "with every open price at its last published one, the gap is put down to the switch" {
  tab = open_project(both_open())
  publish_and_reopen(tab, 8, 9)
  tab.click("No price cuts")
  enter(tab, "Revenue target", "1,600,000")
  tab.click("Clauses")
  tab.click("Edit Park view")
  enter(tab, "Percent of the price so far", "2")
  expect figure(tab, "rate")[0] == "$10,000.00"
  expect outcome(tab)
    == ["801, $800,000, Open", "901, $848,000, Open", "1 price is lifted, by $32,000"]
  expect figure(tab, "gap") == ["$48,000 over", "Coming closer would take a price cut"]
}

test "a lifted price is published as it shows, and its release keeps the lift" {
  tab = open_lifted()
  tab.click("Publish…")
  expect question(tab)[1].contains("$848,000 in all") and question(tab)[1].contains("none fall")
  tab.click("Publish")
  expect outcome(tab) == ["801, $752,000, Open", "901, $848,000, Published", "No price is lifted"]
  tab.click("No price cuts")
  tab.reload()
  expect receipt(tab, 901) == lifted_parts and tab.is_visible("The rules now ask $797,120.")
  tab.click("Releases")
  tab.click("Download release 2")
  expect priced_columns(tab) == [
    "Status,Price,Base,1. Park view,Rounding,No price cuts,Held price",
    "Published,848000,752000,45120,0,50880,0",
  ]

  tab.click("No price cuts")
  tab.click("Download release 1")
  expect priced_columns(tab)[0] == "Status,Price,Base,1. Park view,Rounding,Held price"
}

test "a CSV file leaves the switch alone, and the prices that it publishes count" {
  tab = open_lifted()
  load_file(
    tab,
    "mine.csv",
    """
      Floor,Door,Layout,Area,Outlook,Balcony,Noise,Status,Price
      8,1,2 bed,80,Street,No balcony,Quiet,Published,810001
      9,1,2 bed,80,Park,No balcony,Quiet,Published,870002
      10,1,2 bed,80,Street,No balcony,Quiet,Open,900000
      """,
  )
  enter(tab, "Revenue target", "2,400,003")
  reopen_floors(tab, 8, 9)
  expect tab.is_checked("No price cuts") and tab.is_visible("1001, $720,000, Open")
  expect outcome(tab)
    == ["801, $810,001, Open", "901, $870,002, Open", "2 prices are lifted, by $196,803 in all"]
}

test "a price can be fixed below its last published one, and is lifted again once it's freed" {
  tab = open_lifted()
  tab.click(cell(901))
  enter(tab, "Your own price", "810k")
  expect outcome(tab) == ["801, $790,000, Open", "901, $810,000, Fixed", "No price is lifted"]
  tab.click("Let the rules price it")
  expect_one_lifted(tab)
}

test "the warning about $0 doesn't count a lifted price" {
  set_time_limit(120s)
  tab = open_project(lifted_sample())
  enter(tab, "Revenue target", "130m")
  expect figure(tab, "rate")[0] == "$0.00" and tab.has_text(css("#lifts"), "147 prices are lifted")
  expect tab.texts(role(:alert))[0].starts_with("132 open prices ran into $0")
}
