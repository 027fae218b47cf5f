// What the page tests share: projects to start from, steps to take, and ways to read the page.
import csv
import json
import test_tabs { BrowserTab, TestFile, css, open_tab }
import ../rules/apartment { Floor, Floors }
import ../rules/clause { Clause, Scope }
import ../rules/fixtures { flat, launch_day }
import ../rules/pricing { Rules }
import ../rules/project { Project }
import ../rules/publishing
import ../rules/sample
import ../rules/tower { Tower }

// A tower that's small enough to price by hand. At $10,000 a square meter, the prices are these.
//
//     301  $500,000                     302  $800,000 + 10% = $880,000
//     201  $500,000 + $20,000           202  $800,000 + 10% + $20,000 = $900,000
//     101  sold for $450,000            102  $800,000 + 10% = $880,000
pub fn small_project() -> Project {
  var apartments = [flat(1, noise: :loud, status: :sold(450_000)), flat(2), flat(3)].list()
  for floor in 1..=3 {
    apartments.push(
      flat(floor, door: 2, area: 80, layout: :two_bed, outlook: :park, balcony: :balcony)
    )
  }

  clauses: List<Clause> = [
    Clause { id: 1, name: "Park", effect: :multiply(1000), scope: Scope { outlooks: [:park] } },
    Clause {
      id: 2,
      name: "Lucky two",
      effect: :add(20_000),
      scope: Scope { lowest: 2, highest: 2 },
    },
  ]
  Project {
    name: "Small",
    tower: Tower(apartments),
    rules: Rules { clauses, target: 4_130_000, step: 1000 },
  }
}

pub fn open_project(project: Project) -> BrowserTab {
  tab = open_tab("/")
  tab.store(:unsent, "project", json.encode(project))
  tab.reload()
  tab
}

// 801 is sold, and at $10,000 a square meter 901 costs $848,000.
pub fn nearly_sold_out() -> Project {
  park = Clause {
    id: 1,
    name: "Park view",
    effect: :multiply(600),
    scope: Scope { outlooks: [:park] },
  }

  Project {
    name: "Two",
    tower: Tower([
      flat(8, area: 80, layout: :two_bed, status: :sold(790_000)),
      flat(9, area: 80, layout: :two_bed, outlook: :park),
    ]),
    rules: Rules { clauses: [park], target: 1_638_000, step: 1000 },
  }
}

// The same two, both open, at $800,000 and $848,000.
pub fn both_open() -> Project {
  var project = nearly_sold_out()
  project.tower.cancel_sale(0)
  project.rules = Rules { ..project.rules, target: 1_648_000, step: 1 }
  project
}

// The same again, with 901 published in release 1.
pub fn half_published() -> Project {
  publishing.published(both_open(), Floors { lowest: 9, highest: 9 }, launch_day)
}

// The sample, with the floors up to this one published.
pub fn published_sample(highest: Floor) -> Project {
  publishing.published(sample.project(), Floors { highest }, launch_day)
}

// The same, with those floors reopened and "No price cuts" on.
pub fn reopened_sample(highest: Floor) -> Project {
  var project = published_sample(highest)
  project.tower.reopen(:floors(Floors { highest }))
  project.rules.forbids_cuts = true
  project
}

// With "Harbor view" at 16%, 105 prices on floors 1 to 15 are lifted.
pub fn lifted_sample() -> Project {
  var project = reopened_sample(15)
  for edit clause in project.rules.clauses {
    if clause.name == "Harbor view" { clause.effect = :multiply(1600) }
  }

  project
}

// What's said before the lifted sample is replaced by its own price list.
pub const lifted_sample_loses =
  " 147 last published prices won't be kept, and 105 of those apartments would then cost less. "

pub fn open_small() -> BrowserTab { open_project(small_project()) }

// What the diagram's cells say, in order of their numbers.
pub fn cells(tab: BrowserTab) -> Text { tab.texts(css(".cell")).join(" ") }

pub fn enter(tab: BrowserTab, field: Str, text: Str) {
  tab.type(field, text)
  tab.press("enter")
}

pub fn flagged(tab: BrowserTab) -> List<Text> { tab.texts(css(".flag > :first-child")) }

pub fn cell(number: Int) -> Text { css("#apartment-{number}") }

// The title and the words of the question that's being asked.
pub fn question(tab: BrowserTab) -> List<Text> { tab.texts(css("dialog.confirm :is(h2, p)")) }

pub fn choose_floors(tab: BrowserTab, lowest: Int, highest: Int) {
  tab.click("Releases")
  tab.type("Highest floor", "{highest}")
  tab.type("Lowest floor", "{lowest}")
}

pub fn reopen_floors(tab: BrowserTab, lowest: Int, highest: Int) {
  choose_floors(tab, lowest, highest)
  for step in ["Reopen…", "Reopen"] { tab.click(step) }
}

pub fn publish_floors(tab: BrowserTab, lowest: Int, highest: Int) {
  choose_floors(tab, lowest, highest)
  for step in ["Publish…", "Publish"] { tab.click(step) }
}

pub fn publish_and_reopen(tab: BrowserTab, lowest: Int, highest: Int) {
  publish_floors(tab, lowest, highest)
  reopen_floors(tab, lowest, highest)
}

pub fn newest_download(tab: BrowserTab) -> TestFile {
  tab.downloads().last() else panic("something was downloaded")
}

// The rows of the newest download, without their quotes.
pub fn downloaded_rows(tab: BrowserTab) -> List<Text> {
  csv.rows(newest_download(tab).text(), ',').map(row => row.join(","))
}

// A CSV file of these rows, whose first has the headings.
pub fn with_empty_columns(rows: [Text], headings: [Text]) -> Text {
  widened = rows[1..].map(row => "{row}{",".repeat(headings.size)}")
  "{rows[0]},{headings.join(",")}\n{widened.join("\n")}"
}

pub type Handover = dropping | choosing

// Gives a file to the Project dialog, which has to be open. The page then asks, or refuses it.
pub fn offer_file(tab: BrowserTab, name: Str, bytes: [u8], by: Handover = :dropping) {
  tab.add_file(name, "text/plain", bytes)
  match by {
    :dropping => tab.drop_files(css(".drop-zone"), [name])
    :choosing => tab.type(css("input[type=file]"), name)
  }
}

// Opens the Project dialog, chooses the file, and says yes.
pub fn load_file(tab: BrowserTab, name: Str, bytes: [u8]) {
  tab.click("Project")
  offer_file(tab, name, bytes, by: :choosing)
  tab.click("Replace")
}

// Downloads the price list and loads it, as far as the question.
pub fn offer_own_price_list(tab: BrowserTab) {
  tab.click("Download price list")
  tab.click("Project")
  offer_file(tab, "mine.csv", newest_download(tab).text(), by: :choosing)
}

// The rows of the comparison that's on show.
pub fn changes(tab: BrowserTab) -> List<Text> {
  texts = tab.texts(css(".comparison tbody :is(th, td)"))
  List.filled_by(texts.size / 5, at => texts[5 * at..5 * at + 5].join(" "))
}

// A figure in the summary, such as "rate", and the note below it.
pub fn figure(tab: BrowserTab, id: Str) -> List<Text> { tab.texts(css("#{id} dd")) }

pub fn rate_counts_and_gap(tab: BrowserTab) -> List<Text> {
  tab.texts(css("#rate dt + dd, #total dd:last-child, #gap dt + dd"))
}

// Each apartment's number, status and price, from the price list's file.
pub fn download_prices(tab: BrowserTab) -> List<(Text, Text, Int)> {
  tab.click("Download price list")
  downloaded_rows(tab)[1..].map(row => {
    cells = row.split(',').list()
    (Text(cells[0]), Text(cells[8]), cells[9].to_int() else panic("it's a price"))
  })
}

// The number, the status and the change, for each price that has moved.
pub fn moves(before: [(Text, Text, Int)], after: [(Text, Text, Int)]) -> List<(Text, Text, Int)> {
  List
    .filled_by(after.size, at => (after[at].0, after[at].1, after[at].2 - before[at].2))
    .filter(it => it.2 != 0)
}
