import test_tabs { css, open_tab, role }
import ./helpers {
  cell, cells, downloaded_rows, enter, half_published, lifted_sample, lifted_sample_loses,
  newest_download, offer_file, offer_own_price_list, open_project, open_small, published_sample,
  question, with_empty_columns,
}

with test_tabs

const two_flats = """
  Floor,Door,Layout,Area,Outlook,Balcony,Noise
  1,1,Studio,100,Wall,No balcony,Quiet
  2,1,Studio,200,Wall,No balcony,Quiet
  """

test "a CSV file replaces the tower and keeps the rules, after a warning about the sales" {
  tab = open_small()
  tab.click(cell(302))
  tab.click("Project")
  offer_file(tab, "mine.csv", two_flats)
  expect tab.has_text(
    css("dialog.confirm"),
    "The tower will have 2 apartments: 2 open, 0 sold, 0 fixed. That drops or changes 1 sold or fixed price.",
  )
  tab.click("Cancel")
  expect tab.count(css(".cell")) == 6
  offer_file(tab, "mine.csv", two_flats)
  tab.click("Replace")

  // That leaves $4,110,000 for 300 m², after the $20,000 for floor 2.
  expect cells(tab) == "1,370k 2,760k"
  expect tab.count(css("dialog")) == 0 and tab.is_visible("Every price is in order")
  tab.click("Undo")
  expect cells(tab) == "450k 880k 520k 900k 500k 880k"
}

test "a file that can't be read changes nothing, and says why" {
  tab = open_small()
  tab.click("Project")
  offer_file(tab, "a.csv", two_flats.replace("200", "big"))
  expect tab.has_text(role(:alert), "a.csv wasn't loaded. On line 3, Area is “big”.")
  offer_file(tab, "b.json", `{"name": "Half a backup"}`)
  expect tab.has_text(role(:alert), "b.json wasn't loaded. It isn't a backup")
  offer_file(tab, "c.xlsx", [0x50, 0x4b, 0xff, 0xfe])
  expect tab.has_text(role(:alert), "c.xlsx wasn't loaded. It isn't text.")
  tab.click("Done")
  expect tab.is_disabled("Undo")
}

test "a file can have 5,000,000 bytes, and no more" {
  set_time_limit(120s)
  tab = open_tab("/")
  for step in ["Download price list", "Project"] { tab.click(step) }
  price_list = newest_download(tab).body
  largest = concat([price_list, "\n".repeat(5_000_000 - price_list.size)])
  offer_file(tab, "big.csv", concat([largest, "\n"]))
  expect tab.texts(role(:alert)) == ["big.csv wasn't loaded. It's too large."]
  offer_file(tab, "big.csv", largest)
  expect question(tab)[1].starts_with("The tower will have 300 apartments: 279 open")
}

test "the downloaded price list has the prices, and loads again with no sale lost" {
  tab = open_small()
  tab.click("Download price list")
  file = newest_download(tab)
  expect file.name == "Small price list.csv"
  expect file.body.contains("202,2,2,2 bed,80,Park,Balcony,Quiet,Open,900000,")
  tab.click("Project")
  offer_file(tab, file.name, file.body)
  expect tab.has_text(
    css("dialog.confirm"),
    "The tower will have 6 apartments: 5 open, 1 sold, 0 fixed. 5 open rows have a price that the rules will set. To keep such a price, give its row the status Fixed. Undo can",
  )
}

test "a backup brings back the name, the rules and the sales" {
  tab = open_small()
  tab.click("Project")
  enter(tab, "Tower's name", "Dock 9")
  tab.click("Download backup")
  tab.click("Reset to the sample")
  tab.click("Replace")
  expect tab.count(css(".cell")) == 300
  file = newest_download(tab)
  tab.click("Project")
  offer_file(tab, file.name, file.body)
  tab.click("Replace")
  expect tab.is_visible("Dock 9") and cells(tab) == "450k 880k 520k 900k 500k 880k"
}

test "a yes doesn't drop a sale that another tab made after the question was asked" {
  tab = open_small()
  other = open_tab("/")
  tab.click("Project")
  tab.click("Reset to the sample")
  other.click(cell(301))
  other.click("Sell at $500,000")
  tab.click("Replace")
  expect other.is_visible("301, $500,000, Sold")
  expect tab.texts(role(:alert))
    == ["Your work changed while you were being asked, so nothing was replaced. Try again."]

  tab.click("Reset to the sample")
  expect tab.has_text(css("dialog.confirm"), "That drops or changes 2 sold or fixed prices.")
  tab.click("Replace")
  expect other.count(css(".cell")) == 300
}

test "a CSV file doesn't bring back the rules from before the question was asked" {
  tab = open_small()
  other = open_tab("/")
  tab.click("Project")
  offer_file(tab, "mine.csv", two_flats)
  enter(other, "Revenue target", "6m")
  tab.click("Replace")
  expect other.value("Revenue target") == "$6,000,000"
}

test "work that couldn't be saved or read can still be replaced" {
  tab = open_small()
  tab.set_storage_full(true)
  enter(tab, "Revenue target", "5m")
  tab.click("Project")
  offer_file(tab, "mine.csv", two_flats)
  tab.click("Replace")
  expect tab.count(css(".cell")) == 2

  tab.set_storage_full(false)
  tab.store(:unsent, "project", "damaged")
  tab.reload()
  tab.click("Project")
  offer_file(tab, "mine.csv", two_flats)
  tab.click("Replace")
  expect tab.count(css(".cell")) == 2
}

test "a file that's dropped straight after typing a name is loaded under that name" {
  tab = open_small()
  tab.click("Project")
  tab.type("Tower's name", "Dock 9")
  offer_file(tab, "mine.csv", two_flats)
  tab.click("Replace")
  expect tab.texts(role(:alert)) == []
  expect tab.count(css(".cell")) == 2 and tab.is_visible("Dock 9")
}

test "the question says that Undo won't outlast a reload" {
  tab = open_small()
  tab.click("Project")
  tab.click("Reset to the sample")
  expect tab.has_text(css("dialog.confirm"), "but not after a reload")
  tab.click("Replace")
  tab.reload()
  expect tab.is_disabled("Undo")
}

const four_flats = """
  Floor,Door,Layout,Area,Outlook,Balcony,Noise,Status,Price
  1,1,Studio,50,Wall,No balcony,Quiet,,800000
  1,2,Studio,50,Wall,No balcony,Quiet,Open,900000
  1,3,Studio,50,Wall,No balcony,Quiet,Sold,950000
  1,4,Studio,50,Wall,No balcony,Quiet,Open,
  """

test "the question says how many open rows have a price, and they still load as open" {
  tab = open_small()
  tab.click("Project")
  offer_file(tab, "mine.csv", four_flats)
  expect tab.has_text(
    css("dialog.confirm"),
    "2 open rows have a price that the rules will set. To keep such a price, give its row the status Fixed.",
  )
  tab.click("Replace")
  expect tab.texts(css("#total dd"))[1] == "3 open, 1 sold, 0 fixed"
  expect tab.is_visible("103, $950,000, Sold")
}

table Ending | cells: Str     | is_kept: Bool | is_dropped: Bool {
  blank      | ","            | false         | false
  spaces     | "Open,  "      | false         | false
  no_status  | ",800000"      | false         | true
  open       | " OPEN ,850k"  | false         | true
  zero       | "Open,0"       | false         | true
  words      | "Open,ask Ann" | false         | true
  fixed      | "Fixed,700000" | true          | false
  sold       | "sold,700000"  | true          | false
}

type Endings = List<Ending> where 1 <= it.size <= 6

test "whatever is in a file's Price column is kept, or else counted in the question" (
  endings: Endings,
) {
  set_time_limit(4m)
  var text = "Floor,Door,Layout,Area,Outlook,Balcony,Noise,Status,Price\n"
  for at, it in endings {
    text.add("1,{at + 1},Studio,50,Wall,No balcony,Quiet,{it.cells}\n,,,,,,,,\n")
  }

  tab = open_small()
  tab.click("Project")
  offer_file(tab, "mine.csv", text, by: :choosing)

  asked = question(tab)[1]
  match endings.count(it => it.is_dropped) {
    0 => expect not asked.contains("open row") and not asked.contains("Fixed")
    1 => expect asked.contains(". 1 open row has a price that the rules will set.")
    dropped => expect asked.contains(". {dropped} open rows have a price that the rules will set.")
  }

  tab.click("Replace")
  expect tab.texts(css(".cell:is(.sold, .fixed)"))
    == List.filled(endings.count(it => it.is_kept), "700k")
}

test "a price list loads with its published prices, in no release, and each needs a price" {
  tab = open_project(half_published())
  tab.click("Download price list")
  file = newest_download(tab)
  tab.click("Project")
  offer_file(tab, "empty.csv", file.text().replace("Published,848000", "Published,"))
  expect tab.has_text(role(:alert), "empty.csv wasn't loaded. On line 3, Price is “”.")
  offer_file(tab, "dearer.csv", file.text().replace("Published,848000", "Published,850000"))
  expect question(tab)[1]
    .contains("That removes 1 release, and drops or changes 1 published price.")
  tab.click("Cancel")
  offer_file(tab, file.name, file.body)
  expect question(tab)[1].starts_with(
    "The tower will have 2 apartments: 1 open, 1 published, 0 sold, 0 fixed. That removes 1 release. 1 open row"
  )
  tab.click("Replace")
  expect tab.is_visible("901, $848,000, Published") and tab.is_visible("801, $800,000, Open")
  tab.click("Releases")
  expect tab.is_visible("There are no releases.")
}

test "a backup with the same releases loses none, and one with another release 1 loses this one" {
  tab = open_project(half_published())
  tab.click("Project")
  tab.click("Download backup")
  backup = newest_download(tab).text()
  offer_file(tab, "same.json", backup)
  expect question(tab)[1].starts_with("The tower will have 2 apartments. Undo can")
  tab.click("Cancel")
  offer_file(tab, "other.json", backup.replace("2027-03-01", "2027-03-02"))
  expect question(tab)[1]
    .starts_with("The tower will have 2 apartments. That removes 1 release. Undo can")
}

test "the question tells of the cuts that loading the lifted sample's own price list makes" {
  set_time_limit(120s)
  tab = open_project(lifted_sample())
  offer_own_price_list(tab)
  price_list = newest_download(tab).text()
  expect question(tab)[1].contains(lifted_sample_loses)
  tab.click("Cancel")
  expect tab.is_visible("1210, $879,500, Open")

  tab.click("Reset to the sample")
  expect question(tab)[1].contains(" 147 last published prices won't be kept. ")
  tab.click("Cancel")
  tab.click("Download backup")
  offer_file(tab, "mine.csv", newest_download(tab).text(), by: :choosing)
  expect question(tab)[1].starts_with("The tower will have 300 apartments. Undo can")
  tab.click("Cancel")

  offer_file(tab, "mine.csv", price_list, by: :choosing)
  tab.click("Replace")
  expect tab.is_visible("1210, $864,000, Open")
}

test "the question counts a published price that waits behind a sale" {
  set_time_limit(120s)
  tab = open_project(published_sample(15))
  tab.click(cell(1206))
  tab.click("Sell at $998,500")
  offer_own_price_list(tab)
  expect question(tab)[1].contains(" 1 last published price won't be kept. ")
  expect not question(tab)[1].contains("cost less")
}

test "the question counts a CSV file's apartments by status, and names the columns it ignores" {
  set_time_limit(120s)
  tab = open_tab("/")
  offer_own_price_list(tab)
  expect question(tab)[1]
    .starts_with("The tower will have 300 apartments: 279 open, 18 sold, 3 fixed. 279 open rows")
  tab.click("Cancel")

  text = newest_download(tab).text()
  offer_file(
    tab,
    "mine.csv",
    text.replace(",Status,Price,", ",Sale status,Sale price,"),
    by: :choosing,
  )
  expect question(tab)[1].starts_with(
    "The tower will have 300 apartments: 300 open, 0 sold, 0 fixed. 2 columns are ignored: “Sale status”, “Sale price”. That drops"
  )
  tab.click("Cancel")

  offer_file(tab, "mine.csv", text.replace("\n1206,", "\n1212,"), by: :choosing)
  expect question(tab)[1].contains(" 3 fixed. 1 column is ignored: “Apartment”. 279 open rows")
  tab.click("Replace")
  expect tab.is_visible("1206, $998,500, Open") and tab.count(css(".cell")) == 300
}

test "the question names five ignored columns, but none that's numbered as a clause could be" {
  set_time_limit(120s)
  tab = open_tab("/")
  for step in ["Download price list", "Project"] { tab.click(step) }
  headings: List<Text> = ["1. Deposit", "61. Deposit", "A", "B", "C", "D", "E", "F"]
  offer_file(tab, "mine.csv", with_empty_columns(downloaded_rows(tab), headings))
  expect question(tab)[1]
    .contains(" 7 columns are ignored: “61. Deposit”, “A”, “B”, “C”, “D” and 2 more. ")
}

// A column that a file may have besides the needed ones. `cell` is in its second row, which is for
// apartment 102, and `named` is what the question should call it, with any space read back as a
// plain one.
table Extra     | heading: Str       | cell: Str | named: Str? {
  sale_status   | "Sale status"      | "Sold"    | "Sale status"
  notes         | " NOTES "          | ""        | "NOTES"
  nearly_status | "Status\u{a0}"     | "Sold"    | "Status "
  like_a_part   | "Base price"       | "5"       | "Base price"
  like_a_clause | "1.5 baths"        | "yes"     | "1.5 baths"
  like_a_year   | "2026. Deposit"    | "5"       | "2026. Deposit"
  empty         | ""                 | "x"       | none
  blank         | " "                | "x"       | none
  base          | "base"             | "5"       | none
  clause        | "7. Since deleted" | "5"       | none
  rounding      | "Rounding"         | "5"       | none
  lift          | "No price cuts"    | "5"       | none
  hold          | "Held price"       | "5"       | none
  right_number  | "Apartment"        | " 0102"   | none
  wrong_number  | "Apartment"        | "103"     | "Apartment"
  no_number     | "Apartment"        | ""        | "Apartment"
}

type RowStatus = open | published | sold | fixed

test "each column of a file is read, or is a download's own, or else is told of in the question" (
  drawn: List<Extra>,
  statuses: (RowStatus, RowStatus),
) {
  set_time_limit(4m)
  var extras = List<Extra>()
  for it in drawn {
    // A file is refused if any heading but an empty one comes twice.
    if it is :empty or not extras.any(other => other.heading == it.heading) { extras.push(it) }
  }

  tab = open_small()
  tab.click("Project")
  offer_file(
    tab,
    "mine.csv",
    [
      "Floor,Door,Layout,Area,Outlook,Balcony,Noise,STATUS,Price{extras.map(it => ",{it.heading}").join("")}",
      "1,1,Studio,50,Wall,Terrace,Quiet,{statuses.0.name},9{",101".repeat(extras.size)}",
      ",,,,,,,,{",".repeat(extras.size)}",
      "1,2,Studio,50,Wall,Terrace,Quiet,{statuses.1.name},9{extras.map(it => ",{it.cell}").join("")}",
    ].join("\n"),
    by: :choosing,
  )

  asked = question(tab)[1]
  for status in RowStatus.all {
    count = [statuses.0, statuses.1].count(it => it == status)
    expect asked.cut('.').0.contains(" {count} {status.name}")
      == (count > 0 or status is not :published)
  }

  named = extras.filter_map(it => it.named.map(name => "“{name}”"))
  list = named[..min(named.size, 5)].join(", ")
  match named.size {
    0 => expect not asked.contains("ignored")
    1 => expect asked.contains(". 1 column is ignored: {list}. ")
    2..=5 => expect asked.contains(". {named.size} columns are ignored: {list}. ")
    else => expect asked.contains(
      ". {named.size} columns are ignored: {list} and {named.size - 5} more. "
    )
  }
}
