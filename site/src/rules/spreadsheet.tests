import ./clause { Scope }
import ./fixtures { clause_of, flat, reopened_at, rules_of, without_cuts }
import ./price_list { PriceList }

const header = "Floor,Door,Layout,Area,Outlook,Balcony,Noise,Status,Price\n"

fn read_tower(text: Str) -> Tower { read_sheet(text).tower }

fn refusal(text: Str) -> Text {
  _ = read_tower(text) catch problem { return problem.reason }
  "It was read."
}

test "a row has its price, and then the parts of that" {
  rules = rules_of([clause_of(:add(-1250), scope: Scope { lowest: 2 })], step: 1000)
  quotes =
    [flat(1, status: :sold(450_000)), flat(2, door: 3)].map(it => Quote(rules, it, 1_000_000))
  expect write(rules, quotes).starts_with("\u{feff}")
  expect csv.rows(write(rules, quotes), ',').map(row => row.join(",")) == [
    "Apartment,Floor,Door,Layout,Area,Outlook,Balcony,Noise,Status,Price,Base,1. Clause 1,Rounding,Held price",
    "101,1,1,1 bed,50,Street,No balcony,Quiet,Sold,450000,500000,0,0,-50000",
    "203,2,3,1 bed,50,Street,No balcony,Quiet,Open,499000,500000,-1250,250,0",
  ]
}

test "a price list reads back as its tower, with published prices in no release" (
  rules: Rules,
  tower: Tower,
) {
  expected = tower.apartments.map(it => match it.status {
    :published(price) => Apartment { ..it, publication: :standing(price, none) }
    else => Apartment { ..it, publication: :unpublished }
  })

  expect read_tower(write(rules, PriceList(rules, tower).quotes)).apartments == expected
}

test "a file that a person typed is read" {
  text = " noise;FLOOR;door;layout;area;outlook;balcony;Notes\nquiet;2;1; 1 BED ;50;park;terrace;x\n;;;;;;;\n"
  expect read_tower(text).apartments == [flat(2, outlook: :park, balcony: :terrace)]
  expect read_tower(header + `1,1,1 bed,50,Street,No balcony,Quiet,sold,"$450,000"`).apartments
    == [flat(1, status: :sold(450_000))]
}

test "a file that can't be read says where and why" {
  good = "1,1,Studio,50,Park,Terrace,Loud,Open,\n"
  expect refusal("Floor,Door\n1,1\n") == "It has no Layout column."
  expect refusal(header) == "It has no apartments."
  expect refusal(header + good + good) == "It has apartment 101 twice."
  expect refusal(header + good.repeat(1001)) == "It has more than 1,000 apartments."
  expect refusal(header + good + good.replace("50", "50.5"))
    == "On line 3, Area is “50.5”. It has to be a whole number from 1 to 2000."
  expect refusal(header + good.replace("Loud", "Noisy"))
    == "On line 2, Noise is “Noisy”. It has to be one of Loud, Moderate, Quiet."
  expect refusal(header + good.replace("Open", "Sold")).starts_with("On line 2, Price is “”.")
  expect refusal(header + good.replace("Open", "Published")).starts_with("On line 2, Price is “”.")
  expect refusal(header + good.replace("Open", "Reserved")).starts_with("On line 2, Status is")
  expect refusal(header + "1,\"1").starts_with("It isn't valid CSV")
}

test "no text makes the reader panic" (text: Text) {
  expect refusal(text) != "" and refusal(header + text) != ""
}

test "a clause's name can't be taken for the separator" {
  tower = Tower([flat(1)])
  for names in [
    ["\t", "\n", "\t\n\t"],
    [";", "\n", ";\n;"],
    ["a;Floor;Door;b", "a;".repeat(20), "=1"],
    ["a;{needed_columns.join(";")};b", "a", "b"],
  ] {
    var rules = rules_of(List.filled(3, clause_of(:add(1))))
    for at, name in names { rules.clauses[at].name = name }
    expect read_tower(write(rules, PriceList(rules, tower).quotes)) == tower
  }
}

test "each row's parts add up to its price" (rules: Rules, tower: Tower) {
  for row in csv.rows(write(rules, PriceList(rules, tower).quotes), ',')[1..] {
    sums = row[first_columns.size - 1..].map(cell => cell.to_int() else panic("{cell} isn't a sum"))
    expect sums[1..].sum() == sums[0]
  }
}

test "the largest tower reads back, with held prices at both limits" {
  statuses = [Status.sold(1), :fixed(money.max_price), :open, :fixed(1), :sold(money.max_price)]
  tower = Tower(List.filled_by(max_apartments, at => {
    flat(Floor(120 - at / 40), door: Door(at % 40 + 1), area: 2000, status: statuses[at % 5])
  }))

  rules = rules_of(List.filled(60, clause_of(:multiply(-150))), step: 5000)
  quotes = tower.apartments.map(it => Quote(rules, it, 1_000_000))
  expect read_tower(write(rules, quotes)) == tower
}

test "a file with semicolons isn't said to lack a Floor column that it has" {
  expect refusal("Floor;Unit;Layout;Area;Outlook;Balcony;Noise\n") == "It has no Door column."
  expect refusal("Floor;Door;Layout;Area;Outlook;Balcony;Noise;Notes;Notes\n")
    == "It isn't valid CSV: two columns have the same name, on line 1."
}

test "only an empty heading may come twice" {
  repeated = "It isn't valid CSV: two columns have the same name, on line 1."
  for (two, outcome) in [(",", "It was read."), ("Notes, NOTES", repeated), (" , ", repeated)] {
    expect refusal("{two},{header},,1,1,Studio,50,Park,Terrace,Loud,,") == outcome
  }
}

table Column | heading: Str | cell: Str {
  floor      | "Floor"      | "1"
  door       | "Door"       | "2"
  layout     | "Layout"     | "Studio"
  area       | "Area"       | "50"
  outlook    | "Outlook"    | "Park"
  balcony    | "Balcony"    | "Terrace"
  noise      | "Noise"      | "Loud"
  notes      | "Notes"      | "corner"
}

type FewColumns = List<Column> where it.size <= 3

test "a file is read, or refused for the same reason, whatever its separator" (
  left_out: FewColumns,
  added: FewColumns,
) {
  columns = Column.all.filter(it => not left_out.has(it)) + added
  text = "{columns.map(it => it.heading).join(",")}\n{columns.map(it => it.cell).join(",")}\n"
  for separator in [";", "\t"] {
    expect refusal(text.replace(",", separator)) == refusal(text)
  }
}

test "a published row has a fixed price's parts, and reads back" {
  tower = Tower([flat(1, status: :published(450_000)), flat(2)])
  text = write(rules_of([]), PriceList(rules_of([]), tower).quotes)
  expect csv.rows(text, ',')[1][8..] == ["Published", "450000", "550000", "0", "-100000"]
  expect read_tower(text) == tower
}

test "there's a column for the lifts while cuts are forbidden" {
  rules = without_cuts(rules_of([]))
  quotes = [flat(1), reopened_at(flat(2), 510_000)].map(it => Quote(rules, it, 1_000_000))
  expect csv.rows(write(rules, quotes), ',').map(row => row[8..].join(",")) == [
    "Status,Price,Base,Rounding,No price cuts,Held price",
    "Open,500000,500000,0,0,0",
    "Open,510000,500000,0,10000,0",
  ]
}

test "no column of a download is named as ignored, whatever its clauses are called" (
  rules: Rules,
  tower: Tower,
) {
  allowed = Rules { ..rules, clauses: rules.clauses[..min(rules.clauses.size, max_clauses)] }
  expect read_sheet(write(allowed, PriceList(allowed, tower).quotes)).ignored.columns == []
}

test "a part's column isn't named, even for the last clause or one with an odd name" {
  var rules = without_cuts(rules_of(List.filled(max_clauses, clause_of(:add(1)))))
  for at, name in ["", " ", "Jan", "5", "=1", "a,=b", "\n"] { rules.clauses[at].name = name }
  expect read_sheet(write(rules, [Quote(rules, flat(1), 100)])).ignored.columns == []
}
