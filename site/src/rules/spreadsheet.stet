// The price list as a CSV file, and a tower read from one. A file that's written can be read again.
// Reading also tells what in the file was ignored.
import csv
import unicode
import ./apartment {
  Apartment, Area, Balcony, Door, Features, Floor, Layout, Noise, Outlook, Publication, Status,
}
import ./money { Price }
import ./pricing { Rules }
import ./project { max_clauses }
import ./quote { Quote, Source }
import ./tower { Tower, Unbuildable, max_apartments }
import ./wording { StandardPart }

part proofs/spreadsheet

const needed_columns: List<Text> = [
  "Floor", "Door", "Layout", "Area", "Outlook", "Balcony", "Noise",
]

// The columns that a written row starts with, which `describe` fills.
const first_columns: List<Text> = ["Apartment"] + needed_columns + ["Status", "Price"]

const separators: List<csv.Separator> = [',', ';', '\t']

// Headings are always matched by this.
fn column_name(heading: Str) -> Text { heading.trim().lower_ascii() }

// After its price, a row has a column for each part, and those add up to it.
pub fn write(rules: Rules, quotes: [Quote]) -> Text {
  parts = quote.all_sources(rules)
  var writer = csv.Writer.for_people(',')
  for heading in first_columns { writer.write_cell(heading) }
  for source in parts { writer.write_cell(heading_for(source, rules)) }
  writer.end_row()
  for it in quotes {
    writer.write_row(describe(it) + parts.map(source => "{it.amount_from(source) else 0}"))
  }

  // Without this mark, Excel misreads any letter that isn't ASCII.
  "\u{feff}{writer.take_text()}"
}

// Clauses are numbered, since one may have the same name as another column.
fn heading_for(source: Source, rules: Rules) -> Text {
  name = wording.source(source, rules)
  if source is :clause(at) { "{at + 1}. {name}" } else { name }
}

fn describe(quote: Quote) -> List<Text> {
  (it, features) = (quote.apartment, quote.apartment.features)
  [
    "{it.number()}",
    "{it.floor}",
    "{it.door}",
    features.layout.label,
    "{features.area}",
    features.outlook.label,
    features.balcony.label,
    features.noise.label,
    it.status.label(),
    "{quote.price}",
  ]
}

// If a row starts with the cells that were written for an apartment, it's read as that apartment,
// with any held price unchanged, whatever columns come after them. A row doesn't say which release
// a price is from, or what an apartment was once published at.
pub proof fn row_reads_back(quote: Quote, row: csv.Reader) {
  require row.names.size == row.row.size >= first_columns.size
  require every at, heading in first_columns {
    row.names[at] == column_name(heading) and row.row[at] == describe(quote)[at]
  }

  claim read_apartment(row)
    == Apartment { ..quote.apartment, publication: publication_for(quote.apartment.status) }

  prove every at in 0..first_columns.size {
    cell_in(row, first_columns[at]) == row.row[at].trim()
  } by {
    cell_is_found(row, at)
  }

  number_reads_back(row, "Floor", apartment.max_floor, quote.apartment.floor)
  number_reads_back(row, "Door", apartment.max_door, quote.apartment.door)
  number_reads_back(row, "Area", apartment.max_area, quote.apartment.features.area)
  features_read_back(row, quote.apartment.features)
  status_reads_back(row, quote)
}

// `reason` is a sentence for the person who chose the file.
pub data Unreadable { reason: Text }

// What a file has that its tower won't. `prices` counts the open rows that have something in Price,
// which the rules will set. `columns` has the headings of those that aren't read, as the file has
// them.
pub data Ignored { prices: Size, columns: List<Text> }

pub data Sheet { tower: Tower, ignored: Ignored }

// Status and Price may be left out, and any other column is ignored. Only an empty heading may come
// twice.
pub fn read_sheet(text: Str) -> Sheet fails Unreadable {
  sheet_from(text) catch e {
    match e {
      Unreadable(problem) => fail problem
      csv.ParseError(problem) => fail Unreadable { reason: "It isn't valid CSV: {problem}." }
      Unbuildable(problem) => fail Unreadable { reason: explain(problem) }
    }
  }
}

fn explain(problem: Unbuildable) -> Text {
  match problem {
    :empty => "It has no apartments."
    :too_many => "It has more than {max_apartments.with_commas()} apartments."
    :repeated(number) => "It has apartment {number} twice."
  }
}

fn sheet_from(text: Str) -> Sheet {
  var reader = csv.named_reader(text, separator_of(text))
  headings = copy reader.names
  reader.rename_columns(heading => column_name(heading))
  check_columns(reader.names)
  rows = read_rows(edit reader)
  Sheet { tower: Tower(rows.map(it => it.apartment)), ignored: ignored_in(headings, rows) }
}

// Excel's separator depends on the country. A guess from how often each one comes could be misled
// by the clauses' names, so this takes the first that finds the most of the needed columns.
fn separator_of(text: Str) -> csv.Separator {
  separators.min_by(it => count_missing_columns(text, it)) else panic("there's a separator")
}

fn count_missing_columns(text: Str, separator: csv.Separator) -> Size {
  var reader = csv.reader(text, separator)
  _ = reader.next() catch _ { return needed_columns.size }
  missing_columns(reader.row.map(heading => column_name(heading))).size
}

fn missing_columns(names: [Text]) -> List<Text> {
  needed_columns.filter(it => not names.has(column_name(it)))
}

fn check_columns(names: [Text]) {
  if missing_columns(names).first() is some(missing) {
    fail Unreadable { reason: "It has no {missing} column." }
  }
}

// `number` is the one in the Apartment column, which has no bearing on `apartment`.
data Row { apartment: Apartment, number: Int?, has_price: Bool }

// It stops at one row more than a tower can have, which is enough to refuse the file.
fn read_rows(edit reader: csv.Reader) -> List<Row> {
  var rows = List<Row>()
  while rows.size <= max_apartments and reader.next() {
    if reader.row.all(cell => cell.is_blank()) { continue }
    rows.push(Row {
      apartment: read_apartment(reader),
      number: cell_in(reader, "Apartment").to_int(),
      has_price: cell_in(reader, "Price") != "",
    })
  }

  rows
}

fn read_apartment(row: csv.Reader) -> Apartment {
  floor = Floor(read_number(row, "Floor", apartment.max_floor))
  door = Door(read_number(row, "Door", apartment.max_door))
  features = Features {
    layout: Layout.all[read_choice(row, "Layout", Layout.all.map(it => it.label))],
    area: Area(read_number(row, "Area", apartment.max_area)),
    outlook: Outlook.all[read_choice(row, "Outlook", Outlook.all.map(it => it.label))],
    balcony: Balcony.all[read_choice(row, "Balcony", Balcony.all.map(it => it.label))],
    noise: Noise.all[read_choice(row, "Noise", Noise.all.map(it => it.label))],
  }

  status = read_status(row)
  Apartment { floor, door, features, status, publication: publication_for(status) }
}

fn publication_for(status: Status) -> Publication {
  if status is :published(price) { :standing(price, none) } else { :unpublished }
}

fn read_status(row: csv.Reader) -> Status {
  match cell_in(row, "Status").lower_ascii() {
    "" | "open" => :open
    "published" => :published(read_price(row))
    "fixed" => :fixed(read_price(row))
    "sold" => :sold(read_price(row))
    else => fail wrong_cell(row, "Status", "one of Open, Published, Fixed, Sold")
  }
}

fn read_price(row: csv.Reader) -> Price {
  money.read_price(cell_in(row, "Price"))
    else fail wrong_cell(row, "Price", "whole dollars from $1 to {money.dollars(money.max_price)}")
}

fn read_number(row: csv.Reader, column: Str, most: Int) -> Int {
  if cell_in(row, column).to_int() is some(number) and 1 <= number <= most { return number }
  fail wrong_cell(row, column, "a whole number from 1 to {most}")
}

// Returns the position of the label that the cell has.
fn read_choice(row: csv.Reader, column: Str, labels: [Str]) -> Size {
  cell = cell_in(row, column)
  labels.find_where(label => label.equals_no_case_ascii(cell))
    else fail wrong_cell(row, column, "one of {labels.join(", ")}")
}

fn cell_in(row: csv.Reader, column: Str) -> Text { (row.get(column_name(column)) else "").trim() }

fn wrong_cell(row: csv.Reader, column: Str, wanted: Str) -> Unreadable {
  found = cell_in(row, column).first_bytes(40)
  Unreadable { reason: "On line {row.line}, {column} is “{found}”. It has to be {wanted}." }
}

fn ignored_in(headings: [Text], rows: [Row]) -> Ignored {
  is_misnumbered = rows.any(it => it.number != it.apartment.number())
  Ignored {
    prices: rows.count(it => it.apartment.status is :open and it.has_price),
    columns: headings.filter(it => is_worth_naming(it, is_misnumbered)).map(it => Text(it.trim())),
  }
}

// Apartment is never read, but that only matters if a row's isn't what its Floor and Door make.
fn is_worth_naming(heading: Str, is_misnumbered: Bool) -> Bool {
  name = column_name(heading)
  if name == column_name("Apartment") { return is_misnumbered }
  is_read = first_columns.any(it => column_name(it) == name)
  not (is_read or unicode.trim(name).is_empty() or is_part(name))
}

// Whether `write` could have given this column to a part. The rules may have changed since, so the
// lifts' column always counts, and so does any name after a clause's number.
fn is_part(name: Str) -> Bool {
  StandardPart.all.any(it => column_name(it.label) == name)
    or (name.cut(' ').0.strip_suffix(".")?.parse_digits(10) is some(number)
      and 1 <= number <= max_clauses)
}
