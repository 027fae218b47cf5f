// The price list as a table, to search, sort and filter.
import fields
import extra/data_table { DataTable, column }
import ../focus
import ../rules/money
import ../rules/quote { Quote }
import ../work

data Row {
  number: Int,
  layout: Text,
  area: Int,
  outlook: Text,
  balcony: Text,
  noise: Text,
  status: Text,
  pairs: Int,
  per_m2: Int,
  price: Int,
  price_text: Text,
}

pub Row is fields.Fields

const columns = [
  column("number", "No."),
  column("layout", "Layout", filter: true),
  column("area", "m²"),
  column("outlook", "Outlook", filter: true),
  column("balcony", "Balcony", hidden: true),
  column("noise", "Noise", hidden: true),
  column("status", "Status", filter: true),
  column("pairs", "Pairs", searchable: false),
  column("per_m2", "Per m²", searchable: false),
  column("price", "Price", also_shows: ["price_text"]),
]

fn all_rows() -> List<Row> {
  var rows = work.prices.quotes.map(it => row_for(it))
  for flag in work.flags {
    rows[flag.pair.better].pairs += 1
    rows[flag.pair.worse].pairs += 1
  }

  rows
}

fn row_for(quote: Quote) -> Row {
  features = quote.apartment.features
  Row {
    number: quote.apartment.number(),
    layout: features.layout.label,
    area: features.area,
    outlook: features.outlook.label,
    balcony: features.balcony.label,
    noise: features.noise.label,
    status: quote.apartment.status.label(),
    pairs: 0,
    per_m2: quote.per_m2(),
    price: quote.price,
    price_text: money.dollars(quote.price),
  }
}

pub view PriceTable() {
  live rows = all_rows()
  live table = data_table.table(@rows, row => "{row.number}", columns, default_sort: "number")
  live matching = @table.matching_rows()

  <div class="price-table">
    <DataTable table={@table} label="Price list">
      view cell(row, field) {
        match field {
          "number" => <button
            class="link"
            aria-label="Open {row.number}"
            on.click={focus.show_apartment(row.number)}
          >
            "{row.number}"
          </button>
          "pairs" => if row.pairs > 0 { <span class="badge danger">"{row.pairs}"</span> }
          "per_m2" => "{money.dollars(row.per_m2)}"
          "price" => <b>{row.price_text}</b>
          else => "{@table.cell_text(row, field)}"
        }
      }
    </DataTable>
    <p id="table-total">
      "Total for {@matching.size.with_noun("apartment")}: "
      <b>{money.dollars(@matching.sum(it => it.price))}</b>
    </p>
  </div>
}
