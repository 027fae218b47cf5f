// The prices that have changed since a release.
import fields
import icons { Icon }
import extra/data_table { column }
import ../focus
import ../rules/comparison { Change, compare }
import ../rules/money
import ../rules/release { Release }
import ../work

data Row { number: Int, published: Int, today: Int, difference: Int, status: Text }

pub Row is fields.Fields

const columns = [
  column("number", "No.", sortable: false),
  column("published", "Published", sortable: false),
  column("today", "Today", sortable: false),
  column("difference", "Change", sortable: false),
  column("status", "Status", sortable: false),
]

fn row_for(it: Change) -> Row {
  Row {
    number: it.number,
    published: it.published,
    today: it.today,
    difference: it.difference(),
    status: it.status.label(),
  }
}

pub view ComparisonPane(number: Int, release: Frozen<Release>) {
  live found = compare(release.value, work.prices.quotes)
  live rows = @found.changes.map(it => row_for(it))
  live table = data_table.table(@rows, row => "{row.number}", columns)

  <div class="detail comparison">
    <div class="detail-bar">
      <button class="ghost small" autofocus on.click={focus.close_comparison()}>
        <Icon name={icons.arrow_left}/>"All releases"
      </button>
    </div>
    <h2>"Release {number} and today"</h2>
    if @rows.is_empty() {
      <p id="changes">"Every price is as it was published."</p>
    } else {
      <p id="changes">
        "{@found.rises.with_noun("rise")}, {@found.falls.with_noun("fall")} and a net {money.signed(@found.net)}."
      </p>
      <data_table.Table table={@table} label="Changed prices" cards={false}>
        view cell(row, field) {
          match field {
            "number" => <button
              class="link"
              aria-label="Open {row.number}"
              on.click={focus.show_apartment(row.number)}
            >
              "{row.number}"
            </button>
            "published" => "{money.dollars(row.published)}"
            "today" => "{money.dollars(row.today)}"
            "difference" => <b>{money.signed(row.difference)}</b>
            else => "{row.status}"
          }
        }
      </data_table.Table>
      <data_table.Footer table={@table} label="Pages of changed prices"/>
    }
  </div>
}
