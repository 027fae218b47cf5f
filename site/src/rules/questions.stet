// The words of each question that the page asks before a change. app.stet claims that it asks them.
import ./apartment { Floors, Publication, Selection }
import ./losses { LoadLosses, Sale, StepLosses }
import ./money { Price }
import ./project { max_releases }
import ./publishing { Preview, Refusal }
import ./spreadsheet { Ignored }
import ./tower { Tower }
import ./wording { floor_range }

pub fn cancel_title(number: Int) -> Text { "Cancel the sale of {number}?" }

// What comes of canceling a sale at this price.
pub fn cancel_detail(price: Price, publication: Publication) -> Text {
  outcome: Text = match publication {
    :standing(published, _) => "It will be published at {money.dollars(published)} again."
    else => "The rules will price it again."
  }

  "It sold for {money.dollars(price)}. {outcome}"
}

pub fn publish_refusal(refusal: Refusal, range: Floors) -> Text {
  match refusal {
    :nothing_open => "Nothing is open on {floor_range(range)}, so there's nothing to publish."
    :too_many_releases => "Nothing was published. A project can have {max_releases} releases, and this one has that many."
  }
}

pub fn publish_title(range: Floors) -> Text { "Publish {floor_range(range)}?" }

// What comes of publishing.
pub fn publish_detail(it: Preview) -> Text {
  count = it.count.with_noun("apartment at the price", "apartments at the prices")
  pairs = it.pairs.with_noun("pair out of order includes", "pairs out of order include")
  them = if it.count == 1 { "it" } else { "one of them" }
  facts = "That holds {count} showing, {money.dollars(it.total)} in all. {pairs} {them}."
  if it.republished == 0 { return facts }
  "{facts} Of the {it.republished.with_commas()} published before, {how_many(it.rises, "rise")} and {how_many(it.falls, "fall")} from the last published price."
}

// As in "none fall", "1 falls" or "2 fall".
fn how_many(count: Size, verb: Str) -> Text {
  if count == 0 { "none {verb}" } else { count.with_noun("{verb}s", verb) }
}

pub fn reopen_title(chosen: Selection) -> Text { "Reopen {wording.selection(chosen)}?" }

// What comes of reopening this many apartments.
pub fn reopen_detail(count: Size) -> Text {
  "{count.with_noun("published apartment")} will be open, and priced by the rules again. No release changes."
}

const max_named = 5

// Names the first few, and counts the rest.
fn first_few(names: [Text]) -> Text {
  if names.size <= max_named { return names.join(", ") }
  "{names[..max_named].join(", ")} and {names.size - max_named} more"
}

// What comes of a step that loses these sales.
fn dropping(sales: [Sale]) -> Text {
  named = first_few(sales.map(it => "{it.number} at {money.dollars(it.price)}"))
  "That drops or changes {sales.size.with_noun("sale")}: {named}."
}

// What comes of losing these many releases and published prices, or none if there are none.
fn unpublishing(releases: Size, published: Size) -> Text? {
  claim if published > 0 { result is some(it) and it.contains("published price") }

  var harms = List<Text>()
  if releases > 0 { harms.push("removes {releases.with_noun("release")}") }
  if published > 0 {
    harms.push("drops or changes {published.with_noun("published price")}")
  }

  if harms.is_empty() { none } else { "That {harms.join(", and ")}." }
}

// What comes of a step of Undo or Redo.
pub fn step_detail(lost: StepLosses) -> Text {
  claim if lost.published_withdrawn > 0 or lost.last_prices_erased > 0 {
    result.contains("published price")
  }

  var sentences = List<Text>()
  if not lost.sales_changed.is_empty() { sentences.push(dropping(lost.sales_changed)) }
  if unpublishing(lost.releases_removed, lost.published_withdrawn) is some(it) {
    sentences.push(it)
  }

  if lost.last_prices_erased > 0 {
    sentences.push("{lost.last_prices_erased.with_noun("last published price")} would go.")
  }

  sentences.join(" ")
}

// Where the work that's to be loaded comes from.
pub type Origin = sample | backup | csv_file(Ignored)

// What comes of loading work that has this tower.
pub fn load_detail(lost: LoadLosses, tower: Tower, origin: Origin) -> Text {
  claim if lost.published_changed > 0 or lost.last_prices_changed > 0 {
    result.contains("published price")
  }

  var sentences: List<Text> = [new_tower(tower, origin)]
  if origin is :csv_file(ignored) and not ignored.columns.is_empty() {
    sentences.push(ignoring_columns(ignored.columns))
  }

  if lost.sold_or_fixed_changed > 0 {
    sentences.push(
      "That drops or changes {lost.sold_or_fixed_changed.with_noun("sold or fixed price")}."
    )
  }

  if unpublishing(lost.releases_removed, lost.published_changed) is some(it) { sentences.push(it) }
  if not_keeping(lost.last_prices_changed, lost.cuts) is some(it) { sentences.push(it) }
  if origin is :csv_file(ignored) and ignored.prices > 0 {
    sentences.push(ignoring_prices(ignored.prices))
  }

  sentences.push(way_back)
  sentences.join(" ")
}

const way_back = "Undo can bring back what you have now, but not after a reload or a change in another tab. To keep it, download a backup first."

fn new_tower(tower: Tower, origin: Origin) -> Text {
  size = "The tower will have {tower.apartments.size.with_noun("apartment")}"
  if origin is not :csv_file(_) { return "{size}." }
  "{size}: {wording.statuses(tower.count_statuses())}."
}

fn ignoring_columns(headings: [Text]) -> Text {
  named = first_few(headings.map(it => "“{it}”"))
  "{headings.size.with_noun("column is", "columns are")} ignored: {named}."
}

fn ignoring_prices(count: Size) -> Text {
  rows = count.with_noun("open row has", "open rows have")
  "{rows} a price that the rules will set. To keep such a price, give its row the status Fixed."
}

fn not_keeping(last_prices: Size, cuts: Size) -> Text? {
  claim (result is none) == (last_prices == 0)
  claim if result is some(it) { it.contains("published price") }

  if last_prices == 0 { return none }
  not_kept = "{last_prices.with_noun("last published price")} won't be kept"
  if cuts == 0 { return "{not_kept}." }
  "{not_kept}, and {cuts.with_commas()} of those apartments would then cost less."
}

expect dropping(List.filled_by(5, at => Sale { number: 101 + at, price: Price(at + 1) }))
  == "That drops or changes 5 sales: 101 at $1, 102 at $2, 103 at $3, 104 at $4, 105 at $5."

expect dropping(List.filled_by(6, at => Sale { number: 101 + at, price: Price(at + 1) }))
  == "That drops or changes 6 sales: 101 at $1, 102 at $2, 103 at $3, 104 at $4, 105 at $5 and 1 more."

expect publish_detail(Preview { count: 1, total: 5, pairs: 1, republished: 1, rises: 0, falls: 1 })
  == "That holds 1 apartment at the price showing, $5 in all. 1 pair out of order includes it. Of the 1 published before, none rise and 1 falls from the last published price."
