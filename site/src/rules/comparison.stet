// How today's prices differ from those in a release.
import ./apartment { Status }
import ./money { Price }
import ./quote { Quote }
import ./release { Release }

pub data Change { number: Int, published: Price, today: Price, status: Status }

pub fn Change.difference(self) -> Int { @today - @published }

pub data Comparison { changes: List<Change>, rises: Size, falls: Size, net: Int }

pub fn compare(release: Release, quotes: [Quote]) -> Comparison {
  // It lists just the release's apartments whose prices differ, each of them once.
  claim is_permutation(result.changes, quotes.filter_map(it => change_in(release, it)))

  // The largest change either way comes first, and then the lowest number.
  claim every i in 1..result.changes.size { is_in_order(result.changes[i - 1], result.changes[i]) }

  claim result.rises == result.changes.count(it => it.today > it.published)
  claim result.falls == result.changes.count(it => it.today < it.published)
  claim result.net
    == result.changes.sum(it => Int(it.today)) - result.changes.sum(it => Int(it.published))

  changes = quotes
    .filter_map(it => change_in(release, it))
    .sorted_by(it => (-it.difference().abs(), it.number))
  Comparison {
    changes,
    rises: changes.count(it => it.difference() > 0),
    falls: changes.count(it => it.difference() < 0),
    net: changes.sum(it => it.difference()),
  }
}

fn change_in(release: Release, quote: Quote) -> Change? {
  spec was = release.quote_for(quote.apartment.number())
  claim (result is none) == (was is none or was?.price == quote.price)
  claim if result is some(it) {
    was?.price == it.published
      and (it.number, it.today, it.status)
        == (quote.apartment.number(), quote.price, quote.apartment.status)
  }

  number = quote.apartment.number()
  published = try release.price_of(number)
  if published == quote.price { return none }
  Change { number, published, today: quote.price, status: quote.apartment.status }
}

spec fn is_in_order(first: Change, second: Change) -> Bool {
  (ours, theirs) = ((first.today - first.published).abs(), (second.today - second.published).abs())
  ours > theirs or (ours == theirs and first.number <= second.number)
}
