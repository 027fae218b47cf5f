import ./apartment { Apartment }
import ./fixtures { flat, rules_of }

// Gives each apartment its price, in order.
fn priced(apartments: List<Apartment>, prices: List<Price>) -> List<Quote> {
  List.filled_by(prices.size, at => {
    Quote(rules_of([]), Apartment { ..apartments[at], status: :fixed(prices[at]) }, 0)
  })
}

const second_is_better = [Pair { better: 1, worse: 0 }]

test "an apartment that's better in just one way is flagged if it's cheaper" {
  plain = flat(2, noise: :moderate)
  for better in [
    flat(3, noise: :moderate),
    flat(2, area: 51, noise: :moderate),
    flat(2, layout: :two_bed, noise: :moderate),
    flat(2, outlook: :skyline, noise: :moderate),
    flat(2, balcony: :balcony, noise: :moderate),
    flat(2),
  ] {
    expect find(Ranking {}, priced([plain, better], [100, 99])) == second_is_better
    expect find(Ranking {}, priced([plain, better], [100, 100])).is_empty()
    expect find(Ranking {}, priced([plain, better], [99, 100])).is_empty()
  }
}

test "twins at different prices are flagged once" {
  expect find(Ranking {}, priced([flat(2), flat(2, door: 2)], [100, 99])) == second_is_better
}

test "a trade-off isn't flagged, unless what's given up isn't ranked" {
  quotes = priced([flat(2), flat(9, noise: :loud)], [100, 99])
  expect find(Ranking {}, quotes).is_empty()
  expect find(Ranking { ranked: [:floor, :area] }, quotes) == second_is_better
}

test "the order of the outlooks decides which is better" {
  quotes = priced([flat(2, outlook: :park), flat(2, door: 2, outlook: :skyline)], [100, 99])
  expect find(Ranking {}, quotes).is_empty()
  expect find(Ranking { outlooks: [:skyline, :park, :harbor, :street, :wall] }, quotes)
    == second_is_better
}

test "the bounds come from the dearest worse neighbor and the cheapest better one" {
  quotes =
    priced([flat(1), flat(2), flat(3), flat(4), flat(5), flat(6, area: 9)], [20, 10, 99, 60, 50, 1])
  expect bounds(Ranking {}, quotes, 2) == Bounds { least: 20, most: 50 }
  expect bounds(Ranking {}, quotes, 0) == Bounds { least: none, most: 10 }
  expect bounds(Ranking {}, quotes, 5) == Bounds { least: none, most: none }
}
