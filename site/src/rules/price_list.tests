import ./fixtures { clause_of, flat, rules_of }

fn prices(list: PriceList) -> List<Int> { list.quotes.map(quote => Int(quote.price)) }

test "the base rate makes up what the premiums and the held prices leave" {
  tower = Tower([flat(1, status: :sold(400_000)), flat(2), flat(3, area: 100)])
  list = PriceList(rules_of([clause_of(:multiply(1000))], target: 2_050_000), tower)
  expect list.rate == 1_000_000
  expect prices(list) == [400_000, 550_000, 1_100_000]
  expect (list.total, list.gap, list.fit) == (2_050_000, 0, :exact)
}

test "the gap that rounding leaves is the smaller of the two" {
  // The twins can only bring in a multiple of $2,000.
  twins = Tower([flat(1), flat(2)])
  under = PriceList(rules_of([], target: 1_000_700, step: 1000), twins)
  expect (under.total, under.gap, under.fit) == (1_000_000, -700, :rounding)
  over = PriceList(rules_of([], target: 1_001_300, step: 1000), twins)
  expect (over.total, over.gap, over.fit) == (1_002_000, 700, :rounding)
}

test "a target that's out of reach isn't put down to rounding" {
  tower = Tower([flat(1, status: :sold(400_000)), flat(2)])
  low = PriceList(rules_of([], target: 300_000, step: 100), tower)
  expect (low.gap, low.fit) == (100_100, :target_too_low)
  high = PriceList(rules_of([], target: 60_400_000), tower)
  expect (high.gap, high.fit) == (-10_000_000, :target_too_high)
}

test "a tower with nothing open keeps its prices" {
  list =
    PriceList(rules_of([]), Tower([flat(1, status: :sold(400_000)), flat(2, status: :fixed(7))]))
  expect prices(list) == [400_000, 7]
  expect (list.gap, list.fit) == (-599_993, :nothing_open) and list.rate is none
}

test "any rules give a list, whose every price is above zero" (rules: Rules, tower: Tower) {
  expect prices(PriceList(rules, tower)).all(price => price > 0)
}
