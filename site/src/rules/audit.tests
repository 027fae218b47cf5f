import ./clause { Scope }
import ./fixtures { clause_of, flat, rules_of }
import ./tower { Tower }

test "the widest pair comes first, and each cause is counted once for a pair" {
  bonus = clause_of(:add(30_000), scope: Scope { lowest: 2, highest: 2 })
  rules = rules_of([bonus], target: 2_040_000)
  tower =
    Tower([flat(1, status: :sold(520_000)), flat(2), flat(3), flat(4, status: :sold(490_000))])

  // The prices are $520,000, $530,000, $500,000 and $490,000.
  found = flags(rules, Ranking {}, PriceList(rules, tower))
  expect found.map(flag => (Int(flag.pair.better), Int(flag.pair.worse), flag.shortfall))
    == [(3, 1, 40_000), (2, 1, 30_000), (3, 0, 30_000), (2, 0, 20_000), (3, 2, 10_000)]
  expect tally(found).map((cause, count) => (cause, count))
    == [(Cause.sold_price, 4), (Cause.clause(1), 2)]
}

test "every flag has a cause" (rules: Rules, tower: Tower) {
  expect flags(rules, Ranking { ranked: [:floor] }, PriceList(rules, tower))
    .all(flag => flag.causes.size > 0)
}
