import ./apartment { Apartment, Area, Floor }
import ./fixtures { clause_of, flat, reopened_at, rules_of, without_cuts }
import ./money { Price }
import ./pricing { Target }

fn prices(list: PriceList) -> List<Int> { list.quotes.map(quote => Int(quote.price)) }

test "the base rate makes up what the premiums and the held prices leave" {
  tower = Tower([flat(1, status: :sold(400_000)), flat(2), flat(3, area: 100)])
  list = PriceList(rules_of([clause_of(:multiply(1000))], target: 2_050_000), tower)
  expect list.rate == 1_000_000
  expect prices(list) == [400_000, 550_000, 1_100_000]
  expect (list.total, list.gap, list.fit) == (2_050_000, 0, :exact)
}

test "the gap that rounding leaves is the smaller of the two" {
  // The twins can only bring in a multiple of $2,000.
  twins = Tower([flat(1), flat(2)])
  under = PriceList(rules_of([], target: 1_000_700, step: 1000), twins)
  expect (under.total, under.gap, under.fit) == (1_000_000, -700, :rounding)
  over = PriceList(rules_of([], target: 1_001_300, step: 1000), twins)
  expect (over.total, over.gap, over.fit) == (1_002_000, 700, :rounding)
}

test "a target that's out of reach isn't put down to rounding" {
  tower = Tower([flat(1, status: :sold(400_000)), flat(2)])
  low = PriceList(rules_of([], target: 300_000, step: 100), tower)
  expect (low.gap, low.fit) == (100_100, :target_too_low)
  high = PriceList(rules_of([], target: 60_400_000), tower)
  expect (high.gap, high.fit) == (-10_000_000, :target_too_high)
}

test "a tower with nothing open keeps its prices" {
  list =
    PriceList(rules_of([]), Tower([flat(1, status: :sold(400_000)), flat(2, status: :fixed(7))]))
  expect prices(list) == [400_000, 7]
  expect (list.gap, list.fit) == (-599_993, :nothing_open) and list.rate is none
}

test "any rules give a list, whose every price is above zero" (rules: Rules, tower: Tower) {
  expect prices(PriceList(rules, tower)).all(price => price > 0)
}

test "other prices give way to a lift, even down to a base rate of nothing" {
  tower = Tower([flat(1), reopened_at(flat(2), 600_000)])
  list = PriceList(without_cuts(rules_of([])), tower)
  expect (list.rate, list.fit) == (799_999, :exact) and prices(list) == [400_000, 600_000]
  low = PriceList(without_cuts(rules_of([], target: 500_000)), tower)
  expect (low.rate, low.fit) == (0, :target_too_low) and prices(low) == [1, 600_000]
}

test "the highest base rate is used that leaves every open apartment at its last price" {
  // At $8,009.99, the 50 m² of 201 come to $400,500, which would round up to $401,000.
  tower =
    Tower([flat(1, status: :sold(5)), reopened_at(flat(2), 400_000), reopened_at(flat(3), 600_000)])
  for (target, fit) in [
    (1, Fit.no_cuts),
    (1_000_004, :no_cuts),
    (1_000_005, :exact),
    (1_000_504, :rounding),
  ] {
    list = PriceList(without_cuts(rules_of([], target: Target(target), step: 1000)), tower)
    expect (list.rate, list.fit) == (800_998, fit) and prices(list) == [5, 400_000, 600_000]
  }

  dearest = Tower([reopened_at(flat(1), money.max_price)])
  expect PriceList(without_cuts(rules_of([])), dearest).rate == max_rate
}

// These are small enough that every base rate that matters can be tried.
type Small = Int where 1 <= it <= 40
type Lasts = List<Small?> where 1 <= it.size <= 3

test "the prices, the gap and the base rate are those found by trying every rate" (
  lasts: Lasts,
  target: Small,
  premium: Small,
) {
  // The step is $100, and the apartments have 1,000 m², 1,100 m² and so on.
  plain = rules_of([clause_of(:add(premium))], target: Target(170 * target), step: 100)
  tower = Tower(List.filled_by(lasts.size, at => {
    fresh = flat(Floor(at + 1), area: Area(1000 + 100 * at))
    if lasts[at] is some(last) { reopened_at(fresh, Price(70 * last)) } else { fresh }
  }))

  least = lasts.map(last => 70 * (last else 0))
  by_rate = List.filled_by(700, rate => List.filled_by(lasts.size, at => {
    max(Int(plain.asking_price(tower.apartments[at], Rate(rate))), least[at])
  }))

  list = PriceList(without_cuts(plain), tower)
  rate = list.rate else panic("they're open")
  expect prices(list) == by_rate[rate]
  expect list.gap.abs() == by_rate.map(it => (it.sum() - plain.target).abs()).min()
  if prices(list) == least { expect by_rate[rate + 1] != least }
}

test "with cuts allowed, a last published price makes no difference" (rules: Rules, tower: Tower) {
  allowing = Rules { ..rules, forbids_cuts: false }
  fresh = tower.apartments.map(it => {
    if it.status is :open { Apartment { ..it, publication: :unpublished } } else { it }
  })

  (ours, theirs) = (PriceList(allowing, tower), PriceList(allowing, Tower(fresh)))
  expect ours.rate == theirs.rate and prices(ours) == prices(theirs)
}
