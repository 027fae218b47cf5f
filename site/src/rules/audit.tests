import ./apartment { Apartment, Balcony, Area, Status }
import ./clause { Clause, Scope }
import ./fixtures { clause_of, flat, park_floors, park_offer, rules_of, small_lucky_eight }
import ./pricing { Target }
import ./sample
import ./tower { Tower }

test "the widest pair comes first, and each cause is counted once for a pair" {
  bonus = clause_of(:add(30_000), scope: Scope { lowest: 2, highest: 2 })
  rules = rules_of([bonus], target: 2_040_000)
  tower =
    Tower([flat(1, status: :sold(520_000)), flat(2), flat(3), flat(4, status: :sold(490_000))])

  // The prices are $520,000, $530,000, $500,000 and $490,000.
  found = flags(rules, Ranking {}, PriceList(rules, tower))
  expect found.map(flag => (Int(flag.pair.better), Int(flag.pair.worse), flag.shortfall))
    == [(3, 1, 40_000), (2, 1, 30_000), (3, 0, 30_000), (2, 0, 20_000), (3, 2, 10_000)]
  expect tally(found).map((cause, count) => (cause, count))
    == [(Cause.sold_price, 4), (Cause.clause(1), 2)]
}

test "every flag has a cause" (rules: Rules, tower: Tower) {
  expect flags(rules, Ranking { ranked: [:floor] }, PriceList(rules, tower))
    .all(flag => flag.causes.size > 0)
}

test "the sample's pairs are counted by cause" {
  current = sample.project()
  found = flags(current.rules, current.ranking, PriceList(current.rules, current.tower))
  expect found.size == 40
  expect tally(found).map((cause, count) => (cause, count)) == [
    (Cause.clause(10), 18),
    (Cause.clause(9), 17),
    (Cause.fixed_price, 4),
    (Cause.sold_price, 1),
  ]
}

test "an offer on the sample's park side is named for the pairs that it puts out of order" {
  current = sample.project()
  var rules = copy current.rules
  id = project.add_clause(edit rules, clause_of(:multiply(-1000), scope: park_floors))
    else panic("there's room")
  list = PriceList(rules, current.tower)
  found = flags(rules, current.ranking, list)
  expect (list.rate, found.size) == (980_085, 155)

  named = found.filter(flag => flag.causes.has(:clause(id))).map(flag => {
    (
      list.quotes[flag.pair.better].apartment.number(),
      list.quotes[flag.pair.worse].apartment.number(),
    )
  })

  for pair in [(910, 803), (909, 804), (911, 802), (1009, 804), (1011, 802)] {
    expect named.has(pair)
  }
}

fn on_street(area: Area = 80, balcony: Balcony = :no_balcony, status: Status = :open) -> Apartment {
  flat(8, area: area, layout: :two_bed, balcony: balcony, status: status)
}

fn on_park(balcony: Balcony = :no_balcony) -> Apartment {
  flat(9, area: 80, layout: :two_bed, outlook: :park, balcony: balcony)
}

// The prices of a tower of two at $10,000 a square meter, and the causes of its one pair.
fn audited(
  clauses: List<Clause>,
  target: Target,
  apartments: List<Apartment>,
  ranking: Ranking = Ranking {},
) -> (List<Int>, List<Cause>) {
  rules = rules_of(clauses, target: target)
  list = PriceList(rules, Tower(apartments))
  found = flags(rules, ranking, list)
  expect list.rate == 1_000_000 and found.size == 1
  (list.quotes.map(it => Int(it.price)), found[0].causes)
}

test "an offer is named beside a smaller premium" {
  expect audited([small_lucky_eight, park_offer], 1_565_000, [on_street(), on_park()])
    == ([805_000, 760_000], [:clause(1), :clause(2)])
}

test "an offer is named, and the premiums for a balcony and a terrace aren't" {
  balcony = clause_of(:add(18_000), scope: Scope { balconies: [:balcony] })
  terrace = clause_of(:add(20_000), scope: Scope { balconies: [:terrace] })
  apartments = [on_street(balcony: :balcony), on_park(balcony: :terrace)]
  expect audited([small_lucky_eight, park_offer, balcony, terrace], 1_603_000, apartments)
    == ([823_000, 780_000], [:clause(1), :clause(2)])
}

test "an offer is named beside an area that isn't ranked" {
  ranking = Ranking { ranked: [:floor, :layout, :outlook, :balcony, :noise] }
  expect audited([park_offer], 1_570_000, [on_street(area: 81), on_park()], ranking: ranking)
    == ([810_000, 760_000], [:clause(1), :area])
}

test "an offer is named when the worse apartment was sold for what the rules ask" {
  expect audited([small_lucky_eight, park_offer], 1_565_000, [
    on_street(status: :sold(805_000)),
    on_park(),
  ]) == ([805_000, 760_000], [:clause(1), :clause(2)])
}

test "no cause is named twice for a pair" (clauses: List<Clause>, tower: Tower) {
  rules = rules_of(clauses)
  for flag in flags(rules, Ranking { ranked: [:noise] }, PriceList(rules, tower)) {
    expect Set.of(flag.causes).size == flag.causes.size
  }
}

test "the sample's outlook premiums aren't blamed for an offer on the harbor side" {
  current = sample.project()
  var rules = copy current.rules
  offer = clause_of(:multiply(-1500), scope: Scope { lowest: 12, highest: 14, outlooks: [:harbor] })
  id = project.add_clause(edit rules, offer) else panic("there's room")
  list = PriceList(rules, current.tower)
  found = flags(rules, current.ranking, list)
  expect list.rate == 985_858 and found.size == 279
  expect tally(found).map((cause, count) => (cause, count)) == [
    (Cause.clause(id), 222),
    (Cause.clause(9), 48),
    (Cause.clause(10), 18),
    (Cause.sold_price, 15),
    (Cause.fixed_price, 7),
  ]

  (better, worse) = (current.tower.position_of(1206), current.tower.position_of(1110))
  expect found.first_where(it => better == it.pair.better and worse == it.pair.worse)?.causes
    == [:clause(id)]
}

test "a layout's premium isn't named if the better layout gets more" {
  clauses: List<Clause> = [
    clause_of(:add(10_000), scope: Scope { layouts: [:two_bed] }),
    clause_of(:add(25_000), scope: Scope { layouts: [:three_bed] }),
    clause_of(:add(-40_000), scope: Scope { lowest: 9, highest: 9, layouts: [:three_bed] }),
  ]
  expect audited(clauses, 1_595_000, [on_street(), flat(9, area: 80, layout: :three_bed)])
    == ([810_000, 785_000], [:clause(3)])
}

test "an outlook's premium is named if the better outlook gets less" {
  clauses: List<Clause> = [
    clause_of(:add(30_000), scope: Scope { outlooks: [:park] }),
    clause_of(:add(20_000), scope: Scope { outlooks: [:harbor] }),
    clause_of(:add(-40_000), scope: Scope { lowest: 9, highest: 9, outlooks: [:harbor] }),
  ]
  expect audited(clauses, 1_610_000, [
    flat(8, area: 80, layout: :two_bed, outlook: :park),
    flat(9, area: 80, layout: :two_bed, outlook: :harbor),
  ]) == ([830_000, 780_000], [:clause(1), :clause(3)])
}
