import ./apartment { Publication, Status }
import ./clause { Clause, Scope }
import ./fixtures { clause_of, flat, reopened_at, rules_of, without_cuts }

// At $10,000 a square meter, the 50 of `flat` cost $500,000.
const rate = 1_000_000

fn amounts(clauses: List<Clause>, apartment: Apartment) -> List<Int> {
  Quote(rules_of(clauses), apartment, rate).parts.map(part => Int(part.amount))
}

test "a percentage is of the price so far" {
  (sum, percent) = (clause_of(:add(20_000)), clause_of(:multiply(1000)))
  expect amounts([sum, percent], flat(1)) == [500_000, 20_000, 52_000]
  expect amounts([percent, sum], flat(1)) == [500_000, 50_000, 20_000]
}

test "a clause for each floor counts from its lowest, and doesn't compound" {
  scope = Scope { lowest: 3, highest: 6 }
  height = [clause_of(:multiply(100), scope: scope, is_per_floor: true)]
  expect [2, 3, 6, 7].map(floor => Quote(rules_of(height), flat(floor), rate).price)
    == [500_000, 505_000, 520_000, 500_000]
  expect amounts([clause_of(:add_per_m2(30), scope: scope, is_per_floor: true)], flat(4))
    == [500_000, 3000]
  expect amounts([clause_of(:add(700), scope: scope, is_per_floor: true)], flat(5))
    == [500_000, 2100]
}

test "a clause needs one of the choices for every feature that it names" {
  scope = Scope {
    outlooks: [:park, :harbor],
    balconies: [:terrace],
    noises: [:quiet],
    layouts: [:one_bed],
  }

  expect scope.covers(flat(1, outlook: :harbor, balcony: :terrace))
  expect not scope.covers(flat(1, outlook: :wall, balcony: :terrace))
  expect not scope.covers(flat(1, outlook: :park, balcony: :balcony))
  expect not scope.covers(flat(1, outlook: :park, balcony: :terrace, noise: :loud))
  expect not scope.covers(flat(1, layout: :studio, outlook: :park, balcony: :terrace))
}

test "a clause that's off isn't listed" {
  expect amounts([Clause { ..clause_of(:add(5)), is_on: false }], flat(1)) == [500_000]
}

test "each part is rounded to the dollar, and the price to its step" {
  // 73 × $9,876.54 is $720,987.42, and 1.25% of $720,987 is $9,012.34.
  quote = Quote(rules_of([clause_of(:multiply(125))], step: 500), flat(1, area: 73), 987_654)
  expect quote.parts.map(part => Int(part.amount)) == [720_987, 9012, 1]
  expect quote.price == 730_000
  expect Quote(rules_of([]), flat(1, area: 1), 150).price == 2
  expect Quote(rules_of([], step: 500), flat(1, area: 1), 75_000).price == 1000
}

test "a held price lists how far it is from the rules" {
  expect amounts([clause_of(:add(20_000))], flat(1, status: :sold(490_000)))
    == [500_000, 20_000, -30_000]
  expect amounts([], flat(1, status: :fixed(500_000))) == [500_000, 0]
}

test "a discount can't make a price negative, or an apartment free" {
  quote = Quote(rules_of([clause_of(:add(-600_000))], step: 100), flat(1), rate)
  expect quote.parts.map(part => Int(part.amount)) == [500_000, -500_000, 100]
  expect quote.has_hit_a_limit()
  expect not Quote(rules_of([clause_of(:add(-499_999))]), flat(1), rate).has_hit_a_limit()
  expect amounts([clause_of(:multiply(-5000), is_per_floor: true)], flat(3))
    == [500_000, -500_000, 1]
}

test "the largest premiums stop at the highest price" {
  huge = clause_of(:multiply(50_000), is_per_floor: true)
  quote = Quote(rules_of([huge, huge]), flat(120, area: 2000), rate)
  expect quote.price == max_price and quote.has_hit_a_limit()
}

fn parts_of(rules: Rules, apartment: Apartment) -> List<(Source, Int)> {
  Quote(rules, apartment, rate).parts.map(part => (part.source, Int(part.amount)))
}

test "a price is lifted to exactly its last published one, after rounding" {
  rules = rules_of([clause_of(:add(1200))], step: 5000)
  asked = [(Source.base, 500_000), (Source.clause(0), 1200), (Source.rounding, -1200)].list()
  lifted = reopened_at(flat(1), 500_001)
  expect parts_of(without_cuts(rules), lifted) == asked + [(Source.lift, 1)]
  quote = Quote(without_cuts(rules), lifted, rate)
  expect (quote.price, quote.asking_price) == (500_001, 500_000)

  expect parts_of(rules, lifted) == asked
  for apartment in [flat(1), reopened_at(flat(1), 500_000), reopened_at(flat(1), 499_999)] {
    expect parts_of(without_cuts(rules), apartment) == asked
  }
}

test "a held price is never lifted" {
  for status in [Status.sold(400_000), :fixed(400_000)] {
    for publication in [Publication.reopened(600_000), :standing(600_000, none)] {
      expect parts_of(without_cuts(rules_of([])), Apartment { ..flat(1), status, publication })
        == [(Source.base, 500_000), (Source.hold, -100_000)]
    }
  }

  expect parts_of(without_cuts(rules_of([])), flat(1, status: :published(600_000)))
    == [(Source.base, 500_000), (Source.hold, 100_000)]
}

test "a lift to the highest price hasn't run into a limit" {
  quote = Quote(without_cuts(rules_of([])), reopened_at(flat(1), max_price), rate)
  expect quote.price == max_price and not quote.has_hit_a_limit()
}
