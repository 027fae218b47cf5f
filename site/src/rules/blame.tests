import ./apartment { Balcony }
import ./clause { Effect, Scope }
import ./quote { Quote }
import ./fixtures {
  clause_of, flat, large_lucky_eight, park_offer, reopened_at, rules_of, small_lucky_eight,
  without_cuts,
}

// At $10,000 a square meter, the 50 of `flat` cost $500,000.
const rate = 1_000_000

const height = clause_of(:multiply(50), is_per_floor: true)

fn causes_for(rules: Rules, better: Apartment, worse: Apartment) -> List<Cause> {
  causes(rules, rate, Quote(rules, better, rate), Quote(rules, worse, rate))
}

fn blamed(clauses: List<Clause>, better: Apartment, worse: Apartment) -> List<Cause> {
  rules = rules_of(clauses)
  expect rules.price(better, rate) < rules.price(worse, rate)
  causes_for(rules, better, worse)
}

test "a premium that only the worse apartment gets is named" {
  expect blamed([height, large_lucky_eight], flat(9), flat(8)) == [:clause(2)]
}

test "a discount that only the better apartment gets is named, along with such a premium" {
  offer = clause_of(:multiply(-300), scope: Scope { lowest: 9 })
  expect blamed([height, offer], flat(9), flat(8)) == [:clause(2)]
  expect blamed([large_lucky_eight, height, offer], flat(9), flat(8)) == [:clause(1), :clause(3)]
}

test "a percentage that both get isn't named, though it adds more to the dearer one" {
  expect blamed([large_lucky_eight, clause_of(:multiply(1000))], flat(9), flat(8)) == [:clause(1)]
}

test "a balcony's premium is only named if a terrace gets less" {
  balcony = clause_of(:add(10_000), scope: Scope { balconies: [:balcony] })
  terrace = clause_of(:add(15_000), scope: Scope { balconies: [:terrace] })
  (better, worse) = (flat(9, balcony: :terrace), flat(8, balcony: :balcony))
  expect blamed([balcony, terrace, large_lucky_eight], better, worse) == [:clause(3)]
  expect blamed([balcony, large_lucky_eight], better, worse) == [:clause(1), :clause(2)]
}

test "a discount that takes two features together is named" {
  offer = clause_of(:add(-9000), scope: Scope { lowest: 9, outlooks: [:park] })
  expect blamed([height, offer], flat(9, outlook: :park), flat(8)) == [:clause(2)]
}

test "a held price is named if it strays toward the fault" {
  expect blamed([height], flat(9, status: :sold(400_000)), flat(8)) == [:sold_price]
  expect blamed([height], flat(9), flat(8, status: :fixed(600_000))) == [:fixed_price]
  expect blamed([large_lucky_eight], flat(9, status: :sold(510_000)), flat(8)) == [:clause(1)]
  expect blamed([large_lucky_eight], flat(9), flat(8, status: :sold(510_000))) == [:clause(1)]
  expect blamed([large_lucky_eight], flat(9, status: :sold(490_000)), flat(8))
    == [:clause(1), :sold_price]
}

test "no clause is named when both prices are held" {
  (better, worse) = (flat(9, status: :sold(500_000)), flat(8, status: :fixed(530_000)))
  expect blamed([large_lucky_eight], better, worse) == [:sold_price, :fixed_price]
  expect blamed([large_lucky_eight], better, flat(8, status: :sold(530_000))) == [:sold_price]
}

test "a lift is named if it's the worse apartment's, and clauses go by what the rules ask" {
  (fair, unfair) = (without_cuts(rules_of([height])), without_cuts(rules_of([large_lucky_eight])))
  (better, worse) = (reopened_at(flat(9), 525_000), reopened_at(flat(8), 600_000))
  expect causes_for(fair, flat(9), worse) == [:lift] and causes_for(fair, better, worse) == [:lift]
  expect causes_for(fair, flat(9, status: :sold(400_000)), worse) == [:sold_price, :lift]
  expect causes_for(unfair, better, worse) == [:clause(1), :lift]
  expect causes_for(unfair, better, reopened_at(flat(8), 530_000)) == [:clause(1)]
  expect causes_for(fair, better, Apartment { ..worse, status: :fixed(550_000) }) == [:fixed_price]
  expect causes_for(rules_of([large_lucky_eight]), better, worse) == [:clause(1)]
}

test "a larger area is named when it isn't ranked" {
  expect blamed([height], flat(9), flat(8, area: 60)) == [:area]
}

test "a discount that takes two features together is named beside a premium that isn't enough" {
  better = flat(9, outlook: :park)
  expect blamed([small_lucky_eight, park_offer], better, flat(8)) == [:clause(1), :clause(2)]
  expect blamed([park_offer, small_lucky_eight], better, flat(8)) == [:clause(1), :clause(2)]
}

test "a premium that another makes up for isn't named in place of such a discount" {
  skyline = clause_of(:add(50_000), scope: Scope { outlooks: [:skyline] })
  park = clause_of(:add(51_000), scope: Scope { outlooks: [:park] })

  // Switching off `skyline` would put the two in order as well.
  expect blamed(
    [park_offer, skyline, park, small_lucky_eight],
    flat(9, outlook: :park),
    flat(8, outlook: :skyline),
  ) == [:clause(1), :clause(4)]
}

test "a discount that's only smaller by the m² is named with area, if nothing else would do" {
  // It takes $25,000 off the better apartment, and $27,000 off the worse, or $22,500 at 50 m².
  by_m2 = clause_of(:add_per_m2(-50), is_per_floor: true)
  (better, worse) = (flat(10), flat(9, area: 60))
  expect blamed([by_m2], better, worse) == [:clause(1), :area]
  expect blamed([by_m2, clause_of(:add(2500), is_per_floor: true)], better, worse) == [:area]
}

const balcony_premium = clause_of(:add(18_000), scope: Scope { balconies: [:balcony] })
const terrace_premium = clause_of(:add(20_000), scope: Scope { balconies: [:terrace] })

test "a balcony's premium isn't named beside an offer that's enough alone" {
  (better, worse) = (flat(9, outlook: :park, balcony: :terrace), flat(8, balcony: :balcony))
  expect blamed([balcony_premium, terrace_premium, park_offer], better, worse) == [:clause(3)]
}

test "a balcony's premium isn't named for going by the m², or by the floor" {
  (better, worse) = (flat(9, balcony: :terrace), flat(8, area: 60, balcony: :balcony))
  by_m2 = Clause { ..balcony_premium, effect: :add_per_m2(300) }
  expect blamed([by_m2, terrace_premium], better, worse) == [:area]

  low = Clause { ..balcony_premium, scope: Scope { highest: 8, balconies: [:balcony] } }
  expect blamed([low, terrace_premium, small_lucky_eight], better, flat(8, balcony: :balcony))
    == [:clause(3)]
}

test "a balcony's premium is named if a terrace gets no more, or the rest aren't enough" {
  (better, worse) = (flat(9, outlook: :park, balcony: :terrace), flat(8, balcony: :balcony))
  same = Clause { ..terrace_premium, effect: :add(18_000) }
  expect blamed([balcony_premium, same, park_offer], better, worse) == [:clause(1), :clause(3)]

  // Halving the price between the two leaves $10,000 of the terrace's premium.
  halving = clause_of(:multiply(-5000))
  expect blamed([terrace_premium, halving, balcony_premium], better, worse) == [:clause(3)]
}

// Clauses are drawn from few floors and sizes, so that they often overlap and outweigh each other.
type Kind = sum | per_m2 | percent
type Weight = Int where -9 <= it <= 9
type Reach = all_floors | up_to_eight | from_nine

data Drawn { kind: Kind, weight: Weight, reach: Reach, is_per_floor: Bool, is_park_only: Bool }

type Others = List<Drawn> where it.size <= 6

fn Drawn.clause(self, balconies: List<Balcony> = []) -> Clause {
  effect: Effect = match @kind {
    :sum => :add(5000 * @weight)
    :per_m2 => :add_per_m2(100 * @weight)
    :percent => :multiply(100 * @weight)
  }

  var scope = Scope { lowest: if @reach is :from_nine { 9 } else { 7 }, balconies }
  if @reach is :up_to_eight { scope.highest = 8 }
  if @is_park_only { scope.outlooks = [:park] }
  clause_of(effect, scope: scope, is_per_floor: @is_per_floor)
}

// Switches the clauses off as the page would, and asks the rules again.
fn is_mended_by(
  named: [Cause],
  take rules: Rules,
  better: Apartment,
  take worse: Apartment,
) -> Bool {
  for edit clause in rules.clauses {
    if named.has(:clause(clause.id)) { clause.is_on = false }
  }

  if named.has(:area) { worse.features.area = better.features.area }
  rules.asking_price(better, rate) >= rules.asking_price(worse, rate)
}

test "a balcony's premium that's less than a terrace's is only named if it has to be" (
  balcony: Drawn,
  terrace: Drawn,
  others: Others,
) {
  premiums = [
    Drawn { ..balcony, weight: balcony.weight.abs(), is_park_only: false }.clause(balconies: [
      :balcony,
    ]),
    Drawn { ..terrace, weight: terrace.weight.abs() }.clause(balconies: [:terrace]),
  ]
  rules = rules_of(premiums.list() + others.map(it => it.clause()))
  better = flat(9, outlook: :park, balcony: :terrace)
  for area in [45, 50, 55] {
    worse = flat(8, area: area, balcony: :balcony)
    named = causes_for(rules, better, worse)
    expect is_mended_by(named, rules, better, worse)

    for_balcony = Quote(rules, worse, rate).amount_from(:clause(0)) else 0
    for_terrace = Quote(rules, better, rate).amount_from(:clause(1)) else 0
    if for_terrace > for_balcony
        and is_mended_by(named.filter(it => it != :clause(1)), rules, better, worse) {
      expect not named.has(:clause(1))
    }
  }
}

// The four features that a clause can ask about, besides the floor.
type Trait = outlook | layout | balcony | noise

// Whose choice of a feature a clause asks for.
type Side = of_worse | of_better

data Condition { feature: Trait, side: Side }

type Conditions = List<Condition> where it.size <= 2

data Conditional { drawn: Drawn, wishes: Conditions }

type Conditionals = List<Conditional> where it.size <= 14

const finer = flat(9, layout: :three_bed, outlook: :park, balcony: :balcony, noise: :quiet)
const plainer = flat(8, layout: :two_bed, outlook: :skyline, balcony: :no_balcony, noise: :loud)

// There's at most one for each feature.
fn Conditional.conditions(self) -> List<Condition> {
  Trait.all.filter_map(feature => @wishes.first_where(it => it.feature == feature))
}

fn Conditional.clause(self) -> Clause {
  var made = Drawn { ..@drawn, is_park_only: false }.clause()
  for condition in @conditions() {
    its = if condition.side is :of_worse { plainer.features } else { finer.features }
    match condition.feature {
      :outlook => made.scope.outlooks = [its.outlook]
      :layout => made.scope.layouts = [its.layout]
      :balcony => made.scope.balconies = [its.balcony]
      :noise => made.scope.noises = [its.noise]
    }
  }

  made
}

// Goes down the list, and leaves out each premium that's outbid, so long as the rest are enough.
fn expect_outbid_let_off(listed: [Conditional], worse: Apartment) {
  rules = rules_of(listed.map(it => it.clause()) + [park_offer])
  if rules.asking_price(finer, rate) >= rules.asking_price(worse, rate) { return }
  (better_quote, worse_quote) = (Quote(rules, finer, rate), Quote(rules, worse, rate))

  var expected = enough_suspects(rules, rate, finer, worse)
  for at, premium in listed {
    added = worse_quote.amount_from(:clause(at)) else continue
    var is_outbid = false
    for other_at, other in listed {
      bid = better_quote.amount_from(:clause(other_at)) else continue
      is_rival =
        premium.conditions().any(it => other.conditions().has(Condition { ..it, side: :of_better }))
      if is_rival and bid > added { is_outbid = true }
    }

    rest = expected.filter(it => it != :clause(at + 1))
    if is_outbid and is_mended_by(rest, rules, finer, worse) { expected = rest }
  }

  expect causes(rules, rate, better_quote, worse_quote) == expected
  expect is_mended_by(expected, rules, finer, worse)
}

fn Drawn.premium_for(self, feature: Trait, side: Side) -> Conditional {
  Conditional {
    drawn: Drawn { ..self, weight: @weight.abs() },
    wishes: [Condition { feature, side }],
  }
}

test "just the premiums that are outbid for the same feature are left out, from the top down" (
  premium: Drawn,
  bid: Drawn,
  others: Conditionals,
) {
  for area in [45, 50, 55] {
    worse = Apartment { ..plainer, features: Features { ..plainer.features, area } }
    expect_outbid_let_off(others, worse)
    for feature in Trait.all {
      rivals = [premium.premium_for(feature, :of_worse), bid.premium_for(feature, :of_better)]
      expect_outbid_let_off(others + rivals, worse)
    }
  }
}

test "of two outbid premiums that can't both be left out, the upper one is" {
  // Halving the price leaves $15,000 of the better apartment's two premiums, which covers either.
  bids = [
    clause_of(:add(15_000), scope: Scope { outlooks: [:park] }),
    clause_of(:add(15_000), scope: Scope { noises: [:quiet] }),
    clause_of(:multiply(-5000)),
  ]
  skyline = clause_of(:add(10_000), scope: Scope { outlooks: [:skyline] })
  loud = clause_of(:add(10_000), scope: Scope { noises: [:loud] })
  expect blamed(bids + [skyline, loud], finer, plainer) == [:clause(5)]
  expect blamed(bids + [loud, skyline], finer, plainer) == [:clause(5)]
}

test "a premium isn't left out for what the better apartment gets for another feature" {
  skyline = clause_of(:add(10_000), scope: Scope { outlooks: [:skyline] })
  quiet = clause_of(:add(20_000), scope: Scope { noises: [:quiet] })
  expect blamed([skyline, quiet, park_offer], finer, plainer) == [:clause(1), :clause(3)]
}
