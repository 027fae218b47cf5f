// Names what makes a better apartment cheaper than a worse one.
import ./apartment { Apartment, Features }
import ./clause { Clause }
import ./money { Rate }
import ./pricing { Rules, rounded, subtotal_after }
import ./ranking { Feature }

part proofs/blame

// `area` is for a worse apartment that's larger, which can only be so if area isn't ranked.
pub type Cause = clause(id: Int) | sold_price | fixed_price | area

// Whether a clause gives `one` a larger premium than `other`, or a smaller discount.
pub fn favors(clause: Clause, one: Apartment, other: Apartment) -> Bool {
  spec is_no_kinder = clause.adjustment(one).factor <= clause.adjustment(other).factor
    and clause.adjustment(one).dollars <= clause.adjustment(other).dollars
  claim result == not is_no_kinder

  // A clause that's off, or that covers neither apartment, is never to blame.
  claim if result {
    clause.is_on and (clause.scope.covers(one) or clause.scope.covers(other))
  }

  (ours, theirs) = (clause.adjustment(one), clause.adjustment(other))
  ours.factor > theirs.factor or ours.dollars > theirs.dollars
}

// With every named clause switched off, the rules ask at least as much for the better apartment as
// for the worse. If area is named, the worse one is given the better one's area first.
pub spec fn are_enough(
  named: [Cause],
  rules: Rules,
  rate: Rate,
  better: Apartment,
  worse: Apartment,
) -> Bool {
  clauses = switched_off(rules.clauses, named)
  area = if named.has(:area) { better.features.area } else { worse.features.area }
  rival = Apartment { ..worse, features: Features { ..worse.features, area } }
  rounded(subtotal_after(clauses, clauses.size, better, rate), rules.step)
    >= rounded(subtotal_after(clauses, clauses.size, rival, rate), rules.step)
}

spec fn switched_off(clauses: [Clause], named: [Cause]) -> [Clause] {
  clauses.map(it => Clause { ..it, is_on: it.is_on and not named.has(:clause(it.id)) })
}

pub fn causes(rules: Rules, rate: Rate, better: Apartment, worse: Apartment) -> List<Cause> {
  // No pair goes unexplained.
  claim if rules.price(better, rate) < rules.price(worse, rate) { not result.is_empty() }

  // Nothing is left for an unnamed clause to explain, unless both prices are held.
  claim if better.status is :open or worse.status is :open {
    are_enough(result, rules, rate, better, worse)
  }

  // A clause is only named if it's kinder to the worse apartment.
  claim every cause in result {
    if cause is :clause(id) {
      any it in rules.clauses { it.id == id and favors(it, worse, better) }
    }
  }

  (better_asking, worse_asking) =
    (rules.asking_price(better, rate), rules.asking_price(worse, rate))
  (better_held, worse_held) = (better.status.held_price(), worse.status.held_price())

  // No clause can put two held prices in order, or out of it.
  are_both_held = better_held is not none and worse_held is not none
  is_better_held_low = better_held is some(price) and (are_both_held or price < better_asking)
  is_worse_held_high = worse_held is some(price) and (are_both_held or price > worse_asking)

  var found = List<Cause>()
  if better_asking < worse_asking and not are_both_held {
    found = causes_in_rules(rules, rate, better, worse)
  }

  if is_better_held_low { found.push(hold_on(better)) }
  if is_worse_held_high and not found.has(hold_on(worse)) { found.push(hold_on(worse)) }
  found
}

fn hold_on(apartment: Apartment) -> Cause {
  if apartment.status is :sold(_) { :sold_price } else { :fixed_price }
}

// A balcony's premium favors it over a terrace, but it's not to blame if terraces get more from a
// clause of their own. So of the clauses that favor the worse apartment, this picks those that take
// part in a losing swap. If it takes several features together to lose, it names them all.
fn causes_in_rules(rules: Rules, rate: Rate, better: Apartment, worse: Apartment) -> List<Cause> {
  claim if rules.asking_price(better, rate) < rules.asking_price(worse, rate) {
    not result.is_empty()
  }

  claim every cause in result {
    if cause is :clause(id) {
      any it in rules.clauses { it.id == id and favors(it, worse, better) }
    }
  }

  proof unfavored_is_no_dearer(rules.clauses, rules.clauses.size, rate, better, worse)

  swaps = losing_swaps(rules, rate, better, worse)
  suspects = rules.clauses.filter(it => favors(it, worse, better))
  culprits = suspects.filter(it => swaps.any(swapped => favors(it, worse, swapped)))
  var found = culprits.map(it => Cause.clause(it.id))
  if better.features.area < worse.features.area { found.push(:area) }
  if found.is_empty() { suspects.map(it => Cause.clause(it.id)) } else { found }
}

// Gives the worse apartment each of the better one's features in turn, and returns the versions of
// it that would cost less for that.
fn losing_swaps(rules: Rules, rate: Rate, better: Apartment, worse: Apartment) -> List<Apartment> {
  asking = rules.asking_price(worse, rate)
  Feature.all
    .map(feature => with_feature(worse, feature, better))
    .filter(swapped => swapped != worse and rules.asking_price(swapped, rate) < asking)
}

fn with_feature(take apartment: Apartment, feature: Feature, donor: Apartment) -> Apartment {
  match feature {
    :floor => apartment.floor = donor.floor
    :area => apartment.features.area = donor.features.area
    :layout => apartment.features.layout = donor.features.layout
    :outlook => apartment.features.outlook = donor.features.outlook
    :balcony => apartment.features.balcony = donor.features.balcony
    :noise => apartment.features.noise = donor.features.noise
  }

  apartment
}
