// Names what makes a better apartment cheaper than a worse one.
import ./apartment { Apartment, Features }
import ./clause { Clause }
import ./money { Rate }
import ./pricing { Rules, base_price, rounded, subtotal_after }
import ./quote { Part, Quote }
import ./ranking { Feature }

part proofs/blame

// `area` is for a worse apartment that's larger, which can only be so if area isn't ranked. `lift`
// is for one that's lifted to its last published price.
pub type Cause = clause(id: Int) | sold_price | fixed_price | published_price | area | lift

// Whether a clause gives `one` a larger premium than `other`, or a smaller discount.
pub fn favors(clause: Clause, one: Apartment, other: Apartment) -> Bool {
  spec is_no_kinder = clause.adjustment(one).factor <= clause.adjustment(other).factor
    and clause.adjustment(one).dollars <= clause.adjustment(other).dollars
  claim result == not is_no_kinder

  // A clause that's off, or that covers neither apartment, is never to blame.
  claim if result {
    clause.is_on and (clause.scope.covers(one) or clause.scope.covers(other))
  }

  (ours, theirs) = (clause.adjustment(one), clause.adjustment(other))
  ours.factor > theirs.factor or ours.dollars > theirs.dollars
}

// With every named clause switched off, the rules ask at least as much for the better apartment as
// for the worse. If area is named, the worse one is given the better one's area first.
pub spec fn are_enough(
  named: [Cause],
  rules: Rules,
  rate: Rate,
  better: Apartment,
  worse: Apartment,
) -> Bool {
  clauses = switched_off(rules.clauses, named)
  rival = if named.has(:area) { with_area_of(worse, better) } else { worse }
  rounded(subtotal_after(clauses, clauses.size, better, rate), rules.step)
    >= rounded(subtotal_after(clauses, clauses.size, rival, rate), rules.step)
}

spec fn with_area_of(apartment: Apartment, donor: Apartment) -> Apartment {
  Apartment { ..apartment, features: Features { ..apartment.features, area: donor.features.area } }
}

spec fn switched_off(clauses: [Clause], named: [Cause]) -> [Clause] {
  clauses.map(it => Clause { ..it, is_on: it.is_on and not named.has(:clause(it.id)) })
}

// Each named clause favors the worse apartment. But a discount for each m² and each floor can be
// smaller on each of the worse one's m², and yet larger in all. It may be named along with area, if
// switching off every clause that does favor the worse apartment wouldn't be enough.
pub spec fn are_fair(
  named: [Cause],
  rules: Rules,
  rate: Rate,
  better: Apartment,
  worse: Apartment,
) -> Bool {
  suspects = rules.clauses.filter(it => favors(it, worse, better)).map(it => Cause.clause(it.id))
  may_go_by_m2 =
    named.has(:area) and not are_enough(suspects + [Cause.area], rules, rate, better, worse)
  resized = with_area_of(worse, better)
  every cause in named {
    if cause is :clause(id) {
      any it in rules.clauses {
        it.id == id
          and (favors(it, worse, better) or (may_go_by_m2 and favors(it, resized, better)))
      }
    }
  }
}

// A held price has a part in a pair if the two would be nearer to being in order without it. If
// both are held, both have. A lift has a part in the same way.
pub spec fn are_holds_named_truly(
  named: [Cause],
  rules: Rules,
  rate: Rate,
  better: Apartment,
  worse: Apartment,
) -> Bool {
  lead = rules.price(better, rate) - rules.price(worse, rate)
  are_both_held = better.status is not :open and worse.status is not :open
  has_better_a_part =
    are_both_held or rules.asking_price(better, rate) - rules.price(worse, rate) > lead
  has_worse_a_part =
    are_both_held or rules.price(better, rate) - rules.asking_price(worse, rate) > lead
  has_sale_a_part = (has_better_a_part and better.status is :sold(_))
    or (has_worse_a_part and worse.status is :sold(_))
  has_fix_a_part = (has_better_a_part and better.status is :fixed(_))
    or (has_worse_a_part and worse.status is :fixed(_))
  has_publishing_a_part = (has_better_a_part and better.status is :published(_))
    or (has_worse_a_part and worse.status is :published(_))
  named.has(:sold_price) == has_sale_a_part
    and named.has(:fixed_price) == has_fix_a_part
    and named.has(:published_price) == has_publishing_a_part
    and named.has(:lift) == (has_worse_a_part and worse.status is :open)
}

// The rules only have a part in a pair if they ask less for the better apartment, and one of the
// two is open. Only then is a clause named, and then area is named just if the worse one is larger.
pub spec fn are_rules_named_truly(
  named: [Cause],
  rules: Rules,
  rate: Rate,
  better: Apartment,
  worse: Apartment,
) -> Bool {
  have_rules_a_part = (better.status is :open or worse.status is :open)
    and rules.asking_price(better, rate) < rules.asking_price(worse, rate)
  named.has(:area) == (have_rules_a_part and worse.features.area > better.features.area)
    and have_rules_a_part == any cause in named { cause is :clause(_) | :area }
}

// `ours` is the better apartment's quote at this rate, and `theirs` is the worse one's.
pub fn causes(rules: Rules, rate: Rate, ours: Quote, theirs: Quote) -> List<Cause> {
  spec better = ours.apartment
  spec worse = theirs.apartment

  // No pair goes unexplained.
  claim if rules.price(better, rate) < rules.price(worse, rate) { not result.is_empty() }

  // Nothing is left for an unnamed clause to explain. If both prices are held, only they are named.
  claim if better.status is :open or worse.status is :open {
    are_enough(result, rules, rate, better, worse)
  } else {
    every cause in result { cause is :sold_price | :fixed_price | :published_price }
  }

  // A clause is only named if it's kinder to the worse apartment.
  claim are_fair(result, rules, rate, better, worse)

  // Nothing is blamed that had no part in the pair, and no hold or lift that had one is left out.
  claim are_holds_named_truly(result, rules, rate, better, worse)
  claim are_rules_named_truly(result, rules, rate, better, worse)

  (better_held, worse_held) =
    (ours.apartment.status.held_price(), theirs.apartment.status.held_price())
  if better_held is not none and worse_held is not none {
    return holds_on(ours.apartment, theirs.apartment)
  }

  (better_asking, worse_asking) =
    (rules.asking_price(ours.apartment, rate), rules.asking_price(theirs.apartment, rate))
  var found = List<Cause>()
  if better_asking < worse_asking { found = causes_in_rules(rules, rate, ours, theirs) }
  if better_held is some(price) and price < better_asking { found.push(hold_on(ours.apartment)) }
  if worse_held is some(price) and price > worse_asking { found.push(hold_on(theirs.apartment)) }
  if rules.lifted_price(theirs.apartment, worse_asking) is not none { found.push(:lift) }
  found
}

// The causes of a pair whose prices are both held. No clause can put those in order, or out of it.
pub fn holds_on(better: Apartment, worse: Apartment) -> List<Cause> {
  (first, second) = (hold_on(better), hold_on(worse))
  if first == second { [first] } else { [first, second] }
}

fn hold_on(apartment: Apartment) -> Cause {
  match apartment.status {
    :sold(_) => :sold_price
    :published(_) => :published_price
    else => :fixed_price
  }
}

// They're clauses, along with area if the worse apartment is the larger.
spec fn are_clauses_and_area(named: [Cause], better: Apartment, worse: Apartment) -> Bool {
  not named.has(:sold_price)
    and not named.has(:fixed_price)
    and not named.has(:published_price)
    and not named.has(:lift)
    and named.has(:area) == (worse.features.area > better.features.area)
}

fn causes_in_rules(rules: Rules, rate: Rate, ours: Quote, theirs: Quote) -> List<Cause> {
  claim are_enough(result, rules, rate, ours.apartment, theirs.apartment)
  claim are_fair(result, rules, rate, ours.apartment, theirs.apartment)
  claim are_clauses_and_area(result, ours.apartment, theirs.apartment)

  (better, worse) = (ours.apartment, theirs.apartment)
  found = enough_causes(rules, rate, better, worse)
  let_off(outbid_premiums(rules, ours, theirs), found, rules, rate, better, worse)
}

// Names the likely causes if they're enough. Otherwise it names all that could be causes, and then
// lets off the clauses that another makes up for.
fn enough_causes(rules: Rules, rate: Rate, better: Apartment, worse: Apartment) -> List<Cause> {
  claim are_enough(result, rules, rate, better, worse)
  claim are_fair(result, rules, rate, better, worse)
  claim are_clauses_and_area(result, better, worse)

  likely = likely_causes(rules, rate, better, worse)
  if suffice(likely, rules, rate, better, worse) { return likely }

  // If a clause takes part in a swap and isn't a likely cause, that swap lost nothing.
  swaps = swaps_of(worse, better)
  made_up_for = rules.clauses
    .filter(it => swaps.any(swapped => favors(it, worse, swapped)))
    .map(it => Cause.clause(it.id))
    .filter(cause => not likely.has(cause))
  let_off(made_up_for, possible_causes(rules, rate, better, worse), rules, rate, better, worse)
}

// A park's premium favors it over a harbor, but it's not to blame if harbors get more from a clause
// of their own. So of the clauses that favor the worse apartment, this picks those that take part
// in a losing swap. If it takes several features together to lose, it names them all.
fn likely_causes(rules: Rules, rate: Rate, better: Apartment, worse: Apartment) -> List<Cause> {
  claim every cause in result {
    if cause is :clause(id) {
      any it in rules.clauses { it.id == id and favors(it, worse, better) }
    }
  }

  claim are_clauses_and_area(result, better, worse)

  asking = rules.asking_price(worse, rate)
  losing = swaps_of(worse, better).filter(swapped => rules.asking_price(swapped, rate) < asking)
  suspects = rules.clauses.filter(it => favors(it, worse, better))
  culprits = suspects.filter(it => losing.any(swapped => favors(it, worse, swapped)))
  var found = culprits.map(it => Cause.clause(it.id))
  if better.features.area < worse.features.area { found.push(:area) }
  if found.is_empty() { suspects.map(it => Cause.clause(it.id)) } else { found }
}

// Every clause that favors the worse apartment, and its area if it's the larger.
fn possible_causes(rules: Rules, rate: Rate, better: Apartment, worse: Apartment) -> List<Cause> {
  claim are_enough(result, rules, rate, better, worse)
  claim are_fair(result, rules, rate, better, worse)
  claim are_clauses_and_area(result, better, worse)

  is_larger = better.features.area < worse.features.area
  area: List<Cause> = if is_larger { [:area] } else { [] }
  suspects = rules.clauses.filter(it => favors(it, worse, better))
  found = suspects.map(it => Cause.clause(it.id)) + area
  if suffice(found, rules, rate, better, worse) { return found }

  // What's left is a discount that's only smaller by the m².
  rival = if is_larger { with_feature(worse, :area, better) } else { worse }
  suspects_by_m2 =
    rules.clauses.filter(it => favors(it, worse, better) or favors(it, rival, better))
  found_by_m2 = suspects_by_m2.map(it => Cause.clause(it.id)) + area
  spec rest = switched_off(rules.clauses, found_by_m2)
  proof unfavored_is_no_dearer(rest, rest.size, rate, better, rival)
  found_by_m2
}

// The premiums that the better apartment misses because of some feature, where a clause that the
// worse one misses because of that same feature adds more. They're in the order of the list.
fn outbid_premiums(rules: Rules, better: Quote, worse: Quote) -> List<Cause> {
  best_bids = [Feature.layout, :outlook, :balcony, :noise].filter_map(feature => {
    bids = better.parts.filter(it => is_denied(it, feature, worse.apartment, rules))
    (feature, try bids.map(it => it.amount).max())
  })

  worse.parts.filter_map(part => {
    :clause(at) = part.source else return none
    is_outbid = best_bids.any(((feature, bid)) => {
      bid > part.amount and is_denied(part, feature, better.apartment, rules)
    })

    if is_outbid { Cause.clause(rules.clauses[at].id) } else { none }
  })
}

// Whether a part comes from a clause that an apartment misses because of this feature.
fn is_denied(part: Part, feature: Feature, apartment: Apartment, rules: Rules) -> Bool {
  :clause(at) = part.source else return false
  (scope, its) = (rules.clauses[at].scope, apartment.features)
  match feature {
    :layout => not scope.layouts.is_empty() and not scope.layouts.has(its.layout)
    :outlook => not scope.outlooks.is_empty() and not scope.outlooks.has(its.outlook)
    :balcony => not scope.balconies.is_empty() and not scope.balconies.has(its.balcony)
    :noise => not scope.noises.is_empty() and not scope.noises.has(its.noise)
    :floor | :area => false
  }
}

// Takes each of the excused clauses out of `named`, unless the rest wouldn't be enough.
fn let_off(
  excused: [Cause],
  take named: List<Cause>,
  rules: Rules,
  rate: Rate,
  better: Apartment,
  worse: Apartment,
) -> List<Cause> {
  for cause in excused {
    if not named.has(cause) { continue }
    rest = named.filter(it => it != cause)
    if suffice(rest, rules, rate, better, worse) { named = rest }
  }

  named
}

fn suffice(named: [Cause], rules: Rules, rate: Rate, better: Apartment, worse: Apartment) -> Bool {
  claim result == are_enough(named, rules, rate, better, worse)

  rival = if named.has(:area) { with_feature(worse, :area, better) } else { worse }
  var ours = base_price(better, rate), theirs = base_price(rival, rate)
  for at, clause in rules.clauses {
    invariant ours == subtotal_after(switched_off(rules.clauses, named), at, better, rate)
    invariant theirs == subtotal_after(switched_off(rules.clauses, named), at, rival, rate)

    // Asking whether it counts only saves time, since a clause that doesn't would change nothing.
    (is_ours, is_theirs) = (clause.times(better) > 0, clause.times(rival) > 0)
    if not (is_ours or is_theirs) or named.has(:clause(clause.id)) { continue }
    if is_ours { ours = clause.adjustment(better).apply(ours) }
    if is_theirs { theirs = clause.adjustment(rival).apply(theirs) }
  }

  rounded(ours, rules.step) >= rounded(theirs, rules.step)
}

// Gives the worse apartment each of the better one's features in turn, where the two differ.
fn swaps_of(worse: Apartment, better: Apartment) -> List<Apartment> {
  Feature.all.map(feature => with_feature(worse, feature, better)).filter(it => it != worse)
}

fn with_feature(take apartment: Apartment, feature: Feature, donor: Apartment) -> Apartment {
  match feature {
    :floor => apartment.floor = donor.floor
    :area => apartment.features.area = donor.features.area
    :layout => apartment.features.layout = donor.features.layout
    :outlook => apartment.features.outlook = donor.features.outlook
    :balcony => apartment.features.balcony = donor.features.balcony
    :noise => apartment.features.noise = donor.features.noise
  }

  apartment
}
