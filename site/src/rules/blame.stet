// Names what makes a better apartment cheaper than a worse one. The spec functions come first, and
// say what has to be true of the causes. Then `causes` finds them, by the six steps in README.md's
// "How a pair's causes are named". `better` and `worse` are always the pair's two apartments.
import ./apartment { Apartment, Features }
import ./clause { Clause }
import ./money { Rate }
import ./pricing { Rules, base_price, rounded, subtotal_after }
import ./quote { Part, Quote }
import ./ranking { Feature }

part proofs/blame

// `area` is for a worse apartment that's larger, which can only be so if area isn't ranked. `lift`
// is for one that's lifted to its last published price.
pub type Cause = clause(id: Int) | sold_price | fixed_price | published_price | area | lift

// Whether a clause gives `one` a larger premium than `other`, or a smaller discount.
pub fn favors(clause: Clause, one: Apartment, other: Apartment) -> Bool {
  spec is_no_kinder = clause.adjustment(one).factor <= clause.adjustment(other).factor
    and clause.adjustment(one).dollars <= clause.adjustment(other).dollars
  claim result == not is_no_kinder

  // A clause that's off, or that covers neither apartment, is never to blame.
  claim if result {
    clause.is_on and (clause.scope.covers(one) or clause.scope.covers(other))
  }

  (for_one, for_other) = (clause.adjustment(one), clause.adjustment(other))
  for_one.factor > for_other.factor or for_one.dollars > for_other.dollars
}

// With every named clause switched off, the rules ask at least as much for the better apartment as
// for the worse. If area is named, the worse one is given the better one's area first.
pub spec fn are_enough(
  named: [Cause],
  rules: Rules,
  rate: Rate,
  better: Apartment,
  worse: Apartment,
) -> Bool {
  clauses = switched_off(rules.clauses, named)
  rival = if named.has(:area) { with_area_of(worse, better) } else { worse }
  rounded(subtotal_after(clauses, clauses.size, better, rate), rules.step)
    >= rounded(subtotal_after(clauses, clauses.size, rival, rate), rules.step)
}

spec fn with_area_of(apartment: Apartment, donor: Apartment) -> Apartment {
  Apartment { ..apartment, features: Features { ..apartment.features, area: donor.features.area } }
}

spec fn switched_off(clauses: [Clause], named: [Cause]) -> [Clause] {
  clauses.map(it => Clause { ..it, is_on: it.is_on and not named.has(:clause(it.id)) })
}

// Each named clause favors the worse apartment. But a discount for each m² and each floor can be
// smaller on each of the worse one's m², and yet larger in all. It may be named along with area, if
// switching off every clause that does favor the worse apartment wouldn't be enough.
pub spec fn are_fair(
  named: [Cause],
  rules: Rules,
  rate: Rate,
  better: Apartment,
  worse: Apartment,
) -> Bool {
  suspects = rules.clauses.filter(it => favors(it, worse, better)).map(it => Cause.clause(it.id))
  may_go_by_m2 =
    named.has(:area) and not are_enough(suspects + [Cause.area], rules, rate, better, worse)
  resized = with_area_of(worse, better)
  every cause in named {
    if cause is :clause(id) {
      any it in rules.clauses {
        it.id == id
          and (favors(it, worse, better) or (may_go_by_m2 and favors(it, resized, better)))
      }
    }
  }
}

// A held price has a part in a pair if the two would be nearer to being in order without it. If
// both are held, both have. A lift has a part in the same way.
pub spec fn are_holds_named_truly(
  named: [Cause],
  rules: Rules,
  rate: Rate,
  better: Apartment,
  worse: Apartment,
) -> Bool {
  lead = rules.price(better, rate) - rules.price(worse, rate)
  are_both_held = better.status is not :open and worse.status is not :open
  has_better_a_part =
    are_both_held or rules.asking_price(better, rate) - rules.price(worse, rate) > lead
  has_worse_a_part =
    are_both_held or rules.price(better, rate) - rules.asking_price(worse, rate) > lead
  has_sale_a_part = (has_better_a_part and better.status is :sold(_))
    or (has_worse_a_part and worse.status is :sold(_))
  has_fix_a_part = (has_better_a_part and better.status is :fixed(_))
    or (has_worse_a_part and worse.status is :fixed(_))
  has_publishing_a_part = (has_better_a_part and better.status is :published(_))
    or (has_worse_a_part and worse.status is :published(_))
  named.has(:sold_price) == has_sale_a_part
    and named.has(:fixed_price) == has_fix_a_part
    and named.has(:published_price) == has_publishing_a_part
    and named.has(:lift) == (has_worse_a_part and worse.status is :open)
}

// The rules only have a part in a pair if they ask less for the better apartment, and one of the
// two is open. Only then is a clause named, and then area is named just if the worse one is larger.
pub spec fn are_rules_named_truly(
  named: [Cause],
  rules: Rules,
  rate: Rate,
  better: Apartment,
  worse: Apartment,
) -> Bool {
  have_rules_a_part = (better.status is :open or worse.status is :open)
    and rules.asking_price(better, rate) < rules.asking_price(worse, rate)
  named.has(:area) == (have_rules_a_part and worse.features.area > better.features.area)
    and have_rules_a_part == any cause in named { cause is :clause(_) | :area }
}

// They're clauses, along with area if the worse apartment is the larger.
spec fn are_clauses_and_area(named: [Cause], better: Apartment, worse: Apartment) -> Bool {
  not named.has(:sold_price)
    and not named.has(:fixed_price)
    and not named.has(:published_price)
    and not named.has(:lift)
    and named.has(:area) == (worse.features.area > better.features.area)
}

// The quotes are those at this rate.
pub fn causes(rules: Rules, rate: Rate, better_quote: Quote, worse_quote: Quote) -> List<Cause> {
  spec better = better_quote.apartment
  spec worse = worse_quote.apartment

  // No pair goes unexplained.
  claim if rules.price(better, rate) < rules.price(worse, rate) { not result.is_empty() }

  // Nothing is left for an unnamed clause to explain. If both prices are held, only they are named.
  claim if better.status is :open or worse.status is :open {
    are_enough(result, rules, rate, better, worse)
  } else {
    every cause in result { cause is :sold_price | :fixed_price | :published_price }
  }

  // A clause is only named if it's kinder to the worse apartment.
  claim are_fair(result, rules, rate, better, worse)

  // Nothing is blamed that had no part in the pair, and no hold or lift that had one is left out.
  claim are_holds_named_truly(result, rules, rate, better, worse)
  claim are_rules_named_truly(result, rules, rate, better, worse)

  (better_held, worse_held) =
    (better_quote.apartment.status.held_price(), worse_quote.apartment.status.held_price())
  if better_held is not none and worse_held is not none {
    return both_holds(better_quote.apartment, worse_quote.apartment)
  }

  better_asking = rules.asking_price(better_quote.apartment, rate)
  worse_asking = rules.asking_price(worse_quote.apartment, rate)
  var named = List<Cause>()

  // Steps 1 to 4.
  if better_asking < worse_asking {
    named = clauses_and_area(rules, rate, better_quote, worse_quote)
  }

  // Step 5.
  if better_held is some(price) and price < better_asking {
    named.push(hold_of(better_quote.apartment))
  }

  if worse_held is some(price) and price > worse_asking {
    named.push(hold_of(worse_quote.apartment))
  }

  // Step 6.
  if rules.lifted_price(worse_quote.apartment, worse_asking) is not none { named.push(:lift) }
  named
}

// Steps 1 to 4, for a pair in which the rules ask less for the better apartment.
fn clauses_and_area(
  rules: Rules,
  rate: Rate,
  better_quote: Quote,
  worse_quote: Quote,
) -> List<Cause> {
  claim are_enough(result, rules, rate, better_quote.apartment, worse_quote.apartment)
  claim are_fair(result, rules, rate, better_quote.apartment, worse_quote.apartment)
  claim are_clauses_and_area(result, better_quote.apartment, worse_quote.apartment)

  named = enough_suspects(rules, rate, better_quote.apartment, worse_quote.apartment)
  without_outbid_premiums(named, rules, rate, better_quote, worse_quote)
}

// Steps 1 to 3.
fn enough_suspects(rules: Rules, rate: Rate, better: Apartment, worse: Apartment) -> List<Cause> {
  claim are_enough(result, rules, rate, better, worse)
  claim are_fair(result, rules, rate, better, worse)
  claim are_clauses_and_area(result, better, worse)

  named = suspects_in_losing_swaps(rules, rate, better, worse)
  if suffice(named, rules, rate, better, worse) { return named }
  with_other_suspects(named, rules, rate, better, worse)
}

// Step 1. The suspects are the clauses that favor the worse apartment.
fn suspects_of(rules: Rules, better: Apartment, worse: Apartment) -> List<Clause> {
  rules.clauses.filter(it => favors(it, worse, better))
}

// Step 1. Area is named if the worse apartment is larger, whichever suspects are.
fn area_if_larger(better: Apartment, worse: Apartment) -> List<Cause> {
  if worse.features.area > better.features.area { [:area] } else { [] }
}

// Step 2. A park's premium favors it over a harbor, but it's not to blame if harbors get more from
// a clause of their own. So this picks the suspects that take part in a swap that lowers the worse
// apartment's price. If it takes several features together to do that, it names them all.
fn suspects_in_losing_swaps(
  rules: Rules,
  rate: Rate,
  better: Apartment,
  worse: Apartment,
) -> List<Cause> {
  claim every cause in result {
    if cause is :clause(id) {
      any it in rules.clauses { it.id == id and favors(it, worse, better) }
    }
  }

  claim are_clauses_and_area(result, better, worse)

  asking = rules.asking_price(worse, rate)
  losing = swaps_of(worse, better).filter(swapped => rules.asking_price(swapped, rate) < asking)
  suspects = suspects_of(rules, better, worse)
  culprits = suspects.filter(it => losing.any(swapped => favors(it, worse, swapped)))
  named = as_causes(culprits) + area_if_larger(better, worse)
  if named.is_empty() { as_causes(suspects) } else { named }
}

// Step 3. What step 2 `named` wasn't enough, so this names every suspect, apart from those that
// another clause makes up for.
fn with_other_suspects(
  named: [Cause],
  rules: Rules,
  rate: Rate,
  better: Apartment,
  worse: Apartment,
) -> List<Cause> {
  claim are_enough(result, rules, rate, better, worse)
  claim are_fair(result, rules, rate, better, worse)
  claim are_clauses_and_area(result, better, worse)

  // If a clause takes part in a swap and step 2 didn't name it, that swap lost nothing.
  swaps = swaps_of(worse, better)
  in_swaps = rules.clauses.filter(it => swaps.any(swapped => favors(it, worse, swapped)))
  made_up_for = as_causes(in_swaps).filter(cause => not named.has(cause))
  leave_out(made_up_for, all_suspects(rules, rate, better, worse), rules, rate, better, worse)
}

// For step 3. These are always enough.
fn all_suspects(rules: Rules, rate: Rate, better: Apartment, worse: Apartment) -> List<Cause> {
  claim are_enough(result, rules, rate, better, worse)
  claim are_fair(result, rules, rate, better, worse)
  claim are_clauses_and_area(result, better, worse)

  area = area_if_larger(better, worse)
  named = as_causes(suspects_of(rules, better, worse)) + area
  if suffice(named, rules, rate, better, worse) { return named }

  // What's left is a discount that's only smaller by the m², so it's judged at equal areas.
  rival = if area.is_empty() { worse } else { with_feature(worse, :area, better) }
  suspects_by_m2 =
    rules.clauses.filter(it => favors(it, worse, better) or favors(it, rival, better))
  named_by_m2 = as_causes(suspects_by_m2) + area
  spec rest = switched_off(rules.clauses, named_by_m2)
  proof unfavored_is_no_dearer(rest, rest.size, rate, better, rival)
  named_by_m2
}

// Step 4.
fn without_outbid_premiums(
  take named: List<Cause>,
  rules: Rules,
  rate: Rate,
  better_quote: Quote,
  worse_quote: Quote,
) -> List<Cause> {
  outbid = outbid_premiums(rules, better_quote, worse_quote)
  leave_out(outbid, named, rules, rate, better_quote.apartment, worse_quote.apartment)
}

// For step 4. The premiums that the better apartment misses because of some feature, where a clause
// that the worse one misses because of that same feature adds more. They're in the order of the
// list.
fn outbid_premiums(rules: Rules, better_quote: Quote, worse_quote: Quote) -> List<Cause> {
  best_bids = [Feature.layout, :outlook, :balcony, :noise].filter_map(feature => {
    bids = better_quote.parts.filter(it => is_denied(it, feature, worse_quote.apartment, rules))
    (feature, try bids.map(it => it.amount).max())
  })

  worse_quote.parts.filter_map(part => {
    :clause(at) = part.source else return none
    is_outbid = best_bids.any(((feature, bid)) => {
      bid > part.amount and is_denied(part, feature, better_quote.apartment, rules)
    })

    if is_outbid { Cause.clause(rules.clauses[at].id) } else { none }
  })
}

// Whether a part comes from a clause that an apartment misses because of this feature.
fn is_denied(part: Part, feature: Feature, apartment: Apartment, rules: Rules) -> Bool {
  :clause(at) = part.source else return false
  (scope, its) = (rules.clauses[at].scope, apartment.features)
  match feature {
    :layout => not scope.layouts.is_empty() and not scope.layouts.has(its.layout)
    :outlook => not scope.outlooks.is_empty() and not scope.outlooks.has(its.outlook)
    :balcony => not scope.balconies.is_empty() and not scope.balconies.has(its.balcony)
    :noise => not scope.noises.is_empty() and not scope.noises.has(its.noise)
    :floor | :area => false
  }
}

// Step 5, if both prices are held. No clause can put those in order, or out of it.
pub fn both_holds(better: Apartment, worse: Apartment) -> List<Cause> {
  proved require better.status is not :open and worse.status is not :open

  (first, second) = (hold_of(better), hold_of(worse))
  if first == second { [first] } else { [first, second] }
}

// For step 5.
fn hold_of(apartment: Apartment) -> Cause {
  proved require apartment.status is not :open

  match apartment.status {
    :sold(_) => :sold_price
    :fixed(_) => :fixed_price
    :published(_) => :published_price
    :open => panic("an open price isn't held")
  }
}

// The rest are helpers that several steps share.

// Takes each of the `excused` clauses out of `named` in turn, unless the rest wouldn't be enough.
// Steps 3 and 4 each have their own reason to excuse one.
fn leave_out(
  excused: [Cause],
  take named: List<Cause>,
  rules: Rules,
  rate: Rate,
  better: Apartment,
  worse: Apartment,
) -> List<Cause> {
  for cause in excused {
    if not named.has(cause) { continue }
    rest = named.filter(it => it != cause)
    if suffice(rest, rules, rate, better, worse) { named = rest }
  }

  named
}

fn suffice(named: [Cause], rules: Rules, rate: Rate, better: Apartment, worse: Apartment) -> Bool {
  claim result == are_enough(named, rules, rate, better, worse)

  rival = if named.has(:area) { with_feature(worse, :area, better) } else { worse }
  var better_subtotal = base_price(better, rate), rival_subtotal = base_price(rival, rate)
  for at, clause in rules.clauses {
    invariant better_subtotal
      == subtotal_after(switched_off(rules.clauses, named), at, better, rate)
    invariant rival_subtotal == subtotal_after(switched_off(rules.clauses, named), at, rival, rate)

    // Asking whether it counts only saves time, since a clause that doesn't would change nothing.
    (covers_better, covers_rival) = (clause.times(better) > 0, clause.times(rival) > 0)
    if not (covers_better or covers_rival) or named.has(:clause(clause.id)) { continue }
    if covers_better {
      better_subtotal = clause.adjustment(better).apply(better_subtotal)
    }

    if covers_rival {
      rival_subtotal = clause.adjustment(rival).apply(rival_subtotal)
    }
  }

  rounded(better_subtotal, rules.step) >= rounded(rival_subtotal, rules.step)
}

fn as_causes(clauses: [Clause]) -> List<Cause> { clauses.map(it => Cause.clause(it.id)) }

// Gives the worse apartment each of the better one's features in turn, where the two differ.
fn swaps_of(worse: Apartment, better: Apartment) -> List<Apartment> {
  Feature.all.map(feature => with_feature(worse, feature, better)).filter(it => it != worse)
}

fn with_feature(take apartment: Apartment, feature: Feature, donor: Apartment) -> Apartment {
  match feature {
    :floor => apartment.floor = donor.floor
    :area => apartment.features.area = donor.features.area
    :layout => apartment.features.layout = donor.features.layout
    :outlook => apartment.features.outlook = donor.features.outlook
    :balcony => apartment.features.balcony = donor.features.balcony
    :noise => apartment.features.noise = donor.features.noise
  }

  apartment
}
