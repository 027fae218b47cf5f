// Finds the base rate that comes closest to the revenue target.
import ./apartment { Apartment }
import ./clause { Adjustment, Clause, Subtotal }
import ./money { Rate, max_rate }
import ./pricing { Rules, Step, rounded, subtotal_after }
import ./tower { Tower }

part proofs/solver

pub fn revenue(rules: Rules, tower: Tower, rate: Rate) -> Int {
  tower.apartments.sum(apartment => Int(rules.price(apartment, rate)))
}

// Whether cuts are forbidden, and every open apartment costs its last published price.
pub fn is_at_last_prices(rules: Rules, tower: Tower, rate: Rate) -> Bool {
  claim result
    == (rules.forbids_cuts and every it in tower.apartments {
      if it.status is :open { it.publication == :reopened(rules.price(it, rate)) }
    })

  rules.forbids_cuts and tower.apartments.all(it => {
    it.status is not :open or it.publication.last_price() == rules.price(it, rate)
  })
}

pub fn solve(rules: Rules, tower: Tower) -> Rate {
  claim every other: Rate { miss(rules, tower, result) <= miss(rules, tower, other) }

  // Of the rates that leave every open apartment at its last published price, only the highest is
  // ever used.
  claim if is_at_last_prices(rules, tower, result) {
    every other: Rate {
      other <= result or not is_at_last_prices(rules, tower, other)
    }
  }

  rate = closest_rate(rules, tower)
  if is_at_last_prices(rules, tower, rate) {
    highest_at_last_prices(rules, tower, rate)
  } else {
    rate
  }
}

// `known` is a rate that leaves every open apartment at its last published price.
fn highest_at_last_prices(rules: Rules, tower: Tower, known: Rate) -> Rate {
  proved require is_at_last_prices(rules, tower, known)
  claim is_at_last_prices(rules, tower, result)
  claim revenue(rules, tower, result) == revenue(rules, tower, known)
  claim every other: Rate {
    other <= result or not is_at_last_prices(rules, tower, other)
  }

  var low = known, high: Int = max_rate + 1
  while high - low > 1 {
    invariant high > max_rate or not is_at_last_prices(rules, tower, Rate(high))

    middle = Rate((low + high) / 2)
    if is_at_last_prices(rules, tower, middle) { low = middle } else { high = middle }
  }

  prove every other: Rate { other <= low or not is_at_last_prices(rules, tower, other) } by {
    if other >= high {
      lower_rates_stay_at_last_prices(rules, tower, Rate(high), other)
    }
  }

  low
}

// Rounding makes the revenue a staircase, so there's no formula for the rate. But it never falls as
// the rate rises, so halving finds the two cents that the target lies between.
fn closest_rate(rules: Rules, tower: Tower) -> Rate {
  claim every other: Rate { miss(rules, tower, result) <= miss(rules, tower, other) }

  var low: Rate = 0, high: Rate = max_rate
  while high - low > 1 {
    invariant low == 0 or revenue(rules, tower, low) < rules.target
    invariant high == max_rate or revenue(rules, tower, high) >= rules.target

    middle = (low + high) / 2
    if revenue(rules, tower, middle) < rules.target { low = middle } else { high = middle }
  }

  proof revenue_never_falls(rules, tower, low, high)
  proof rates_outside_go_further(rules, tower, low, high)

  // In a tie, the lowest rate that meets the target wins.
  is_low_enough = revenue(rules, tower, low) >= rules.target
  if is_low_enough or miss(rules, tower, low) < miss(rules, tower, high) { low } else { high }
}

// How far the revenue is from the target, either way.
pub fn miss(rules: Rules, tower: Tower, rate: Rate) -> Int {
  spec total = revenue(rules, tower, rate)
  claim result == max(total, rules.target) - min(total, rules.target)

  (revenue(rules, tower, rate) - rules.target).abs()
}
