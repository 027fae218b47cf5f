// Finds the base rate that comes closest to the revenue target.
import ./apartment { Apartment }
import ./clause { Adjustment, Clause, Subtotal }
import ./money { Rate, max_rate }
import ./pricing { Rules, Step, rounded, subtotal_after }
import ./tower { Tower }

part proofs/solver

pub fn revenue(rules: Rules, tower: Tower, rate: Rate) -> Int {
  tower.apartments.sum(apartment => Int(rules.price(apartment, rate)))
}

// Rounding makes the revenue a staircase, so there's no formula for the rate. But it never falls as
// the rate rises, so halving finds the two cents that the target lies between.
pub fn solve(rules: Rules, tower: Tower) -> Rate {
  claim every other: Rate { miss(rules, tower, result) <= miss(rules, tower, other) }

  var low: Rate = 0, high: Rate = max_rate
  while high - low > 1 {
    invariant low == 0 or revenue(rules, tower, low) < rules.target
    invariant high == max_rate or revenue(rules, tower, high) >= rules.target

    middle = (low + high) / 2
    if revenue(rules, tower, middle) < rules.target { low = middle } else { high = middle }
  }

  proof revenue_never_falls(rules, tower, low, high)
  proof rates_outside_go_further(rules, tower, low, high)

  // In a tie, the lowest rate that meets the target wins.
  is_low_enough = revenue(rules, tower, low) >= rules.target
  if is_low_enough or miss(rules, tower, low) < miss(rules, tower, high) { low } else { high }
}

// How far the revenue is from the target, either way.
pub fn miss(rules: Rules, tower: Tower, rate: Rate) -> Int {
  spec total = revenue(rules, tower, rate)
  claim result == max(total, rules.target) - min(total, rules.target)

  (revenue(rules, tower, rate) - rules.target).abs()
}
