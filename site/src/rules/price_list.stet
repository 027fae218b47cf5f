// Every apartment's price at the solved base rate, and how their total compares with the target.
import ./money { Rate, max_rate }
import ./pricing { Rules }
import ./quote { Quote }
import ./solver { revenue }
import ./tower { Tower }

// Why the total is or isn't the target.
pub type Fit =
  | exact
  | rounding         // The target lies between two totals that rounding allows.
  | target_too_low   // Even a base rate of nothing brings in more.
  | target_too_high  // Even the highest base rate brings in less.
  | nothing_open     // Every price is sold or fixed.

// `gap` is positive if the list brings in more than the target.
pub data PriceList { rate: Rate, quotes: List<Quote>, total: Int, gap: Int, fit: Fit }

pub fn PriceList.new(rules: Rules, tower: Tower) -> PriceList {
  claim result.quotes.size == tower.apartments.size
  claim every i in 0..tower.apartments.size {
    result.quotes[i].apartment == tower.apartments[i]
      and result.quotes[i].price == rules.price(tower.apartments[i], result.rate)
  }

  claim result.total == result.quotes.sum(quote => Int(quote.price))
  claim result.total == rules.target + result.gap
  claim (result.fit is :exact) == (result.gap == 0)
  claim every other: Rate { result.gap.abs() <= solver.miss(rules, tower, other) }

  // Rounding is never blamed for a target that's out of reach.
  claim if result.fit is :rounding {
    revenue(rules, tower, 0) <= rules.target <= revenue(rules, tower, max_rate)
  }

  is_any_open = tower.apartments.any(it => it.status is :open)
  rate = if is_any_open { solver.solve(rules, tower) } else { 0 }
  quotes = tower.apartments.map(apartment => Quote(rules, apartment, rate))
  total = quotes.sum(quote => Int(quote.price))
  gap = total - rules.target
  fit: Fit = if gap == 0 {
    :exact
  } else if not is_any_open {
    :nothing_open
  } else if revenue(rules, tower, 0) > rules.target {
    :target_too_low
  } else if revenue(rules, tower, max_rate) < rules.target {
    :target_too_high
  } else {
    :rounding
  }

  PriceList { rate, quotes, total, gap, fit }
}
