// Every apartment's price at the solved base rate, and how their total compares with the target.
import ./money { Rate, max_rate }
import ./pricing { Rules }
import ./quote { Part, Quote }
import ./solver { is_at_last_prices, revenue }
import ./tower { Tower }

// Why the total is or isn't the target.
pub type Fit =
  | exact
  | rounding         // The target lies between two totals that rounding allows.
  | target_too_low   // Even a base rate of nothing brings in more.
  | no_cuts          // It's too low, and every open apartment is at its last published price.
  | target_too_high  // Even the highest base rate brings in less.
  | nothing_open     // Every price is held.

// `gap` is positive if the list brings in more than the target.
pub type PriceList {
  pub readonly rate: Rate?,
  pub readonly quotes: List<Quote>,
  pub readonly total: Int,
  pub readonly gap: Int,
  pub readonly fit: Fit,
}
  // There's a base rate just when some apartment is open.
  claim (@rate is none) == every it in @quotes { it.apartment.status is not :open }

// Whether the list's prices are those at this rate. With nothing open, they are at any rate.
pub spec fn PriceList.is_at(self, rate: Rate) -> Bool { @rate is none or @rate == rate }

pub fn PriceList.new(rules: Rules, tower: Tower) -> PriceList {
  claim result.quotes.size == tower.apartments.size
  claim every i in 0..tower.apartments.size {
    result.quotes[i].apartment == tower.apartments[i]
      and if result.rate is some(rate) {
        result.quotes[i] == Quote(rules, tower.apartments[i], rate)
      }
  }

  claim every rate: Rate {
    if result.is_at(rate) {
      result.total == revenue(rules, tower, rate)
        and every it in result.quotes { it.price == rules.price(it.apartment, rate) }
    }
  }

  // With cuts forbidden, only a sale or a fixed price is ever below the last published price.
  claim if rules.forbids_cuts {
    every it in result.quotes {
      match it.apartment.publication {
        :unpublished => true
        :standing(last, _) | :reopened(last) =>
          it.price >= last or it.apartment.status is :sold(_) | :fixed(_)
      }
    }
  }

  // With cuts allowed, or if it was never published, an open apartment costs what the rules ask.
  claim every it in result.quotes {
    if it.apartment.status is :open
        and (not rules.forbids_cuts or it.apartment.publication is :unpublished) {
      it.asking_price == it.price
    }
  }

  claim result.total == result.quotes.sum(quote => Int(quote.price))
  claim result.total == rules.target + result.gap
  claim (result.fit is :exact) == (result.gap == 0)
  claim every other: Rate { result.gap.abs() <= solver.miss(rules, tower, other) }

  // Rounding is never blamed for a target that's out of reach.
  claim if result.fit is :rounding {
    revenue(rules, tower, 0) <= rules.target <= revenue(rules, tower, max_rate)
  }

  // "Nothing open" is said of a gap just when every price is sold, fixed or published.
  spec is_all_held = every it in tower.apartments {
    it.status is :sold(_) | :fixed(_) | :published(_)
  }

  claim (result.fit is :nothing_open) == (result.gap != 0 and is_all_held)

  // With nothing open there's no base rate, so no part of a price is worked out from one.
  claim if is_all_held {
    every it in result.quotes { it.parts == [Part { source: :hold, amount: it.price }] }
  }

  // Otherwise a target is "too low" just when every base rate brings in more, and "too high" just
  // when every one brings in less.
  claim (result.fit is :target_too_low | :no_cuts)
    == (not is_all_held and every other: Rate { revenue(rules, tower, other) > rules.target })
  claim (result.fit is :target_too_high)
    == (not is_all_held and every other: Rate { revenue(rules, tower, other) < rules.target })

  // The switch is given as the reason just when it keeps every open price from falling.
  claim (result.fit is :no_cuts)
    == (result.gap > 0 and result.rate is some(rate) and is_at_last_prices(rules, tower, rate))

  // No higher base rate would leave every open apartment at its last published price too.
  claim if result.rate is some(rate) and is_at_last_prices(rules, tower, rate) {
    every other: Rate { other <= rate or not is_at_last_prices(rules, tower, other) }
  }

  // The reason never contradicts the gap that's shown beside it.
  claim if result.fit is :target_too_low { result.gap > 0 }
  claim if result.fit is :target_too_high { result.gap < 0 }

  proof solver.rates_outside_go_further(rules, tower, max_rate, 0)
  rate: Rate? = if is_any_open(tower) { solver.solve(rules, tower) } else { none }
  quotes = match rate {
    some(solved) => tower.apartments.map(apartment => Quote(rules, apartment, solved))
    none => tower.apartments.map(apartment => Quote.held(apartment))
  }

  total = quotes.sum(quote => Int(quote.price))
  gap = total - rules.target
  PriceList { rate, quotes, total, gap, fit: fit_of(rules, tower, rate, gap) }
}

// How many prices are lifted to their last published ones, and by how much in all.
pub data Lifts { count: Size, total: Int }

pub fn PriceList.lifts(self) -> Lifts {
  claim result.count == @quotes.count(it => it.parts.any(part => part.source is :lift))
  claim result.total == @quotes.sum(it => Int(it.amount_from(:lift) else 0))

  amounts = @quotes.filter_map(it => it.amount_from(:lift))
  Lifts { count: amounts.size, total: amounts.sum(it => Int(it)) }
}

fn is_any_open(tower: Tower) -> Bool { tower.apartments.any(it => it.status is :open) }

fn fit_of(rules: Rules, tower: Tower, rate: Rate?, gap: Int) -> Fit {
  if gap == 0 { return :exact }
  solved = rate else return :nothing_open
  if gap > 0 and is_at_last_prices(rules, tower, solved) { return :no_cuts }
  if revenue(rules, tower, 0) > rules.target { return :target_too_low }
  if revenue(rules, tower, max_rate) < rules.target { return :target_too_high }
  :rounding
}
