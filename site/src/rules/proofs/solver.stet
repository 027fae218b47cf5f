part of solver

proof fn subtotal_never_falls(
  clauses: [Clause],
  count: Int,
  apartment: Apartment,
  low: Rate,
  high: Rate,
) {
  require 0 <= count <= clauses.size and low <= high
  decreases count
  claim subtotal_after(clauses, count, apartment, low)
    <= subtotal_after(clauses, count, apartment, high)

  if count > 0 {
    subtotal_never_falls(clauses, count - 1, apartment, low, high)
  }
}

proof fn revenue_never_falls(rules: Rules, tower: Tower, low: Rate, high: Rate) {
  require low <= high
  claim revenue(rules, tower, low) <= revenue(rules, tower, high)

  prove every apartment in tower.apartments {
    rules.price(apartment, low) <= rules.price(apartment, high)
  } by {
    subtotal_never_falls(rules.clauses, rules.clauses.size, apartment, low, high)
  }
}

pub proof fn rates_outside_go_further(rules: Rules, tower: Tower, low: Rate, high: Rate) {
  claim every other: Rate {
    if other <= low { revenue(rules, tower, other) <= revenue(rules, tower, low) }
  } by {
    revenue_never_falls(rules, tower, other, low)
  }

  claim every other: Rate {
    if high <= other { revenue(rules, tower, high) <= revenue(rules, tower, other) }
  } by {
    revenue_never_falls(rules, tower, high, other)
  }
}

proof fn lower_rates_stay_at_last_prices(rules: Rules, tower: Tower, low: Rate, high: Rate) {
  require low <= high
  claim if is_at_last_prices(rules, tower, high) { is_at_last_prices(rules, tower, low) }

  prove every apartment in tower.apartments {
    rules.price(apartment, low) <= rules.price(apartment, high)
  } by {
    subtotal_never_falls(rules.clauses, rules.clauses.size, apartment, low, high)
  }
}
