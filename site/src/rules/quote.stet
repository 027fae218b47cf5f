// An apartment's price, with the parts that it's made of.
import ./apartment { Apartment }
import ./clause { Clause }
import ./money { Price, Rate, max_price }
import ./pricing { Rules, base_price, rounded, subtotal_after }

part proofs/quote

// A clause is known here by its position in the rules. `lift` takes an open price up to its last
// published one. `hold` is how far a held price is from what the rules would ask, or all of it if
// there's no base rate for them to start from.
pub type Source = base | clause(Size) | rounding | lift | hold

// In the order that they're applied.
pub fn all_sources(rules: Rules) -> List<Source> {
  claim every source: Source {
    result.count_of(source) == match source {
      :clause(at) if at >= rules.clauses.size => 0
      :lift if not rules.forbids_cuts => 0
      else => 1
    }
  }

  last: List<Source> = if rules.forbids_cuts {
    [:rounding, :lift, :hold]
  } else {
    [:rounding, :hold]
  }

  [Source.base] + List.filled_by(rules.clauses.size, at => Source.clause(at)) + last
}

pub type Amount = Int where -max_price <= it <= max_price

pub data Part { source: Source, amount: Amount }

pub type Quote {
  pub readonly apartment: Apartment,
  pub readonly parts: List<Part>,
  pub readonly asking_price: Price?,
  pub readonly price: Price,
}
  // Each price equals its listed parts exactly.
  claim @price == @parts.sum(part => part.amount)
  // No two parts have the same source, so a table with a cell for each source shows them all.
  claim every later in 0..@parts.size {
    every earlier in 0..later { @parts[earlier].source != @parts[later].source }
  }
  // A sold, fixed or published price never moves, whatever the rules are.
  claim if @apartment.status is :sold(held) { @price == held }
  claim if @apartment.status is :fixed(held) { @price == held }
  claim if @apartment.status is :published(held) { @price == held }
  // An open price is what the rules ask, or else it's lifted to its last published price.
  claim if @apartment.status is :open {
    @asking_price is some(asked)
      and (@price == asked or (@price > asked and @apartment.publication == :reopened(@price)))
  }

pub fn Quote.new(rules: Rules, apartment: Apartment, rate: Rate) -> Quote {
  claim result.apartment == apartment
  claim result.asking_price == rules.asking_price(apartment, rate)
  claim result.price == rules.price(apartment, rate)

  // No part hides a difference that belongs to another.
  claim every part in result.parts { is_true_part(part, rules, apartment, rate) }

  // Each thing that bears on the price has one part of its own, in the order that they're applied.
  claim result.parts.map(part => part.source) == sources_for(rules, apartment, rate)

  var subtotal = base_price(apartment, rate)
  var parts: List<Part> = [Part { source: :base, amount: subtotal }]
  for at, clause in rules.clauses {
    invariant subtotal == subtotal_after(rules.clauses, at, apartment, rate)
    invariant subtotal == parts.sum(part => part.amount)
    invariant parts.map(part => part.source)
      == [Source.base] + clauses_for(rules.clauses, at, apartment)

    if clause.times(apartment) == 0 { continue }
    next = clause.adjustment(apartment).apply(subtotal)
    parts.push(Part { source: :clause(at), amount: next - subtotal })
    subtotal = next
  }

  asking_price = rounded(subtotal, rules.step)
  if rules.step > 1 or asking_price != subtotal {
    parts.push(Part { source: :rounding, amount: asking_price - subtotal })
  }

  lifted = rules.lifted_price(apartment, asking_price)
  if lifted is some(price) {
    parts.push(Part { source: :lift, amount: price - asking_price })
  }

  held = apartment.status.held_price()
  if held is some(price) {
    parts.push(Part { source: :hold, amount: price - asking_price })
  }

  Quote { apartment, parts, asking_price, price: held else lifted else asking_price }
}

// A held price in a tower that has no base rate, so that the rules ask nothing.
pub fn Quote.held(apartment: Apartment) -> Quote {
  proved require apartment.status is not :open
  claim result.apartment == apartment and result.asking_price is none
  claim result.parts == [Part { source: :hold, amount: result.price }]

  price = apartment.status.held_price() else panic("it isn't open")
  Quote { apartment, parts: [Part { source: :hold, amount: price }], asking_price: none, price }
}

// The same price and parts, with the apartment published at that price.
pub fn Quote.as_published(self) -> Quote {
  claim result.apartment == @apartment.published_at(@price, none)
  claim result.price == @price and result.parts == @parts

  Quote { ..self, apartment: @apartment.published_at(@price, none) }
}

// It has just the parts that these rules give its apartment at this rate.
pub spec fn Quote.follows(self, rules: Rules, rate: Rate) -> Bool {
  opaque

  @parts.map(part => part.source) == sources_for(rules, @apartment, rate)
    and every part in @parts { is_true_part(part, rules, @apartment, rate) }
}

// Rounding to the dollar is only listed if it raises a price of nothing.
spec fn sources_for(rules: Rules, apartment: Apartment, rate: Rate) -> [Source] {
  clauses = rules.clauses
  unrounded = subtotal_after(clauses, clauses.size, apartment, rate)
  is_rounded = rules.step > 1 or unrounded == 0
  is_lifted = rules.lifted_price(apartment, rounded(unrounded, rules.step)) is not none
  [Source.base]
    + clauses_for(clauses, clauses.size, apartment)
    + (if is_rounded { [Source.rounding] } else { [] })
    + (if is_lifted { [Source.lift] } else { [] })
    + (if apartment.status is :open { [] } else { [Source.hold] })
}

// Those of the first `count` clauses that are on, and cover the apartment.
spec fn clauses_for(clauses: [Clause], count: Int, apartment: Apartment) -> [Source] {
  require 0 <= count <= clauses.size

  range_list(0, count)
    .filter(at => clauses[at].is_on and clauses[at].scope.covers(apartment))
    .map(at => Source.clause(at))
}

spec fn is_true_part(part: Part, rules: Rules, apartment: Apartment, rate: Rate) -> Bool {
  clauses = rules.clauses
  unrounded = subtotal_after(clauses, clauses.size, apartment, rate)
  match part.source {
    :base => part.amount == base_price(apartment, rate)
    :clause(at) => at < clauses.size
      and clauses[at].is_on
      and clauses[at].scope.covers(apartment)
      and part.amount
        == subtotal_after(clauses, at + 1, apartment, rate)
          - subtotal_after(clauses, at, apartment, rate)
    :rounding => part.amount == rounded(unrounded, rules.step) - unrounded
    :lift => rules.lifted_price(apartment, rounded(unrounded, rules.step)) is some(lifted)
      and part.amount == lifted - rounded(unrounded, rules.step)
    :hold => apartment.status.held_price() is some(held)
      and part.amount == held - rounded(unrounded, rules.step)
  }
}

// Returns none if the price has no such part.
pub fn Quote.amount_from(self, source: Source) -> Amount? {
  claim every part in @parts {
    if part.source == source { result == part.amount }
  }

  claim (result is none) == every part in @parts { part.source != source }

  @parts.first_where(part => part.source == source)?.amount
}

pub fn Quote.is_lifted(self) -> Bool {
  claim result == any part in @parts { part.source is :lift }

  @amount_from(:lift) is not none
}

// A table that has a cell for each source, as the CSV file does, adds up to the price too.
pub proof fn sources_add_up(rules: Rules, quote: Quote, rate: Rate) {
  require every part in quote.parts {
    part.source is :hold or is_true_part(part, rules, quote.apartment, rate)
  }

  claim all_sources(rules).sum(source => quote.amount_from(source) else 0) == quote.price

  // A source has at most one part, so its first part is all that it adds.
  prove every source in all_sources(rules) {
    (quote.amount_from(source) else 0) == total_from(quote.parts, source)
  }

  totals_add_up(all_sources(rules), quote.parts)
}

// Whether the price ran into zero or `max_price` on the way, so that some clause may not have had
// its full effect.
pub fn Quote.has_hit_a_limit(self) -> Bool {
  claim result == any at in 0..@parts.size {
    (every part in @parts[..=at] { part.source is :base | :clause(_) })
      and @parts[..=at].sum(part => part.amount) is 0 | money.max_price
  }

  var subtotal = 0
  for part in @parts {
    if part.source is :rounding | :lift | :hold { break }
    subtotal += part.amount
    if subtotal is 0 | money.max_price { return true }
  }

  false
}

// To the nearest dollar.
pub fn Quote.per_m2(self) -> Int {
  claim 2 * (result * @apartment.features.area - @price).abs() <= @apartment.features.area

  area = @apartment.features.area
  (@price + area / 2) / area
}
