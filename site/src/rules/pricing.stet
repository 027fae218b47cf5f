// How one apartment is priced: a base for its area, each clause in turn, rounding, and any lift.
import ./apartment { Apartment }
import ./clause { Clause, Subtotal }
import ./money { Price, Rate, max_price }

// Open prices are rounded to a multiple of this.
pub type Step = Int where it is 1 | 100 | 500 | 1000 | 5000

pub const steps: List<Step> = [1, 100, 500, 1000, 5000]

pub const max_target = 1000 * max_price

pub type Target = Int where 1 <= it <= max_target

// `target` is what all the apartments together should bring in, including those that are sold.
// `forbids_cuts` is the switch "No price cuts".
pub data Rules { clauses: List<Clause>, target: Target, step: Step, forbids_cuts: Bool = false }

pub fn base_price(apartment: Apartment, rate: Rate) -> Subtotal {
  claim clause.is_nearest(result, apartment.features.area * rate * 100)

  min((apartment.features.area * rate + 50) / 100, max_price)
}

// The price after the first `count` clauses.
pub spec fn subtotal_after(
  clauses: [Clause],
  count: Int,
  apartment: Apartment,
  rate: Rate,
) -> Subtotal {
  require 0 <= count <= clauses.size
  decreases count

  if count == 0 { return base_price(apartment, rate) }
  clauses[count - 1].adjustment(apartment)
    .apply(subtotal_after(clauses, count - 1, apartment, rate))
}

// To the nearest step, though never to nothing.
pub fn rounded(subtotal: Subtotal, step: Step) -> Price {
  claim result % step == 0
  claim if subtotal >= step { 2 * (result - subtotal).abs() <= step } else { result == step }

  max((subtotal + step / 2) / step * step, step)
}

// What the rules would ask for an apartment before any lift, whether or not it's open.
pub fn Rules.asking_price(self, apartment: Apartment, rate: Rate) -> Price {
  claim result == rounded(subtotal_after(@clauses, @clauses.size, apartment, rate), @step)

  var subtotal = base_price(apartment, rate)
  for at, clause in @clauses {
    invariant subtotal == subtotal_after(@clauses, at, apartment, rate)

    // This only saves time, since such a clause would change nothing.
    if clause.times(apartment) == 0 { continue }
    subtotal = clause.adjustment(apartment).apply(subtotal)
  }

  rounded(subtotal, @step)
}

// The price that an apartment is lifted to, or none if it isn't lifted.
pub fn Rules.lifted_price(self, apartment: Apartment, asking_price: Price) -> Price? {
  claim every price: Price {
    (result == price)
      == (@forbids_cuts
        and apartment.status is :open
        and apartment.publication == :reopened(price)
        and asking_price < price)
  }

  if not @forbids_cuts or apartment.status is not :open { return none }
  last = try apartment.publication.last_price()
  if asking_price < last { last } else { none }
}

pub fn Rules.price(self, apartment: Apartment, rate: Rate) -> Price {
  spec asked = @asking_price(apartment, rate)
  claim match (apartment.status, apartment.publication) {
    (:fixed(held) | :sold(held) | :published(held), _) => result == held
    (:open, :reopened(last)) if @forbids_cuts => result == max(asked, last)
    else => result == asked
  }

  if apartment.status.held_price() is some(price) { return price }
  asking_price = @asking_price(apartment, rate)
  @lifted_price(apartment, asking_price) else asking_price
}
