// A clause of the price rules: which apartments it covers, and what it does to their prices.
import ./apartment { Apartment, Balcony, Floor, Layout, Noise, Outlook, max_floor }
import ./money { max_price }

// 100%, in the hundredths of a percent that clauses count in.
pub const whole = 10_000

pub const max_sum = 100_000_000
pub const max_sum_per_m2 = 100_000
pub const least_percent = -9900
pub const most_percent = 50_000

pub type Sum = Int where -max_sum <= it <= max_sum
pub type SumPerM2 = Int where -max_sum_per_m2 <= it <= max_sum_per_m2
pub type Percent = Int where least_percent <= it <= most_percent

// A negative amount is a discount. A percentage is of the price so far, so the order of the clauses
// matters.
pub type Effect = add(Sum) | add_per_m2(SumPerM2) | multiply(Percent)

spec fn Effect.amount(self) -> Int {
  match self {
    :add(sum) => sum
    :add_per_m2(sum) => sum
    :multiply(percent) => percent
  }
}

// An empty list lets any apartment through.
pub data Scope {
  lowest: Floor = 1,
  highest: Floor = max_floor,
  outlooks: List<Outlook> = [],
  balconies: List<Balcony> = [],
  noises: List<Noise> = [],
  layouts: List<Layout> = [],
} where lowest <= highest

// A clause that's `per_floor` counts once on its lowest floor, twice on the next, and so on.
pub data Clause {
  key id: Int,
  name: Text,
  effect: Effect,
  is_per_floor: Bool = false,
  scope: Scope = Scope {},
  is_on: Bool = true,
}

pub fn Scope.covers(self, apartment: Apartment) -> Bool {
  // It covers every apartment that none of its conditions rules out.
  claim result
    == not (apartment.floor < @lowest
      or apartment.floor > @highest
      or rules_out(@outlooks, apartment.features.outlook)
      or rules_out(@balconies, apartment.features.balcony)
      or rules_out(@noises, apartment.features.noise)
      or rules_out(@layouts, apartment.features.layout))

  features = apartment.features
  @lowest <= apartment.floor <= @highest
    and (@outlooks.is_empty() or @outlooks.has(features.outlook))
    and (@balconies.is_empty() or @balconies.has(features.balcony))
    and (@noises.is_empty() or @noises.has(features.noise))
    and (@layouts.is_empty() or @layouts.has(features.layout))
}

spec fn rules_out<T: Equal>(choices: [T], actual: T) -> Bool {
  choices.size > 0 and every choice in choices { choice != actual }
}

pub type Times = Int where 0 <= it <= max_floor

// How many times the clause counts for this apartment.
pub fn Clause.times(self, apartment: Apartment) -> Times {
  claim (result > 0) == (@is_on and @scope.covers(apartment))

  // It counts once, or else once for each floor from its lowest up to the apartment's.
  claim if result > 0 {
    result == if @is_per_floor { range_list(@scope.lowest, apartment.floor + 1).size } else { 1 }
  }

  if not @is_on or not @scope.covers(apartment) { return 0 }
  if @is_per_floor { apartment.floor - @scope.lowest + 1 } else { 1 }
}

// A price that's partway through the clauses.
pub type Subtotal = Int where 0 <= it <= max_price

// What a clause does to one apartment's price: multiply it by `factor / whole`, and add `dollars`.
pub data Adjustment { factor: Factor = whole, dollars: Dollars = 0 }

type Factor = Int where 0 <= it <= whole + most_percent * max_floor
type Dollars = Int where -100 * max_price <= it <= 100 * max_price

// What a clause adds to a price so far, exactly, in ten-thousandths of a dollar.
spec fn Clause.premium(self, apartment: Apartment, subtotal: Subtotal) -> Int {
  @times(apartment) * match @effect {
    :add(dollars) => dollars * 10_000
    :add_per_m2(dollars) => dollars * apartment.features.area * 10_000
    :multiply(hundredths) => hundredths * subtotal
  }
}

// Whether `dollars` is the nearest that a price can be to an exact sum in ten-thousandths of a
// dollar. Half a dollar goes up.
pub spec fn is_nearest(dollars: Subtotal, exact: Int) -> Bool {
  (dollars == 0 or dollars * 10_000 - 5000 <= exact)
    and (dollars == max_price or exact < dollars * 10_000 + 5000)
}

pub fn Clause.adjustment(self, apartment: Apartment) -> Adjustment {
  claim if not @is_on or not @scope.covers(apartment) { result == Adjustment {} }

  // A premium never lowers a price, and a discount never raises one.
  claim if @effect.amount() >= 0 { result.factor >= whole and result.dollars >= 0 }
  claim if @effect.amount() <= 0 { result.factor <= whole and result.dollars <= 0 }

  // The premium is the clause's amount, each time that it counts. A percentage doesn't compound.
  claim every subtotal: Subtotal {
    is_nearest(result.apply(subtotal), subtotal * 10_000 + @premium(apartment, subtotal))
  }

  // Clauses are compared by these two figures, which matter even where a price stops at a limit.
  claim result.dollars * 10_000 == @premium(apartment, 0)
  claim result.factor == max(0, 10_000 + @premium(apartment, 1) - @premium(apartment, 0))

  times = @times(apartment)
  match @effect {
    :add(sum) => Adjustment { dollars: sum * times }
    :add_per_m2(sum) => Adjustment { dollars: sum * apartment.features.area * times }
    :multiply(percent) => Adjustment { factor: max(0, whole + percent * times) }
  }
}

// The result is rounded to the nearest dollar. A discount can't take off more than there is, and a
// premium stops at `max_price`.
pub fn Adjustment.apply(self, subtotal: Subtotal) -> Subtotal {
  claim if self == Adjustment {} { result == subtotal }
  claim if 0 < result < max_price {
    2 * ((result - @dollars) * whole - subtotal * @factor).abs() <= whole
  }

  ((subtotal * @factor + whole / 2) / whole + @dollars).clamp(0, max_price)
}
