// Small towers and rules for the tests to share.
import time { Date }
import ./apartment {
  Apartment, Area, Balcony, Door, Features, Floor, Layout, Noise, Outlook, Publication, Status,
}
import ./clause { Clause, Effect, Scope }
import ./money { Price }
import ./pricing { Rules, Step, Target }

pub const launch_day = Date { year: 2027, month: 3, day: 1 }

pub fn flat(
  floor: Floor,
  door: Door = 1,
  area: Area = 50,
  layout: Layout = :one_bed,
  outlook: Outlook = :street,
  balcony: Balcony = :no_balcony,
  noise: Noise = :quiet,
  status: Status = :open,
) -> Apartment {
  publication: Publication = if status is :published(price) {
    :standing(price, none)
  } else {
    :unpublished
  }

  features = Features { layout, area, outlook, balcony, noise }
  Apartment { floor, door, features, status, publication }
}

// The same apartment, open again after it was published at this price.
pub fn reopened_at(apartment: Apartment, last: Price) -> Apartment {
  Apartment { ..apartment, status: :open, publication: :reopened(last) }
}

pub fn without_cuts(rules: Rules) -> Rules { Rules { ..rules, forbids_cuts: true } }

// Each clause is named for its place in the list, as in "Clause 1".
pub fn rules_of(take clauses: List<Clause>, target: Target = 1_000_000, step: Step = 1) -> Rules {
  for at, edit clause in clauses { (clause.id, clause.name) = (at + 1, "Clause {at + 1}") }
  Rules { clauses, target, step }
}

pub fn clause_of(effect: Effect, scope: Scope = Scope {}, is_per_floor: Bool = false) -> Clause {
  Clause { id: 0, name: "", effect, scope, is_per_floor }
}

const eighth_floor = Scope { lowest: 8, highest: 8 }

pub const small_lucky_eight = clause_of(:add(5000), scope: eighth_floor)
pub const large_lucky_eight = clause_of(:add(30_000), scope: eighth_floor)

pub const park_floors = Scope { lowest: 9, highest: 11, outlooks: [:park] }
pub const park_offer = clause_of(:add(-40_000), scope: park_floors)
