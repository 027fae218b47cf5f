// What's lost when the `next` project takes the place of the `current` one, by a load or by a step
// of Undo or Redo. A reset is a load of the sample.
//
// A load brings in work from elsewhere, and always asks, so its question counts each held or last
// published price that would change. A step only retraces the person's own work, and only asks if
// there's something to count. So it leaves out what would make it ask about everyday steps. The two
// records below give each count. In their names, a price that's dropped counts as changed.
import ./apartment { Apartment, Status }
import ./money { Price }
import ./price_list { PriceList }
import ./project { Project }
import ./tower { Tower }

pub data LoadLosses {
  sold_or_fixed_changed: Size,
  releases_removed: Size,

  // The Published apartments that won't be Published at that price.
  published_changed: Size,

  // The open, sold and fixed apartments that will have another last published price, or none.
  last_prices_changed: Size,

  // How many of those will cost less than the last published price that they have now.
  cuts: Size,
}

pub data StepLosses {
  // Fixed prices are left out, since those can always be changed without a question.
  sales_changed: List<Sale>,
  releases_removed: Size,

  // The Published apartments whose price will no longer stand. Selling or fixing one doesn't count,
  // since its published price then waits for it to return.
  published_withdrawn: Size,

  // The open, sold and fixed apartments that will be left with no last published price. Getting
  // another doesn't count, since that's what Redo of a publishing does.
  last_prices_erased: Size,
}

pub data Sale { number: Int, price: Price }

pub fn of_load(current: Project, next: Project) -> LoadLosses {
  claim result.sold_or_fixed_changed == count_sold_or_fixed_changed(current.tower, next.tower)
  claim (result.releases_removed == 0) == are_releases_kept(current, next)
  claim result.published_changed == count_published_changed(current.tower, next.tower)
  claim result.last_prices_changed == last_prices_changed(current.tower, next.tower).size

  // No last published price goes or changes without being counted.
  claim are_last_prices_kept(current.tower, next.tower)
    or result.published_changed > 0
    or result.last_prices_changed > 0

  changed = last_prices_changed(current.tower, next.tower)
  LoadLosses {
    sold_or_fixed_changed: count_sold_or_fixed_changed(current.tower, next.tower),
    releases_removed: count_releases_removed(current, next),
    published_changed: count_published_changed(current.tower, next.tower),
    last_prices_changed: changed.size,
    cuts: count_cuts(changed, next),
  }
}

pub fn of_step(current: Project, next: Project) -> StepLosses {
  claim result.sales_changed == sales_changed(current.tower, next.tower)
  claim result.last_prices_erased == count_last_prices_erased(current.tower, next.tower)
  claim result.is_empty() == is_safe_step(current, next)

  // No last published price is erased without being counted.
  claim is_no_last_price_erased(current.tower, next.tower)
    or result.published_withdrawn > 0
    or result.last_prices_erased > 0

  StepLosses {
    sales_changed: sales_changed(current.tower, next.tower),
    releases_removed: count_releases_removed(current, next),
    published_withdrawn: count_published_withdrawn(current.tower, next.tower),
    last_prices_erased: count_last_prices_erased(current.tower, next.tower),
  }
}

pub fn StepLosses.is_empty(self) -> Bool {
  @sales_changed.is_empty()
    and @releases_removed == 0
    and @published_withdrawn == 0
    and @last_prices_erased == 0
}

// A step that needs no question.
pub spec fn is_safe_step(current: Project, next: Project) -> Bool {
  are_sales_kept(current.tower, next.tower)
    and are_releases_kept(current, next)
    and do_published_prices_stand(current.tower, next.tower)
    and is_no_last_price_erased(current.tower, next.tower)
}

// Sold and fixed prices

// Undo and Redo use this too, for the notice that they show after a step.
pub fn count_sold_or_fixed_changed(current: Tower, next: Tower) -> Size {
  spec sold_or_fixed = current.apartments.filter(it => it.status is :sold(_) | :fixed(_))
  claim result == sold_or_fixed.size - sold_or_fixed.count(was => has_status_of(next, was))

  current.apartments.count(
    was => was.status is :sold(_) | :fixed(_) and not keeps_status(next, was)
  )
}

fn sales_changed(current: Tower, next: Tower) -> List<Sale> {
  spec lost = current.apartments.filter(it => it.status is :sold(_) and not has_status_of(next, it))
  claim result.map(it => (it.number, Status.sold(it.price)))
    == lost.map(it => (it.number(), it.status))
  claim result.is_empty() == are_sales_kept(current, next)

  current.apartments.filter_map(was => {
    :sold(price) = was.status else return none
    if keeps_status(next, was) { none } else { Sale { number: was.number(), price } }
  })
}

// Every apartment that's sold stays sold, at the same price.
spec fn are_sales_kept(current: Tower, next: Tower) -> Bool {
  every was in current.apartments { was.status is not :sold(_) or has_status_of(next, was) }
}

// A status includes its price.
fn keeps_status(next: Tower, was: Apartment) -> Bool {
  claim result == has_status_of(next, was)

  next.apartments.any(it => it.number() == was.number() and it.status == was.status)
}

spec fn has_status_of(next: Tower, was: Apartment) -> Bool {
  any it in next.apartments {
    it.floor == was.floor and it.door == was.door and it.status == was.status
  }
}

// Releases

fn count_releases_removed(current: Project, next: Project) -> Size {
  claim (result == 0) == are_releases_kept(current, next)

  var removed: Size = 0
  for at, release in current.releases {
    if at >= next.releases.size or next.releases[at] != release { removed += 1 }
  }

  removed
}

// Every release stays, unchanged and under the same number.
spec fn are_releases_kept(current: Project, next: Project) -> Bool {
  every at, release in current.releases { at < next.releases.size and next.releases[at] == release }
}

// The prices of apartments that are Published now

fn count_published_changed(current: Tower, next: Tower) -> Size {
  spec published = current.apartments.filter(it => it.status is :published(_))
  claim result == published.size - published.count(was => has_status_of(next, was))

  current.apartments.count(was => was.status is :published(_) and not keeps_status(next, was))
}

fn count_published_withdrawn(current: Tower, next: Tower) -> Size {
  claim (result == 0) == do_published_prices_stand(current, next)

  current.apartments.count(was => {
    :published(price) = was.status else return false
    not next.apartments.any(
      it => it.number() == was.number() and it.publication.status() == :published(price)
    )
  })
}

// Each price that's published stays so, or else waits behind a sale or a fixed price.
spec fn do_published_prices_stand(current: Tower, next: Tower) -> Bool {
  every was in current.apartments {
    was.status is not :published(_) or any it in next.apartments {
      it.number() == was.number()
        and (it.status == was.status
          or (it.status is :sold(_) | :fixed(_) and it.publication.status() == was.status))
    }
  }
}

// The last published prices of apartments that are open, sold or fixed now

// Returns the apartments, as they are now.
fn last_prices_changed(current: Tower, next: Tower) -> List<Apartment> {
  claim result == current.apartments.filter(was => {
    last_price_unless_published(was) is some(last) and every it in next.apartments {
      it.number() != was.number() or it.publication.last_price() != last
    }
  })

  // No last published price is lost without being listed here, or counted as a published one.
  claim if result.is_empty() and count_published_changed(current, next) == 0 {
    are_last_prices_kept(current, next)
  }

  current.apartments.filter(was => {
    last_price_unless_published(was) is some(last) and last_price_in(next, was.number()) != last
  })
}

// How many of these apartments would cost less than the last published prices that they have now.
fn count_cuts(apartments: [Apartment], next: Project) -> Size {
  // This only saves solving for the base rate.
  if apartments.is_empty() { return 0 }
  quotes = PriceList(next.rules, next.tower).quotes
  apartments.count(was => {
    was.publication.last_price() is some(last)
      and quotes.any(it => it.apartment.number() == was.number() and it.price < last)
  })
}

fn count_last_prices_erased(current: Tower, next: Tower) -> Size {
  claim result == current.apartments.count(was => {
    last_price_unless_published(was) is not none and every it in next.apartments {
      it.number() != was.number() or it.publication is :unpublished
    }
  })

  current.apartments.count(was => {
    last_price_unless_published(was) is not none and last_price_in(next, was.number()) is none
  })
}

// A Published apartment is left out, since it has a count of its own.
fn last_price_unless_published(apartment: Apartment) -> Price? {
  claim every price: Price {
    (result == price)
      == (apartment.status is :open | :sold(_) | :fixed(_) and match apartment.publication {
        :unpublished => false
        :standing(last, _) | :reopened(last) => last == price
      })
  }

  if apartment.status is :published(_) { none } else { apartment.publication.last_price() }
}

fn last_price_in(tower: Tower, number: Int) -> Price? {
  tower.apartments[try tower.position_of(number)].publication.last_price()
}

// Whatever its status, each apartment that has a last published price keeps the same one.
pub spec fn are_last_prices_kept(current: Tower, next: Tower) -> Bool {
  every was in current.apartments {
    was.publication is :unpublished or any it in next.apartments {
      it.number() == was.number() and it.publication.last_price() == was.publication.last_price()
    }
  }
}

// Each such apartment still has one, though it may be another.
pub spec fn is_no_last_price_erased(current: Tower, next: Tower) -> Bool {
  every was in current.apartments {
    was.publication is :unpublished or any it in next.apartments {
      it.number() == was.number() and it.publication is not :unpublished
    }
  }
}
