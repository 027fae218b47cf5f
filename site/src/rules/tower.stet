// The tower's apartments. Only the functions here can change one, and none of them can change the
// price of one that's sold.
import json { Json }
import ./apartment { Apartment, Features, Floor, Floors, Selection, Status }
import ./money { Price }

pub const max_apartments = 1000

pub type Tower { pub readonly apartments: List<Apartment> }
  where 1 <= apartments.size <= max_apartments
  // They're in order, so no two have the same number.
  claim every i in 1..@apartments.size { @apartments[i - 1].number() < @apartments[i].number() }

pub Tower is Json

pub type Unbuildable = empty | too_many | repeated(number: Int)

pub fn Tower.new(take apartments: List<Apartment>) -> Tower {
  claim if succeeds { is_permutation(result.apartments, old apartments) }
  claim succeeds
    == (1 <= (old apartments).size <= max_apartments and every it in old apartments {
      (old apartments).count(other => other.number() == it.number()) == 1
    })

  if apartments.is_empty() { fail Unbuildable.empty }
  if apartments.size > max_apartments { fail Unbuildable.too_many }
  apartments.sort_by(it => it.number())
  for i in 1..apartments.size {
    number = apartments[i].number()
    if apartments[i - 1].number() >= number { fail Unbuildable.repeated(number) }
  }

  Tower { apartments }
}

pub fn Tower.top_floor(self) -> Floor { @apartments[@apartments.size - 1].floor }

pub fn Tower.position_of(self, number: Int) -> Size? {
  @apartments.find_where(it => it.number() == number)
}

// How many sold or fixed prices would go or change, if another tower took this one's place.
pub fn Tower.count_holds_lost_in(self, other: Tower) -> Size {
  spec held_prices = @apartments.filter(it => it.status is :sold(_) | :fixed(_))
  claim result == held_prices.size - held_prices.count(it => other.has_status_of(it))

  @apartments.count(held => held.status is :sold(_) | :fixed(_) and not other.keeps(held))
}

// How many published prices would go or change, if another tower took this one's place.
pub fn Tower.count_published_lost_in(self, other: Tower) -> Size {
  spec published = @apartments.filter(it => it.status is :published(_))
  claim result == published.size - published.count(it => other.has_status_of(it))

  @apartments.count(it => it.status is :published(_) and not other.keeps(it))
}

// The same, apart from those that would be sold or fixed, with their published prices to return to.
pub fn Tower.count_unpublished_in(self, other: Tower) -> Size {
  claim (result == 0) == @do_published_prices_stand_in(other)

  @apartments.count(was => {
    :published(price) = was.status else return false
    not other.apartments.any(
      it => it.number() == was.number() and it.publication.status() == :published(price)
    )
  })
}

// Each price that's published here is published there too, or else waits behind a sale or a fixed
// price.
pub spec fn Tower.do_published_prices_stand_in(self, other: Tower) -> Bool {
  every was in @apartments {
    was.status is not :published(_) or any it in other.apartments {
      it.number() == was.number()
        and (it.status == was.status
          or (it.status is :sold(_) | :fixed(_) and it.publication.status() == was.status))
    }
  }
}

// The open, sold and fixed apartments whose last published prices would go or change.
pub fn Tower.last_prices_lost_in(self, other: Tower) -> List<Apartment> {
  claim result == @apartments.filter(was => {
    was.earlier_price() is some(last) and every it in other.apartments {
      it.number() != was.number() or it.publication.last_price() != last
    }
  })

  // No last published price is lost without being listed here, or counted as a published one.
  claim if result.is_empty() and @count_published_lost_in(other) == 0 {
    @are_last_prices_kept_in(other)
  }

  @apartments.filter(was => {
    was.earlier_price() is some(last) and other.last_price_of(was.number()) != last
  })
}

// How many of those would have no last published price at all.
pub fn Tower.count_last_prices_gone_in(self, other: Tower) -> Size {
  claim result == @apartments.count(was => {
    was.earlier_price() is not none and every it in other.apartments {
      it.number() != was.number() or it.publication is :unpublished
    }
  })

  @apartments.count(
    was => was.earlier_price() is not none and other.last_price_of(was.number()) is none
  )
}

fn Tower.last_price_of(self, number: Int) -> Price? {
  @apartments[try @position_of(number)].publication.last_price()
}

// Whatever its status, each apartment that has a last published price here has the same one there.
pub spec fn Tower.are_last_prices_kept_in(self, other: Tower) -> Bool {
  every was in @apartments {
    was.publication is :unpublished or any it in other.apartments {
      it.number() == was.number() and it.publication.last_price() == was.publication.last_price()
    }
  }
}

// Each such apartment has one there, though it may be another, as it is after publishing again.
pub spec fn Tower.do_last_prices_remain_in(self, other: Tower) -> Bool {
  every was in @apartments {
    was.publication is :unpublished or any it in other.apartments {
      it.number() == was.number() and it.publication is not :unpublished
    }
  }
}

pub data Sale { number: Int, price: Price }

// The sales that would go or change their price, if another tower took this one's place.
pub fn Tower.sales_lost_in(self, other: Tower) -> List<Sale> {
  spec lost = @apartments.filter(it => it.status is :sold(_) and not other.has_status_of(it))
  claim result.map(it => (it.number, Status.sold(it.price)))
    == lost.map(it => (it.number(), it.status))
  claim result.is_empty() == @are_sales_kept_in(other)

  @apartments.filter_map(it => {
    :sold(price) = it.status else return none
    if other.keeps(it) { none } else { Sale { number: it.number(), price } }
  })
}

// Every apartment that's sold here is sold there too, at the same price.
pub spec fn Tower.are_sales_kept_in(self, other: Tower) -> Bool {
  every it in @apartments { it.status is not :sold(_) or other.has_status_of(it) }
}

fn Tower.keeps(self, held: Apartment) -> Bool {
  claim result == @has_status_of(held)

  @apartments.any(it => it.number() == held.number() and it.status == held.status)
}

spec fn Tower.has_status_of(self, apartment: Apartment) -> Bool {
  any it in @apartments {
    it.floor == apartment.floor and it.door == apartment.door and it.status == apartment.status
  }
}

// Fixes a price or records a sale. `:open` frees the price, which then returns to any published one
// that stands. It returns false if the apartment is already sold.
pub fn Tower.set_status(edit self, at: Size, status: Status) -> Bool {
  require at < @apartments.size
  require status is not :published(_)
  claim result == (old @apartments[at].status is not :sold(_))
  claim if result { @apartments[at] == with_status(old @apartments[at], status) }

  claim if not result { identical(self, old self) }
  claim @differs_only_at(old self, at)

  if @apartments[at].status is :sold(_) { return false }
  @apartments[at].status = if status is :open {
    @apartments[at].publication.status()
  } else {
    status
  }

  true
}

// Selling, fixing and freeing all leave the published price and release that it would return to.
pub spec fn with_status(apartment: Apartment, status: Status) -> Apartment {
  match (status, apartment.publication) {
    (:sold(_) | :fixed(_), _) => Apartment { ..apartment, status }
    (_, :standing(price, _)) => Apartment { ..apartment, status: :published(price) }
    else => Apartment { ..apartment, status: :open }
  }
}

// The only way to free a price that's sold.
pub fn Tower.cancel_sale(edit self, at: Size) {
  require at < @apartments.size
  claim if old @apartments[at].status is :sold(_) {
    @apartments[at] == with_status(old @apartments[at], :open)
  } else {
    identical(self, old self)
  }

  claim @differs_only_at(old self, at)

  if @apartments[at].status is :sold(_) {
    @apartments[at].status = @apartments[at].publication.status()
  }
}

pub fn Tower.set_features(edit self, at: Size, features: Features) {
  require at < @apartments.size
  claim @apartments[at] == Apartment { ..old @apartments[at], features }
  claim @differs_only_at(old self, at)

  @apartments[at].features = features
}

// `prices` has one for each apartment in the tower.
pub fn Tower.publish(edit self, floors: Floors, prices: [Price], release: Int) {
  require prices.size == @apartments.size
  claim @apartments.size == old @apartments.size
  claim every at, was in old @apartments {
    @apartments[at]
      == if was.is_open_on(floors) { was.published_at(prices[at], release) } else { was }
  }

  for at, edit it in @apartments {
    if it.is_open_on(floors) { it = it.published_at(prices[at], release) }
  }
}

pub fn Tower.count_published_in(self, selection: Selection) -> Size {
  @apartments.count(it => it.is_published_in(selection))
}

pub fn Tower.reopen(edit self, selection: Selection) {
  claim @apartments == (old @apartments).map(was => reopened(was, selection))

  // No sold or fixed price moves, and each keeps the published price that it would return to.
  claim every at, was in old @apartments {
    if was.status is :sold(_) | :fixed(_) { @apartments[at] == was }
  }

  for edit it in @apartments {
    if it.is_published_in(selection) and it.status is :published(price) {
      it = Apartment { ..it, status: :open, publication: :reopened(price) }
    }
  }
}

pub spec fn reopened(apartment: Apartment, selection: Selection) -> Apartment {
  if apartment.is_published_in(selection) and apartment.publication is :standing(price, _) {
    Apartment { ..apartment, status: :open, publication: :reopened(price) }
  } else {
    apartment
  }
}

spec fn Tower.differs_only_at(self, before: Tower, at: Size) -> Bool {
  @apartments.size == before.apartments.size
    and every i in 0..@apartments.size { i == at or @apartments[i] == before.apartments[i] }
}
