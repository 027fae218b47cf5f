// The tower's apartments. Only the functions here can change one, and none of them can change the
// price of one that's sold.
import json { Json }
import ./apartment { Apartment, Features, Floor, Floors, Selection }
import ./money { Price }

pub const max_apartments = 1000

pub type Tower { pub readonly apartments: List<Apartment> }
  where 1 <= apartments.size <= max_apartments
  // They're in order, so no two have the same number.
  claim every i in 1..@apartments.size { @apartments[i - 1].number() < @apartments[i].number() }

pub Tower is Json

pub type Unbuildable = empty | too_many | repeated(number: Int)

pub fn Tower.new(take apartments: List<Apartment>) -> Tower {
  claim if succeeds { is_permutation(result.apartments, old apartments) }
  claim succeeds
    == (1 <= (old apartments).size <= max_apartments and every it in old apartments {
      (old apartments).count(other => other.number() == it.number()) == 1
    })

  if apartments.is_empty() { fail Unbuildable.empty }
  if apartments.size > max_apartments { fail Unbuildable.too_many }
  apartments.sort_by(it => it.number())
  for i in 1..apartments.size {
    number = apartments[i].number()
    if apartments[i - 1].number() >= number { fail Unbuildable.repeated(number) }
  }

  Tower { apartments }
}

pub fn Tower.top_floor(self) -> Floor { @apartments[@apartments.size - 1].floor }

pub fn Tower.position_of(self, number: Int) -> Size? {
  @apartments.find_where(it => it.number() == number)
}

pub data StatusCounts { open: Size, published: Size, sold: Size, fixed: Size }

pub fn Tower.count_statuses(self) -> StatusCounts {
  StatusCounts {
    open: @apartments.count(it => it.status is :open),
    published: @apartments.count(it => it.status is :published(_)),
    sold: @apartments.count(it => it.status is :sold(_)),
    fixed: @apartments.count(it => it.status is :fixed(_)),
  }
}

// What a person can do to one apartment's price. A price that's freed returns to any published one
// that stands, and otherwise to the rules.
pub type PriceChange = fix(Price) | sell(Price) | free

// Returns false if the apartment is already sold.
pub fn Tower.change_price(edit self, at: Size, change: PriceChange) -> Bool {
  require at < @apartments.size
  claim result == (old @apartments[at].status is not :sold(_))
  claim if result {
    @apartments[at] == with_price_change(old @apartments[at], change)
  }

  claim if not result { identical(self, old self) }
  claim @differs_only_at(old self, at)

  if @apartments[at].status is :sold(_) { return false }
  @apartments[at].status = match change {
    :fix(price) => :fixed(price)
    :sell(price) => :sold(price)
    :free => @apartments[at].publication.status()
  }

  true
}

// Selling, fixing and freeing all leave the published price and release that it would return to.
pub spec fn with_price_change(apartment: Apartment, change: PriceChange) -> Apartment {
  match (change, apartment.publication) {
    (:fix(price), _) => Apartment { ..apartment, status: :fixed(price) }
    (:sell(price), _) => Apartment { ..apartment, status: :sold(price) }
    (:free, :standing(price, _)) => Apartment { ..apartment, status: :published(price) }
    (:free, _) => Apartment { ..apartment, status: :open }
  }
}

// The only way to free a price that's sold.
pub fn Tower.cancel_sale(edit self, at: Size) {
  require at < @apartments.size
  claim if old @apartments[at].status is :sold(_) {
    @apartments[at] == with_price_change(old @apartments[at], :free)
  } else {
    identical(self, old self)
  }

  claim @differs_only_at(old self, at)

  if @apartments[at].status is :sold(_) {
    @apartments[at].status = @apartments[at].publication.status()
  }
}

pub fn Tower.set_features(edit self, at: Size, features: Features) {
  require at < @apartments.size
  claim @apartments[at] == Apartment { ..old @apartments[at], features }
  claim @differs_only_at(old self, at)

  @apartments[at].features = features
}

// `prices` has one for each apartment in the tower.
pub fn Tower.publish(edit self, floors: Floors, prices: [Price], release: Int) {
  require prices.size == @apartments.size
  claim @apartments.size == old @apartments.size
  claim every at, was in old @apartments {
    @apartments[at]
      == if was.is_open_on(floors) { was.published_at(prices[at], release) } else { was }
  }

  for at, edit it in @apartments {
    if it.is_open_on(floors) { it = it.published_at(prices[at], release) }
  }
}

pub fn Tower.count_published_in(self, selection: Selection) -> Size {
  @apartments.count(it => it.is_published_in(selection))
}

pub fn Tower.reopen(edit self, selection: Selection) {
  claim @apartments == (old @apartments).map(was => reopened(was, selection))

  // No sold or fixed price moves, and each keeps the published price that it would return to.
  claim every at, was in old @apartments {
    if was.status is :sold(_) | :fixed(_) { @apartments[at] == was }
  }

  for edit it in @apartments {
    if it.is_published_in(selection) and it.status is :published(price) {
      it = Apartment { ..it, status: :open, publication: :reopened(price) }
    }
  }
}

pub spec fn reopened(apartment: Apartment, selection: Selection) -> Apartment {
  if apartment.is_published_in(selection) and apartment.publication is :standing(price, _) {
    Apartment { ..apartment, status: :open, publication: :reopened(price) }
  } else {
    apartment
  }
}

spec fn Tower.differs_only_at(self, before: Tower, at: Size) -> Bool {
  @apartments.size == before.apartments.size
    and every i in 0..@apartments.size { i == at or @apartments[i] == before.apartments[i] }
}
