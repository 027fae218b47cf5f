// One apartment: where it is, what it's like, and whether the rules may price it.
import ./money { Price }

pub const max_floor = 120
pub const max_door = 40
pub const max_area = 2000

pub type Floor = Int where 1 <= it <= max_floor
pub type Door = Int where 1 <= it <= max_door

// In square meters.
pub type Area = Int where 1 <= it <= max_area

// Layouts, balconies and noise are listed from worst to best. Outlooks are a matter of taste, so
// the ranking orders them.
pub table Layout | label: Str {
  studio         | "Studio"
  one_bed        | "1 bed"
  two_bed        | "2 bed"
  three_bed      | "3 bed"
  penthouse      | "Penthouse"
}

pub table Balcony | label: Str {
  no_balcony      | "No balcony"
  balcony         | "Balcony"
  terrace         | "Terrace"
}

pub table Noise | label: Str {
  loud          | "Loud"
  moderate      | "Moderate"
  quiet         | "Quiet"
}

pub table Outlook | label: Str {
  wall            | "Wall"
  street          | "Street"
  skyline         | "Skyline"
  park            | "Park"
  harbor          | "Harbor"
}

pub data Features { layout: Layout, area: Area, outlook: Outlook, balcony: Balcony, noise: Noise }

// The rules price an open apartment. The others are held at a price of their own.
pub type Status = open | fixed(Price) | sold(Price) | published(Price)

// The price at which an apartment was last published. It stands until the apartment is reopened,
// even behind a sale or a fixed price. One from a CSV file is in no release.
pub type Publication = unpublished | standing(price: Price, release: Int?) | reopened(Price)

pub data Apartment {
  floor: Floor,
  door: Door,
  features: Features,
  status: Status = :open,
  publication: Publication = :unpublished,
} where status is :fixed(_) | :sold(_) or status == publication.status()

// What an apartment is while it's neither sold nor fixed.
pub fn Publication.status(self) -> Status {
  claim match self {
    :standing(price, _) => result == :published(price)
    :unpublished | :reopened(_) => result is :open
  }

  if self is :standing(price, _) { :published(price) } else { :open }
}

pub fn Publication.last_price(self) -> Price? {
  match self {
    :unpublished => none
    :standing(price, _) | :reopened(price) => price
  }
}

// The number on its door, such as 1204 for the fourth door on floor 12.
pub fn Apartment.number(self) -> Int {
  // No two places in the tower have the same number.
  claim (result / 100, result % 100) == (Int(@floor), Int(@door))

  @floor * 100 + @door
}

pub data Floors { lowest: Floor = 1, highest: Floor = max_floor }

// The apartments that are to be reopened, if they're published.
pub type Selection = one(number: Int) | floors(Floors)

pub fn Apartment.is_open_on(self, floors: Floors) -> Bool {
  @status is :open and floors.lowest <= @floor <= floors.highest
}

pub fn Apartment.is_published_in(self, selection: Selection) -> Bool {
  spec is_left_out = match selection {
    :one(number) => @number() != number
    :floors(floors) => @floor < floors.lowest or @floor > floors.highest
  }

  claim result == not (is_left_out or @status is :open | :fixed(_) | :sold(_))

  @status is :published(_) and match selection {
    :one(number) => @number() == number
    :floors(floors) => floors.lowest <= @floor <= floors.highest
  }
}

pub fn Apartment.published_at(self, price: Price, release: Int?) -> Apartment {
  claim result.status == :published(price) and result.publication == :standing(price, release)
  claim (result.floor, result.door, result.features) == (@floor, @door, @features)

  Apartment { ..self, status: :published(price), publication: :standing(price, release) }
}

pub fn Status.held_price(self) -> Price? {
  claim (result is none) == (self is :open)
  claim if result is some(price) {
    self == :sold(price) or self == :fixed(price) or self == :published(price)
  }

  match self {
    :open => none
    :fixed(price) | :sold(price) | :published(price) => price
  }
}

pub fn Status.label(self) -> Str {
  match self {
    :open => "Open"
    :fixed(_) => "Fixed"
    :sold(_) => "Sold"
    :published(_) => "Published"
  }
}
