// One apartment: where it is, what it's like, and whether the rules may price it.
import ./money { Price }

pub const max_floor = 120
pub const max_door = 40
pub const max_area = 2000

pub type Floor = Int where 1 <= it <= max_floor
pub type Door = Int where 1 <= it <= max_door

// In square meters.
pub type Area = Int where 1 <= it <= max_area

// Layouts, balconies and noise are listed from worst to best. Outlooks are a matter of taste, so
// the ranking orders them.
pub table Layout | label: Str {
  studio         | "Studio"
  one_bed        | "1 bed"
  two_bed        | "2 bed"
  three_bed      | "3 bed"
  penthouse      | "Penthouse"
}

pub table Balcony | label: Str {
  no_balcony      | "No balcony"
  balcony         | "Balcony"
  terrace         | "Terrace"
}

pub table Noise | label: Str {
  loud          | "Loud"
  moderate      | "Moderate"
  quiet         | "Quiet"
}

pub table Outlook | label: Str {
  wall            | "Wall"
  street          | "Street"
  skyline         | "Skyline"
  park            | "Park"
  harbor          | "Harbor"
}

pub data Features { layout: Layout, area: Area, outlook: Outlook, balcony: Balcony, noise: Noise }

// The rules price an open apartment. The others are held at a price of their own.
pub type Status = open | fixed(Price) | sold(Price)

pub data Apartment { floor: Floor, door: Door, features: Features, status: Status = :open }

// The number on its door, such as 1204 for the fourth door on floor 12.
pub fn Apartment.number(self) -> Int {
  // No two places in the tower have the same number.
  claim (result / 100, result % 100) == (Int(@floor), Int(@door))

  @floor * 100 + @door
}

pub fn Status.held_price(self) -> Price? {
  claim (result is none) == (self is :open)
  claim if result is some(price) { self == :sold(price) or self == :fixed(price) }

  match self {
    :open => none
    :fixed(price) | :sold(price) => price
  }
}

pub fn Status.label(self) -> Str {
  match self {
    :open => "Open"
    :fixed(_) => "Fixed"
    :sold(_) => "Sold"
  }
}
