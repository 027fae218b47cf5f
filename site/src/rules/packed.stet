// An apartment's place and features, as one number. A browser only keeps about 5 MB, and 50
// releases of 1,000 apartments would take more than that if each were written out.
import ./apartment {
  Apartment, Area, Balcony, Door, Features, Floor, Layout, Noise, Outlook, max_area, max_door,
  max_floor,
}

// Its digits are the floor, the door, the area, and then the positions of the layout, the outlook,
// the balcony and the noise in their tables, as in 12_04_0078_2312.
pub type Packed = Int
  where 1 <= it / 1_00_0000_0000 <= max_floor
    and 1 <= it / 1_0000_0000 % 100 <= max_door
    and 1 <= it / 1_0000 % 1_0000 <= max_area
    and it / 1000 % 10 < Layout.all.size
    and it / 100 % 10 < Outlook.all.size
    and it / 10 % 10 < Balcony.all.size
    and it % 10 < Noise.all.size

pub fn pack(apartment: Apartment) -> Packed {
  claim unpack(result) == as_new(apartment)

  its = apartment.features
  choices = Int(its.layout) * 1000 + Int(its.outlook) * 100 + Int(its.balcony) * 10 + Int(its.noise)
  Packed(apartment.number() * 1_0000_0000 + its.area * 1_0000 + choices)
}

pub fn unpack(packed: Packed) -> Apartment {
  Apartment {
    floor: Floor(packed / 1_00_0000_0000),
    door: Door(packed / 1_0000_0000 % 100),
    features: Features {
      area: Area(packed / 1_0000 % 1_0000),
      layout: Layout.all[packed / 1000 % 10],
      outlook: Outlook.all[packed / 100 % 10],
      balcony: Balcony.all[packed / 10 % 10],
      noise: Noise.all[packed % 10],
    },
  }
}

pub fn number_of(packed: Packed) -> Int {
  claim result == unpack(packed).number()

  packed / 1_0000_0000
}

// The same apartment, open and never published.
pub spec fn as_new(apartment: Apartment) -> Apartment {
  Apartment { floor: apartment.floor, door: apartment.door, features: apartment.features }
}

// Saved releases rely on these positions. Ranking.level claims those of the other features.
expect Outlook.all == [:wall, :street, :skyline, :park, :harbor]
