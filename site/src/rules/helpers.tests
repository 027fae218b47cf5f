// Small towers and rules for the tests to share.
import ./apartment {
  Apartment, Area, Balcony, Door, Features, Floor, Layout, Noise, Outlook, Status,
}

pub fn flat(
  floor: Floor,
  door: Door = 1,
  area: Area = 50,
  layout: Layout = :one_bed,
  outlook: Outlook = :street,
  balcony: Balcony = :no_balcony,
  noise: Noise = :quiet,
  status: Status = :open,
) -> Apartment {
  Apartment { floor, door, features: Features { layout, area, outlook, balcony, noise }, status }
}
