// The tower that a first visit opens with. Two of its clauses and a few of its held prices put
// apartments out of order, so that there's something to find.
import ./apartment {
  Apartment, Area, Balcony, Door, Features, Floor, Layout, Noise, Outlook, Status,
}
import ./clause { Clause, Scope }
import ./pricing { Rules }
import ./project { Project }
import ./tower { Tower }

pub fn project() -> Project {
  Project {
    name: "Meridian Quay",
    tower: tower(),
    rules: Rules { clauses, target: 268_000_000, step: 500 },
  }
}

const clauses: List<Clause> = [
  Clause {
    id: 1,
    name: "Height",
    effect: :multiply(60),
    is_per_floor: true,
    scope: Scope { lowest: 2 },
  },
  Clause {
    id: 2,
    name: "Harbor view",
    effect: :multiply(1200),
    scope: Scope { outlooks: [:harbor] },
  },
  Clause { id: 3, name: "Park view", effect: :multiply(600), scope: Scope { outlooks: [:park] } },
  Clause {
    id: 4,
    name: "Skyline view",
    effect: :multiply(400),
    scope: Scope { outlooks: [:skyline] },
  },
  Clause {
    id: 5,
    name: "Faces a wall",
    effect: :multiply(-400),
    scope: Scope { outlooks: [:wall] },
  },
  Clause {
    id: 6,
    name: "Traffic noise",
    effect: :multiply(-500),
    scope: Scope { noises: [:loud] },
  },
  Clause { id: 7, name: "Balcony", effect: :add(18_000), scope: Scope { balconies: [:balcony] } },
  Clause { id: 8, name: "Terrace", effect: :add(55_000), scope: Scope { balconies: [:terrace] } },
  Clause {
    id: 9,
    name: "Lucky eighth floor",
    effect: :add(8000),
    scope: Scope { lowest: 8, highest: 8 },
  },
  Clause {
    id: 10,
    name: "Launch offer",
    effect: :multiply(-150),
    scope: Scope { lowest: 20, highest: 22, layouts: [:two_bed] },
  },
]

fn tower() -> Tower {
  var apartments = List<Apartment>()
  for floor in 1..=31 {
    setback = doors_lost_on_each_side(floor)
    for door in 1 + setback..=12 - setback {
      apartments.push(Apartment {
        floor,
        door,
        features: features(floor, door),
        status: status(floor * 100 + door),
      })
    }
  }

  Tower(apartments) catch _ { panic("the sample's numbers are all different") }
}

table doors_lost_on_each_side(floor: Floor) -> Int {
  1..=6   => 0
  7..=24  => 1
  25..=29 => 2
  else    => 4
}

fn features(floor: Floor, door: Door) -> Features {
  (layout, area) = plan(floor, door)
  Features {
    layout,
    area,
    outlook: outlook(floor, door),
    balcony: balcony(floor, door),
    noise: noise(floor, door),
  }
}

table plan(floor: Floor, door: Door) -> (Layout, Area) {
  30..=31 | _       => (:penthouse, 169)
  _       | 1 or 12 => (:studio, 38)
  _       | 2 or 11 => (:one_bed, 52)
  _       | 3 or 10 => (:two_bed, 78)
  _       | 4 or 9  => (:one_bed, 56)
  _       | 5 or 8  => (:three_bed, 108)
  _       | _       => (:two_bed, 84)
}

// There's an avenue on the left, a warehouse between the tower and the harbor, and a park on the
// right.
table outlook(floor: Floor, door: Door) -> Outlook {
  1..=11 | 1..=4 => :street
  _      | 1..=4 => :skyline
  1..=4  | 5..=8 => :wall
  _      | 5..=8 => :harbor
  _      | _     => :park
}

table balcony(floor: Floor, door: Door) -> Balcony {
  7       | 2 or 11                      => :terrace
  25      | 3 or 10                      => :terrace
  30..=31 | _                            => :terrace
  _       | 1 or 2 or 4 or 9 or 11 or 12 => :no_balcony
  _       | _                            => :balcony
}

table noise(floor: Floor, door: Door) -> Noise {
  1..=5  | 1..=4 => :loud
  6..=13 | 1..=4 => :moderate
  1..=2  | _     => :moderate
  _      | _     => :quiet
}

table status(number: Int) -> Status {
  105  => :sold(1_031_500)
  108  => :sold(1_031_500)
  112  => :sold(394_000)
  206  => :sold(811_000)
  207  => :sold(811_000)
  301  => :sold(356_000)
  409  => :sold(590_000)
  505  => :sold(1_229_000)
  508  => :sold(1_229_000)
  612  => :sold(405_000)
  702  => :sold(582_000)
  711  => :sold(614_800)
  1002 => :fixed(541_000)
  1004 => :sold(577_000)
  1409 => :sold(626_000)
  1603 => :sold(875_000)
  2311 => :sold(610_000)
  2510 => :sold(980_000)
  2603 => :fixed(929_000)
  2909 => :sold(678_000)
  3105 => :fixed(2_245_000)
  else => :open
}
