import ./apartment { Area, Door, Floor }
import ./fixtures { flat }

// The ground floor has widths of 100, 200 and 100. There's no floor 2.
fn stepped() -> Elevation {
  Elevation(Tower([
    flat(1, area: 10),
    flat(1, door: 2, area: 110),
    flat(1, door: 3, area: 10),
    flat(3, area: 110),
  ]))
}

test "floors are stacked and centered" {
  expect stepped().floors == [3, 1]
  expect stepped().frames.map(it => (it.left, it.top, it.width, it.height)) == [
    (0.0, 50.0, 25.0, 50.0), (25.0, 50.0, 50.0, 50.0), (75.0, 50.0, 25.0, 50.0),
    (25.0, 0.0, 50.0, 50.0),
  ]
}

test "an arrow leads to the nearest apartment that way, and stops at an edge" {
  expect Direction.all.map(direction => stepped().step(0, direction)) == [3, 0, 0, 1]
  expect Direction.all.map(direction => stepped().step(2, direction)) == [3, 2, 1, 2]
  expect Direction.all.map(direction => stepped().step(3, direction)) == [3, 1, 3, 3]
}

// How far a point is inside a frame, which is 0 on its edge.
fn depth(point: (F64, F64), frame: Frame) -> F64 {
  (x, y) = point
  min(
    min(x - frame.left, frame.left + frame.width - x),
    min(y - frame.top, frame.top + frame.height - y),
  )
}

fn point_along(curve: Curve, done: F64) -> (F64, F64) {
  (first, second, third) = ((1.0 - done) * (1.0 - done), 2.0 * (1.0 - done) * done, done * done)
  (
    first * curve.from.0 + second * curve.bend.0 + third * curve.to.0,
    first * curve.from.1 + second * curve.bend.1 + third * curve.to.1,
  )
}

// This only allows for the rounding of floats.
const hair = 0.000001

type Row = List<Area> where 1 <= it.size <= 5
type Rows = List<Row> where 1 <= it.size <= 4

test "a curve runs from the edge of one cell to the edge of the other, and enters neither" (
  rows: Rows,
) {
  var apartments = List<Apartment>()
  for floor, row in rows {
    for door, area in row {
      apartments.push(flat(Floor(floor + 1), door: Door(door + 1), area: area))
    }
  }

  frames = Elevation(Tower(apartments)).frames
  for from in frames {
    for to in frames {
      if to == from { continue }
      curve = curve_between(from, to)
      for step in 1..50 {
        point = point_along(curve, F64(step) / 50.0)
        expect depth(point, from) < hair and depth(point, to) < hair
      }

      expect depth(curve.from, from).abs() < hair and depth(curve.to, to).abs() < hair

      // It's long enough to see, even between neighbors.
      expect (curve.to.0 - curve.from.0).abs() + (curve.to.1 - curve.from.1).abs()
        > min(from.width, from.height) / 2.0
    }
  }
}
