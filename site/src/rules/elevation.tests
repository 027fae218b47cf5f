import ./fixtures { flat }

// The ground floor has widths of 100, 200 and 100. There's no floor 2.
fn stepped() -> Elevation {
  Elevation(Tower([
    flat(1, area: 10),
    flat(1, door: 2, area: 110),
    flat(1, door: 3, area: 10),
    flat(3, area: 110),
  ]))
}

test "floors are stacked and centered" {
  expect stepped().floors == [3, 1]
  expect stepped().frames.map(it => (it.left, it.top, it.width, it.height)) == [
    (0.0, 50.0, 25.0, 50.0), (25.0, 50.0, 50.0, 50.0), (75.0, 50.0, 25.0, 50.0),
    (25.0, 0.0, 50.0, 50.0),
  ]
}

test "an arrow leads to the nearest apartment that way, and stops at an edge" {
  expect Direction.all.map(direction => stepped().step(0, direction)) == [3, 0, 0, 1]
  expect Direction.all.map(direction => stepped().step(2, direction)) == [3, 2, 1, 2]
  expect Direction.all.map(direction => stepped().step(3, direction)) == [3, 1, 3, 3]
}
