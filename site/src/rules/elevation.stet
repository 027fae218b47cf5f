// Where each apartment goes in the diagram. The floors are unrolled into rows and centered, and a
// larger apartment is drawn wider.
import ./apartment { Apartment, Floor }
import ./tower { Tower }

// In percentages of the diagram, from its top left corner.
pub data Frame { left: F64, top: F64, width: F64, height: F64 }

// `floors` runs from the top down, and `frames` is in the order of the tower's apartments.
pub data Elevation { floors: List<Floor>, frames: List<Frame> }

pub fn Elevation.new(tower: Tower) -> Elevation {
  var widths = Map<Floor, Int>()
  for apartment in tower.apartments {
    widths.get_or_insert(apartment.floor, 0) += width_of(apartment)
  }

  floors = widths.keys().reversed()
  widest = F64(widths.values().max() else panic("a tower has an apartment"))
  height = 100.0 / F64(floors.size)
  var frames = List<Frame>()
  for row, floor in reverse floors {
    var left = (widest - F64(widths[floor])) / 2.0
    for apartment in tower.apartments.filter(it => it.floor == floor) {
      width = F64(width_of(apartment))
      frames.push(Frame {
        left: 100.0 * left / widest,
        top: F64(row) * height,
        width: 100.0 * width / widest,
        height,
      })

      left += width
    }
  }

  Elevation { floors, frames }
}

// Every apartment gets room for a label, and no penthouse squeezes the floors below it.
fn width_of(apartment: Apartment) -> Int { 90 + min(apartment.features.area, 250) }

pub fn Frame.center(self) -> (F64, F64) { (@left + @width / 2.0, @top + @height / 2.0) }

fn Frame.right(self) -> F64 { @left + @width }

// A quadratic curve, in the same percentages as a frame.
pub data Curve { from: (F64, F64), bend: (F64, F64), to: (F64, F64) }

// Joins two cells from edge to edge. It enters neither, since a price can nearly fill its cell.
pub fn curve_between(from: Frame, to: Frame) -> Curve {
  ((x1, y1), (x2, y2)) = (from.center(), to.center())

  // On one floor, it arches over both.
  if from.top == to.top {
    return Curve {
      from: (x1, from.top),
      bend: ((x1 + x2) / 2.0, from.top - from.height),
      to: (x2, to.top),
    }
  }

  // If their right edges are about in line, it bulges out from those.
  if (from.right() - to.right()).abs() <= bulge {
    bend = (max(from.right(), to.right()) + bulge, (y1 + y2) / 2.0)
    return Curve { from: (from.right(), y1), bend, to: (to.right(), y2) }
  }

  if from.right() < to.right() { return elbow(from, to) }
  back = elbow(to, from)
  Curve { from: back.to, bend: back.bend, to: back.from }
}

const bulge = 3.0

// Leaves one cell's right edge, and turns up or down to meet a cell that reaches further right.
fn elbow(from: Frame, to: Frame) -> Curve {
  x = (max(from.right(), to.left) + to.right()) / 2.0
  y = from.center().1
  facing_edge = if to.top > from.top { to.top } else { to.top + to.height }
  Curve { from: (from.right(), y), bend: (x, y), to: (x, facing_edge) }
}

pub type Direction = up | down | left | right

// The position of the apartment that an arrow key leads to, which is `from` at an edge.
pub fn Elevation.step(self, from: Size, direction: Direction) -> Size {
  here = @frames[from]
  (x, y) = here.center()
  ahead = List.filled_by(@frames.size, at => at).filter(at => {
    there = @frames[at]
    match direction {
      :up => there.top < here.top
      :down => there.top > here.top
      :left => there.top == here.top and at < from
      :right => there.top == here.top and at > from
    }
  })

  // The nearest row wins, and then the nearest apartment in it.
  ahead.min_by(at => {
    (other_x, other_y) = @frames[at].center()
    (other_y - y).abs() * 100_000.0 + (other_x - x).abs()
  }) else from
}
