// Straight-line distances between cells' centres. They're compared as squares, which are exact.

import ../cells { Cells, Coordinate, cell_at, last_point }

pub type Reach = Int where 1 <= it <= 200

pub spec fn square(length: Int) -> Int {
  opaque

  claim result >= 0

  length * length
}

// Whether one of the area's cells is at most the root of `squared` from cell (x, y).
pub spec fn is_within(area: Cells, x: Int, y: Int, squared: Int) -> Bool {
  any u: Coordinate, v: Coordinate {
    area.has(cell_at(u, v)) and square(x - u) + square(y - v) <= squared
  }
}

// The same, for two areas' closest cells.
pub spec fn are_within(first: Cells, second: Cells, squared: Int) -> Bool {
  any x: Coordinate, y: Coordinate {
    first.has(cell_at(x, y)) and is_within(second, x, y, squared)
  }
}

// Whether cell (x, y) is on the grid, and within reach of the area.
pub spec fn reaches(area: Cells, x: Int, y: Int, reach: Int) -> Bool {
  x < last_point and y < last_point and is_within(area, x, y, reach * reach)
}

// The distance in whole cells, rounded up.
pub fn rounded_up(squared: Size) -> Int {
  claim result >= 0 and squared <= result * result
  claim result == 0 or (result - 1) * (result - 1) < squared

  root = squared.isqrt()
  if root * root == squared { root } else { root + 1 }
}
