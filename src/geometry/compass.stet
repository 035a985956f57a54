// The compass direction from one area to another.

import ../cells { Cells }
import ./spans { spans_of }

pub table Direction | label: Str {
  north             | "N"
  south             | "S"
  east              | "E"
  west              | "W"
  north_east        | "NE"
  north_west        | "NW"
  south_east        | "SE"
  south_west        | "SW"
}

// The middle of a rectangle. It's measured in half cells, so that it's exact.
pub data Middle { x: Int, y: Int }

// The middle of the smallest rectangle around the cells, if there are any.
pub fn middle_of(area: Cells) -> Middle? {
  spans = spans_of(area)
  west = try spans.min_by(span => span.west)
  east = try spans.max_by(span => span.east)
  north = try spans.min_by(span => span.y)
  south = try spans.max_by(span => span.y)
  Middle { x: west.west + east.east, y: north.y + south.y }
}

pub fn direction(from: Middle, to: Middle) -> Direction? {
  (east, south) = (to.x - from.x, to.y - from.y)
  if east == 0 and south == 0 { return none }
  if south.abs() > 2 * east.abs() {
    return if south > 0 { :south } else { :north }
  }

  if east.abs() > 2 * south.abs() {
    return if east > 0 { :east } else { :west }
  }

  if south > 0 {
    return if east > 0 { :south_east } else { :south_west }
  }

  if east > 0 { :north_east } else { :north_west }
}
