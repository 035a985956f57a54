// Straight-line distances between cells' centres. They're compared as squares, which are exact.

part proofs/circles

import ./canvases { Canvas }
import ./cells { Cells, Coordinate, Run, cell_at, covers, last_point, row_length, row_of }

pub type Reach = Int where 1 <= it <= 200

pub spec fn square(length: Int) -> Int {
  opaque

  claim result >= 0

  length * length
}

// Whether one of the area's cells is at most the root of `squared` from cell (x, y).
pub spec fn is_within(area: Cells, x: Int, y: Int, squared: Int) -> Bool {
  any u: Coordinate, v: Coordinate {
    area.has(cell_at(u, v)) and square(x - u) + square(y - v) <= squared
  }
}

// The same, for two areas' closest cells.
pub spec fn are_within(first: Cells, second: Cells, squared: Int) -> Bool {
  any x: Coordinate, y: Coordinate {
    first.has(cell_at(x, y)) and is_within(second, x, y, squared)
  }
}

// Whether cell (x, y) is on the grid, and within reach of the area.
pub spec fn reaches(area: Cells, x: Int, y: Int, reach: Int) -> Bool {
  x < last_point and y < last_point and is_within(area, x, y, reach * reach)
}

// The cells of row `y` from `west` to `east`, including both.
pub data Span { y: Coordinate, west: Coordinate, east: Coordinate } where west <= east

pub spec fn Span.has(self, x: Int, y: Int) -> Bool { y == @y and @west <= x <= @east }

// The squared distance from cell (x, y) to the span's closest cell.
pub spec fn Span.squared_to(self, x: Int, y: Int) -> Int {
  square(max(max(@west - x, x - @east), 0)) + square(y - @y)
}

pub spec fn are_spans_of(spans: [Span], area: Cells) -> Bool {
  every x: Coordinate, y: Coordinate {
    area.has(cell_at(x, y)) == any span in spans { span.has(x, y) }
  }
}

pub fn spans_of(area: Cells) -> List<Span> {
  claim are_spans_of(result, area)

  var spans = List<Span>()
  for at, run in area.runs {
    for y in row_of(run.start)..row_of(run.end - 1) + 1 {
      invariant every u: Coordinate, v: Coordinate {
        (covers(area.runs[..at], cell_at(u, v)) or (v < y and run.start <= cell_at(u, v) < run.end))
          == any span in spans { span.has(u, v) }
      }

      first = y * row_length
      spans.push(Span {
        y,
        west: max(run.start - first, 0),
        east: min(run.end - 1 - first, last_point),
      })
    }
  }

  spans
}

// For each row from `reach` north of a cell to `reach` south, how many columns it reaches each way.
spec fn is_circle(half_widths: [u8], reach: Int) -> Bool {
  half_widths.size == 2 * reach + 1 and every at, across in half_widths {
    every length: Int {
      (square(length) + square(at - reach) <= reach * reach) == (-across <= length <= across)
    }
  }
}

fn circle(reach: Reach) -> List<u8> {
  claim is_circle(result, reach)

  var half_widths = List<u8>()
  for rows in -reach..reach + 1 {
    across = (reach * reach - rows * rows).isqrt()
    prove every length: Int {
      (square(length) + square(rows) <= reach * reach) == (-across <= length <= across)
    }

    half_widths.push(u8(across))
  }

  half_widths
}

// Spans are taken this many rows at a time, so the rows between distant ones cost nothing.
const batch_size = 1024

// The cells of the grid that are within reach of `area`, including its own.
pub fn around(area: Cells, reach: Reach) -> Cells {
  claim every x: Coordinate, y: Coordinate {
    result.has(cell_at(x, y)) == reaches(area, x, y, reach)
  }

  spans = spans_of(area)
  var runs = List<Run>(), done = 0
  while done < spans.size {
    invariant every x: Coordinate, y: Coordinate {
      covers(runs, cell_at(x, y)) == any_reaches(spans[..done], x, y, reach)
    }

    var end = done + 1
    while end < spans.size and spans[end].y < spans[done].y + batch_size { end += 1 }
    runs.extend(around_spans(spans[done..end], reach).runs)
    done = end
  }

  prove every x: Coordinate, y: Coordinate {
    any_reaches(spans, x, y, reach) == reaches(area, x, y, reach)
  } by {
    spans_are_as_near(spans, area, x, y, reach * reach)
  }

  cells.covered_by(runs)
}

spec fn any_reaches(spans: [Span], x: Int, y: Int, reach: Int) -> Bool {
  x < last_point and y < last_point and any span in spans { span.squared_to(x, y) <= reach * reach }
}

fn around_spans(spans: [Span], reach: Reach) -> Cells {
  claim every x: Coordinate, y: Coordinate {
    result.has(cell_at(x, y)) == any_reaches(spans, x, y, reach)
  }

  north = spans.min_by(span => span.y) else return Cells()
  south = spans.max_by(span => span.y) else return Cells()
  half_widths = circle(reach)
  var canvas = Canvas(north.y - reach, south.y + reach + 1)
  var from_west = copy spans
  from_west.sort_by_int(span => span.west)
  for at, span in from_west {
    invariant every x: Coordinate, y: Coordinate {
      canvas.has(x, y) == any_reaches(from_west[..at], x, y, reach)
    }

    proof circle_fits(span, half_widths, reach)
    canvas.paint(span.y - reach, span.west, span.east, half_widths)
  }

  canvas.finish()
}

pub spec fn Span.squared_gap(self, other: Span) -> Int {
  square(max(max(other.west - @east, @west - other.east), 0)) + square(other.y - @y)
}

// Between the two spans' closest cells.
pub fn Span.squared_distance(self, other: Span) -> Int {
  claim result == @squared_gap(other)

  across = max(max(other.west - @east, @west - other.east), 0)
  across * across + (other.y - @y) * (other.y - @y)
}

// The distance in whole cells, rounded up.
pub fn rounded_up(squared: Size) -> Int {
  claim result >= 0 and squared <= result * result
  claim result == 0 or (result - 1) * (result - 1) < squared

  root = squared.isqrt()
  if root * root == squared { root } else { root + 1 }
}

pub table Direction | label: Str {
  north             | "N"
  south             | "S"
  east              | "E"
  west              | "W"
  north_east        | "NE"
  north_west        | "NW"
  south_east        | "SE"
  south_west        | "SW"
}

// The middle of a rectangle. It's measured in half cells, so that it's exact.
pub data Middle { x: Int, y: Int }

// The middle of the smallest rectangle around the cells, if there are any.
pub fn middle_of(area: Cells) -> Middle? {
  spans = spans_of(area)
  west = try spans.min_by(span => span.west)
  east = try spans.max_by(span => span.east)
  north = try spans.min_by(span => span.y)
  south = try spans.max_by(span => span.y)
  Middle { x: west.west + east.east, y: north.y + south.y }
}

pub fn direction(from: Middle, to: Middle) -> Direction? {
  (east, south) = (to.x - from.x, to.y - from.y)
  if east == 0 and south == 0 { return none }
  if south.abs() > 2 * east.abs() {
    return if south > 0 { :south } else { :north }
  }

  if east.abs() > 2 * south.abs() {
    return if east > 0 { :east } else { :west }
  }

  if south > 0 {
    return if east > 0 { :south_east } else { :south_west }
  }

  if east > 0 { :north_east } else { :north_west }
}
