// Straight-line distances between cells' centres. They're compared as squares, which are exact.

import ./cells { Cells, Coordinate, Run, cell_at, last_point, row_length, row_of }

pub type Reach = Int where 1 <= it <= 200

// The cells of row `y` from `west` to `east`, including both.
pub data Span { y: Coordinate, west: Coordinate, east: Coordinate } where west <= east

pub fn spans_of(area: Cells) -> List<Span> {
  var spans = List<Span>()
  for run in area.runs {
    for y in row_of(run.start)..row_of(run.end - 1) + 1 {
      first = y * row_length
      spans.push(Span {
        y,
        west: max(run.start - first, 0),
        east: min(run.end - 1 - first, last_point),
      })
    }
  }

  spans
}

// The cells of the grid that are within reach of the span, as a run for each row.
fn Span.surroundings(self, reach: Reach) -> List<Run> {
  var runs = List<Run>()
  for y in max(@y - reach, 0)..min(@y + reach + 1, last_point) {
    across = (reach * reach - (y - @y) * (y - @y)).isqrt()
    west = max(@west - across, 0)
    end = min(@east + across + 1, last_point)
    if west < end {
      runs.push(Run { start: cell_at(west, y), end: cell_at(end, y) })
    }
  }

  runs
}

// Neighbouring spans reach much the same cells, so merging a batch at a time saves memory.
const batch_size = 1024

// The cells of the grid that are within reach of `area`, including its own.
pub fn around(area: Cells, reach: Reach) -> Cells {
  var runs = List<Run>()
  for batch in spans_of(area).chunks(batch_size) {
    runs.extend(cells.covered_by(batch.flat_map(span => span.surroundings(reach))).runs)
  }

  cells.covered_by(runs)
}

// Between the two spans' closest cells.
pub fn Span.squared_distance(self, other: Span) -> Int {
  across = max(max(other.west - @east, @west - other.east), 0)
  across * across + (other.y - @y) * (other.y - @y)
}

// The distance in whole cells, rounded up.
pub fn rounded_up(squared: Size) -> Int {
  root = squared.isqrt()
  if root * root == squared { root } else { root + 1 }
}

pub table Direction | label: Str {
  north             | "N"
  south             | "S"
  east              | "E"
  west              | "W"
  north_east        | "NE"
  north_west        | "NW"
  south_east        | "SE"
  south_west        | "SW"
}

// The middle of a rectangle. It's measured in half cells, so that it's exact.
pub data Middle { x: Int, y: Int }

// The middle of the smallest rectangle around the cells, if there are any.
pub fn middle_of(area: Cells) -> Middle? {
  spans = spans_of(area)
  west = try spans.min_by(span => span.west)
  east = try spans.max_by(span => span.east)
  north = try spans.min_by(span => span.y)
  south = try spans.max_by(span => span.y)
  Middle { x: west.west + east.east, y: north.y + south.y }
}

pub fn direction(from: Middle, to: Middle) -> Direction? {
  (east, south) = (to.x - from.x, to.y - from.y)
  if east == 0 and south == 0 { return none }
  if south.abs() > 2 * east.abs() {
    return if south > 0 { :south } else { :north }
  }

  if east.abs() > 2 * south.abs() {
    return if east > 0 { :east } else { :west }
  }

  if south > 0 {
    return if east > 0 { :south_east } else { :south_west }
  }

  if east > 0 { :north_east } else { :north_west }
}
