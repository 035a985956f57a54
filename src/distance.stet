// Straight-line distances between cells' centres. They're compared as squares, which are exact.

import ./cells { Cells, Coordinate, Run, cell_at, last_point, row_length, row_of }

pub type Reach = Int where 1 <= it <= 200

// The cells of row `y` from `west` to `east`, including both.
pub data Span { y: Coordinate, west: Coordinate, east: Coordinate } where west <= east

pub fn spans_of(area: Cells) -> List<Span> {
  var spans = List<Span>()
  for run in area.runs {
    for y in row_of(run.start)..row_of(run.end - 1) + 1 {
      first = y * row_length
      spans.push(Span {
        y,
        west: max(run.start - first, 0),
        east: min(run.end - 1 - first, last_point),
      })
    }
  }

  spans
}

// The cells of the grid that are within reach of the span, as a run for each row.
fn Span.surroundings(self, reach: Reach) -> List<Run> {
  var runs = List<Run>()
  for y in max(@y - reach, 0)..min(@y + reach + 1, last_point) {
    across = (reach * reach - (y - @y) * (y - @y)).isqrt()
    west = max(@west - across, 0)
    end = min(@east + across + 1, last_point)
    if west < end {
      runs.push(Run { start: cell_at(west, y), end: cell_at(end, y) })
    }
  }

  runs
}

// Neighbouring spans reach much the same cells, so merging a batch at a time saves memory.
const batch_size = 1024

// The cells of the grid that are within reach of `area`, including its own.
pub fn around(area: Cells, reach: Reach) -> Cells {
  var runs = List<Run>()
  for batch in spans_of(area).chunks(batch_size) {
    runs.extend(cells.covered_by(batch.flat_map(span => span.surroundings(reach))).runs)
  }

  cells.covered_by(runs)
}

// Between the two spans' closest cells.
pub fn Span.squared_distance(self, other: Span) -> Int {
  across = max(max(other.west - @east, @west - other.east), 0)
  across * across + (other.y - @y) * (other.y - @y)
}
