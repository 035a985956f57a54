// Cuts an area into spans of one row each, so that distances needn't be measured cell by cell.

part proofs/gaps

import ../cells { Cells, Coordinate, cell_at, covers, last_point, row_length, row_of }
import ./distance { are_within, is_within, square }

// The cells of row `y` from `west` to `east`, including both.
pub data Span { y: Coordinate, west: Coordinate, east: Coordinate } where west <= east

pub spec fn Span.has(self, x: Int, y: Int) -> Bool { y == @y and @west <= x <= @east }

// The squared distance from cell (x, y) to the span's closest cell.
pub spec fn Span.squared_to(self, x: Int, y: Int) -> Int {
  square(max(max(@west - x, x - @east), 0)) + square(y - @y)
}

pub spec fn are_spans_of(spans: [Span], area: Cells) -> Bool {
  every x: Coordinate, y: Coordinate {
    area.has(cell_at(x, y)) == any span in spans { span.has(x, y) }
  }
}

pub fn spans_of(area: Cells) -> List<Span> {
  claim are_spans_of(result, area)

  var spans = List<Span>()
  for at, run in area.runs {
    for y in row_of(run.start)..row_of(run.end - 1) + 1 {
      invariant every u: Coordinate, v: Coordinate {
        (covers(area.runs[..at], cell_at(u, v)) or (v < y and run.start <= cell_at(u, v) < run.end))
          == any span in spans { span.has(u, v) }
      }

      first = y * row_length
      spans.push(Span {
        y,
        west: max(run.start - first, 0),
        east: min(run.end - 1 - first, last_point),
      })
    }
  }

  spans
}

pub spec fn Span.squared_gap(self, other: Span) -> Int {
  square(max(max(other.west - @east, @west - other.east), 0)) + square(other.y - @y)
}

// Between the two spans' closest cells.
pub fn Span.squared_distance(self, other: Span) -> Int {
  claim result == @squared_gap(other)

  across = max(max(other.west - @east, @west - other.east), 0)
  across * across + (other.y - @y) * (other.y - @y)
}
