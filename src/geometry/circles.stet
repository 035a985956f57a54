// Finds the ground within reach of an area, by painting a circle around each of its cells.

import ../cells { Cells, Coordinate, Run, cell_at, covers, last_point }
import ./canvases { Canvas, Margin }
import ./distance { Reach, reaches, square }
import ./spans { Span, spans_are_as_near, spans_of }

// For each row from `reach` north of a cell to `reach` south, how many columns it reaches each way.
spec fn is_circle(half_widths: [Margin], reach: Int) -> Bool {
  half_widths.size == 2 * reach + 1 and every at, across in half_widths {
    every length: Int {
      (square(length) + square(at - reach) <= reach * reach) == (-across <= length <= across)
    }
  }
}

// Even the greatest reach fits in a canvas's margins.
claim every reach: Reach { reach <= Margin.max_value() }

fn circle(reach: Reach) -> List<Margin> {
  claim is_circle(result, reach)

  var half_widths = List<Margin>()
  for rows in -reach..reach + 1 {
    across = (reach * reach - rows * rows).isqrt()
    prove every length: Int {
      (square(length) + square(rows) <= reach * reach) == (-across <= length <= across)
    }

    half_widths.push(Margin(across))
  }

  half_widths
}

// Spans are taken this many rows at a time, so the rows between distant ones cost nothing.
const rows_per_batch = 1024

// The cells of the grid that are within reach of `area`, including its own.
pub fn around(area: Cells, reach: Reach) -> Cells {
  claim every x: Coordinate, y: Coordinate {
    result.has(cell_at(x, y)) == reaches(area, x, y, reach)
  }

  spans = spans_of(area)
  var runs = List<Run>(), done = 0
  while done < spans.size {
    invariant every x: Coordinate, y: Coordinate {
      covers(runs, cell_at(x, y)) == any_reaches(spans[..done], x, y, reach)
    }

    var end = done + 1
    while end < spans.size and spans[end].y < spans[done].y + rows_per_batch { end += 1 }
    runs.extend(around_spans(spans[done..end], reach).runs)
    done = end
  }

  prove every x: Coordinate, y: Coordinate {
    any_reaches(spans, x, y, reach) == reaches(area, x, y, reach)
  } by {
    spans_are_as_near(spans, area, x, y, reach * reach)
  }

  cells.covered_by(runs)
}

spec fn any_reaches(spans: [Span], x: Int, y: Int, reach: Int) -> Bool {
  x < last_point and y < last_point and any span in spans { span.squared_to(x, y) <= reach * reach }
}

fn around_spans(spans: [Span], reach: Reach) -> Cells {
  claim every x: Coordinate, y: Coordinate {
    result.has(cell_at(x, y)) == any_reaches(spans, x, y, reach)
  }

  north = spans.min_by(span => span.y) else return Cells()
  south = spans.max_by(span => span.y) else return Cells()
  half_widths = circle(reach)
  var canvas = Canvas(north.y - reach, south.y + reach + 1)
  var from_west = copy spans
  from_west.sort_by_int(span => span.west)
  for at, span in from_west {
    invariant every x: Coordinate, y: Coordinate {
      canvas.has(x, y) == any_reaches(from_west[..at], x, y, reach)
    }

    proof circle_fits(span, half_widths, reach)
    canvas.paint(span.y - reach, span.west, span.east, half_widths)
  }

  canvas.finish()
}

proof fn circle_fits(span: Span, half_widths: [Margin], reach: Int) {
  require is_circle(half_widths, reach), reach >= 0
  claim every x: Int, y: Int {
    canvases.is_in_shape(x, y, span.y - reach, span.west, span.east, half_widths)
      == (span.squared_to(x, y) <= reach * reach)
  }

  prove every rows: Int {
    if square(rows) <= reach * reach { -reach <= rows <= reach }
  }
}
