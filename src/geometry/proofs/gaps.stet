// Why distances can be worked out a span at a time, and not a cell at a time.
part of spans

// Returns the column of the span's cell that's closest to column `x`.
spec fn Span.closest(self, x: Int) -> Coordinate { max(@west, min(x, @east)) }

proof fn closest_cell(span: Span, x: Int, y: Int) {
  claim span.has(span.closest(x), span.y)
  claim span.squared_to(x, y) == square(x - span.closest(x)) + square(y - span.y)
  claim every u: Coordinate {
    if span.has(u, span.y) { square(x - span.closest(x)) <= square(x - u) }
  }
}

pub proof fn spans_are_as_near(spans: [Span], area: Cells, x: Int, y: Int, squared: Int) {
  require are_spans_of(spans, area)
  claim is_within(area, x, y, squared) == any span in spans { span.squared_to(x, y) <= squared }

  prove every span in spans {
    if span.squared_to(x, y) <= squared { is_within(area, x, y, squared) }
  } by {
    closest_cell(span, x, y)
  }

  prove every span in spans {
    every u: Coordinate, v: Coordinate {
      if span.has(u, v) { span.squared_to(x, y) <= square(x - u) + square(y - v) }
    }
  } by {
    closest_cell(span, x, y)
  }
}

proof fn squares_grow(shorter: Int, length: Int) {
  require shorter >= 0, length >= shorter or length <= -shorter
  claim shorter * shorter <= square(length)
}

pub proof fn gap_is_at_least(first: Span, second: Span, across: Int, down: Int) {
  require 0 <= across <= max(max(second.west - first.east, first.west - second.east), 0)
  require 0 <= down <= max(second.y - first.y, first.y - second.y)
  claim across * across + down * down <= first.squared_gap(second)

  // The gap is no shorter from west to east.
  squares_grow(across, max(max(second.west - first.east, first.west - second.east), 0))

  // Nor is it from north to south.
  squares_grow(down, second.y - first.y)
}

proof fn closest_cells(first: Span, second: Span) {
  spec x = first.closest(second.west)
  claim first.has(x, first.y) and second.squared_to(x, first.y) == first.squared_gap(second)
  claim every u: Coordinate {
    if first.has(u, first.y) { first.squared_gap(second) <= second.squared_to(u, first.y) }
  }
}

pub proof fn spans_are_as_close(
  firsts: [Span],
  first: Cells,
  seconds: [Span],
  second: Cells,
  squared: Int,
) {
  require are_spans_of(firsts, first), are_spans_of(seconds, second)
  claim are_within(first, second, squared) == any a in firsts {
    any b in seconds { a.squared_gap(b) <= squared }
  }

  prove every a in firsts {
    every b in seconds {
      if a.squared_gap(b) <= squared { are_within(first, second, squared) }
    }
  } by {
    closest_cells(a, b)
  }

  prove every a in firsts {
    every x: Coordinate, y: Coordinate {
      if a.has(x, y) and is_within(second, x, y, squared) {
        any b in seconds { a.squared_gap(b) <= squared }
      }
    }
  } by {
    spans_are_as_near(seconds, second, x, y, squared)
    prove every b in seconds { a.squared_gap(b) <= b.squared_to(x, y) } by { closest_cells(a, b) }
  }
}
