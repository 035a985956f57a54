// Joins many shapes that cover much the same cells, without making a run for each row of each.

import ../cells { Cells, Coordinate, Run, cell_at, covers, last_point }

// How far one row of a shape goes beyond the span at its middle. A circle's widest margin is its
// reach, so a reach above 255 would need a wider type.
pub type Margin = u8

// One more than any margin, so that no shape goes this far off the grid.
const overhang = Int(Margin.max_value()) + 1

// A column, which may lie a little way off the grid.
type Column = i32 where -overhang <= it <= last_point + overhang

// Each row has one open run, from its entry in `wests` to its entry in `easts`, including both. It
// grows while shapes meet it, and is closed by one that doesn't. So it's quickest to paint from
// west to east, though any order gives the same cells.
pub type Canvas {
  pub readonly north: Int,
  wests: List<Column>,
  easts: List<Column>,
  closed: List<Run>,
}
  claim @wests.size == @easts.size

// These are the ends of an empty run. Any shape's ends replace them.
const far_east: Column = i32(last_point + overhang)
const far_west: Column = i32(-overhang)

pub spec fn Canvas.south(self) -> Int { @north + @wests.size }

// Whether cell (x, y) is on the grid, and has been painted.
pub spec fn Canvas.has(self, x: Coordinate, y: Coordinate) -> Bool {
  covers(@closed, cell_at(x, y))
    or (x < last_point
      and y < last_point
      and @north <= y < @south()
      and @wests[y - @north] <= x <= @easts[y - @north])
}

// It has the rows from `north` up to, but not including, `south`.
pub fn Canvas.new(north: Int, south: Int) -> Canvas {
  require north <= south
  claim result.north == north and result.south() == south
  claim every x: Coordinate, y: Coordinate { not result.has(x, y) }

  rows = south - north
  Canvas {
    north,
    wests: List.filled(rows, far_east),
    easts: List.filled(rows, far_west),
    closed: [],
  }
}

// A shape has a row for each margin, from `top` on, which goes that far beyond `west` and `east`.
pub spec fn is_in_shape(x: Int, y: Int, top: Int, west: Int, east: Int, margins: [Margin]) -> Bool {
  0 <= y - top < margins.size and west - margins[y - top] <= x <= east + margins[y - top]
}

pub fn Canvas.paint(edit self, top: Int, west: Coordinate, east: Coordinate, margins: [Margin]) {
  proved require @north <= top and top + margins.size <= @south() and west <= east
  claim @north == old @north and @south() == (old self).south()
  claim every x: Coordinate, y: Coordinate {
    @has(x, y)
      == ((old self).has(x, y)
        or (x < last_point and y < last_point and is_in_shape(x, y, top, west, east, margins)))
  }

  (first, end) = (top - @north, top - @north + margins.size)
  if not all_meet(@wests[first..end], @easts[first..end], west, east, margins) {
    for at, margin in margins {
      invariant every x: Coordinate, y: Coordinate { @has(x, y) == (old self).has(x, y) }
      invariant every row in first..first + at {
        meets(@wests[row], @easts[row], west, east, margins[row - first])
          or (@wests[row] == far_east and @easts[row] == far_west)
      }

      row = first + at
      if not meets(@wests[row], @easts[row], west, east, margin) { @close(row) }
    }
  }

  widen(edit @wests[first..end], edit @easts[first..end], west, east, margins)
}

fn meets(
  run_west: Column,
  run_east: Column,
  west: Coordinate,
  east: Coordinate,
  margin: Margin,
) -> Bool {
  (run_west <= i32(east) + margin) & (i32(west) - margin <= run_east)
}

simd fn all_meet(
  wests: [Column],
  easts: [Column],
  west: Coordinate,
  east: Coordinate,
  margins: [Margin],
) -> Bool {
  require wests.size == margins.size, easts.size == margins.size
  claim result == every at, margin in margins { meets(wests[at], easts[at], west, east, margin) }

  // With no early return, the loop is vectorized.
  var have_met = true
  for at, margin in margins {
    have_met = have_met & meets(wests[at], easts[at], west, east, margin)
  }

  have_met
}

simd fn widen(
  edit wests: [Column],
  edit easts: [Column],
  west: Coordinate,
  east: Coordinate,
  margins: [Margin],
) {
  require wests.size == margins.size, easts.size == margins.size
  claim every at, margin in margins {
    wests[at] == min((old wests)[at], west - margin)
      and easts[at] == max((old easts)[at], east + margin)
  }

  for at, margin in margins {
    wests[at] = min(wests[at], i32(west) - margin)
    easts[at] = max(easts[at], i32(east) + margin)
  }
}

fn Canvas.close(edit self, row: Size) {
  require row < @wests.size
  claim @north == old @north and @wests.size == (old @wests).size
  claim every at in 0..@wests.size {
    @wests[at] == (if at == row { far_east } else { (old @wests)[at] })
      and @easts[at] == if at == row { far_west } else { (old @easts)[at] }
  }

  claim every x: Coordinate, y: Coordinate { @has(x, y) == (old self).has(x, y) }

  y = @north + row
  west = max(Int(@wests[row]), 0)
  end = min(Int(@easts[row]) + 1, last_point)
  if 0 <= y < last_point and west < end {
    @closed.push(Run { start: cell_at(west, y), end: cell_at(end, y) })
  }

  @wests[row] = far_east
  @easts[row] = far_west
}

// Returns the cells that have been painted.
pub fn Canvas.finish(edit self) -> Cells {
  claim every x: Coordinate, y: Coordinate { result.has(cell_at(x, y)) == (old self).has(x, y) }

  for row in 0..@wests.size {
    // Closing the rows one by one loses no cell, and leaves them all in `closed`.
    invariant every x: Coordinate, y: Coordinate { @has(x, y) == (old self).has(x, y) }
    invariant every done in 0..row { @wests[done] == far_east }

    @close(row)
  }

  cells.covered_by(@closed)
}
