// Follows an outline's steps: whether they close, and which cells they enclose.

import ./cells { Cell, Cells, Coordinate, Run, cell_at, covers, last_point }

// These are in the order of their codes in a file.
pub table Step | dx: Int | dy: Int {
  north        | 0       | -1
  south        | 0       | 1
  east         | 1       | 0
  west         | -1      | 0
}

pub data Outline { x: Coordinate, y: Coordinate, steps: List<Step> }

pub type Fault =
  | open(x: Int, y: Int)  // where it ends
  | off_grid(step: Int)   // the first step that leaves the grid, counting from 1

spec fn Outline.x_after(self, count: Int) -> Int {
  if count <= 0 or count > @steps.size { @x } else { @x_after(count - 1) + @steps[count - 1].dx }
}

spec fn Outline.y_after(self, count: Int) -> Int {
  if count <= 0 or count > @steps.size { @y } else { @y_after(count - 1) + @steps[count - 1].dy }
}

pub spec fn Outline.closes(self) -> Bool {
  @x_after(@steps.size) == @x and @y_after(@steps.size) == @y
}

spec fn Outline.is_on_grid(self, steps_taken: Int) -> Bool {
  every count in 0..=steps_taken {
    0 <= @x_after(count) <= last_point and 0 <= @y_after(count) <= last_point
  }
}

pub spec fn Outline.is_sound(self) -> Bool { @closes() and @is_on_grid(@steps.size) }

// How many of the first `count` steps someone would cross by walking west from cell (x, y).
spec fn Outline.crossed_from(self, x: Int, y: Int, count: Int) -> Int {
  if count <= 0 or count > @steps.size { return 0 }
  from = @y_after(count - 1)
  to = @y_after(count)
  @crossed_from(x, y, count - 1) + Int(from != to and min(from, to) == y and @x_after(count) <= x)
}

// The even-odd rule. Someone on an island crosses both its shore and the patch's edge to get out.
pub spec fn encloses(outlines: [Outline], x: Int, y: Int) -> Bool {
  outlines.sum(outline => outline.crossed_from(x, y, outline.steps.size)) % 2 == 1
}

// An outline that's open is always called so, even if it leaves the grid too.
pub spec fn Outline.has_fault(self, fault: Fault) -> Bool {
  match fault {
    :open(x, y) => not @closes() and x == @x_after(@steps.size) and y == @y_after(@steps.size)
    :off_grid(_) => @closes() and not @is_on_grid(@steps.size)
  }
}

pub fn Outline.fault(self) -> Fault? {
  claim (result is none) == @is_sound()
  claim if result is some(fault) { @has_fault(fault) }

  var x: Int = @x, y: Int = @y, first_off_grid: Int? = none
  for at, step in @steps {
    invariant x == @x_after(at) and y == @y_after(at)
    invariant (first_off_grid is none) == @is_on_grid(at)

    x += step.dx
    y += step.dy
    if first_off_grid is none and not (0 <= x <= last_point and 0 <= y <= last_point) {
      first_off_grid = at + 1
    }
  }

  if x != @x or y != @y { return :open(x, y) }
  :off_grid(try first_off_grid)
}

fn Outline.crossings(self) -> List<Cell> {
  proved require @is_sound()
  claim every x: Coordinate, y: Coordinate {
    result.count(crossing => crossing <= cell_at(x, y)) % 2 == @crossed_from(x, y, @steps.size) % 2
  }

  var crossings = List<Cell>(), here_x = @x, here_y = @y
  for at, step in @steps {
    invariant here_x == @x_after(at) and here_y == @y_after(at)

    // The crossings in the rows above y come in pairs, once the outline is back where it began.
    invariant every x: Coordinate, y: Coordinate {
      crossings.count(crossing => crossing <= cell_at(x, y)) % 2
        == (@crossed_from(x, y, at) + min(here_y, y) + min(@y, y)) % 2
    }

    if step.dy != 0 {
      crossings.push(cell_at(here_x, min(here_y, here_y + step.dy)))
    }

    here_x += step.dx
    here_y += step.dy
  }

  crossings
}

pub fn fill(outlines: [Outline]) -> Cells {
  proved require every outline in outlines { outline.is_sound() }
  claim every x: Coordinate, y: Coordinate { result.has(cell_at(x, y)) == encloses(outlines, x, y) }

  var crossings = List<Cell>()
  for at, outline in outlines {
    invariant every x: Coordinate, y: Coordinate {
      (crossings.count(crossing => crossing <= cell_at(x, y)) % 2 == 1)
        == encloses(outlines[..at], x, y)
    }

    crossings.append(outline.crossings())
  }

  cells.enclosed_by(crossings)
}

// Whether cell (x, y) is on the grid, and in the rectangle that reaches one cell beyond the
// outline.
pub spec fn Outline.is_near(self, x: Int, y: Int) -> Bool {
  0 <= x < last_point
    and 0 <= y < last_point
    and (any count in 0..=@steps.size { @x_after(count) <= x + 1 })
    and (any count in 0..=@steps.size { @x_after(count) >= x })
    and (any count in 0..=@steps.size { @y_after(count) <= y + 1 })
    and (any count in 0..=@steps.size { @y_after(count) >= y })
}

// The rectangle of cells that touch any point of the outline, as far as it's on the grid.
pub fn Outline.surroundings(self) -> List<Run> {
  claim every x: Coordinate, y: Coordinate { covers(result, cell_at(x, y)) == @is_near(x, y) }

  var here_x: Int = @x, here_y: Int = @y
  var west = here_x, east = here_x, north = here_y, south = here_y
  for at, step in @steps {
    invariant here_x == @x_after(at) and here_y == @y_after(at)
    invariant every count in 0..=at {
      west <= @x_after(count) <= east and north <= @y_after(count) <= south
    }

    invariant any count in 0..=at { @x_after(count) == west }
    invariant any count in 0..=at { @x_after(count) == east }
    invariant any count in 0..=at { @y_after(count) == north }
    invariant any count in 0..=at { @y_after(count) == south }

    here_x += step.dx
    here_y += step.dy
    west = min(west, here_x)
    east = max(east, here_x)
    north = min(north, here_y)
    south = max(south, here_y)
  }

  rectangle(
    max(west - 1, 0),
    max(north - 1, 0),
    min(east + 1, last_point),
    min(south + 1, last_point),
  )
}

fn rectangle(
  west: Coordinate,
  north: Coordinate,
  east: Coordinate,
  south: Coordinate,
) -> List<Run> {
  require west < east
  claim every x: Coordinate, y: Coordinate {
    covers(result, cell_at(x, y)) == (west <= x < east and north <= y < south)
  }

  var runs = List<Run>()
  for row in north..south {
    runs.push(Run { start: cell_at(west, row), end: cell_at(east, row) })
  }

  runs
}
