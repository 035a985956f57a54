// Sets of grid cells. They're kept as runs, so a set's cost follows its outline and not its area.

pub const last_point = 65535
pub const row_length = last_point + 1
pub const cell_limit = row_length * row_length

pub type Coordinate = Int where 0 <= it <= last_point

// A cell's place in reading order. No outline can enclose the last column, so the runs of a
// filled outline never join across rows.
pub type Cell = Int where 0 <= it <= cell_limit

pub fn cell_at(x: Coordinate, y: Coordinate) -> Cell {
  // No two cells have the same place.
  claim column_of(result) == x and row_of(result) == y

  y * row_length + x
}

pub fn column_of(cell: Cell) -> Int { cell % row_length }
pub fn row_of(cell: Cell) -> Int { cell / row_length }

// The cells from `start` up to, but not including, `end`.
pub data Run { start: Cell, end: Cell } where start < end

// Runs are in order and never touch, so equal sets have equal runs.
pub type Cells { pub readonly runs: List<Run> = [] }
  claim are_apart(@runs)

Cells is Equal

spec fn are_apart(runs: [Run]) -> Bool {
  every j in 0..runs.size {
    every i in 0..j { runs[i].end < runs[j].start }
  }
}

pub spec fn covers(runs: [Run], cell: Int) -> Bool {
  any run in runs { run.start <= cell < run.end }
}

pub spec fn Cells.has(self, cell: Int) -> Bool { covers(@runs, cell) }

pub fn Cells.new() -> Cells { Cells {} }

// Counts the covered cells before `end`, one at a time.
pub spec fn count_covered(runs: [Run], end: Int) -> Int {
  decreases end

  if end <= 0 { 0 } else { count_covered(runs, end - 1) + Int(covers(runs, end - 1)) }
}

pub spec fn Cells.count(self) -> Int { count_covered(@runs, cell_limit) }

pub fn Cells.area(self) -> Int {
  claim result == @count()

  proof lengths_count_cells(@runs, cell_limit)
  @runs.sum(run => run.end - run.start)
}

proof fn lengths_count_cells(runs: [Run], end: Int) {
  require are_apart(runs), every run in runs { run.end <= end }
  claim runs.sum(run => run.end - run.start) == count_covered(runs, end)
  decreases runs.size

  if runs.last() is some(last) {
    earlier = runs[..runs.size - 1]
    lengths_count_cells(earlier, end)
    count_with_last(runs, end)
  }
}

proof fn count_with_last(runs: [Run], end: Int) {
  require are_apart(runs), runs.size > 0

  spec last = runs[runs.size - 1]
  claim count_covered(runs, end)
    == count_covered(runs[..runs.size - 1], end) + max(min(end, last.end) - last.start, 0)

  decreases end

  if end > 0 { count_with_last(runs, end - 1) }
}

// Adds cells that start no earlier than any that were added before.
fn Cells.extend(edit self, start: Cell, end: Cell) {
  proved require every run in @runs { run.start <= start }
  claim every cell: Int { @has(cell) == ((old self).has(cell) or start <= cell < end) }
  claim every run in @runs { run.start <= start }

  if end <= start { return }
  count = @runs.size
  if count > 0 and start <= @runs[count - 1].end {
    last = @runs[count - 1]
    @runs[count - 1] = Run { start: last.start, end: max(last.end, end) }
  } else {
    @runs.push(Run { start, end })
  }
}

// The runs may overlap, and be in any order.
pub fn covered_by(take runs: List<Run>) -> Cells {
  claim every cell: Int { result.has(cell) == covers(old runs, cell) }

  runs.sort_by_int(run => run.start)
  var cells = Cells {}
  for at, run in runs {
    invariant every cell: Int { cells.has(cell) == covers(runs[..at], cell) }

    cells.extend(run.start, run.end)
  }

  cells
}

// Each crossing is the cell just east of a step north or south. It takes us in or out, so two that
// are in the same place cancel.
pub fn enclosed_by(take crossings: List<Cell>) -> Cells {
  require crossings.size % 2 == 0
  claim every cell: Int {
    result.has(cell) == ((old crossings).count(crossing => crossing <= cell) % 2 == 1)
  }

  crossings.sort()
  var cells = Cells {}
  for pair in 0..crossings.size / 2 {
    invariant every cell: Int {
      cells.has(cell) == (crossings[..2 * pair].count(crossing => crossing <= cell) % 2 == 1)
    }

    cells.extend(crossings[2 * pair], crossings[2 * pair + 1])
  }

  cells
}

pub fn Cells.complement(self) -> Cells {
  claim every cell: Int {
    result.has(cell) == (0 <= cell < cell_limit and not @has(cell))
  }

  var gaps = Cells {}, start: Cell = 0
  for at, run in @runs {
    invariant start == if at == 0 { 0 } else { @runs[at - 1].end }
    invariant every cell: Int { gaps.has(cell) == (0 <= cell < start and not @has(cell)) }

    gaps.extend(start, run.start)
    start = run.end
  }

  gaps.extend(start, cell_limit)
  gaps
}

// Counts the cells before `end` that are in both sets, one at a time.
pub spec fn count_in_both(first: Cells, second: Cells, end: Int) -> Int {
  claim result >= 0
  claim (result > 0) == any cell in 0..end { first.has(cell) and second.has(cell) }
  decreases end

  if end <= 0 { return 0 }
  count_in_both(first, second, end - 1) + Int(first.has(end - 1) and second.has(end - 1))
}

pub spec fn Cells.count_shared(self, other: Cells) -> Int { count_in_both(self, other, cell_limit) }

pub spec fn Cells.meets(self, other: Cells) -> Bool {
  claim result == (@count_shared(other) > 0)

  any cell: Int { @has(cell) and other.has(cell) }
}

// This searches `other`, so it's quick even if that holds a whole survey.
pub fn Cells.intersection(self, other: Cells) -> Cells {
  claim every cell: Int { result.has(cell) == (@has(cell) and other.has(cell)) }
  claim result.count() == @count_shared(other)

  var common = Cells {}
  for at, run in @runs {
    // The runs that are done have contributed just the cells that they share with `other`.
    invariant every cell: Int {
      common.has(cell) == (covers(@runs[..at], cell) and other.has(cell))
    }

    common.extend_within(run, other)
  }

  common
}

// Adds those of `other`'s cells that lie in `run`.
fn Cells.extend_within(edit self, run: Run, other: Cells) {
  proved require every done in @runs { done.start <= run.start }
  claim every done in @runs { done.start <= run.end }
  claim every cell: Int {
    @has(cell) == ((old self).has(cell) or (run.start <= cell < run.end and other.has(cell)))
  }

  var at = other.runs.partition_point(each => each.end <= run.start)
  while at < other.runs.size and other.runs[at].start < run.end {
    invariant every cell: Int {
      @has(cell)
        == ((old self).has(cell)
          or (run.start <= cell < run.end and covers(other.runs[..at], cell)))
    }

    @extend(max(run.start, other.runs[at].start), min(run.end, other.runs[at].end))
    at += 1
  }
}

pub fn Cells.union(self, other: Cells) -> Cells {
  claim every cell: Int { result.has(cell) == (@has(cell) or other.has(cell)) }

  var either = Cells {}, mine: Size = 0, theirs: Size = 0
  while mine < @runs.size or theirs < other.runs.size {
    invariant mine <= @runs.size and theirs <= other.runs.size
    invariant every done in either.runs {
      (mine == @runs.size or done.start <= @runs[mine].start)
        and (theirs == other.runs.size or done.start <= other.runs[theirs].start)
    }

    invariant every cell: Int {
      either.has(cell) == (covers(@runs[..mine], cell) or covers(other.runs[..theirs], cell))
    }

    is_mine_next = theirs >= other.runs.size
      or (mine < @runs.size and @runs[mine].start <= other.runs[theirs].start)
    if is_mine_next {
      either.extend(@runs[mine].start, @runs[mine].end)
      mine += 1
    } else {
      either.extend(other.runs[theirs].start, other.runs[theirs].end)
      theirs += 1
    }
  }

  either
}

pub fn Cells.without(self, other: Cells) -> Cells {
  claim every cell: Int { result.has(cell) == (@has(cell) and not other.has(cell)) }

  @intersection(other.complement())
}

// This searches `self`, so it's quick even if that holds a whole survey.
pub fn Cells.has_all(self, other: Cells) -> Bool {
  claim result == every cell: Int {
    if other.has(cell) { @has(cell) }
  }

  other.runs.all(run => @has_run(run))
}

fn Cells.has_run(self, run: Run) -> Bool {
  claim result == every cell in run.start..run.end { @has(cell) }

  at = @runs.partition_point(each => each.end <= run.start)

  // Runs never touch, so no two can share the job of covering `run`.
  prove if at < @runs.size { not @has(@runs[at].end) }
  at < @runs.size and @runs[at].start <= run.start and run.end <= @runs[at].end
}
