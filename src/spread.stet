// Sorts damaged cells by what earlier surveys said about them.

import ./cells { Cells, cell_limit, row_length }
import ./geometry/circles
import ./geometry/distance { Reach }
import ./sightings { was_damaged }
import ./surveys { Survey, any_holds, any_doubts }

pub data Damage {
  area: Int,
  new: Int,      // surveyed and healthy last year
  lasting: Int,  // damaged when it was last seen
  undated: Int,  // nobody can say when
}

// `before` is the latest survey before `year`, if there is one.
pub fn newly_damaged(damaged: Cells, year: u16, before: read Survey?) -> Cells {
  // Ground that wasn't surveyed last year is never called newly damaged. Nor is ground that was
  // damaged or in doubt then.
  claim every cell: Int {
    if result.has(cell) {
      before is some(last)
        and last.year + 1 == year
        and any_holds(last.blocks, cell)
        and not any_holds(last.patches, cell)
        and not any_doubts(last.blocks, cell)
        and not any_doubts(last.patches, cell)
    }
  }

  // No new damage is missed, and none is made up.
  claim if before is some(last) and last.year + 1 == year {
    every cell: Int {
      result.has(cell) == (damaged.has(cell) and last.healthy.has(cell))
    }
  }

  last = before else return Cells()
  if Int(last.year) + 1 != year { return Cells() }
  damaged.intersection(last.healthy)
}

// Whether `area` and `new` are right for `damaged`, by counting a cell at a time, and all add up.
pub spec fn Damage.measures(self, damaged: Cells, year: u16, before: read Survey?) -> Bool {
  @area == damaged.count()
    and @new
      == (if before is some(last) and last.year + 1 == year {
        damaged.count_shared(last.healthy)
      } else {
        0
      })
    and @new + @lasting + @undated == @area
}

// Counts the cells of `damaged` before `end` that were damaged when last seen, one at a time.
pub spec fn count_lasting(damaged: Cells, past: [Survey], end: Int) -> Int {
  if end <= 0 { return 0 }
  count_lasting(damaged, past, end - 1) + Int(damaged.has(end - 1) and was_damaged(past, end - 1))
}

// `lasting_cells` are those of the whole survey.
pub fn measure(damaged: Cells, year: u16, before: read Survey?, lasting_cells: Cells) -> Damage {
  claim result.area == damaged.count()
  claim result.new == newly_damaged(damaged, year, before).count()
  claim result.lasting == damaged.count_shared(lasting_cells)
  claim result.measures(damaged, year, before)

  // No cell is counted as both new and lasting, which would leave a negative number undated.
  claim result.undated >= 0 or (before is some(last) and lasting_cells.meets(last.healthy))

  area = damaged.area()
  new = newly_damaged(damaged, year, before).area()
  lasting = damaged.intersection(lasting_cells).area()
  Damage { area, new, lasting, undated: area - new - lasting }
}

// Counts the cells of `target` before `end` that are within reach of `area`, one at a time.
spec fn count_reached(target: Cells, area: Cells, reach: Int, end: Int) -> Int {
  if end <= 0 { return 0 }
  (x, y) = ((end - 1) % row_length, (end - 1) / row_length)
  count_reached(target, area, reach, end - 1)
    + Int(target.has(end - 1) and distance.reaches(area, x, y, reach))
}

fn area_reached(target: Cells, area: Cells, reach: Reach) -> Int {
  claim result == count_reached(target, area, reach, cell_limit)

  nearby = circles.around(area, reach)
  target.intersection(nearby).area()
}

// `count` is the number of the survey's healthy cells that are within reach of its own damage.
pub spec fn is_at_risk(count: Int?, survey: Survey, reach: Int) -> Bool {
  count is some(found) and found == count_reached(survey.healthy, survey.damaged, reach, cell_limit)
}

pub fn at_risk(survey: Survey, reach: Reach) -> Int {
  claim is_at_risk(result, survey, reach)

  area_reached(survey.healthy, survey.damaged, reach)
}

// `count` is the number of new cells within reach of last year's damage, if there's a survey from
// then.
pub spec fn is_new_within_reach(
  count: Int?,
  survey: Survey,
  before: read Survey?,
  reach: Int,
) -> Bool {
  if before is some(last) and last.year + 1 == survey.year {
    count is some(found)
      and found == count_reached(
        newly_damaged(survey.damaged, survey.year, before),
        last.damaged,
        reach,
        cell_limit,
      )
  } else {
    count is none
  }
}

pub fn new_within_reach(survey: Survey, before: read Survey?, reach: Reach) -> Int? {
  claim is_new_within_reach(result, survey, before, reach)

  last = try before
  if Int(last.year) + 1 != survey.year { return none }
  area_reached(newly_damaged(survey.damaged, survey.year, before), last.damaged, reach)
}
