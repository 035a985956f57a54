// Joins the modules' claims, to state the rules on area, new damage and lasting damage by the
// files' records alone. Nothing here runs.

import ./cells { Cells, Coordinate, cell_at, cell_limit, count_covered, count_in_both, row_length }
import ./format { Record, SurveyFile }
import ./geometry/distance { Reach }
import ./history
import ./regions { holds }
import ./sightings
import ./spread
import ./surveys { Survey, of_kind, shows_damaged, shows_healthy, shows_surveyed }

// These three count a record's cells before `end`, one at a time.
spec fn area(record: Record, end: Int) -> Int {
  if end <= 0 { return 0 }
  (x, y) = ((end - 1) % row_length, (end - 1) / row_length)
  area(record, end - 1) + Int(holds(record, x, y))
}

spec fn area_surveyed(record: Record, last: SurveyFile, end: Int) -> Int {
  if end <= 0 { return 0 }
  (x, y) = ((end - 1) % row_length, (end - 1) / row_length)
  area_surveyed(record, last, end - 1) + Int(holds(record, x, y) and shows_surveyed(last, x, y))
}

spec fn area_healthy(record: Record, last: SurveyFile, end: Int) -> Int {
  claim 0 <= result <= area_surveyed(record, last, end)

  if end <= 0 { return 0 }
  (x, y) = ((end - 1) % row_length, (end - 1) / row_length)
  area_healthy(record, last, end - 1) + Int(holds(record, x, y) and shows_healthy(last, x, y))
}

// This is about any patch of any file: the one at `index` among the patches of `files[at]`.
// The figures are the same with any reach, or none.
pub proof fn figures_follow_from_records(
  files: [SurveyFile],
  series: [Survey],
  reach: Reach?,
  at: Size,
  index: Size,
) {
  require series.size == files.size, every i, file in files { series[i].is_read_from(file) }
  require every i in 1..series.size { series[i - 1].year < series[i].year }
  require at < files.size, index < of_kind(files[at].records, :patch).size

  spec record = of_kind(files[at].records, :patch)[index]
  spec has_last_year = at > 0 and files[at - 1].year + 1 == files[at].year

  // A patch's area is its count of cells, and is 0 if one of its outlines is open.
  claim if history.follow(series, reach) returns years {
    years[at].patches[index].damage.area == area(record, cell_limit)
  }

  claim if history.follow(series, reach) returns years
      and any outline in record.outlines { not outline.closes() } {
    years[at].patches[index].damage.area == 0
  }

  // Its new damage is those of its cells that last year's file shows as healthy.
  claim if history.follow(series, reach) returns years {
    years[at].patches[index].damage.new
      == if has_last_year { area_healthy(record, files[at - 1], cell_limit) } else { 0 }
  }

  // So no more of it is called new than was surveyed last year.
  claim if history.follow(series, reach) returns years {
    years[at].patches[index].damage.new
      <= if has_last_year { area_surveyed(record, files[at - 1], cell_limit) } else { 0 }
  }

  prove series[at].is_read_from(files[at])
  spec filled = series[at].patches[index].cells
  cells_give_area(filled, record, cell_limit)
  if at > 0 {
    prove series[at - 1].is_read_from(files[at - 1])
    cells_give_area_healthy(filled, record, series[at - 1].healthy, files[at - 1], cell_limit)
  }
}

proof fn cells_give_area(filled: Cells, record: Record, end: Int) {
  require every x: Coordinate, y: Coordinate { filled.has(cell_at(x, y)) == holds(record, x, y) }
  require end <= cell_limit
  claim count_covered(filled.runs, end) == area(record, end)
  claim regions.is_sound(record) or area(record, end) == 0
  decreases end

  if end > 0 { cells_give_area(filled, record, end - 1) }
}

proof fn cells_give_area_healthy(
  filled: Cells,
  record: Record,
  healthy: Cells,
  last: SurveyFile,
  end: Int,
) {
  require every x: Coordinate, y: Coordinate { filled.has(cell_at(x, y)) == holds(record, x, y) }
  require every x: Coordinate, y: Coordinate {
    healthy.has(cell_at(x, y)) == shows_healthy(last, x, y)
  }

  require end <= cell_limit
  claim count_in_both(filled, healthy, end) == area_healthy(record, last, end)
  decreases end

  if end > 0 {
    cells_give_area_healthy(filled, record, healthy, last, end - 1)
  }
}

// One of the files shows the cell as damaged, and none after it shows it as healthy.
spec fn last_shown_damaged(past: [SurveyFile], x: Int, y: Int) -> Bool {
  last = past.last() else return false
  shows_damaged(last, x, y)
    or (not shows_healthy(last, x, y) and last_shown_damaged(past[..past.size - 1], x, y))
}

spec fn area_lasting(record: Record, past: [SurveyFile], end: Int) -> Int {
  if end <= 0 { return 0 }
  (x, y) = ((end - 1) % row_length, (end - 1) / row_length)
  area_lasting(record, past, end - 1) + Int(holds(record, x, y) and last_shown_damaged(past, x, y))
}

// A patch's lasting cells are those that were damaged when an earlier file last showed them.
pub proof fn lasting_follows_from_records(
  files: [SurveyFile],
  series: [Survey],
  reach: Reach?,
  at: Size,
  index: Size,
) {
  require series.size == files.size, every i, file in files { series[i].is_read_from(file) }
  require every i in 1..series.size { series[i - 1].year < series[i].year }
  require at < files.size, index < of_kind(files[at].records, :patch).size

  spec record = of_kind(files[at].records, :patch)[index]
  claim if history.follow(series, reach) returns years {
    years[at].patches[index].damage.lasting == area_lasting(record, files[..at], cell_limit)
  }

  spec filled = series[at].patches[index].cells
  cells_give_area_lasting(filled, record, series[..at], files[..at], cell_limit)
}

proof fn cells_give_area_lasting(
  filled: Cells,
  record: Record,
  past: [Survey],
  files: [SurveyFile],
  end: Int,
) {
  require every x: Coordinate, y: Coordinate { filled.has(cell_at(x, y)) == holds(record, x, y) }
  require past.size == files.size, every i, file in files { past[i].is_read_from(file) }
  require end <= cell_limit
  claim spread.count_lasting(filled, past, end) == area_lasting(record, files, end)
  decreases end

  if end > 0 {
    files_give_sightings(past, files, (end - 1) % row_length, (end - 1) / row_length)
    cells_give_area_lasting(filled, record, past, files, end - 1)
  }
}

proof fn files_give_sightings(past: [Survey], files: [SurveyFile], x: Coordinate, y: Coordinate) {
  require past.size == files.size, every i, file in files { past[i].is_read_from(file) }
  claim sightings.was_damaged(past, cell_at(x, y)) == last_shown_damaged(files, x, y)
  decreases past.size

  if past.size > 0 {
    files_give_sightings(past[..past.size - 1], files[..past.size - 1], x, y)
  }
}
