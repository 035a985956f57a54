// One year's survey, and what it says about each cell.

import ./cells { Cells, Coordinate, cell_at }
import ./format { Kind, Record, SurveyFile }
import ./regions { Region }

pub type Survey {
  pub readonly year: u16,
  pub readonly blocks: List<Region>,
  pub readonly patches: List<Region>,
  pub readonly damaged: Cells,
  pub readonly healthy: Cells,
}
  claim every cell: Int { @damaged.has(cell) == any_holds(@patches, cell) }

  // Ground is only known to be healthy if it was surveyed, is in no patch and isn't in doubt.
  claim every cell: Int {
    @healthy.has(cell)
      == (any_holds(@blocks, cell)
        and not any_holds(@patches, cell)
        and not any_doubts(@blocks, cell)
        and not any_doubts(@patches, cell))
  }

pub spec fn Survey.saw(self, cell: Int) -> Bool { @damaged.has(cell) or @healthy.has(cell) }

pub spec fn any_holds(regions: [Region], cell: Int) -> Bool {
  any region in regions { region.cells.has(cell) }
}

pub spec fn any_doubts(regions: [Region], cell: Int) -> Bool {
  any region in regions { region.doubtful.has(cell) }
}

pub spec fn of_kind(records: [Record], kind: Kind) -> [Record] {
  records.filter(record => record.kind == kind)
}

pub spec fn are_read_from(found: [Region], records: [Record]) -> Bool {
  found.size == records.size and every at, region in found { region.is_read_from(records[at]) }
}

// These three say what a file's own records show at cell (x, y).
pub spec fn shows_surveyed(file: SurveyFile, x: Int, y: Int) -> Bool {
  any record in of_kind(file.records, :block) { regions.holds(record, x, y) }
}

pub spec fn shows_damaged(file: SurveyFile, x: Int, y: Int) -> Bool {
  any record in of_kind(file.records, :patch) { regions.holds(record, x, y) }
}

pub spec fn shows_healthy(file: SurveyFile, x: Int, y: Int) -> Bool {
  shows_surveyed(file, x, y)
    and not shows_damaged(file, x, y)
    and not (any record in of_kind(file.records, :block) { regions.puts_in_doubt(record, x, y) })
    and not any record in of_kind(file.records, :patch) { regions.puts_in_doubt(record, x, y) }
}

// Each record is one region of its own kind, in the file's order, and the ground is as they show
// it.
pub spec fn Survey.is_read_from(self, file: SurveyFile) -> Bool {
  opaque

  @year == file.year
    and are_read_from(@blocks, of_kind(file.records, :block))
    and are_read_from(@patches, of_kind(file.records, :patch))
    and (every x: Coordinate, y: Coordinate {
      @damaged.has(cell_at(x, y)) == shows_damaged(file, x, y)
    })
    and (every x: Coordinate, y: Coordinate {
      @healthy.has(cell_at(x, y)) == shows_healthy(file, x, y)
    })
}

pub fn Survey.new(file: SurveyFile) -> Survey {
  claim result.is_read_from(file)

  var blocks = List<Region>(), patches = List<Region>()
  for at, record in file.records {
    invariant are_read_from(blocks, of_kind(file.records[..at], :block))
    invariant are_read_from(patches, of_kind(file.records[..at], :patch))

    match record.kind {
      :block => blocks.push(Region(record))
      :patch => patches.push(Region(record))
    }
  }

  damaged = cells_of(patches)
  healthy = cells_of(blocks)
    .without(doubtful_cells_of(blocks).union(doubtful_cells_of(patches)))
    .without(damaged)
  Survey { year: file.year, blocks, patches, damaged, healthy }
}

fn cells_of(regions: [Region]) -> Cells {
  claim every cell: Int { result.has(cell) == any_holds(regions, cell) }

  cells.covered_by(regions.flat_map(region => region.cells.runs))
}

fn doubtful_cells_of(regions: [Region]) -> Cells {
  claim every cell: Int { result.has(cell) == any_doubts(regions, cell) }

  cells.covered_by(regions.flat_map(region => region.doubtful.runs))
}
