// One year's survey, and what it says about each cell.

import ./cells { Cells, Run, covers }
import ./format { SurveyFile }
import ./regions { Region }

pub type Survey {
  pub readonly year: u16,
  pub readonly blocks: List<Region>,
  pub readonly patches: List<Region>,
  pub readonly damaged: Cells,
  pub readonly healthy: Cells,
}
  claim every cell: Int { @damaged.has(cell) == any_holds(@patches, cell) }

  // Ground is only known to be healthy if it was surveyed, and no patch could be there.
  claim every cell: Int {
    @healthy.has(cell)
      == (any_holds(@blocks, cell)
        and not any_holds(@patches, cell)
        and not any_may_hold(@patches, cell))
  }

pub spec fn any_holds(regions: [Region], cell: Int) -> Bool {
  any region in regions { region.cells.has(cell) }
}

pub spec fn any_may_hold(regions: [Region], cell: Int) -> Bool {
  any region in regions { region.doubtful.has(cell) }
}

pub fn Survey.new(file: SurveyFile) -> Survey {
  claim result.year == file.year

  var blocks = List<Region>(), patches = List<Region>()
  for record in file.records {
    match record.kind {
      :block => blocks.push(Region(record))
      :patch => patches.push(Region(record))
    }
  }

  damaged = cells_of(patches)
  healthy = cells_of(blocks).without(damaged).without(doubtful_cells_of(patches))
  Survey { year: file.year, blocks, patches, damaged, healthy }
}

fn cells_of(regions: [Region]) -> Cells {
  claim every cell: Int { result.has(cell) == any_holds(regions, cell) }

  cells.covered_by(regions.flat_map(region => region.cells.runs))
}

fn doubtful_cells_of(regions: [Region]) -> Cells {
  claim every cell: Int { result.has(cell) == any_may_hold(regions, cell) }

  cells.covered_by(regions.flat_map(region => region.doubtful.runs))
}
