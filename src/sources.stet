// Finds where a patch with no parent may have come from: the nearest patch of the survey before.

import ./ancestry { Parent }
import ./cells { Cells }
import ./geometry/compass { Direction }
import ./geometry/distance { Reach }
import ./geometry/neighbours { Finder, Neighbour }
import ./regions { Region }

// `patch` is in the survey before, and `direction` leads from it to the patch whose source it is.
pub data Source { patch: Neighbour, direction: Direction? }

pub spec fn is_source(source: Source?, before: [Region], area: Cells, reach: Int) -> Bool {
  opaque

  neighbours.is_answer(source?.patch, before, area, reach)
}

// Returns the source of each patch `now`, whose parents are in `parents`. A patch with a parent, or
// with a cell in `lasting`, was there already and has none.
pub fn find(
  before: [Region],
  now: [Region],
  parents: [List<Parent>],
  lasting: Cells,
  reach: Reach,
) -> List<Source?> {
  proved require parents.size == now.size
  claim result.size == now.size
  claim every at, patch in now {
    if parents[at].is_empty() and not patch.cells.meets(lasting) {
      is_source(result[at], before, patch.cells, reach)
    } else {
      result[at] is none
    }
  }

  finder = Finder(before)

  // A large patch may be the source of thousands, so it's only measured once.
  middles = before.map(patch => compass.middle_of(patch.cells))
  List.filled_by(now.size, at => {
    if not parents[at].is_empty() { return none }
    if now[at].cells.intersection(lasting).area() > 0 { return none }
    nearest = try finder.nearest(now[at].cells, reach)
    from = middles[nearest.index] else panic("a source has cells")
    to = compass.middle_of(now[at].cells) else panic("a patch that has a source has cells")
    Source { patch: nearest, direction: compass.direction(from, to) }
  })
}
