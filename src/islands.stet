// Finds the healthy ground that a patch surrounds.
//
// Cells that touch at a corner form a wall, as they do for the old writer. So an island stays an
// island if it touches the outside at a corner, and two that touch each other there are still two.

import graph { UnionFind }
import ./cells { Cells, Run, row_length, row_of }

pub data Islands { count: Int, area: Int }

// An island is the healthy ground in one of the patch's holes.
pub fn of(patch: Cells, healthy: Cells) -> Islands {
  gaps = patch.complement().runs
  outside = gaps.size
  var groups = UnionFind(), below = 0
  for at, gap in gaps {
    if reaches_border(gap) { _ = groups.union(at, outside) }

    // Join this gap to each one that lies directly south of it.
    while below < gaps.size and gaps[below].end <= gap.start + row_length { below += 1 }
    for next in below..gaps.size {
      if gaps[next].start >= gap.end + row_length { break }
      _ = groups.union(at, next)
    }
  }

  var roots = Set<Int>(), area = 0
  for at, gap in gaps {
    root = groups.find(at)
    if root == groups.find(outside) { continue }
    healthy_cells = cells.covered_by([gap]).intersection(healthy).area()
    if healthy_cells > 0 { _ = roots.add(root) }
    area += healthy_cells
  }

  Islands { count: roots.size, area }
}

// A gap that reaches the west, east or south border runs on from one row to the next.
fn reaches_border(gap: Run) -> Bool {
  row_of(gap.start) == 0 or row_of(gap.start) != row_of(gap.end)
}
