// Matches patches between surveys by the cells that they share.

part proofs/sweep

import ./cells { Run, cell_limit, count_in_both, covers }
import ./regions { Region }
import ./origins

// `first` and `second` are places in the two lists of patches.
pub data Overlap { first: Size, second: Size, cells: Int }

data PatchRun { run: Run, side: Size, patch: Size }

// Lists each pair that shares a cell, in order. It sweeps the grid once, and doesn't try every
// pair.
pub fn overlaps(first: [Region], second: [Region]) -> List<Overlap> {
  claim every overlap in result {
    overlap.first < first.size
      and overlap.second < second.size
      and overlap.cells > 0
      and overlap.cells == first[overlap.first].cells.count_shared(second[overlap.second].cells)
  }

  claim every i in 0..first.size {
    every j in 0..second.size {
      if first[i].cells.count_shared(second[j].cells) > 0 {
        any overlap in result { overlap.first == i and overlap.second == j }
      }
    }
  }

  claim every j in 0..result.size {
    every i in 0..j {
      (result[i].first, result[i].second) < (result[j].first, result[j].second)
    }
  }

  counts = shared_counts(first, second)
  var found = counts.map((pair, count) => Overlap { first: pair.0, second: pair.1, cells: count })
  found.sort_by(overlap => (overlap.first, overlap.second))
  found
}

// How many cells each pair of patches shares, for the pairs that share any.
type Counts = Map<(Size, Size), Int>

spec fn count_for(counts: Counts, first: Size, second: Size) -> Int {
  counts.get((first, second)) else 0
}

fn shared_counts(first: [Region], second: [Region]) -> Counts {
  claim every pair, count in result { count > 0 and pair.0 < first.size and pair.1 < second.size }
  claim every i: Size, j: Size {
    if i < first.size and j < second.size {
      count_for(result, i, j) == first[i].cells.count_shared(second[j].cells)
    }
  }

  runs = sorted_runs(first, second)
  prove every i: Size, j: Size {
    meetings(runs, i, j, cell_limit)
      == if i < first.size and j < second.size {
        first[i].cells.count_shared(second[j].cells)
      } else {
        0
      }
  } by {
    meetings_are_shared_cells(runs, first, second, i, j, cell_limit)
  }

  sweep(runs)
}

spec fn are_ready_to_sweep(runs: [PatchRun]) -> Bool {
  every j in 0..runs.size {
    runs[j].side <= 1 and every i in 0..j { runs[i].run.start <= runs[j].run.start }
  }
}

fn sorted_runs(first: [Region], second: [Region]) -> List<PatchRun> {
  claim lays_out(result, first, 0) and lays_out(result, second, 1)
  claim are_ready_to_sweep(result)

  var runs = runs_of(first, 0) + runs_of(second, 1)
  runs.sort_by_int(each => each.run.start)
  runs
}

fn sweep(runs: [PatchRun]) -> Counts {
  proved require are_ready_to_sweep(runs)
  claim every _, count in result { count > 0 }
  claim every i: Size, j: Size { count_for(result, i, j) == meetings(runs, i, j, cell_limit) }

  var counts: Counts = Map()
  var begun = [List<PatchRun>(), List<PatchRun>()]
  spec var reached = 0
  for at, next in runs {
    // The counts are right for the runs that the sweep has passed.
    invariant every i: Size, j: Size {
      count_for(counts, i, j) == meetings(runs[..at], i, j, cell_limit)
    }

    invariant reached == if at == 0 { 0 } else { runs[at - 1].run.start }
    invariant stands_for(begun[0], runs[..at], 0, reached)
    invariant stands_for(begun[1], runs[..at], 1, reached)

    drop_ended(edit begun[1 - next.side], next.run.start)
    count_overlaps(edit counts, next, begun[1 - next.side])
    prove every i: Size, j: Size {
      count_for(counts, i, j) == meetings(runs[..at + 1], i, j, cell_limit)
    } by {
      one_more_run(runs, at, i, j, cell_limit)
    }

    begun[next.side].push(next)
    spec reached = next.run.start
  }

  counts
}

fn drop_ended(edit runs: List<PatchRun>, reached: Int) {
  claim every each in runs { each.run.end > reached and (old runs).has(each) }
  claim every run: Run, side: Size, patch: Size {
    if run.start >= reached {
      met_by(run, runs, side, patch, cell_limit) == met_by(run, old runs, side, patch, cell_limit)
    }
  }

  runs.retain(each => each.run.end > reached)
}

fn count_overlaps(edit counts: Counts, next: PatchRun, others: [PatchRun]) {
  proved require next.side <= 1
  proved require every other in others {
    other.side == 1 - next.side and other.run.start <= next.run.start < other.run.end
  }

  proved require every _, count in counts { count > 0 }
  claim every _, count in counts { count > 0 }
  claim every i: Size, j: Size {
    count_for(counts, i, j)
      == count_for(old counts, i, j) + added_by(next, others, i, j, cell_limit)
  }

  for at, other in others {
    invariant every _, count in counts { count > 0 }
    invariant every i: Size, j: Size {
      count_for(counts, i, j)
        == count_for(old counts, i, j) + added_by(next, others[..at], i, j, cell_limit)
    }

    pair = if next.side == 0 { (next.patch, other.patch) } else { (other.patch, next.patch) }
    counts.get_or_insert(pair, 0) += min(next.run.end, other.run.end) - next.run.start
  }
}

fn runs_of(patches: [Region], side: Size) -> List<PatchRun> {
  claim every each in result { each.side == side }
  claim lays_out(result, patches, side)

  var runs = List<PatchRun>()
  for patch, region in patches {
    spec earlier = runs
    for at, run in region.cells.runs {
      invariant every which: Size, cell: Int {
        depth(runs, side, which, cell)
          == depth(earlier, side, which, cell)
            + Int(which == patch and covers(region.cells.runs[..at], cell))
      }

      runs.push(PatchRun { run, side, patch })
    }
  }

  runs
}

// `index` is the parent's place in the survey before, and `shared` counts the cells in both.
pub data Parent { index: Size, shared: Int }

pub data Family { parents: List<List<Parent>>, child_counts: List<Int> }

// `parents` has just those patches from `before` that share a cell with `child`, each once.
pub spec fn are_parents(parents: [Parent], before: [Region], child: Region) -> Bool {
  (every index, patch in before {
    patch.cells.meets(child.cells) == any parent in parents { parent.index == index }
  })
    and (every parent in parents {
      parent.index < before.size
        and parent.shared == before[parent.index].cells.count_shared(child.cells)
    })
    and every at in 1..parents.size { parents[at - 1].index < parents[at].index }
}

// Returns the parents of each patch `now`, and how many children each one from `before` has.
pub fn match_patches(before: [Region], now: [Region]) -> Family {
  claim result.parents.size == now.size
  claim every at, child in now { are_parents(result.parents[at], before, child) }

  var parents = List.filled(now.size, List<Parent>()), child_counts = List.filled(before.size, 0)
  found = overlaps(before, now)
  for at, overlap in found {
    invariant parents.size == now.size
    invariant every done in found[..at] {
      any parent in parents[done.second] { parent.index == done.first }
    }

    invariant every child, listed in parents {
      every parent in listed {
        any done in found[..at] {
          done.first == parent.index and done.second == child and done.cells == parent.shared
        }
      }
    }

    invariant every listed in parents {
      every i in 1..listed.size { listed[i - 1].index < listed[i].index }
    }

    parents[overlap.second].push(Parent { index: overlap.first, shared: overlap.cells })
    child_counts[overlap.first] += 1
  }

  Family { parents, child_counts }
}
