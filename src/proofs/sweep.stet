// Why the sweep in `overlaps` counts the cells that two patches share. It always has the count for
// the runs that it has passed, and the next run adds its overlap with each of those.
part of ancestry

// How many of one patch's runs cover a cell.
spec fn depth(runs: [PatchRun], side: Int, patch: Int, cell: Int) -> Int {
  runs.count(
    each => each.side == side and each.patch == patch and each.run.start <= cell < each.run.end
  )
}

// The cells before `end` where runs of the two patches meet.
spec fn meetings(runs: [PatchRun], first: Int, second: Int, end: Int) -> Int {
  claim if runs.size == 0 { result == 0 }
  decreases end

  if end <= 0 { return 0 }
  meetings(runs, first, second, end - 1)
    + depth(runs, 0, first, end - 1) * depth(runs, 1, second, end - 1)
}

spec fn common_length(a: Run, b: Run, end: Int) -> Int {
  max(min(end, min(a.end, b.end)) - max(a.start, b.start), 0)
}

// The cells before `end` where `run` meets one patch's runs.
spec fn met_by(run: Run, runs: [PatchRun], side: Int, patch: Int, end: Int) -> Int {
  runs.sum(each => if each.side == side and each.patch == patch {
    common_length(run, each.run, end)
  } else {
    0
  })
}

// What `next` adds to the meetings of two patches.
spec fn added_by(next: PatchRun, runs: [PatchRun], first: Int, second: Int, end: Int) -> Int {
  if next.side == 0 and next.patch == first { return met_by(next.run, runs, 1, second, end) }
  if next.side == 1 and next.patch == second { return met_by(next.run, runs, 0, first, end) }
  0
}

// Of one side's runs in `passed`, `begun` has all that a run from `reached` on could meet.
spec fn stands_for(begun: [PatchRun], passed: [PatchRun], side: Int, reached: Int) -> Bool {
  (every each in begun { each.side == side and each.run.start <= reached })
    and every run: Run, patch: Size {
      if run.start >= reached {
        met_by(run, begun, side, patch, cell_limit) == met_by(run, passed, side, patch, cell_limit)
      }
    }
}

proof fn one_more_cell(run: Run, runs: [PatchRun], side: Int, patch: Int, end: Int) {
  claim met_by(run, runs, side, patch, end)
    == met_by(run, runs, side, patch, end - 1)
      + if run.start < end <= run.end { depth(runs, side, patch, end - 1) } else { 0 }
  claim if end <= 0 { met_by(run, runs, side, patch, end) == 0 }
  decreases runs.size

  if runs.size > 0 { one_more_cell(run, runs[..runs.size - 1], side, patch, end) }
}

proof fn one_more_run(runs: [PatchRun], at: Int, first: Int, second: Int, end: Int) {
  require 0 <= at < runs.size
  claim meetings(runs[..at + 1], first, second, end)
    == meetings(runs[..at], first, second, end) + added_by(runs[at], runs[..at], first, second, end)
  decreases end

  one_more_cell(runs[at].run, runs[..at], 0, first, end)
  one_more_cell(runs[at].run, runs[..at], 1, second, end)
  if end > 0 { one_more_run(runs, at, first, second, end - 1) }
}

// Whether `runs` covers each patch's cells once for that side, and no others.
spec fn lays_out(runs: [PatchRun], patches: [Region], side: Int) -> Bool {
  every patch: Size, cell: Int {
    depth(runs, side, patch, cell) == Int(patch < patches.size and patches[patch].cells.has(cell))
  }
}

proof fn meetings_are_shared_cells(
  runs: [PatchRun],
  firsts: [Region],
  seconds: [Region],
  first: Size,
  second: Size,
  end: Int,
) {
  require lays_out(runs, firsts, 0), lays_out(runs, seconds, 1)
  require end <= cell_limit
  claim meetings(runs, first, second, end)
    == if first < firsts.size and second < seconds.size {
      count_in_both(firsts[first].cells, seconds[second].cells, end)
    } else {
      0
    }

  decreases end

  if end > 0 {
    meetings_are_shared_cells(runs, firsts, seconds, first, second, end - 1)
  }
}
