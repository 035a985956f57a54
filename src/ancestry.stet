// Matches patches between surveys by the cells that they share.

import ./cells { Run }
import ./regions { Region }

// `first` and `second` are places in the two lists of patches.
pub data Overlap { first: Size, second: Size, cells: Int }

data PatchRun { run: Run, side: Size, patch: Size }

// Lists each pair that shares a cell, in order. It sweeps the grid once, and doesn't try every
// pair.
pub fn overlaps(first: [Region], second: [Region]) -> List<Overlap> {
  var runs = runs_of(first, 0) + runs_of(second, 1)
  runs.sort_by_int(each => each.run.start)

  var counts = Map<(Size, Size), Int>()
  var begun = [List<PatchRun>(), List<PatchRun>()]
  for next in runs {
    edit others = begun[1 - next.side]
    others.retain(other => other.run.end > next.run.start)
    for other in others {
      pair = if next.side == 0 { (next.patch, other.patch) } else { (other.patch, next.patch) }
      counts.get_or_insert(pair, 0) += min(next.run.end, other.run.end) - next.run.start
    }

    begun[next.side].push(next)
  }

  var found = counts.map((pair, cells) => Overlap { first: pair.0, second: pair.1, cells })
  found.sort_by(overlap => (overlap.first, overlap.second))
  found
}

fn runs_of(patches: [Region], side: Size) -> List<PatchRun> {
  var runs = List<PatchRun>()
  for patch, region in patches {
    for run in region.cells.runs { runs.push(PatchRun { run, side, patch }) }
  }

  runs
}

// `index` is the parent's place in the survey before, and `shared` counts the cells in both.
pub data Parent { index: Size, shared: Int }

pub data Family { parents: List<List<Parent>>, child_counts: List<Int> }

// Returns the parents of each patch `now`, and how many children each one from `before` has.
pub fn match_patches(before: [Region], now: [Region]) -> Family {
  var parents = List.filled(now.size, List<Parent>()), child_counts = List.filled(before.size, 0)
  for overlap in overlaps(before, now) {
    parents[overlap.second].push(Parent { index: overlap.first, shared: overlap.cells })
    child_counts[overlap.first] += 1
  }

  Family { parents, child_counts }
}

pub table Origin   | label: Str {
  outbreak         | "new outbreak"
  first_seen       | "first seen"
  continued        | "continues"
  spread           | "spread from"
  split            | "split from"
  merged           | "merged from"
  split_and_merged | "split and merged from"
}

// How much of a patch is newly damaged.
pub type Newness = nothing_new | partly_new | all_new

// A sibling is another patch that has one of the same parents.
pub table origin(parent_count: Size, has_sibling: Bool, newness: Newness) -> Origin {
  0 | _     | :all_new     => :outbreak
  0 | _     | _            => :first_seen
  1 | true  | _            => :split
  1 | false | :nothing_new => :continued
  1 | false | _            => :spread
  _ | true  | _            => :split_and_merged
  _ | false | _            => :merged
}

// A patch that may have been there all along isn't called an outbreak.
claim every parent_count: Size, has_sibling: Bool, newness: Newness {
  (origin(parent_count, has_sibling, newness) == :outbreak)
    == (parent_count == 0 and newness == :all_new)
}
