// Finds where a patch with no parent may have come from: the nearest patch of the survey before.

part proofs/nearest

import ./ancestry { Parent }
import ./cells { Cell, Cells, Coordinate, cell_at, last_point }
import ./distance { Direction, Reach, Span, are_within }
import ./regions { Region }

// `index` is the source's place in the survey before, and `direction` leads from it to the patch.
pub data Source { index: Size, number: u32, squared_distance: Size, direction: Direction? }

// No patch is nearer to `area` than this one, or as near with a lower number.
spec fn is_nearest(index: Int, squared: Int, before: [Region], area: Cells) -> Bool {
  0 <= index < before.size
    and are_within(area, before[index].cells, squared)
    and every other in before {
      not are_within(area, other.cells, squared - 1)
        and (other.number >= before[index].number or not are_within(area, other.cells, squared))
    }
}

// `source` is the nearest patch within reach of `area`, and is only none if there isn't one.
pub spec fn is_source(source: Source?, before: [Region], area: Cells, reach: Int) -> Bool {
  opaque

  if source is some(found) {
    is_nearest(found.index, found.squared_distance, before, area)
      and found.number == before[found.index].number
      and found.squared_distance <= reach * reach
  } else {
    every patch in before { not are_within(area, patch.cells, reach * reach) }
  }
}

// Returns the source of each patch `now`, whose parents are in `parents`. A patch with a parent, or
// with a cell in `lasting`, was there already and has none.
pub fn find(
  before: [Region],
  now: [Region],
  parents: [List<Parent>],
  lasting: Cells,
  reach: Reach,
) -> List<Source?> {
  proved require parents.size == now.size
  claim result.size == now.size
  claim every at, patch in now {
    if parents[at].is_empty() and not patch.cells.meets(lasting) {
      is_source(result[at], before, patch.cells, reach)
    } else {
      result[at] is none
    }
  }

  finder = Finder(before)

  // A large patch may be the source of thousands, so it's only measured once.
  middles = before.map(patch => distance.middle_of(patch.cells))
  List.filled_by(now.size, at => {
    if not parents[at].is_empty() { return none }
    if now[at].cells.intersection(lasting).area() > 0 { return none }
    Nearest { index, number, squared_distance } = try finder.nearest(now[at].cells, reach)
    from = middles[index] else panic("a source has cells")
    to = distance.middle_of(now[at].cells) else panic("a patch that has a source has cells")
    Source { index, number, squared_distance, direction: distance.direction(from, to) }
  })
}

data Nearest { index: Size, number: u32, squared_distance: Size }

data PatchSpan { span: Span, index: Size, number: u32 }

// A survey's patches, arranged so that a search only looks at the ground around its own patch.
type Finder {
  spans: List<PatchSpan>,  // in the order of their first cells

  // The last cell of any span so far. Patches may overlap, so the spans' own aren't in order.
  furthest: List<Cell>,
}
  claim @furthest.size == @spans.size
  claim every j in 0..@spans.size {
    every i in 0..=j {
      @spans[i].first() <= @spans[j].first() and @spans[i].last() <= @furthest[j]
    }
  }

fn PatchSpan.first(self) -> Cell { cell_at(@span.west, @span.y) }
fn PatchSpan.last(self) -> Cell { cell_at(@span.east, @span.y) }

fn Finder.new(patches: [Region]) -> Finder {
  claim lays_out(result.spans, patches)

  var spans = List<PatchSpan>()
  for index, patch in patches {
    own = distance.spans_of(patch.cells)
    spans.append(own.map(span => PatchSpan { span, index, number: patch.number }))
  }

  spans.sort_by_int(each => each.first())
  var furthest = List<Cell>(), reached: Cell = 0
  for at, each in spans {
    invariant furthest.size == at
    invariant every i in 0..at { spans[i].last() <= reached }

    reached = max(reached, each.last())
    furthest.push(reached)
  }

  Finder { spans, furthest }
}

// The nearest patch within reach of `area`. A tie goes to the lower number.
fn Finder.nearest(self, area: Cells, reach: Reach) -> Nearest? {
  claim every patches: List<Region> {
    if lays_out(@spans, patches) { is_answer(result, patches, area, reach) }
  }

  var search = Search { limit: reach * reach, best: none }
  own = distance.spans_of(area)
  for at, span in own {
    // No patch is nearer to the spans that are done than the best so far.
    invariant every done in own[..at] {
      every each in @spans { search.rules_out(done, each) }
    }

    @search_around(span, edit search)
  }

  prove every patches: List<Region> {
    if lays_out(@spans, patches) { is_answer(search.best, patches, area, reach) }
  } by {
    search_is_complete(search, own, area, @spans, patches, reach)
  }

  search.best
}

// `limit` is the greatest squared distance that's still worth a look.
type Search { limit: Size, best: Nearest? }
  claim if @best is some(best) { best.squared_distance == @limit }

fn Search.consider(edit self, candidate: Nearest) {
  if candidate.squared_distance > @limit { return }
  if @best is some(best)
      and candidate.squared_distance == @limit
      and best.number <= candidate.number {
    return
  }

  @limit = candidate.squared_distance
  @best = candidate
}

// The closest rows come first, so that what they hold narrows the rest of the search.
fn Finder.search_around(self, span: Span, edit search: Search) {
  claim search.follows(old search, span, @spans)
  claim every each in @spans { search.rules_out(span, each) }

  var rows = 0
  while rows * rows <= search.limit {
    invariant every each in @spans {
      if -rows < each.span.y - span.y < rows { search.rules_out(span, each) }
    }

    across = (search.limit - rows * rows).isqrt()
    prove every each in @spans {
      if (each.span.y == span.y - rows or each.span.y == span.y + rows)
          and not is_across(span, each.span, across) {
        span.squared_gap(each.span) > search.limit
      }
    }

    if span.y - rows >= 0 { @search_row(span, span.y - rows, across, edit search) }
    if rows > 0 and span.y + rows <= last_point {
      @search_row(span, span.y + rows, across, edit search)
    }

    rows += 1
  }
}

// Considers the patches in row `y` that are at most `across` columns from the span.
fn Finder.search_row(self, span: Span, y: Coordinate, across: Size, edit search: Search) {
  claim search.follows(old search, span, @spans)
  claim every each in @spans {
    if each.span.y == y and is_across(span, each.span, across) { search.rules_out(span, each) }
  }

  first = cell_at(max(span.west - across, 0), y)
  last = cell_at(min(span.east + across, last_point), y)
  start = @furthest.partition_point(cell => cell < first)
  prove every i in 0..start { @spans[i].last() < first }
  for at in start..@spans.size {
    each = @spans[at]
    if each.first() > last { return }
    squared_distance = span.squared_distance(each.span)
    search.consider(Nearest { index: each.index, number: each.number, squared_distance })
  }
}
