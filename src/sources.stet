// Finds where a patch with no parent may have come from: the nearest patch of the survey before.

import ./ancestry { Parent }
import ./cells { Cell, Cells, Coordinate, cell_at, last_point }
import ./distance { Direction, Reach, Span }
import ./regions { Region }

// `index` is the source's place in the survey before, and `direction` leads from it to the patch.
pub data Source { index: Size, number: u32, squared_distance: Size, direction: Direction? }

// Returns the source of each patch `now`, whose parents are in `parents`.
pub fn find(
  before: [Region],
  now: [Region],
  parents: [List<Parent>],
  reach: Reach,
) -> List<Source?> {
  finder = Finder(before)

  // A large patch may be the source of thousands, so it's only measured once.
  middles = before.map(patch => distance.middle_of(patch.cells))
  List.filled_by(now.size, at => {
    if not parents[at].is_empty() { return none }
    Nearest { index, number, squared_distance } = try finder.nearest(now[at].cells, reach)
    from = middles[index] else panic("a source has cells")
    to = distance.middle_of(now[at].cells) else panic("a patch that has a source has cells")
    Source { index, number, squared_distance, direction: distance.direction(from, to) }
  })
}

data Nearest { index: Size, number: u32, squared_distance: Size }

data PatchSpan { span: Span, index: Size, number: u32 }

// A survey's patches, arranged so that a search only looks at the ground around its own patch.
type Finder {
  spans: List<PatchSpan>,  // in the order of their first cells

  // The last cell of any span so far. Patches may overlap, so the spans' own aren't in order.
  furthest: List<Cell>,
}

fn PatchSpan.first(self) -> Cell { cell_at(@span.west, @span.y) }
fn PatchSpan.last(self) -> Cell { cell_at(@span.east, @span.y) }

fn Finder.new(patches: [Region]) -> Finder {
  var spans = List<PatchSpan>()
  for index, patch in patches {
    for span in distance.spans_of(patch.cells) {
      spans.push(PatchSpan { span, index, number: patch.number })
    }
  }

  spans.sort_by_int(each => each.first())
  var furthest = List<Cell>(), reached: Cell = 0
  for each in spans {
    reached = max(reached, each.last())
    furthest.push(reached)
  }

  Finder { spans, furthest }
}

// The nearest patch within reach of `area`. A tie goes to the lower number.
fn Finder.nearest(self, area: Cells, reach: Reach) -> Nearest? {
  var search = Search { limit: reach * reach, best: none }
  for span in distance.spans_of(area) { @search_around(span, edit search) }
  search.best
}

// `limit` is the greatest squared distance that's still worth a look.
type Search { limit: Size, best: Nearest? }

fn Search.consider(edit self, candidate: Nearest) {
  if candidate.squared_distance > @limit { return }
  if @best is some(best)
      and candidate.squared_distance == @limit
      and best.number <= candidate.number {
    return
  }

  @limit = candidate.squared_distance
  @best = candidate
}

// The closest rows come first, so that what they hold narrows the rest of the search.
fn Finder.search_around(self, span: Span, edit search: Search) {
  var rows = 0
  while rows * rows <= search.limit {
    across = (search.limit - rows * rows).isqrt()
    if span.y - rows >= 0 { @search_row(span, span.y - rows, across, edit search) }
    if rows > 0 and span.y + rows <= last_point {
      @search_row(span, span.y + rows, across, edit search)
    }

    rows += 1
  }
}

// Considers the patches in row `y` that are at most `across` columns from the span.
fn Finder.search_row(self, span: Span, y: Coordinate, across: Size, edit search: Search) {
  first = cell_at(max(span.west - across, 0), y)
  last = cell_at(min(span.east + across, last_point), y)
  for each in @spans[@furthest.partition_point(cell => cell < first)..] {
    if each.first() > last { return }
    squared_distance = span.squared_distance(each.span)
    search.consider(Nearest { index: each.index, number: each.number, squared_distance })
  }
}
