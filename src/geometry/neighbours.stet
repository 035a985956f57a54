// Finds the patch that's nearest to an area, in a search tree of the patches' spans.

part proofs/nearest

import ../cells { Cells, Coordinate, cell_at }
import ../regions { Region }
import ./distance { Reach, are_within }
import ./spans { Span, are_spans_of, gap_is_at_least, spans_are_as_close, spans_of }

// A patch, and how far away it is. `index` is its place among those that were searched.
pub data Neighbour { index: Size, number: u32, squared_distance: Size }

// No patch is nearer to `area` than this one, or as near with a lower number.
spec fn is_nearest(index: Int, squared: Int, before: [Region], area: Cells) -> Bool {
  0 <= index < before.size
    and are_within(area, before[index].cells, squared)
    and every other in before {
      not are_within(area, other.cells, squared - 1)
        and (other.number >= before[index].number or not are_within(area, other.cells, squared))
    }
}

// `answer` is the nearest patch within reach of `area`, and is only none if there isn't one.
pub spec fn is_answer(answer: Neighbour?, patches: [Region], area: Cells, reach: Int) -> Bool {
  if answer is some(found) {
    is_nearest(found.index, found.squared_distance, patches, area)
      and found.number == patches[found.index].number
      and found.squared_distance <= reach * reach
  } else {
    every patch in patches { not are_within(area, patch.cells, reach * reach) }
  }
}

data PatchSpan { span: Span, index: Size, number: u32 }

// A rectangle of cells, including all four sides.
data Bounds { west: Coordinate, north: Coordinate, east: Coordinate, south: Coordinate }

fn bounds_of(span: Span) -> Bounds {
  Bounds { west: span.west, north: span.y, east: span.east, south: span.y }
}

fn Bounds.joined(self, other: Bounds) -> Bounds {
  Bounds {
    west: min(@west, other.west),
    north: min(@north, other.north),
    east: max(@east, other.east),
    south: max(@south, other.south),
  }
}

fn Bounds.squared_distance(self, span: Span) -> Int {
  claim every inner: Span {
    if @holds(inner) { result <= span.squared_gap(inner) }
  }

  across = max(max(@west - span.east, span.west - @east), 0)
  down = max(max(@north - span.y, span.y - @south), 0)
  prove every inner: Span {
    if @holds(inner) { across * across + down * down <= span.squared_gap(inner) }
  } by {
    gap_is_at_least(span, inner, across, down)
  }

  across * across + down * down
}

// The spans from `start` up to `end`. If there are many, `halves` has the places of two smaller
// groups.
data Group { start: Size, end: Size, bounds: Bounds, halves: (Size, Size)? }

const largest_undivided = 16

// A survey's patches, arranged so that a search passes over whole groups of distant spans.
pub type Finder {
  spans: List<PatchSpan>,
  groups: List<Group>,  // The last has all the spans.
}
  claim are_groups_of(@groups, @spans)
  claim if @groups.last() is some(all) {
    all.start == 0 and all.end == @spans.size
  } else {
    @spans.is_empty()
  }

pub fn Finder.new(patches: [Region]) -> Finder {
  claim lays_out(result.spans, patches)

  var spans = List<PatchSpan>()
  for index, patch in patches {
    own = spans_of(patch.cells)
    spans.append(own.map(span => PatchSpan { span, index, number: patch.number }))
  }

  spans.sort_by_int(each => each.z_order())
  var groups = List<Group>()
  if not spans.is_empty() { _ = add_group(edit groups, spans, 0, spans.size) }
  Finder { spans, groups }
}

// Takes the bits of its first column and its row in turn, so that neighbours tend to sort together.
fn PatchSpan.z_order(self) -> u32 {
  var key: u32 = 0
  for bit in 0..16 {
    key |= ((u32(@span.west) >> bit) & 1) << (2 * bit)
    key |= ((u32(@span.y) >> bit) & 1) << (2 * bit + 1)
  }

  key
}

// Divides spans where the highest bit of their order changes, which is a straight line on the grid.
// If they all start at one cell, it divides them in the middle.
fn first_half_size(spans: [PatchSpan]) -> Size {
  require spans.size >= 2
  claim 0 < result < spans.size

  (first, last) = (spans[0].z_order(), spans[spans.size - 1].z_order())

  // The spans are sorted, so they all agree above the highest bit where `first` and `last` differ.
  // That bit is set in just one of a span's two exclusive-ors, and so decides which is greater. The
  // test holds for the spans that have a 0 there, as `first` does.
  size = spans.partition_point(each => (each.z_order() ^ first) < (each.z_order() ^ last))
  if 0 < size < spans.size { size } else { spans.size / 2 }
}

// Adds a group for these spans, after its halves, and returns its place.
fn add_group(edit groups: List<Group>, spans: [PatchSpan], start: Size, end: Size) -> Size {
  proved require start < end <= spans.size and are_groups_of(groups, spans)
  claim are_groups_of(groups, spans)
  claim result == groups.size - 1 and groups[result].start == start and groups[result].end == end
  claim (old groups).size <= result and every at, group in old groups { groups[at] == group }

  var bounds = bounds_of(spans[start].span), halves: (Size, Size)? = none
  if end - start <= largest_undivided {
    for at in start..end { bounds = bounds.joined(bounds_of(spans[at].span)) }
  } else {
    middle = start + first_half_size(spans[start..end])
    first = add_group(edit groups, spans, start, middle)
    second = add_group(edit groups, spans, middle, end)
    bounds = groups[first].bounds.joined(groups[second].bounds)
    halves = (first, second)
  }

  groups.push(Group { start, end, bounds, halves })
  groups.size - 1
}

// The nearest patch within reach of `area`. A tie goes to the lower number.
pub fn Finder.nearest(self, area: Cells, reach: Reach) -> Neighbour? {
  claim every patches: List<Region> {
    if lays_out(@spans, patches) { is_answer(result, patches, area, reach) }
  }

  var search = Search { limit: reach * reach, best: none }
  own = spans_of(area)
  for at, span in own {
    // No patch is nearer to the spans that are done than the best so far.
    invariant every done in own[..at] {
      every each in @spans { search.rules_out(done, each) }
    }

    if not @groups.is_empty() { @search_group(@groups.size - 1, span, edit search) }
  }

  prove every patches: List<Region> {
    if lays_out(@spans, patches) { is_answer(search.best, patches, area, reach) }
  } by {
    search_is_complete(search, own, area, @spans, patches, reach)
  }

  search.best
}

// `limit` is the greatest squared distance that's still worth a look.
type Search { limit: Size, best: Neighbour? }
  claim if @best is some(best) { best.squared_distance == @limit }

fn Search.consider(edit self, candidate: Neighbour) {
  if candidate.squared_distance > @limit { return }
  if @best is some(best)
      and candidate.squared_distance == @limit
      and best.number <= candidate.number {
    return
  }

  @limit = candidate.squared_distance
  @best = candidate
}

fn Finder.search_group(self, place: Size, span: Span, edit search: Search) {
  proved require place < @groups.size
  claim search.follows(old search, span, @spans)
  claim every at in @groups[place].start..@groups[place].end { search.rules_out(span, @spans[at]) }

  group = @groups[place]
  if group.bounds.squared_distance(span) > search.limit { return }
  if group.halves is some((first, second)) {
    // The nearer half comes first, so that what it holds narrows the search of the other.
    is_in_order =
      @groups[first].bounds.squared_distance(span) <= @groups[second].bounds.squared_distance(span)
    (nearer, further) = if is_in_order { (first, second) } else { (second, first) }
    @search_group(nearer, span, edit search)
    @search_group(further, span, edit search)
    return
  }

  for at in group.start..group.end {
    each = @spans[at]
    squared_distance = span.squared_distance(each.span)
    search.consider(Neighbour { index: each.index, number: each.number, squared_distance })
  }
}
