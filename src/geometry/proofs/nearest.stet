// Why the search finds the nearest patch. Its best answer always comes from a real pair of spans,
// and each pair that it has passed or skipped is no better.
part of neighbours

// `spans` has each patch's spans, and no others.
spec fn lays_out(spans: [PatchSpan], patches: [Region]) -> Bool {
  (every each in spans {
    each.index < patches.size and each.number == patches[each.index].number
  })
    and every index, patch in patches {
      every x: Coordinate, y: Coordinate {
        patch.cells.has(cell_at(x, y))
          == any each in spans { each.index == index and each.span.has(x, y) }
      }
    }
}

spec fn Bounds.holds(self, span: Span) -> Bool {
  @west <= span.west and span.east <= @east and @north <= span.y <= @south
}

// Each group's bounds hold all of its spans, and its halves leave none of them out.
spec fn are_groups_of(groups: [Group], spans: [PatchSpan]) -> Bool {
  every group in groups {
    group.end <= spans.size
      and (every at in group.start..group.end { group.bounds.holds(spans[at].span) })
      and if group.halves is some((first, second)) {
        first < groups.size
          and second < groups.size
          and groups[first].start == group.start
          and groups[first].end == groups[second].start
          and groups[second].end == group.end
      } else {
        true
      }
  }
}

spec fn Search.is_as_good_as(self, squared: Int, number: Int) -> Bool {
  squared > @limit or (squared == @limit and @best is some(best) and best.number <= number)
}

spec fn Search.rules_out(self, span: Span, other: PatchSpan) -> Bool {
  @is_as_good_as(span.squared_gap(other.span), other.number)
}

spec fn Search.came_from(self, span: Span, spans: [PatchSpan]) -> Bool {
  @best is some(best) and any each in spans {
    best.index == each.index
      and best.number == each.number
      and @limit == span.squared_gap(each.span)
  }
}

// The search is as it was, or else has found something better around `span`.
spec fn Search.follows(self, earlier: Search, span: Span, spans: [PatchSpan]) -> Bool {
  (@limit == earlier.limit and @best == earlier.best)
    or (@came_from(span, spans)
      and @limit <= earlier.limit
      and if earlier.best is some(best) {
        @is_as_good_as(earlier.limit, best.number)
      } else {
        true
      })
}

proof fn patch_is_as_close(
  own: [Span],
  area: Cells,
  spans: [PatchSpan],
  patches: [Region],
  index: Int,
  squared: Int,
) {
  require are_spans_of(own, area), lays_out(spans, patches), 0 <= index < patches.size
  claim are_within(area, patches[index].cells, squared) == any span in own {
    any each in spans {
      each.index == index and span.squared_gap(each.span) <= squared
    }
  }

  spec theirs = spans.filter(each => each.index == index).map(each => each.span)
  prove every each in spans {
    if each.index == index { theirs.has(each.span) }
  }

  prove every span in theirs {
    any each in spans { each.index == index and each.span == span }
  }

  spans_are_as_close(own, area, theirs, patches[index].cells, squared)
}

proof fn search_is_complete(
  search: Search,
  own: [Span],
  area: Cells,
  spans: [PatchSpan],
  patches: [Region],
  reach: Int,
) {
  require are_spans_of(own, area), lays_out(spans, patches)
  require search.limit <= reach * reach, search.best is not none or search.limit == reach * reach
  require search.best is none or any span in own { search.came_from(span, spans) }
  require every span in own {
    every each in spans { search.rules_out(span, each) }
  }

  claim is_answer(search.best, patches, area, reach)

  prove every index, patch in patches { not are_within(area, patch.cells, search.limit - 1) } by {
    patch_is_as_close(own, area, spans, patches, index, search.limit - 1)
  }

  prove every index, patch in patches {
    if are_within(area, patch.cells, search.limit) {
      search.is_as_good_as(search.limit, patch.number)
    }
  } by {
    patch_is_as_close(own, area, spans, patches, index, search.limit)
  }

  if search.best is some(best) {
    patch_is_as_close(own, area, spans, patches, best.index, search.limit)
  }
}
