import ./helpers { Plot }

// These are small enough that generated ones often overlap.
type Small = u16 where it <= 5
data SmallPlot { x: Small, y: Small, width: Small, height: Small }

fn patches(plots: [SmallPlot]) -> List<Region> {
  plots.map(each => Plot { x: each.x, y: each.y, width: each.width, height: each.height }.region())
}

fn shared_length(a: Int, a_size: Int, b: Int, b_size: Int) -> Int {
  max(min(a + a_size, b + b_size) - max(a, b), 0)
}

test "the sweep finds what trying every pair finds" (
  firsts: List<SmallPlot>,
  seconds: List<SmallPlot>,
) {
  var expected = List<Overlap>()
  for first, a in firsts {
    for second, b in seconds {
      cells =
        shared_length(a.x, a.width, b.x, b.width) * shared_length(a.y, a.height, b.y, b.height)
      if cells > 0 { expected.push(Overlap { first, second, cells }) }
    }
  }

  expect overlaps(patches(firsts), patches(seconds)) == expected
}

fn square(x: Small, y: Small) -> SmallPlot { SmallPlot { x, y, width: 1, height: 1 } }

test "patches that only touch aren't related" {
  expect overlaps(patches([square(1, 1)]), patches([square(2, 2), square(0, 2), square(2, 1)]))
    == []
}

test "a merge has two parents, and a split two children" {
  bar = patches([SmallPlot { x: 0, y: 0, width: 3, height: 1 }])
  ends = patches([square(0, 0), square(2, 0)])
  expect match_patches(ends, bar) == Family {
    parents: [[Parent { index: 0, shared: 1 }, Parent { index: 1, shared: 1 }]],
    child_counts: [1, 1],
  }

  expect match_patches(bar, ends).child_counts == [2]
}
