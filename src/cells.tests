type Small = Int where 0 <= it <= 12

fn set_of(ends: [(Small, Small)]) -> Cells {
  covered_by(ends.filter(((start, end)) => start < end).map(((start, end)) => Run { start, end }))
}

fn listed(cells: Cells) -> List<Int> {
  var each_cell = List<Int>()
  for run in cells.runs {
    for cell in run.start..run.end { each_cell.push(cell) }
  }

  each_cell
}

fn plain(ends: [(Small, Small)]) -> List<Int> {
  List.filled_by(12, cell => cell).filter(cell => ends.any(((start, end)) => start <= cell < end))
}

test "sets agree with plain lists of cells" (a: List<(Small, Small)>, b: List<(Small, Small)>) {
  expect listed(set_of(a)) == plain(a)
  expect set_of(a).area() == plain(a).size
  expect listed(set_of(a).intersection(set_of(b))) == plain(a).filter(cell => plain(b).has(cell))
  expect listed(set_of(a).union(set_of(b))) == plain(a + b)
  expect listed(set_of(a).without(set_of(b))) == plain(a).filter(cell => not plain(b).has(cell))
  expect set_of(a).has_all(set_of(b)) == plain(b).all(cell => plain(a).has(cell))
}

test "runs that touch are joined" { expect set_of([(3, 5), (1, 3)]) == set_of([(1, 5)]) }

expect Cells().complement().area() == 1 << 32

test "crossings in the same place cancel" {
  expect enclosed_by([9, 3, 1, 3, 7, 5]) == set_of([(1, 5), (7, 9)])
  expect enclosed_by([4, 4]) == Cells()
}
