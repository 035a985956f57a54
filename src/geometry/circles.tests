import random
import ../helpers { cells_at }

test "an edge is 1 away, and a corner needs a reach of 2" {
  expect around(cells_at([(5, 5)]), 1) == cells_at([(5, 4), (4, 5), (5, 5), (6, 5), (5, 6)])
  expect around(cells_at([(5, 5)]), 2).area() == 13
  expect around(Cells(), 200) == Cells()
}

// These are the counts of Gauss's circle problem.
test "a cell at exactly the reach is within it" {
  expect around(cells_at([(500, 500)]), 5).area() == 81
  expect around(cells_at([(500, 500)]), 200).area() == 125629
}

test "nothing lies beyond the grid, and no row runs on into the next" {
  last = last_point - 1
  expect around(cells_at([(0, 0)]), 1) == cells_at([(0, 0), (1, 0), (0, 1)])
  expect around(cells_at([(0, 5)]), 1) == cells_at([(0, 4), (0, 5), (1, 5), (0, 6)])
  expect around(cells_at([(last, last)]), 1)
    == cells_at([(last, last - 1), (last - 1, last), (last, last)])
}

test "the surroundings of many cells are those of each, counted once" {
  column = List.filled_by(3 * rows_per_batch, at => (9, 9 + 2 * at))
  expect around(cells_at(column), 1).area() == 4 * column.size + 1
}

test "the surroundings are what trying every cell finds" (seed: u32) {
  var rng = random.new(seed)
  reach = 1 + rng.below(15)
  places = List.filled_by(rng.below(12), _ => (rng.below(20), rng.below(4) * 6))
  expected = List.filled_by(35 * 35, at => (at % 35, at / 35)).filter(((x, y)) => {
    places.any(((u, v)) => (x - u).pow(2) + (y - v).pow(2) <= reach.pow(2))
  })

  expect around(cells_at(places), reach) == cells_at(expected)
}
