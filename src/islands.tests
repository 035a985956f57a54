import ./cells { Coordinate, cell_at }

// Returns how many islands a picture has, and their area. A slash ends a row.
fn islands_in(picture: Str, corner: Coordinate = 0) -> (Int, Int) {
  var runs = List<Run>()
  for y, row in picture.split('/').list() {
    for x, mark in row.bytes {
      cell = cell_at(corner + x, corner + y)
      if mark == '#' { runs.push(Run { start: cell, end: cell + 1 }) }
    }
  }

  patch = cells.covered_by(runs)
  found = of(patch, patch.complement())
  (found.count, found.area)
}

test "a ring has an island, anywhere on the grid" {
  expect islands_in("###/#.#/###", each(0, 7, 65532)) == (1, 1)
}

test "a bay isn't an island, even at the grid's border" {
  bay = each("#.#/#.#/###", "###/#.#/#.#", "###/..#/###", "###/#../###", "")
  expect islands_in(bay, each(0, 7, 65532)) == (0, 0)
}

test "cells that touch at a corner form a wall" {
  expect islands_in(".#./#.#/.#.") == (1, 1)
  expect islands_in("####/#.##/##.#/####") == (2, 2)
}

test "an island with two arms is one island" {
  expect islands_in("#####/#.#.#/#...#/#####") == (1, 5)
}
