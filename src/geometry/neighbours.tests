import random
import ../cells { last_point }
import ../helpers { Plot }

fn nearest(plots: [Plot], to: Plot, reach: Reach) -> Neighbour? {
  Finder(plots.map(plot => plot.region())).nearest(to.region().cells, reach)
}

fn spot(number: u32, x: Int, y: Int) -> Plot { Plot { number, x, y } }

test "exact distances choose the nearest, and a tie goes to the lower number" {
  expect nearest([spot(1, 3, 12), spot(9, 7, 13)], spot(0, 5, 13), 3)?.number == 9
  expect nearest([spot(7, 5, 0), spot(4, 3, 4), spot(6, 0, 5)], spot(0, 0, 0), 5)
    == Neighbour { index: 1, number: 4, squared_distance: 25 }
}

test "a patch just beyond reach isn't found, nor one with no cells" {
  expect nearest([spot(1, 1, 1)], spot(0, 0, 0), 1) is none
  expect nearest([spot(1, 120, 160)], spot(0, 0, 0), 200) is not none
  expect nearest([spot(1, 200, 1)], spot(0, 0, 0), 200) is none
  expect nearest([Plot { ..spot(1, 1, 0), width: 0 }], spot(0, 0, 0), 5) is none
}

test "the end of one row is far from the start of the next" {
  expect nearest([spot(1, last_point - 1, 4)], spot(0, 0, 5), 200) is none
  expect nearest([spot(1, 0, 5)], spot(0, last_point - 1, 4), 200) is none
}

test "a patch isn't hidden by the shorter ones that overlap it" {
  bar = Plot { ..spot(5, 0, 0), width: 20 }
  expect nearest([bar, spot(1, 1, 0), spot(2, 2, 0), spot(3, 3, 0)], spot(0, 20, 0), 1)?.number == 5
}

test "a tie goes to the lower number, however many patches lie on one spot" {
  lowest = each(0..100)
  pile = List.filled_by(100, at => spot(if at == lowest { 1 } else { u32(2 + at) }, 7, 7))
  expect nearest(pile, spot(0, 10, 11), 5)
    == Neighbour { index: lowest, number: 1, squared_distance: 25 }
}

fn Plot.squared_distance(self, other: Plot) -> Int {
  across = [0, other.x - (@x + @width - 1), @x - (other.x + other.width - 1)].max() else 0
  down = [0, other.y - (@y + @height - 1), @y - (other.y + other.height - 1)].max() else 0
  across * across + down * down
}

test "the search finds what trying every patch finds" (seed: u32) {
  var rng = random.new(seed)
  side = [10, 40, 500][rng.below(3)]
  corner = [0, last_point - side - 8][rng.below(2)]
  reach = 1 + rng.below(side * 2 / 5)
  var plots = List.filled_by(1 + rng.below(20), at => Plot {
    number: u32(at),
    x: corner + rng.below(side + 1),
    y: corner + rng.below(side + 1),
    width: 1 + rng.below(8),
    height: 1 + rng.below(3),
  })

  rng.shuffle(edit plots)
  (to, others) = (plots[0], plots[1..])
  expected = others
    .map(plot => (plot.squared_distance(to), plot.number))
    .filter(each => each.0 <= reach * reach)
    .min()

  expect nearest(others, to, reach)
      .map(found => (found.squared_distance, others[found.index].number))
    == expected
}
