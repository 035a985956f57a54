import random
import ./cells { Run }
import ./helpers { read_survey }
import ./maps

const width = 600

// `row` is a line of a text map.
fn mapped(row: Str) -> Survey { read_survey(maps.trace(0, row)) }

// Has a 1 for each of the first `size` cells that was damaged when it was last seen.
fn Sightings.picture(self, size: Size) -> Text {
  found = @last_seen_damaged(cells.covered_by([Run { start: 0, end: size }]))
  var marks = ""
  for x in 0..size {
    marks.push(if found.runs.any(run => run.start <= x < run.end) { '1' } else { '-' })
  }

  marks
}

test "the latest survey that saw a cell decides" {
  var sightings = Sightings()
  expect sightings.picture(9) == "---------"
  sightings.add(mapped("111...???"))
  sightings.add(mapped("1.?1.?1.?"))
  expect sightings.picture(9) == "1-11--1--"
  sightings.add(mapped("?????????"))
  expect sightings.picture(9) == "1-11--1--"
}

test "a long series, of large and small surveys, agrees with a plain row of cells" (seed: u32) {
  var rng = random.new(seed), sightings = Sightings(), expected = List.filled(width, u8('-'))
  for _ in 0..20 {
    rarity = 1 << rng.below(10)
    row = List.filled_by(width, _ => if rng.below(rarity) == 0 { "1."[rng.below(2)] } else { '?' })
    for x, mark in row {
      if mark != '?' {
        expected[x] = if mark == '1' { '1' } else { '-' }
      }
    }

    sightings.add(mapped(row.utf8_lossy()))
    expect sightings.picture(width) == expected.utf8_lossy()
  }
}

test "small surveys leave a large one alone, and make few layers" {
  var sightings = Sightings()
  large = mapped("1.".repeat(2000))
  sightings.add(large)
  for x in 0..100 {
    sightings.add(mapped("??".repeat(x) + "."))
    expect sightings.layers[0].damaged == large.damaged and sightings.layers.size <= 5
  }

  expect sightings.picture(204) == "--".repeat(100) + "1-1-"
}
