// These tests call the real C code.
import ./helpers { block, one_patch, outline, patch, rectangle, survey_file }

fn traced(spans: [(u16, u16, u16)]) -> List<u8> {
  rows = spans.map(((y, start, end)) => OldSpan { y, start, end })
  Legacy.write(2024, [Shape { is_patch: true, number: 5, spans: rows }])
}

test "the writer's bytes for one cell" {
  expect traced([(2, 1, 2)]) == concat([
    "BPO1",
    [7, 232, 0, 0, 0, 1],
    ['P', 0, 0, 0, 5, 0, 0, 0, 1],
    [0, 1, 0, 2, 0, 0, 0, 4, 0b01_10_00_11],
  ])
}

test "the writer traces an island the other way round" {
  expect traced([(0, 0, 3), (1, 0, 1), (1, 2, 3), (2, 0, 3)])
    == one_patch([rectangle(0, 0, 3, 3), outline(2, 1, "SWNE")])
}

test "the writer gives cells that touch at a corner one outline" {
  expect traced([(0, 0, 1), (1, 1, 2)]) == one_patch([outline(0, 0, "SESENWNW")])
  expect traced([(0, 0, 1), (0, 2, 3)]) == one_patch([rectangle(0, 0, 1, 1), rectangle(2, 0, 1, 1)])
}

test "the writer reaches the grid's far corner" {
  expect traced([(65534, 0, 65535)]) == one_patch([rectangle(0, 65534, 65535, 1)])
}

test "the writer marks surveyed ground, even if there is none" {
  expect Legacy.write(1999, [Shape { is_patch: false, number: 1, spans: [] }])
    == survey_file(1999, [block(1, [])])
}

test "the writer refuses spans that are empty, touching, out of order or off the grid" {
  expect traced([(0, 1, 1)]) fails glue.LibraryError { .. }
  expect traced([(0, 0, 1), (0, 1, 2)]) fails glue.LibraryError { .. }
  expect traced([(1, 0, 1), (0, 0, 1)]) fails glue.LibraryError { .. }
  expect traced([(65535, 0, 1)]) fails glue.LibraryError { .. }
}

// Draws the cells that the old reader fills for one patch, with a slash after each row.
fn filled(outlines: [List<u8>]) -> Text {
  survey = OldSurvey.open(one_patch(outlines))
  var picture = ""
  for strip in survey.records()[0].strips {
    spans = survey.fill(strip.index)
    for y in strip.north..strip.south {
      for x in strip.west..strip.east {
        is_filled = spans.any(span => span.y == y and span.start <= x < span.end)
        picture.push(if is_filled { '#' } else { '.' })
      }

      picture.push('/')
    }
  }

  picture
}

test "the reader lists each record with its strips" {
  file = survey_file(2024, [block(1, [rectangle(2, 3, 4, 5)]), patch(9, [outline(1, 1, "SE")])])
  strip = Strip { index: 0, west: 2, north: 3, east: 6, south: 8 }
  expect OldSurvey.open(file).records() == [
    OldRecord { is_patch: false, number: 1, is_sound: true, strips: [strip] },
    OldRecord { is_patch: true, number: 9, is_sound: false, strips: [] },
  ]
}

test "outlines that lie close are filled together, in any order" {
  outlines = [
    rectangle(9, 5, 1, 1),
    rectangle(0, 2, 1, 2),
    outline(50, 1, each("", "EW")),
    rectangle(7, 4, 2, 1),
    rectangle(4, 1, 1, 1),
    rectangle(2, 0, 1, 3),
  ]
  expect filled(outlines) == "..#......./..#.#...../#.#......./#........./.......##./.........#/"
}

test "outlines that lie far apart are filled apart, even with rows or columns in common" {
  expect filled([rectangle(60000, 1, 1, 2), rectangle(1, 60000, 3, 1), rectangle(0, 0, 2, 2)])
    == "##/##/###/#/#/"
  expect filled([rectangle(0, 0, 1, 1), rectangle(0, 60000, 1, 1)]) == "#/#/"
}

test "the reader leaves an island empty, whichever way it runs" {
  expect filled([rectangle(5, 5, 3, 3), outline(6, 6, each("SENW", "ESWN"))]) == "###/#.#/###/"
}

test "the reader fills cells that touch at a corner" {
  expect filled([outline(0, 0, each("SESENWNW", "SEESWNNW"))]) == "#./.#/"
}

test "the reader fills nothing if an outline is open or leaves the grid" {
  expect filled([rectangle(5, 5, 3, 3), outline(6, 6, "SEN")]) == ""
  expect filled([outline(0, 0, "NESW")]) == ""
  expect filled([outline(65535, 0, "SENW")]) == ""
}

test "the reader refuses a file that is cut short or too long" {
  file = one_patch([rectangle(0, 0, 3, 3)])
  expect OldSurvey.open(file[..each(0..file.size)]) fails glue.LibraryError { .. }
  expect OldSurvey.open(concat([file, [0]])) fails glue.LibraryError { .. }
}
