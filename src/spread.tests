import ./helpers { block, outline, patch, rectangle, survey_of }

// Six cells of the strip were surveyed, and two of those were damaged.
fn earlier(year: u16) -> Survey {
  survey_of(year, [block(1, [rectangle(0, 0, 6, 1)]), patch(1, [rectangle(0, 0, 2, 1)])])
}

// The strip is ten cells, from x = 0.
fn measure_strip(year: u16, before: read Survey?) -> Damage {
  now = survey_of(year, [patch(1, [rectangle(0, 0, 10, 1)])])
  lasting = if before is some(last) { sightings.lasting_cells([last, now])[1] } else { Cells() }
  measure(now.damaged, year, before, lasting)
}

test "only ground that was surveyed and healthy is newly damaged" {
  expect measure_strip(2024, earlier(2023)) == Damage { area: 10, new: 4, lasting: 2, undated: 4 }
}

test "nothing is new in the first survey, or after a year with none" {
  expect measure_strip(2024, none) == Damage { area: 10, new: 0, lasting: 0, undated: 10 }
  expect measure_strip(2024, earlier(2022)) == Damage { area: 10, new: 0, lasting: 2, undated: 8 }
  expect measure_strip(0, earlier(65535)).new == 0
}

test "a hole in last year's surveyed ground wasn't surveyed" {
  before = survey_of(2023, [block(1, [rectangle(0, 0, 10, 5), rectangle(4, 0, 3, 2)])])
  expect measure_strip(2024, before).new == 7
}

test "damage isn't new just because last year's outline of it was open" {
  before =
    survey_of(2023, [block(1, [rectangle(0, 0, 10, 1)]), patch(1, [outline(0, 0, "SEEENW")])])
  expect measure_strip(2024, before) == Damage { area: 10, new: 6, lasting: 0, undated: 4 }
}
