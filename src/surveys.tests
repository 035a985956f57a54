import ./helpers { block, outline, patch, rectangle, survey_of }
import ./regions { BadOutline }

fn ten_by_ten() -> List<u8> { block(1, [rectangle(0, 0, 10, 10)]) }

test "an island is healthy, and a patch on it is damaged" {
  ring = patch(1, [rectangle(1, 1, 5, 5), rectangle(2, 2, 3, 3)])
  found = survey_of(2024, [ten_by_ten(), ring, patch(2, [rectangle(3, 3, 1, 1)])])
  expect found.patches.map(each => each.cells.area()) == [16, 1]
  expect found.damaged.area() == 17 and found.healthy.area() == 83
}

test "ground in two blocks or two patches counts once" {
  found = survey_of(2024, [
    ten_by_ten(),
    block(2, [rectangle(5, 0, 10, 10)]),
    patch(1, [rectangle(0, 0, 2, 2)]),
    patch(2, [rectangle(1, 1, 2, 2)]),
  ])

  expect found.damaged.area() == 7 and found.healthy.area() == 143
}

test "a patch with an open island is left out, and its ground isn't called healthy" {
  found = survey_of(2024, [ten_by_ten(), patch(1, [rectangle(2, 2, 3, 3), outline(3, 3, "SEN")])])
  expect found.patches[0].bad_outlines == [BadOutline { index: 1, x: 3, y: 3, fault: :open(4, 3) }]
  expect found.damaged.area() == 0 and found.healthy.area() == 75
}

test "the island of an open patch isn't taken for damage" {
  found = survey_of(2024, [patch(1, [outline(2, 2, "SSSEEENNNWW"), rectangle(3, 3, 1, 1)])])
  expect found.patches[0].is_left_out() and found.damaged.area() == 0
}

test "a block with an open outline wasn't surveyed" {
  found = survey_of(2024, [block(1, [rectangle(0, 0, 10, 10), outline(3, 3, "SEN")])])
  expect found.blocks[0].is_left_out() and found.healthy.area() == 0
}
