import ./helpers { block, patch, rectangle, survey_file }

test "a map becomes a block and its patches" {
  expect trace(2024, "?A.\r\n?.2\n") == survey_file(2024, [
    block(1, [rectangle(1, 0, 2, 2)]),
    patch(2, [rectangle(2, 1, 1, 1)]),
    patch(10, [rectangle(1, 0, 1, 1)]),
  ])
}

test "Z is patch 35, and the ground beyond a short line wasn't surveyed" {
  expect trace(2049, "Z?.\n\n2\n") == survey_file(2049, [
    block(1, [rectangle(0, 0, 1, 1), rectangle(2, 0, 1, 1), rectangle(0, 2, 1, 1)]),
    patch(2, [rectangle(0, 2, 1, 1)]),
    patch(35, [rectangle(0, 0, 1, 1)]),
  ])
}

test "a mark that means nothing is refused" {
  expect trace(2024, "...\n..{each("0", "a", " ", "é")}") fails :unknown_mark(2, 3)
}

test "a map may be as large as the grid, and no larger" {
  expect trace(1, ".".repeat(65535)) == survey_file(1, [block(1, [rectangle(0, 0, 65535, 1)])])
  expect trace(1, ".\n".repeat(65535)) == survey_file(1, [block(1, [rectangle(0, 0, 1, 65535)])])
  expect trace(1, each(".", ".\n").repeat(65536)) fails :too_large
}
