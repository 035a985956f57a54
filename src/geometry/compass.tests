import ../helpers { cells_at }

fn heading(x: Int, y: Int) -> Str {
  direction(Middle { x: 0, y: 0 }, Middle { x, y })?.label else ""
}

test "a move is straight only if it's more than twice the move across" {
  expect [heading(1, -3), heading(-1, 3), heading(3, 1), heading(-3, -1)] == ["N", "S", "E", "W"]
  expect [heading(1, -2), heading(-2, -1), heading(2, 1), heading(-1, 2)]
    == ["NE", "NW", "SE", "SW"]
  expect heading(0, 0) == ""
}

test "the middle is the rectangle's, wherever the cells lie in it" {
  expect middle_of(cells_at([(4, 1), (5, 1), (9, 2), (2, 3), (4, 4)])) == Middle { x: 11, y: 5 }
  expect middle_of(Cells()) is none
}
