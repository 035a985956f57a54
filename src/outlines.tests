fn walk(x: Coordinate, y: Coordinate, letters: Str) -> Outline {
  steps = letters.bytes.map(letter => Step.all["NSEW".find(letter) else panic("not a step")])
  Outline { x, y, steps }
}

fn area(outlines: [Outline]) -> Int {
  if outlines.any(outline => outline.fault() is not none) { panic("an outline isn't sound") }
  fill(outlines).area()
}

test "an outline is sound if it ends where it began, and stays on the grid" {
  expect walk(0, 0, each("", "SN", "SENW", "ESWN")).fault() is none
  expect walk(65534, 65534, "SENW").fault() is none
  expect walk(3, 4, "SEN").fault() == :open(4, 4)
  expect walk(3, 4, "SENWS").fault() == :open(3, 5)
  expect walk(0, 0, "WW").fault() == :open(-2, 0)
  expect walk(0, 0, "ENWS").fault() == :off_grid(2)
  expect walk(65535, 0, "SENW").fault() == :off_grid(2)
}

test "an island has no area, whatever the order and direction of the outlines" {
  edge = walk(0, 0, each("SSSEEENNNWWW", "EEESSSWWWNNN"))
  island = walk(1, 1, each("SENW", "ESWN"))
  expect area([edge, island]) == 8 and area([island, edge]) == 8
}

test "an outline may touch or cross itself at a corner" {
  expect area([walk(0, 0, each("SESENWNW", "SEESWNNW"))]) == 2
}

test "steps that are retraced enclose nothing" {
  expect area([walk(1, 1, "SSNNEW")]) == 0
  expect area([walk(1, 1, "SSNENW")]) == 1
}

test "an outline's surroundings reach one cell beyond it, but not off the grid" {
  expect cells.covered_by(walk(5, 5, "SSE").surroundings()) == fill([walk(4, 4, "SSSSEEENNNNWWW")])
  expect cells.covered_by(walk(0, 0, "NW").surroundings()) == fill([walk(0, 0, "SENW")])
  expect cells.covered_by(walk(65535, 65535, "SE").surroundings())
    == fill([walk(65534, 65534, "SENW")])
}
