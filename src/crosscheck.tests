import random
import ./helpers { block, one_patch, outline, patch, read_survey, rectangle, survey_file }
import ./outlines { Step }

fn check(file: [u8]) -> List<Disagreement> { disagreements(file, read_survey(file)) }

fn square_file(side: Size) -> List<u8> {
  survey_file(2024, [block(1, [rectangle(0, 0, 9, 9)]), patch(5, [rectangle(1, 1, side, side)])])
}

type Near = Int where 0 <= it <= 8
data Wander { x: Near, y: Near, steps: List<Step>, is_left_open: Bool }

// Unless it's left open, it takes the shortest way home, which often crosses its own track.
fn Wander.bytes(self, origin: Int) -> List<u8> {
  var letters = @steps.map(step => ["N", "S", "E", "W"][Int(step)]).join("")
  east = @steps.sum(step => step.dx)
  south = @steps.sum(step => step.dy)
  if not @is_left_open {
    letters.add((if east > 0 { "W" } else { "E" }).repeat(east.abs()))
    letters.add((if south > 0 { "N" } else { "S" }).repeat(south.abs()))
  }

  outline(u16(origin + @x), u16(origin + @y), letters)
}

test "the old and new code agree on any walk" (first: Wander, others: List<Wander>) {
  origin = each(0, 500, 65527)
  closed = others.map(other => Wander { ..other, is_left_open: false }.bytes(origin))
  records = [patch(1, [first.bytes(origin)]), block(1, closed), patch(2, closed)]
  expect check(survey_file(2024, records)) == []
}

test "a record that takes several strips is compared whole" {
  edge = rectangle(0, 0, 65535, 600)
  expect check(survey_file(2024, [patch(1, [edge, rectangle(9, 250, 9, 10)])])) == []
}

test "a strip with so many steps that it isn't cut is filled some rows at a time" {
  file = one_patch([
    rectangle(0, 0, 65535, 300),
    rectangle(1, 9, 65533, 247),
    rectangle(2, 200, 65531, 90),
  ])
  expect OldSurvey.open(file).records()[0].strips.size == 1
  expect check(file) == []
}

test "the old and new readers refuse the same files" (position: u16, byte: u8) {
  var file = square_file(2)
  file[Int(position) % file.size] = byte
  parsed = format.parse(file) catch e {
    // Only the new reader looks for numbers that are used twice.
    if e is not :number_used_twice(_, _) {
      expect OldSurvey.open(file) fails glue.LibraryError { .. }
    }

    return
  }

  expect disagreements(file, Survey(parsed)) == []
}

test "cells that the old reader doesn't fill are noticed" {
  expect disagreements(square_file(3), read_survey(square_file(2))) == [:filled(:patch, 5)]
}

test "records that the old reader doesn't find are noticed" {
  survey = read_survey(square_file(2))
  expect disagreements(survey_file(2024, [block(1, [rectangle(0, 0, 9, 9)])]), survey) == [:records]
  expect disagreements("junk", survey) == [:refused("the old reader can't read the file")]
}

test "a wrong trace is noticed" {
  Legacy.write.answer_next(
    each(survey_file(0, [block(1, [rectangle(0, 0, 9, 8)])]), copy "junk".bytes)
  )
  expect check(square_file(2)) == [:retraced(:block, 1)]
}

test "cells that have moved are noticed, though the area is the same" {
  file = one_patch([rectangle(1, 1, 2, 2)])
  moved = one_patch([rectangle(2, 1, 2, 2)])
  expect disagreements(moved, read_survey(file)) == [:filled(:patch, 5)]
  Legacy.write.answer_next(moved)
  expect check(file) == [:retraced(:patch, 5)]
}

test "an open outline isn't taken for an empty one, though neither has cells" {
  empty = one_patch([outline(1, 1, "SN")])
  open = one_patch([outline(1, 1, "S")])
  expect disagreements(open, read_survey(empty)) == [:filled(:patch, 5)]
  expect disagreements(empty, read_survey(open)) == [:filled(:patch, 5)]
  Legacy.write.answer_next(open)
  expect check(empty) == [:retraced(:patch, 5)]
}

test "a trace with too few records or too many is noticed" {
  Legacy.write.answer_next(each(survey_file(0, []), survey_file(0, [patch(5, []), patch(6, [])])))
  expect check(one_patch([])) == [:retraced(:patch, 5)]
}

test "a disagreement's message says what the old reader did" {
  expect Disagreement.filled(:patch, 5).message() == "the old reader fills other cells for patch 5"
  expect Disagreement.records.message() == "the old reader finds other records"
  expect Disagreement.refused("why").message() == "why"
}

// The old reader visits every cell of each strip.
fn cells_visited(file: [u8]) -> Int {
  strips = OldSurvey.open(file).records().flat_map(record => record.strips)
  strips.sum(each => (Int(each.east) - each.west) * (each.south - each.north))
}

type Column = u16 where it <= 65527
type Row = u16 where it <= 500  // So they often have rows in common.
data Piece { x: Column, y: Row, width: Near, height: Near }

test "the old reader's work follows the outlines, however far apart they lie" (
  pieces: List<Piece>,
) {
  outlines = pieces.map(piece => rectangle(piece.x, piece.y, piece.width, piece.height))
  expect check(one_patch(outlines)) == []
  expect cells_visited(one_patch(outlines)) <= 65535 * pieces.sum(piece => piece.height)
}

// A thin strip at any slant. It lies in the grid's north-west square of `side` by `side` cells.
fn draw_flight(edit rng: random.Rng, side: Size) -> List<u8> {
  (down, across, width) = (1 + rng.below(3), rng.below(4), rng.below(20))
  length = 1 + rng.below((side - width) / 3)
  (out, back, start) = [("E", "W", 0), ("W", "E", across * length)][rng.below(2)]
  outline(
    u16(start + rng.below(side - width - across * length + 1)),
    u16(rng.below(side - down * length + 1)),
    ("S".repeat(down) + out.repeat(across)).repeat(length)
      + "E".repeat(width)
      + (back.repeat(across) + "N".repeat(down)).repeat(length)
      + "W".repeat(width),
  )
}

// A few strips, and small pieces that lie far apart but have rows in common.
fn draw_sparse_patch(seed: u32, side: Size) -> List<u8> {
  var rng = random.new(seed)
  flights = List.filled_by(rng.below(4), _ => draw_flight(edit rng, side))
  pieces = List.filled_by(rng.below(40), at => {
    rectangle(u16(rng.below(side - 19)), u16(20 * at), 1 + rng.below(20), 1 + rng.below(60))
  })

  one_patch(flights + pieces)
}

test "the old reader's work follows the file's size, for thin or scattered shapes" (seed: u32) {
  file = draw_sparse_patch(seed, 65535)
  expect cells_visited(file) <= 8000 * file.size
}

test "the old and new code agree on thin or scattered shapes" (seed: u32) {
  expect check(draw_sparse_patch(seed, 1500)) == []
}
