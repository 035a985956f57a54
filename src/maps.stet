// Turns a map that's drawn in text into a survey file, by the old writer.

import ./cells { Run, cell_at, last_point }
import ./crosscheck { shape_of }
import ./legacy { Legacy }

pub type MapError = unknown_mark(line: Int, column: Int) | too_large

pub fn MapError.message(self) -> Text {
  match self {
    :unknown_mark(line, column) => "line {line}, column {column}: expected ., ?, 1 to 9 or A to Z"
    :too_large => "the map is more than {last_point} cells wide or high"
  }
}

// Each character is a cell: `.` is healthy, `?` wasn't surveyed, and 1 to 9 and A to Z are patches
// 1 to 35.
pub fn trace(year: u16, map: Str) -> List<u8> {
  var surveyed = List<Run>(), patches = List.filled(36, List<Run>())
  for y, line in map.lines() {
    if y >= last_point or line.size > last_point { fail MapError.too_large }
    var x = 0
    for marks in line.bytes.chunks_by(mark => mark) {
      run = Run { start: cell_at(x, y), end: cell_at(x + marks.size, y) }
      match marks[0] {
        '?' => {}
        '.' => surveyed.push(run)
        '1'..='9' | 'A'..='Z' => {
          surveyed.push(run)
          patches[marks[0].to_digit(36) else panic("it's a digit or a letter")].push(run)
        }
        else => fail MapError.unknown_mark(y + 1, x + 1)
      }

      x += marks.size
    }
  }

  var shapes = List.filled(1, shape_of(:block, 1, cells.covered_by(surveyed)))
  for number, runs in patches {
    if not runs.is_empty() {
      shapes.push(shape_of(:patch, u32(number), cells.covered_by(runs)))
    }
  }

  Legacy.write(year, shapes) catch e { panic("a set's runs are in reading order: {e}") }
}
