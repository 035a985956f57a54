// Builds the tests' files, surveys and cells. Files are made by hand, as legacy/outline.h says.
import ./cells { Cells, Run, cell_at }
import ./format
import ./regions { Region }
import ./surveys { Survey }

// `steps` has a letter for each step, as in "SENW".
pub fn outline(x: u16, y: u16, steps: Str) -> List<u8> {
  var bytes = List<u8>()
  bytes.put_be16(x)
  bytes.put_be16(y)
  bytes.put_be32(u32(steps.size))
  for four in steps.bytes.chunks(4) {
    var byte: u8 = 0
    for at, letter in four {
      code = "NSEW".find(letter) else panic("not a step")
      byte |= u8(code << (6 - 2 * at))
    }

    bytes.push(byte)
  }

  bytes
}

pub fn rectangle(x: u16, y: u16, width: Size, height: Size) -> List<u8> {
  outline(x, y, "S".repeat(height) + "E".repeat(width) + "N".repeat(height) + "W".repeat(width))
}

fn record(kind: u8, number: u32, outlines: [List<u8>]) -> List<u8> {
  concat([[kind], number.be_bytes(), u32(outlines.size).be_bytes(), outlines.join([])])
}

pub fn patch(number: u32, outlines: [List<u8>]) -> List<u8> { record('P', number, outlines) }

pub fn block(number: u32, outlines: [List<u8>]) -> List<u8> { record('S', number, outlines) }

pub fn survey_file(year: u16, records: [List<u8>]) -> List<u8> {
  concat(["BPO1", year.be_bytes(), u32(records.size).be_bytes(), records.join([])])
}

// A file whose only record is patch 5.
pub fn one_patch(outlines: [List<u8>]) -> List<u8> { survey_file(2024, [patch(5, outlines)]) }

pub fn read_survey(file: [u8]) -> Survey { Survey(format.parse(file)) }

pub fn survey_of(year: u16, records: [List<u8>]) -> Survey {
  read_survey(survey_file(year, records))
}

// A patch that's one rectangle.
pub data Plot { number: u32 = 1, x: Int, y: Int, width: Size = 1, height: Size = 1 }

pub fn Plot.region(self) -> Region {
  survey_of(0, [patch(@number, [rectangle(u16(@x), u16(@y), @width, @height)])]).patches[0]
}

pub fn cells_at(places: [(Int, Int)]) -> Cells {
  cells.covered_by(places.map(((x, y)) => Run { start: cell_at(x, y), end: cell_at(x, y) + 1 }))
}
