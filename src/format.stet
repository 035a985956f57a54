// Reads a survey file into its outlines. legacy/outline.h describes the format.

import cursor { Cursor }
import ./outlines { Outline, Step }

// A block is an area that was surveyed.
pub type Kind = block | patch

pub data Record { kind: Kind, number: u32, outlines: List<Outline> }

pub data SurveyFile { year: u16, records: List<Record> }

pub type FormatError =
  | not_a_survey
  | cut_short
  | unknown_kind(offset: Int)
  | number_used_twice(kind: Kind, number: u32)
  | extra_bytes(offset: Int)

pub fn FormatError.message(self) -> Text {
  match self {
    :not_a_survey => "it isn't a survey file"
    :cut_short => "the file is cut short"
    :unknown_kind(offset) => "the record at byte {offset} is of no known kind"
    :number_used_twice(kind, number) => "{kind.name} {number} appears twice"
    :extra_bytes(offset) => "the file goes on after its last record, at byte {offset}"
  }
}

pub fn parse(bytes: [u8]) -> SurveyFile {
  // The report names a record by its kind and number, so those have to tell it from the others.
  claim if succeeds {
    every at, record in result.records {
      every other in result.records[..at] {
        other.kind != record.kind or other.number != record.number
      }
    }
  }

  if not bytes.starts_with("BPO1") { fail FormatError.not_a_survey }
  var input = cursor.new(bytes)
  file = read_file(edit input) catch cursor.Error(_) { fail FormatError.cut_short }
  if not input.is_at_end() { fail FormatError.extra_bytes(input.position()) }

  var seen = Set<(Kind, u32)>()
  for record in file.records {
    if not seen.add((record.kind, record.number)) {
      fail FormatError.number_used_twice(record.kind, record.number)
    }
  }

  file
}

// A count in a damaged file may be huge, so nothing here is allocated before its bytes are read.
fn read_file(edit input: Cursor) -> SurveyFile {
  _magic = input.bytes(4)
  year = input.be16()
  var records = List<Record>()
  for _ in 0..input.be32() { records.push(read_record(edit input)) }
  SurveyFile { year, records }
}

fn read_record(edit input: Cursor) -> Record {
  offset = input.position()
  kind: Kind = match input.u8() {
    'S' => :block
    'P' => :patch
    else => fail FormatError.unknown_kind(offset)
  }

  number = input.be32()
  var outlines = List<Outline>()
  for _ in 0..input.be32() { outlines.push(read_outline(edit input)) }
  Record { kind, number, outlines }
}

fn read_outline(edit input: Cursor) -> Outline {
  x = input.be16()
  y = input.be16()
  count = Int(input.be32())
  packed = input.bytes(count.ceil_div(4))
  steps = List.filled_by(count, at => Step.all[(packed[at / 4] >> (6 - 2 * (at % 4))) & 3])
  Outline { x, y, steps }
}
