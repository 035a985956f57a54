// The old C library in legacy/, which also defines the file format. legacy.c answers the port.

import glue

// The cells of row `y` from column `start` up to, but not including, `end`.
pub data OldSpan { y: u16, start: u16, end: u16 }

pub data Shape { is_patch: Bool, number: u32, spans: List<OldSpan> }

// A window that holds some of a record's cells (see strips.h). It stops before column `east` and
// row `south`.
pub data Strip { index: u64, west: u16, north: u16, east: u16, south: u16 }
  where west <= east and north < south

// All of a record's cells lie in its strips, and no two of those share a cell.
pub data OldRecord { is_patch: Bool, number: u32, is_sound: Bool, strips: List<Strip> }

pub foreign type OldSurvey

pub port Legacy {
  // Traces each shape, and returns a whole survey file. Spans have to be in reading order.
  write(year: u16, shapes: [Shape]) readonly -> List<u8> fails glue.LibraryError

  OldSurvey.open(file: [u8]) readonly -> OldSurvey fails glue.LibraryError
  OldSurvey.records(self) readonly -> List<OldRecord>

  // Fills a strip, and returns the record's cells in it.
  OldSurvey.fill(self, index: u64) readonly -> List<OldSpan>
}
