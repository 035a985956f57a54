// The old C library in legacy/, which also defines the file format. legacy.c answers the port.

import glue

pub data Span { y: u16, west: u16, east: u16 }

pub data Shape { is_patch: Bool, number: u32, spans: List<Span> }

pub port Legacy {
  // Traces each shape, and returns a whole survey file. Spans have to be in reading order.
  write(year: u16, shapes: [Shape]) readonly -> List<u8> fails glue.LibraryError
}
