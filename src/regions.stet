// Reads one record: its cells, its bad or repeated outlines, and the ground that those put in
// doubt. A bad outline leaves the record with no cells, but a repeat doesn't.

import ./cells { Cells, Coordinate, cell_at }
import ./format { Record }
import ./outlines { Fault, Outline, encloses }

// `index` is the outline's place in its record, and (x, y) is where it starts.
pub data BadOutline { index: Size, x: Coordinate, y: Coordinate, fault: Fault }

// An outline that's a copy of an earlier one. `first` is the place of the earliest.
pub data Repeat { index: Size, x: Coordinate, y: Coordinate, first: Size }

// A patch, or a block of surveyed ground.
pub type Region {
  pub readonly number: u32,
  pub readonly cells: Cells,
  pub readonly bad_outlines: List<BadOutline>,
  pub readonly repeats: List<Repeat>,  // One that's left out has none.
  pub readonly doubtful: Cells,        // The ground that its faults put in doubt.
}
  // A bad outline could be the edge or an island, so the others can't be trusted without it.
  claim @bad_outlines.is_empty() or @cells.runs.is_empty()

pub spec fn is_sound(record: Record) -> Bool {
  every outline in record.outlines { outline.is_sound() }
}

pub spec fn holds(record: Record, x: Int, y: Int) -> Bool {
  is_sound(record) and encloses(record.outlines, x, y)
}

// The outline at `index` has the same start and steps as the one at `first`, and none before that.
pub spec fn is_repeat(record: Record, index: Int, first: Int) -> Bool {
  0 <= first < index < record.outlines.size
    and record.outlines[first] == record.outlines[index]
    and every earlier in 0..first { record.outlines[earlier] != record.outlines[index] }
}

// A sound record puts in doubt what's near its repeated outlines, and a patch that's left out
// what's near any of its own.
pub spec fn puts_in_doubt(record: Record, x: Int, y: Int) -> Bool {
  if is_sound(record) {
    any index, outline in record.outlines {
      outline.is_near(x, y) and any first in 0..index { is_repeat(record, index, first) }
    }
  } else {
    record.kind == :patch and any outline in record.outlines { outline.is_near(x, y) }
  }
}

pub spec fn BadOutline.is_true_of(self, record: Record) -> Bool {
  record.outlines.get(@index) is some(outline)
    and outline.x == @x
    and outline.y == @y
    and outline.has_fault(@fault)
}

spec fn has_each_repeat(repeats: [Repeat], record: Record) -> Bool {
  every index, outline in record.outlines {
    every first in 0..index {
      if is_repeat(record, index, first) {
        any each in repeats {
          each.index == index
            and each.first == first
            and each.x == outline.x
            and each.y == outline.y
        }
      }
    }
  }
}

// All that a region owes to its record, for the claims about a whole file.
pub spec fn Region.is_read_from(self, record: Record) -> Bool {
  @number == record.number
    and (every bad in @bad_outlines { bad.is_true_of(record) })
    and (every index, outline in record.outlines {
      outline.is_sound() or any bad in @bad_outlines { bad.index == index }
    })
    and (not is_sound(record) or has_each_repeat(@repeats, record))
    and (every x: Coordinate, y: Coordinate { @cells.has(cell_at(x, y)) == holds(record, x, y) })
    and (every x: Coordinate, y: Coordinate {
      @doubtful.has(cell_at(x, y)) == puts_in_doubt(record, x, y)
    })
}

pub fn Region.new(record: Record) -> Region {
  claim result.is_read_from(record)
  claim every index, outline in record.outlines {
    outline.is_sound() == not any bad in result.bad_outlines { bad.index == index }
  }

  claim if any outline in record.outlines { not outline.closes() } { result.cells.area() == 0 }

  var bad_outlines = List<BadOutline>()
  for index, outline in record.outlines {
    invariant every bad in bad_outlines {
      bad.index < index and not record.outlines[bad.index].is_sound()
    }

    invariant every bad in bad_outlines { bad.is_true_of(record) }

    if outline.fault() is some(fault) {
      bad_outlines.push(BadOutline { index, x: outline.x, y: outline.y, fault })
    }
  }

  number = record.number
  if bad_outlines.is_empty() {
    repeats = find_repeats(record)
    doubtful = cells_near(repeats.map(each => record.outlines[each.index]))
    return Region { number, cells: outlines.fill(record.outlines), bad_outlines, repeats, doubtful }
  }

  doubtful = if record.kind == :patch { cells_near(record.outlines) } else { Cells() }
  Region { number, cells: Cells(), bad_outlines, repeats: [], doubtful }
}

fn find_repeats(record: Record) -> List<Repeat> {
  claim has_each_repeat(result, record)
  claim every each in result { is_repeat(record, each.index, each.first) }

  var repeats = List<Repeat>(), first_places = Map<Outline, Size>()
  for index, outline in record.outlines {
    invariant every key, place in first_places { place < index and record.outlines[place] == key }
    invariant every done in 0..index {
      first_places.get(record.outlines[done]) is some(place) and place <= done
    }

    first = first_places.get_or_insert(outline, index)
    if first < index {
      repeats.push(Repeat { index, x: outline.x, y: outline.y, first })
    }
  }

  repeats
}

fn cells_near(suspects: [Outline]) -> Cells {
  claim every x: Coordinate, y: Coordinate {
    result.has(cell_at(x, y)) == any outline in suspects { outline.is_near(x, y) }
  }

  cells.covered_by(suspects.flat_map(outline => outline.surroundings()))
}

pub fn Region.is_left_out(self) -> Bool { not @bad_outlines.is_empty() }
