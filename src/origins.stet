// Chooses the label in a patch's `ancestry` column. The table `origin` is the whole rule.

import ./cells { Cells, Coordinate, cell_at }
import ./geometry/circles
import ./geometry/distance { Reach }
import ./spread { Damage }
import ./surveys { Survey }

pub table Origin   | label: Str {
  outbreak         | "new outbreak"
  source_unknown   | "source unknown"
  first_seen       | "first seen"
  seen_again       | "seen again"
  near             | "near"
  continued        | "continues"
  spread           | "spread from"
  split            | "split from"
  merged           | "merged from"
  split_and_merged | "split and merged from"
}

// How much of a patch is newly damaged.
pub type Newness =
  | nothing_new
  | partly_new
  | all_new   // but some ground within reach was damaged last year, or wasn't seen
  | isolated  // all new, and any ground within reach was healthy last year too

// A sibling is another patch that has one of the same parents.
pub table origin(
  parent_count: Size,
  has_sibling: Bool,
  has_lasting_cell: Bool,
  has_source: Bool,
  newness: Newness,
) -> Origin {
  0 | _     | true  | _     | _            => :seen_again
  0 | _     | false | true  | _            => :near
  0 | _     | false | false | :isolated    => :outbreak
  0 | _     | false | false | :all_new     => :source_unknown
  0 | _     | false | false | _            => :first_seen
  1 | true  | _     | _     | _            => :split
  1 | false | _     | _     | :nothing_new => :continued
  1 | false | _     | _     | _            => :spread
  _ | true  | _     | _     | _            => :split_and_merged
  _ | false | _     | _     | _            => :merged
}

// A patch is an outbreak unless it may have been there all along, or have come from damage nearby.
claim every parents: Size, has_sibling: Bool, has_lasted: Bool, has_source: Bool, newness: Newness {
  (origin(parents, has_sibling, has_lasted, has_source, newness) == :outbreak)
    == (parents == 0 and not has_lasted and not has_source and newness == :isolated)
}

// `damage` is the patch's own, measured against `before`.
pub fn newness_of(
  patch: Cells,
  damage: Damage,
  has_source: Bool,
  before: read Survey?,
  reach: Reach?,
) -> Newness {
  if damage.new == 0 { return :nothing_new }
  if damage.new < damage.area { return :partly_new }

  // A source is damage within reach, so it saves the slow look at all of that ground.
  if has_source or may_have_had_damage_nearby(patch, before, reach) { :all_new } else { :isolated }
}

// Whether any ground within reach of the patch wasn't known to be healthy in the survey before.
fn may_have_had_damage_nearby(patch: Cells, before: read Survey?, reach: Reach?) -> Bool {
  claim result
    == (before is not none
      and reach is some(limit)
      and not was_healthy_around(patch, before, limit))

  last = before else return false
  limit = reach else return false
  nearby = circles.around(patch, limit)
  prove every cell: Int {
    if nearby.has(cell) {
      nearby.has(cell_at(cells.column_of(cell), cells.row_of(cell)))
    }
  }

  not last.healthy.has_all(nearby)
}

pub spec fn was_healthy_around(patch: Cells, before: read Survey?, reach: Int) -> Bool {
  opaque

  before is some(last) and every x: Coordinate, y: Coordinate {
    if distance.reaches(patch, x, y, reach) { last.healthy.has(cell_at(x, y)) }
  }
}
