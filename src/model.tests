// A plain model of the history, which works a cell at a time on a small square of the grid. The
// square's cells are numbered in reading order.
import random
import ./crosscheck
import ./geometry/compass { Direction }
import ./geometry/distance { Reach }
import ./geometry/neighbours { Neighbour }
import ./helpers { read_survey }
import ./history { Ended, Link, PatchEntry, PatchName, Year }
import ./maps
import ./origins { Origin }
import ./sources { Source }
import ./spread { Damage }
import ./surveys { Survey }

pub const side = 7

pub data PlainPatch { number: u32, cells: List<Int> }

// `corner` is the grid's column and row for the square's first cell.
pub data PlainSurvey {
  year: u16,
  patches: List<PlainPatch>,
  healthy: List<Int>,
  corner: (Int, Int) = (0, 0),
}

pub fn cells_where(is_wanted: fn(Int) -> Bool) -> List<Int> {
  List.filled_by(side * side, at => at).filter(at => is_wanted(at))
}

pub fn PlainPatch.shared(self, other: PlainPatch) -> Int { @cells.count(at => other.cells.has(at)) }

fn PlainSurvey.is_damaged(self, at: Int) -> Bool { @patches.any(patch => patch.cells.has(at)) }

fn squared_distance(a: Int, b: Int) -> Int {
  (a % side - b % side).pow(2) + (a / side - b / side).pow(2)
}

fn PlainSurvey.reaches(self, at: Int, reach: Reach) -> Bool {
  @patches.any(patch => patch.cells.any(cell => squared_distance(cell, at) <= reach * reach))
}

// Gives each cell outside the patch the lowest label that it can reach, where the border's is -1.
fn island_labels(walls: [Int]) -> List<Int> {
  var labels = List.filled_by(side * side, at => if walls.has(at) { -1 } else { at })
  loop {
    before = copy labels
    for at in 0..side * side {
      if walls.has(at) { continue }
      if at % side == 0 or at % side == side - 1 or at < side or at >= side * (side - 1) {
        labels[at] = -1
        continue
      }

      for next in [at - 1, at + 1, at - side, at + side] {
        if not walls.has(next) { labels[at] = min(labels[at], labels[next]) }
      }
    }

    if labels == before { return labels }
  }
}

fn PlainSurvey.saw(self, at: Int) -> Bool { @is_damaged(at) or @healthy.has(at) }

fn damage(cells: [Int], past: [PlainSurvey], now: PlainSurvey) -> Damage {
  var new = 0, lasting = 0
  for at in cells {
    latest = past.last_where(survey => survey.saw(at)) else continue
    if latest.is_damaged(at) { lasting += 1 } else if latest.year + 1 == now.year { new += 1 }
  }

  Damage { area: cells.size, new, lasting, undated: cells.size - new - lasting }
}

// A cell's column and row.
fn place(at: Int) -> [Int; 2] { [at % side, at / side] }

fn PlainPatch.middle(self, axis: Int) -> F64 {
  along = @cells.map(at => place(at)[axis]).sorted()
  F64(along[0] + along[along.size - 1]) / 2.0
}

// Each way gets its letter, unless the move across it is more than twice as long.
fn direction(from: PlainPatch, to: PlainPatch) -> Direction? {
  (east, south) = (to.middle(0) - from.middle(0), to.middle(1) - from.middle(1))
  var letters = ""
  if south != 0.0 and east.abs() <= 2.0 * south.abs() {
    letters.add(if south < 0.0 { "N" } else { "S" })
  }

  if east != 0.0 and south.abs() <= 2.0 * east.abs() {
    letters.add(if east < 0.0 { "W" } else { "E" })
  }

  Direction.all.first_where(each => each.label == letters)
}

fn source_of(before: PlainSurvey, patch: PlainPatch, reach: Reach?) -> Source? {
  limit = try reach
  if patch.cells.any(at => before.is_damaged(at)) { return none }
  var candidates = List<Source>()
  for index, other in before.patches {
    distances = other.cells.flat_map(from => patch.cells.map(to => squared_distance(from, to)))
    if distances.min() is some(least) and least <= limit * limit {
      candidates.push(Source {
        patch: Neighbour { index, number: other.number, squared_distance: least },
        direction: direction(other, patch),
      })
    }
  }

  candidates.min_by(each => (each.patch.squared_distance, each.patch.number))
}

// Nothing outside the square was surveyed, and none of the grid lies beyond cell 65534. The grid's
// closest cells outside the square are in the ring around it.
fn was_healthy_around(before: PlainSurvey, patch: PlainPatch, reach: Reach) -> Bool {
  for y in -1..=side {
    for x in -1..=side {
      if not (0 <= before.corner.0 + x <= 65534 and 0 <= before.corner.1 + y <= 65534) { continue }
      if 0 <= x < side and 0 <= y < side and before.healthy.has(y * side + x) { continue }
      if patch.cells.any(at => (at % side - x).pow(2) + (at / side - y).pow(2) <= reach * reach) {
        return false
      }
    }
  }

  true
}

fn origin(
  before: PlainSurvey,
  now: PlainSurvey,
  patch: PlainPatch,
  parents: [PlainPatch],
  found: Damage,
  reach: Reach?,
) -> Origin {
  is_split = parents.any(parent => {
    now.patches.any(other => other.number != patch.number and parent.shared(other) > 0)
  })

  if parents.size > 1 {
    return if is_split { :split_and_merged } else { :merged }
  }

  if is_split { return :split }
  if parents.size == 1 {
    return if found.new > 0 { :spread } else { :continued }
  }

  if found.lasting > 0 { return :seen_again }
  if source_of(before, patch, reach) is not none { return :near }
  if found.area == 0 or found.new < found.area { return :first_seen }
  if reach is some(limit) and not was_healthy_around(before, patch, limit) {
    return :source_unknown
  }

  :outbreak
}

fn entry(
  past: [PlainSurvey],
  before: PlainSurvey,
  earlier: [PatchEntry],
  now: PlainSurvey,
  patch: PlainPatch,
  reach: Reach?,
) -> PatchEntry {
  found = damage(patch.cells, past, now)
  source = if found.lasting > 0 { none } else { source_of(before, patch, reach) }
  parents = before.patches.filter(parent => parent.shared(patch) > 0)
  var oldest = PatchName { year: now.year, number: patch.number }
  for each in earlier {
    is_older = (each.oldest.year, each.oldest.number) < (oldest.year, oldest.number)
    if is_older and parents.any(parent => parent.number == each.number) { oldest = each.oldest }
    if source?.patch.number == each.number { oldest = each.oldest }
  }

  labels = island_labels(patch.cells)
  on_islands = now.healthy.filter(at => labels[at] >= 0)
  PatchEntry {
    number: patch.number,
    damage: found,
    islands: Set.of(on_islands.map(at => labels[at])).size,
    island_cells: on_islands.size,
    origin: origin(before, now, patch, parents, found, reach),
    parents: parents.map(parent => Link { number: parent.number, shared: parent.shared(patch) }),
    source,
    oldest,
  }
}

fn ended(before: PlainSurvey, now: PlainSurvey, entries: [PatchEntry]) -> List<Ended> {
  before.patches.filter_map(patch => {
    cells = patch.cells
    if cells.is_empty() or cells.any(at => now.is_damaged(at)) { return none }
    Ended {
      number: patch.number,
      area: cells.size,
      healthy: cells.count(at => now.healthy.has(at)),
      source_of: entries
        .filter(each => each.source?.patch.number == patch.number)
        .map(each => each.number),
    }
  })
}

fn new_within_reach(before: PlainSurvey, now: PlainSurvey, reach: Reach?) -> Int? {
  limit = try reach
  if before.year + 1 != now.year { return none }
  before.healthy.count(at => now.is_damaged(at) and before.reaches(at, limit))
}

pub fn follow(series: [PlainSurvey], reach: Reach?) -> List<Year> {
  var years = List<Year>(), earlier = List<PatchEntry>()
  var before = PlainSurvey { year: 0, patches: [], healthy: [] }
  for index, now in series {
    past = series[..index]
    earlier = now.patches.map(patch => entry(past, before, earlier, now, patch, reach))
    years.push(Year {
      year: now.year,
      year_before: if years.is_empty() { none } else { before.year },
      total: damage(cells_where(at => now.is_damaged(at)), past, now),
      new_within_reach: new_within_reach(before, now, reach),
      at_risk: reach.map(limit => now.healthy.count(at => now.reaches(at, limit))),
      patches: earlier,
      ended: ended(before, now, earlier),
    })

    before = now
  }

  years
}

// From 9 up, all of the square is within reach.
pub fn reaches_to_try() -> List<Reach?> { [none, 1, 2, 3, 5, 200] }

pub fn read_and_crosscheck(file: [u8]) -> Survey {
  survey = read_survey(file)
  expect crosscheck.disagreements(file, survey) == []
  survey
}

data Drawing { year: u16, marks: List<u8> }

// Each map has its own mix of marks, so some are sparse and some are full of holes.
fn draw(edit rng: random.Rng, year: u16) -> Drawing {
  mix = ["..111", "1111.2", "..?123", "........123", "?????.12", ".......1"][rng.below(6)].bytes
  Drawing { year, marks: List.filled_by(side * side, _ => mix[rng.below(mix.size)]) }
}

fn Drawing.traced(self) -> List<u8> {
  maps.trace(@year, @marks.chunks(side).map(row => row.utf8_lossy()).join("\n"))
}

fn Drawing.plain(self) -> PlainSurvey {
  patches = "123".bytes
    .filter(mark => @marks.has(mark))
    .map(mark => PlainPatch { number: mark - '0', cells: cells_where(at => @marks[at] == mark) })

  PlainSurvey { year: @year, patches, healthy: cells_where(at => @marks[at] == '.') }
}

test "the history of maps that the old writer traced agrees with the model" (seed: u32) {
  var rng = random.new(seed)
  drawings = [
    draw(edit rng, 2020),
    draw(edit rng, 2021),
    draw(edit rng, 2022),
    draw(edit rng, 2024),
  ]
  series = drawings.map(drawing => read_and_crosscheck(drawing.traced()))
  for reach in reaches_to_try() {
    expect history.follow(series, reach) == follow(drawings.map(drawing => drawing.plain()), reach)
  }
}
