// Writes random survey files that the old writer never would, and compares what's read from them
// with the plain model. They have open, stray and repeated outlines, overlapping patches, any
// number of blocks and records in any order, and may lie against any edge of the grid.
import random
import ./geometry/distance { Reach }
import ./helpers { block, outline, patch, survey_file }
import ./history
import ./model { PlainPatch, PlainSurvey, cells_where, side }
import ./origins { Origin }
import ./problems

const last_point = 65535

pub data Point { x: Int, y: Int }

// Each point is one step from the one before.
pub data Walk { points: List<Point> }

pub data Figure { is_patch: Bool, number: u32, walks: List<Walk> }

// `corner` is the north-west corner of the model's square.
pub data Sketch { year: u16, corner: Point, figures: List<Figure> }

// Goes east or west, and then north or south, to each stop in turn.
fn walk_through(stops: [Point]) -> Walk {
  var here = stops[0], points: List<Point> = [here]
  for stop in stops {
    while here != stop {
      if here.x != stop.x {
        here.x += (stop.x - here.x).sign()
      } else {
        here.y += (stop.y - here.y).sign()
      }

      points.push(here)
    }
  }

  Walk { points }
}

fn draw_point(edit rng: random.Rng, corner: Point) -> Point {
  Point { x: corner.x + rng.below(side + 1), y: corner.y + rng.below(side + 1) }
}

// Moves a coordinate off the grid, if it's near the edge.
fn stray(coordinate: Int) -> Int {
  if coordinate < 3 {
    -1
  } else if coordinate > last_point - 3 {
    last_point + 1
  } else {
    coordinate
  }
}

// A wide walk goes round most of the square, which leaves room for islands and for new damage.
fn draw_walk(edit rng: random.Rng, corner: Point, is_wide: Bool) -> Walk {
  var stops: List<Point> = if is_wide {
    [
      Point { x: corner.x + rng.below(2), y: corner.y + rng.below(2) },
      Point { x: corner.x + side - rng.below(2), y: corner.y + side - rng.below(2) },
    ]
  } else {
    List.filled_by(2 + rng.below(3), _ => draw_point(edit rng, corner))
  }

  if rng.below(12) == 0 {
    stops.push(Point { x: stray(stops[1].x), y: stray(stops[1].y) })
  }

  if rng.below(16) > 0 { stops.push(stops[0]) }
  walk_through(stops)
}

// Stores some walks again, anywhere in the record. One that's stored backwards may be no repeat.
fn add_copies(edit rng: random.Rng, edit walks: List<Walk>) {
  while not walks.is_empty() and rng.below(3) == 0 {
    var again = walks[rng.below(walks.size)]
    if rng.below(4) == 0 { again.points.reverse() }
    walks.insert(rng.below(walks.size + 1), again)
  }
}

fn draw(edit rng: random.Rng, year: u16, corner: Point) -> Sketch {
  var figures = List<Figure>()
  for is_patch in [false, true] {
    for number in [u32(0), 1, 300, u32.max_value()] {
      if rng.below(3) == 0 { continue }
      is_wide = rng.below(4) == 0
      walks = List.filled_by(rng.below(4), at => draw_walk(edit rng, corner, is_wide and at == 0))
      figures.push(Figure { is_patch, number, walks })
    }
  }

  rng.shuffle(edit figures)
  Sketch { year, corner, figures }
}

pub fn draw_series(seed: u32) -> List<Sketch> {
  var rng = random.new(seed)
  places = [0, 500, last_point - side]
  corner = Point { x: places[rng.below(3)], y: places[rng.below(3)] }
  var series = [u16(2020), 2021, 2022, 2024].map(year => draw(edit rng, year, corner))

  // A repeat puts most of the square in doubt, so only one survey has them.
  for edit figure in series[rng.below(4)].figures { add_copies(edit rng, edit figure.walks) }
  series
}

fn Walk.bytes(self) -> List<u8> {
  var letters = ""
  for at in 1..@points.size {
    (from, to) = (@points[at - 1], @points[at])
    letters.push(match (to.x - from.x, to.y - from.y) {
      (0, -1) => 'N'
      (0, 1) => 'S'
      (1, 0) => 'E'
      else => 'W'
    })
  }

  outline(u16(@points[0].x), u16(@points[0].y), letters)
}

pub fn Sketch.bytes(self) -> List<u8> {
  survey_file(@year, @figures.map(figure => {
    outlines = figure.walks.map(walk => walk.bytes())
    if figure.is_patch { patch(figure.number, outlines) } else { block(figure.number, outlines) }
  }))
}

// What the report should say of the walk, if it's at fault.
fn Walk.fault(self) -> Text? {
  (start, end) = (@points[0], @points[@points.size - 1])
  from = "from ({start.x}, {start.y})"
  if end != start {
    return "{from}, doesn't close, but ends at ({end.x}, {end.y})"
  }

  step = try @points.find_where(at => not (0 <= at.x <= last_point and 0 <= at.y <= last_point))
  "{from}, leaves the grid at step {step}"
}

// Counts the steps that pass north of a cell. Both readers look west instead.
fn Walk.passes_above(self, cell: Point) -> Int {
  var count = 0
  for at in 1..@points.size {
    (from, to) = (@points[at - 1], @points[at])
    if from.y == to.y and to.y <= cell.y and min(from.x, to.x) == cell.x { count += 1 }
  }

  count
}

fn Walk.is_near(self, cell: Point) -> Bool {
  @points.any(at => at.x <= cell.x + 1)
    and @points.any(at => at.x >= cell.x)
    and @points.any(at => at.y <= cell.y + 1)
    and @points.any(at => at.y >= cell.y)
}

fn Figure.is_left_out(self) -> Bool { @walks.any(walk => walk.fault() is not none) }

fn Figure.holds(self, cell: Point) -> Bool {
  not @is_left_out() and @walks.sum(walk => walk.passes_above(cell)) % 2 == 1
}

fn Figure.puts_in_doubt(self, cell: Point) -> Bool {
  near = @walks.filter(walk => walk.is_near(cell))
  if @is_left_out() { return @is_patch and not near.is_empty() }
  near.any(walk => @walks.count(other => other == walk) > 1)
}

fn Sketch.cell(self, at: Int) -> Point {
  Point { x: @corner.x + at % side, y: @corner.y + at / side }
}

fn Sketch.plain_patch(self, figure: Figure) -> PlainPatch {
  PlainPatch { number: figure.number, cells: cells_where(at => figure.holds(@cell(at))) }
}

pub fn Sketch.plain(self) -> PlainSurvey {
  blocks = @figures.filter(figure => not figure.is_patch)
  patches = @figures.filter(figure => figure.is_patch)
  healthy = cells_where(at => {
    blocks.any(each => each.holds(@cell(at)))
      and not patches.any(each => each.holds(@cell(at)))
      and not @figures.any(each => each.puts_in_doubt(@cell(at)))
  })

  PlainSurvey {
    year: @year,
    patches: patches.map(each => @plain_patch(each)),
    healthy,
    corner: (@corner.x, @corner.y),
  }
}

// These are in no particular order.
pub fn Sketch.problems(self) -> List<Text> {
  var found = List<Text>()
  for figure in @figures {
    name = if figure.is_patch { "patch {figure.number}" } else { "block {figure.number}" }
    for at, walk in figure.walks {
      if walk.fault() is some(fault) { found.push("{name} is left out: outline {at + 1}, {fault}") }
      if not figure.is_left_out() and figure.walks[..at].find(walk) is some(first) {
        from = "from ({walk.points[0].x}, {walk.points[0].y})"
        found.push("{name}: outline {at + 1}, {from}, repeats outline {first + 1}")
      }
    }

    if figure.is_patch and not figure.is_left_out() and @plain_patch(figure).cells.is_empty() {
      found.push("{name} encloses no cells")
    }
  }

  patches = @plain().patches
  for at, first in patches {
    for second in patches[at + 1..].filter(other => first.shared(other) > 0) {
      count = first.shared(second).with_noun("cell", "cells")
      found.push("patches {first.number} and {second.number} overlap in {count}")
    }
  }

  found
}

test "the history of any records agrees with the model" (seed: u32) {
  sketches = draw_series(seed)
  series = sketches.map(sketch => model.read_and_crosscheck(sketch.bytes()))
  plain = sketches.map(sketch => sketch.plain())
  for reach in model.reaches_to_try() {
    expect history.follow(series, reach) == model.follow(plain, reach)
  }
}

test "each problem is listed once, and none is made up" (seed: u32) {
  for sketch in draw_series(seed) {
    survey = model.read_and_crosscheck(sketch.bytes())
    expect problems.of(survey).sorted() == sketch.problems().sorted()
  }
}

test "the sketches have every kind of problem and origin, and islands by the far edges" {
  series = List.filled_by(100, seed => draw_series(u32(seed)))
  listed = series.flat_map(sketches => sketches[0].problems())
  kinds = ["doesn't close", "leaves the grid", "repeats", "encloses no cells", "overlap", "block"]
  for words in kinds { expect listed.any(problem => problem.contains(words)) }

  var origins = Set<Origin>(), far_islands = 0
  for sketches in series {
    is_far = sketches[0].corner == Point { x: last_point - side, y: last_point - side }
    plain = sketches.map(each => each.plain())
    years = model.follow(plain, none) + model.follow(plain, 1)
    for entry in years.flat_map(year => year.patches) {
      _ = origins.add(entry.origin)
      if is_far { far_islands += entry.islands }
    }
  }

  expect origins == Set.of(Origin.all)
  expect far_islands > 0
}

// What a forester would count, or use to tell a split or a merge.
fn figures(entry: history.PatchEntry) -> history.PatchEntry {
  origin = if entry.parents.is_empty() { Origin.first_seen } else { entry.origin }
  history.PatchEntry {
    ..entry,
    origin,
    source: none,
    oldest: history.PatchName { year: 0, number: 0 },
  }
}

test "a reach changes no area, island, parent or count" (seed: u32, reach: Reach) {
  series = draw_series(seed).map(sketch => model.read_and_crosscheck(sketch.bytes()))
  without = history.follow(series)
  for at, year in history.follow(series, reach) {
    expect year.total == without[at].total
    expect year.patches.map(each => figures(each)) == without[at].patches.map(each => figures(each))
    expect year.ended.map(each => history.Ended { ..each, source_of: [] }) == without[at].ended
  }
}
