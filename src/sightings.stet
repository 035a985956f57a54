// Remembers how each cell looked when a survey last saw it.

import ./cells { Cells }
import ./surveys { Survey }

// Whether the latest survey in `past` that saw the cell found it damaged.
pub spec fn was_damaged(past: [Survey], cell: Int) -> Bool {
  last = past.last() else return false
  if last.saw(cell) { last.damaged.has(cell) } else { was_damaged(past[..past.size - 1], cell) }
}

// No cloud, however long it stays, makes us forget damage, or bring back damage that has healed.
pub proof fn clouds_change_nothing(past: [Survey], cell: Int) {
  claim was_damaged(past, cell) == any at, survey in past {
    survey.damaged.has(cell)
      and every later in at + 1..past.size { not past[later].healthy.has(cell) }
  }

  decreases past.size

  if past.size > 0 { clouds_change_nothing(past[..past.size - 1], cell) }
}

// The cells that some consecutive surveys saw, and those of them that were damaged when last seen.
type Layer { seen: Cells, damaged: Cells }
  claim every cell: Int { @seen.has(cell) or not @damaged.has(cell) }

fn Layer.run_count(self) -> Int { @seen.runs.size + @damaged.runs.size }

fn Layer.over(self, older: Layer) -> Layer {
  Layer { seen: @seen.union(older.seen), damaged: @damaged.union(older.damaged.without(@seen)) }
}

// A higher ratio means fewer layers to search, but more merging.
const layer_ratio = 4

// The oldest layer is first, and each has over `layer_ratio` times the runs of the next. So there
// are few to search, and adding a small survey doesn't mean copying all that came before it.
type Sightings { layers: List<Layer> = [] }

spec fn show_damaged(layers: [Layer], cell: Int) -> Bool {
  top = layers.last() else return false
  if top.seen.has(cell) {
    top.damaged.has(cell)
  } else {
    show_damaged(layers[..layers.size - 1], cell)
  }
}

spec fn Sightings.has_damaged(self, cell: Int) -> Bool { show_damaged(@layers, cell) }

fn Sightings.new() -> Sightings { Sightings {} }

// Surveys are added in order of year.
fn Sightings.add(edit self, survey: Survey) {
  claim every cell: Int {
    @has_damaged(cell)
      == if survey.saw(cell) { survey.damaged.has(cell) } else { (old self).has_damaged(cell) }
  }

  var top = Layer { seen: survey.damaged.union(survey.healthy), damaged: survey.damaged }
  while @layers.last() is some(older) and older.run_count() <= layer_ratio * top.run_count() {
    // Merging two layers changes no cell's answer.
    invariant every cell: Int {
      (if top.seen.has(cell) { top.damaged.has(cell) } else { @has_damaged(cell) })
        == if survey.saw(cell) { survey.damaged.has(cell) } else { (old self).has_damaged(cell) }
    }

    top = top.over(older)
    _ = @layers.pop()
  }

  @layers.push(top)
}

// Those cells of `ground` that were damaged when they were last seen.
fn Sightings.last_seen_damaged(self, ground: Cells) -> Cells {
  claim every cell: Int {
    result.has(cell) == (ground.has(cell) and @has_damaged(cell))
  }

  damaged_in(@layers, ground)
}

fn damaged_in(layers: [Layer], ground: Cells) -> Cells {
  claim every cell: Int {
    result.has(cell) == (ground.has(cell) and show_damaged(layers, cell))
  }

  top = layers.last() else return Cells()

  // `without` visits all of its argument, so it's only given the part that matters.
  seen = ground.intersection(top.seen)
  unseen = ground.without(seen)
  seen.intersection(top.damaged).union(damaged_in(layers[..layers.size - 1], unseen))
}

pub spec fn are_lasting(found: Cells, survey: Survey, past: [Survey]) -> Bool {
  every cell: Int {
    found.has(cell) == (survey.damaged.has(cell) and was_damaged(past, cell))
  }
}

// For each survey, its damaged cells that were also damaged when they were last seen.
pub fn lasting_cells(series: [Survey]) -> List<Cells> {
  claim result.size == series.size
  claim every at, survey in series { are_lasting(result[at], survey, series[..at]) }

  var found = List<Cells>(), sightings = Sightings()
  for at, survey in series {
    invariant every cell: Int {
      sightings.has_damaged(cell) == was_damaged(series[..at], cell)
    }

    found.push(sightings.last_seen_damaged(survey.damaged))
    sightings.add(survey)
  }

  found
}
