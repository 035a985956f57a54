// Remembers how each cell looked when a survey last saw it.

import ./cells { Cells }
import ./surveys { Survey }

// Whether the latest survey in `past` that saw the cell found it damaged.
pub spec fn was_damaged(past: [Survey], cell: Int) -> Bool {
  last = past.last() else return false
  if last.saw(cell) { last.damaged.has(cell) } else { was_damaged(past[..past.size - 1], cell) }
}

// The cells that some consecutive surveys saw, and those of them that were damaged when last seen.
data Layer { seen: Cells, damaged: Cells }

fn Layer.run_count(self) -> Int { @seen.runs.size + @damaged.runs.size }

fn Layer.over(self, older: Layer) -> Layer {
  Layer { seen: @seen.union(older.seen), damaged: @damaged.union(older.damaged.without(@seen)) }
}

// A higher ratio means fewer layers to search, but more merging.
const layer_ratio = 4

// The oldest layer is first, and each has over `layer_ratio` times the runs of the next. So there
// are few to search, and adding a small survey doesn't mean copying all that came before it.
pub type Sightings { layers: List<Layer> = [] }

pub fn Sightings.new() -> Sightings { Sightings {} }

// Surveys are added in order of year.
pub fn Sightings.add(edit self, survey: Survey) {
  var top = Layer { seen: survey.damaged.union(survey.healthy), damaged: survey.damaged }
  while @layers.last() is some(older) and older.run_count() <= layer_ratio * top.run_count() {
    top = top.over(older)
    _ = @layers.pop()
  }

  @layers.push(top)
}

// Those cells of `ground` that were damaged when they were last seen.
pub fn Sightings.last_seen_damaged(self, ground: Cells) -> Cells { damaged_in(@layers, ground) }

fn damaged_in(layers: [Layer], ground: Cells) -> Cells {
  top = layers.last() else return Cells()

  // `without` visits all of its argument, so it's only given the part that matters.
  seen = ground.intersection(top.seen)
  unseen = ground.without(seen)
  seen.intersection(top.damaged).union(damaged_in(layers[..layers.size - 1], unseen))
}
