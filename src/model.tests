// Draws random maps, has the old writer trace them, and compares the history that's read from the
// outlines with one that's worked out from the maps, a cell at a time.
import random
import ./ancestry { Origin }
import ./crosscheck
import ./format
import ./history { Ended, Link, PatchEntry, PatchName }
import ./maps
import ./spread { Damage }
import ./surveys { Survey }

const side = 7

data Drawing { year: u16, marks: List<u8> }

// Each map has its own mix of marks, so some are sparse and some are full of holes.
fn draw(edit rng: random.Rng, year: u16) -> Drawing {
  mix = ["..111", "1111.2", "..?123", "........123", "?????.12", ".......1"][rng.below(6)].bytes
  Drawing { year, marks: List.filled_by(side * side, _ => mix[rng.below(mix.size)]) }
}

fn Drawing.survey(self) -> Survey {
  text = @marks.chunks(side).map(row => row.utf8_lossy()).join("\n")
  file = maps.trace(@year, text)
  survey = Survey(format.parse(file))
  expect crosscheck.disagreements(file, survey) == []
  survey
}

fn Drawing.numbers(self) -> List<u32> {
  "123".bytes.filter(mark => @marks.has(mark)).map(mark => u32(mark - '0'))
}

fn Drawing.cells(self, number: u32) -> List<Int> {
  List.filled_by(side * side, at => at).filter(at => @marks[at] == number + '0')
}

fn shared(before: Drawing, parent: u32, now: Drawing, child: u32) -> Int {
  now.cells(child).count(at => before.cells(parent).has(at))
}

// Gives each cell outside the patch the lowest label that it can reach, where the border's is -1.
fn island_labels(map: Drawing, number: u32) -> List<Int> {
  walls = map.cells(number)
  var labels = List.filled_by(side * side, at => if walls.has(at) { -1 } else { at })
  loop {
    before = copy labels
    for at in 0..side * side {
      if walls.has(at) { continue }
      if at % side == 0 or at % side == side - 1 or at < side or at >= side * (side - 1) {
        labels[at] = -1
        continue
      }

      for next in [at - 1, at + 1, at - side, at + side] {
        if not walls.has(next) { labels[at] = min(labels[at], labels[next]) }
      }
    }

    if labels == before { return labels }
  }
}

fn damage(cells: [Int], before: Drawing, now: Drawing) -> Damage {
  new = cells.count(at => before.marks[at] == '.' and before.year + 1 == now.year)
  lasting = cells.count(at => before.marks[at].is_digit())
  Damage { area: cells.size, new, lasting, undated: cells.size - new - lasting }
}

fn origin(before: Drawing, now: Drawing, number: u32, parents: [Link]) -> Origin {
  found = damage(now.cells(number), before, now)
  is_split = parents.any(parent => {
    now.numbers().any(other => other != number and shared(before, parent.number, now, other) > 0)
  })

  if parents.size > 1 {
    return if is_split { :split_and_merged } else { :merged }
  }

  if is_split { return :split }
  if parents.size == 1 {
    return if found.new > 0 { :spread } else { :continued }
  }

  if found.new == found.area { :outbreak } else { :first_seen }
}

fn entry(before: Drawing, earlier: [PatchEntry], now: Drawing, number: u32) -> PatchEntry {
  links = before.numbers()
    .map(parent => Link { number: parent, shared: shared(before, parent, now, number) })
  parents = links.filter(link => link.shared > 0)
  var oldest = PatchName { year: now.year, number }
  for each in earlier {
    is_older = (each.oldest.year, each.oldest.number) < (oldest.year, oldest.number)
    if is_older and parents.any(parent => parent.number == each.number) { oldest = each.oldest }
  }

  labels = island_labels(now, number)
  enclosed = List.filled_by(side * side, at => at).filter(at => labels[at] >= 0)
  PatchEntry {
    number,
    damage: damage(now.cells(number), before, now),
    islands: enclosed.count(at => labels[at] == at),
    island_cells: enclosed.count(at => not now.marks[at].is_digit()),
    origin: origin(before, now, number, parents),
    parents,
    oldest,
  }
}

fn ended(before: Drawing, now: Drawing) -> List<Ended> {
  before.numbers().filter_map(number => {
    cells = before.cells(number)
    if cells.any(at => now.marks[at].is_digit()) { return none }
    Ended { number, area: cells.size, healthy: cells.count(at => now.marks[at] == '.') }
  })
}

test "the history agrees with a plain model" (seed: u32) {
  var rng = random.new(seed)
  drawings = [
    draw(edit rng, 2020),
    draw(edit rng, 2021),
    draw(edit rng, 2022),
    draw(edit rng, 2024),
  ]
  years = history.follow(drawings.map(drawing => drawing.survey()))

  var before = Drawing { year: 0, marks: List.filled(side * side, u8('?')) }
  var earlier = List<PatchEntry>()
  for at, now in drawings {
    earlier = now.numbers().map(number => entry(before, earlier, now, number))
    expect years[at].patches == earlier
    expect years[at].ended == ended(before, now)
    expect years[at].total
      == damage(now.numbers().flat_map(number => now.cells(number)), before, now)
    before = now
  }
}
