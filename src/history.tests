import ./helpers { block, outline, patch, rectangle, survey_of }

// Each row is a year, from 2021. A digit is a cell of that patch, and a space wasn't surveyed.
fn history_of(rows: [Str], reach: Reach? = none) -> List<Year> {
  follow(
    List.filled_by(rows.size, at => {
      row = rows[at].bytes
      var records: List<List<u8>> = [block(1, squares(row, mark => mark != ' '))]
      for digit in "123456789".bytes.filter(digit => row.has(digit)) {
        records.push(patch(digit - '0', squares(row, mark => mark == digit)))
      }

      survey_of(u16(2021 + at), records)
    }),
    reach,
  )
}

fn squares(row: [u8], is_wanted: fn(u8) -> Bool) -> List<List<u8>> {
  var outlines = List<List<u8>>()
  for x, mark in row {
    if is_wanted(mark) { outlines.push(rectangle(u16(x), 0, 1, 1)) }
  }

  outlines
}

fn origins_of(before: Str, now: Str) -> List<origins.Origin> {
  history_of([before, now])[1].patches.map(each => each.origin)
}

test "each way for a patch to begin" {
  expect origins_of("...", "11.") == [:outbreak]
  expect origins_of("1..", ".1.") == [:outbreak]
  expect origins_of(". .", "11.") == [:first_seen]
  expect origins_of("11.", "1..") == [:continued]
  expect origins_of("1 .", "11.") == [:continued]
  expect origins_of("1..", "11.") == [:spread]
  expect origins_of("111", "1.2") == [:split, :split]
  expect origins_of("1.2", "111") == [:merged]
  expect origins_of("111.2", "1.222") == [:split, :split_and_merged]
}

test "a patch is traced to its earliest ancestor, through merges and splits" {
  years = history_of(["....7", "2...3", "44444", "5...6"])
  expect years[2].patches[0].parents
    == [Link { number: 2, shared: 1 }, Link { number: 3, shared: 1 }]
  expect years[1].patches[0].oldest == PatchName { year: 2022, number: 2 }
  expect years[3].patches.all(each => each.oldest == PatchName { year: 2021, number: 7 })
}

// The new, lasting and undated cells of the last survey's only patch.
fn dates(rows: [Str]) -> (Int, Int, Int) {
  year = history_of(rows)[rows.size - 1]
  expect year.patches.map(each => each.damage) == [year.total]
  (year.total.new, year.total.lasting, year.total.undated)
}

test "a hidden cell is lasting if it was damaged when it was last seen, however long ago" {
  expect dates(["1", " ", " ", " ", " ", "1"]) == (0, 1, 0)
  expect dates([".", "1", " ", "1"]) == (0, 1, 0)
  expect dates(["1  ", " 2 ", "  3", "1111"]) == (0, 3, 1)
}

test "damage isn't lasting if the cell has been seen healthy since" {
  expect dates(["1", ".", "1"]) == (1, 0, 0)
  expect dates(["1", " ", ".", "1"]) == (1, 0, 0)
  expect dates(["1", ".", " ", "1"]) == (0, 0, 1)
}

test "a cell that was hidden last year isn't new, even if it was healthy the year before" {
  expect dates([".", " ", "1"]) == (0, 0, 1)
  expect history_of(["1..", "1  ", "112"])[2].patches.map(each => each.origin)
    == [:continued, :first_seen]
}

test "a patch that's seen again starts its own line, which its children carry on" {
  years = history_of(["7..", " ..", "33.", "555"], each<Reach?>(none, 2))
  expect years.map(year => year.patches.map(each => each.origin))
    == [[:first_seen], [], [:seen_again], [:spread]]
  expect years[2..].all(year => year.patches[0].oldest == PatchName { year: 2023, number: 3 })
}

test "a patch that ends is only healthy where it was surveyed again" {
  expect history_of(["111.22.3", ".. .   3"])[1].ended
    == [Ended { number: 1, area: 3, healthy: 2 }, Ended { number: 2, area: 2, healthy: 0 }]
}

test "a patch on an island isn't part of the island" {
  ring = patch(1, [rectangle(0, 0, 5, 5), rectangle(1, 1, 3, 3)])
  records = [block(1, [rectangle(0, 0, 5, 5)]), ring, patch(2, [rectangle(2, 2, 1, 1)])]
  survey = survey_of(2024, records)
  expect follow([survey])[0].patches
      .map(each => (each.damage.area, each.islands, each.island_cells))
    == [(16, 1, 8), (1, 0, 0)]
}

// The count and the area of the islands in a ring whose hole is the 3 by 3 cells from (1, 1).
fn ring_islands(others: [List<u8>]) -> (Int, Int) {
  ring = patch(1, [rectangle(0, 0, 5, 5), rectangle(1, 1, 3, 3)])
  found = follow([survey_of(2024, [ring] + others)])[0].patches[0]
  (found.islands, found.island_cells)
}

test "a hole that another patch fills isn't an island" {
  ground = block(1, [rectangle(0, 0, 5, 5)])
  expect ring_islands([ground]) == (1, 9)
  expect ring_islands([ground, patch(2, [rectangle(1, 1, 3, 3)])]) == (0, 0)
}

test "a hole isn't an island just because the patch in it has an open outline" {
  ground = block(1, [rectangle(0, 0, 5, 5)])
  expect ring_islands([ground, patch(2, [outline(1, 1, "SSSEEENNNWW")])]) == (0, 0)
}

test "ground that wasn't surveyed is no part of an island" {
  expect ring_islands([block(1, [rectangle(0, 0, 5, 5), rectangle(1, 1, 3, 3)])]) == (0, 0)
  expect ring_islands([block(1, [rectangle(0, 0, 5, 2)])]) == (1, 3)
  expect ring_islands([]) == (0, 0)
}

test "a source makes nothing a split or a merge, and one with a child hasn't moved on" {
  year = history_of(["11...3", "1.2.33"], 2)[1]
  expect year.patches.map(each => each.origin) == [:continued, :near, :spread]
  expect year.patches.map(each => each.source?.patch.number) == [none, 1, none]
  expect year.ended == []
}

test "a moving front keeps its earliest ancestor" {
  years = history_of(["7......", "..3....", "....5..", "....11."], 2)
  expect years.all(year => year.patches[0].oldest == PatchName { year: 2021, number: 7 })
}

// The origin of a new cell at (x, y), when all of the grid but the cell at `gap` was surveyed.
fn origin_at(x: u16, y: u16, gap: (u16, u16), reach: Reach) -> origins.Origin {
  ground = block(1, [rectangle(0, 0, 65535, 65535), rectangle(gap.0, gap.1, 1, 1)])
  series = [survey_of(2023, [ground]), survey_of(2024, [patch(1, [rectangle(x, y, 1, 1)])])]
  follow(series, reach)[1].patches[0].origin
}

test "one cell that wasn't surveyed leaves the source unknown, if it's within reach" {
  expect origin_at(0, 0, (120, 160), 200) == :source_unknown
  expect origin_at(0, 0, (200, 1), 200) == :outbreak
  expect origin_at(65534, 65534, (65531, 65530), 5) == :source_unknown
  expect origin_at(65534, 65534, (0, 65534), 200) == :outbreak
}
