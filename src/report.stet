// Puts one year's findings into words.

import unicode
import ./geometry/distance
import ./history { Ended, PatchEntry, Year }
import ./sources { Source }

pub fn section(year: Year, problems: [Text], disagreements: [Text]) -> Text {
  claim every problem in problems { result.contains(problem) }
  claim every disagreement in disagreements { result.contains(disagreement) }

  total = year.total
  var text = "{heading(year)}\n"
  text.add("Damaged: {cell_count(total.area)} ")
  text.add("({total.new} new, {total.lasting} lasting, {total.undated} undated)\n")
  if year.new_within_reach is some(count) { text.add("New within reach: {count} of {total.new}\n") }
  if year.at_risk is some(count) { text.add("At risk: {cell_count(count)}\n") }
  text.add(patch_table(year.patches))
  if year.year_before is some(before) {
    for ended in year.ended {
      text.add("{before} #{ended.number} {fate(ended)}. ")
      text.add("Cells found healthy: {ended.healthy} of {ended.area}\n")
    }
  }

  add_lines(edit text, "Problem", problems)
  add_lines(edit text, "Disagreement", disagreements)
  if disagreements.is_empty() { text.add("The old reader and writer agree.\n") }
  text
}

fn add_lines(edit text: Text, label: Str, lines: [Text]) {
  claim every line in lines { text.contains(line) }
  claim every earlier: Text {
    if (old text).contains(earlier) { text.contains(earlier) }
  }

  for line in lines { text.add("{label}: {line}\n") }
}

fn heading(year: Year) -> Text {
  before = year.year_before else return "Survey {year.year}, the first"
  if before + 1 == year.year { return "Survey {year.year}, compared with {before}" }
  "Survey {year.year}, compared with {before} (none from {year.year - 1}, so nothing is called new)"
}

fn fate(ended: Ended) -> Text {
  // A source has moved on just if some of it was found healthy.
  claim result.starts_with("moved on") == (ended.healthy > 0 and not ended.source_of.is_empty())

  if ended.source_of.is_empty() { return "has no descendant" }
  patches = ended.source_of.map(number => "#{number}").join(", ")

  // It has no child, so any cell of it that was seen was healthy.
  if ended.healthy > 0 { "moved on to {patches}" } else { "wasn't seen, but lay near {patches}" }
}

// A patch that has no cells gets no row, since it's listed as a problem.
fn patch_table(patches: [PatchEntry]) -> Text {
  rows = patches.filter_map(patch => if patch.damage.area > 0 { row(patch) } else { none })
  if rows.is_empty() { return "" }

  titles: List<Text> = [
    "patch", "area", "new", "lasting", "undated", "islands", "since", "ancestry",
  ]
  unicode.format_table([titles] + rows, [:right, :right, :right, :right, :right])
}

fn row(patch: PatchEntry) -> List<Text> {
  damage = patch.damage
  parents = patch.parents.map(parent => " #{parent.number} ({parent.shared} shared)")
  relatives = if patch.source is some(source) { describe_source(source) } else { parents.join(",") }
  [
    "#{patch.number}",
    "{damage.area}",
    "{damage.new}",
    "{damage.lasting}",
    "{damage.undated}",
    if patch.islands == 0 { "0" } else { "{patch.islands} ({cell_count(patch.island_cells)})" },
    "{patch.oldest.year} #{patch.oldest.number}",
    "{patch.origin.label}{relatives}",
  ]
}

fn describe_source(source: Source) -> Text {
  length = cell_count(distance.rounded_up(source.patch.squared_distance))
  way = if source.direction is some(direction) { " {direction.label}" } else { "" }
  " #{source.patch.number} ({length}{way})"
}

pub fn cell_count(count: Int) -> Text {
  if count == 1 { "1 cell" } else { "{count} cells" }
}
