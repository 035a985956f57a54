// Puts one year's findings into words.

import unicode
import ./ancestry
import ./format { Kind }
import ./history { PatchEntry, Year }
import ./regions { BadOutline }
import ./surveys { Survey }

// What's wrong with a survey that could still be read.
pub fn problems(survey: Survey) -> List<Text> {
  var found = List<Text>()
  for block in survey.blocks {
    for bad in block.bad_outlines { found.push(describe_fault(:block, block.number, bad)) }
  }

  for patch in survey.patches {
    for bad in patch.bad_outlines { found.push(describe_fault(:patch, patch.number, bad)) }
    if patch.cells.runs.is_empty() and not patch.is_left_out() {
      found.push("patch {patch.number} encloses no cells")
    }
  }

  for overlap in ancestry.overlaps(survey.patches, survey.patches) {
    if overlap.first >= overlap.second { continue }
    first = survey.patches[overlap.first].number
    second = survey.patches[overlap.second].number
    found.push("patches {first} and {second} overlap in {cell_count(overlap.cells)}")
  }

  found
}

fn describe_fault(kind: Kind, number: u32, bad: BadOutline) -> Text {
  fault = match bad.fault {
    :open(x, y) => "doesn't close, but ends at ({x}, {y})"
    :off_grid(step) => "leaves the grid at step {step}"
  }

  "{kind.name} {number} is left out: outline {bad.index + 1}, from ({bad.x}, {bad.y}), {fault}"
}

pub fn section(year: Year, faults: [Text], disagreements: [Text]) -> Text {
  total = year.total
  var text = "{heading(year)}\n"
  text.add("Damaged: {cell_count(total.area)} ")
  text.add("({total.new} new, {total.lasting} lasting, {total.undated} undated)\n")
  text.add(patch_table(year.patches))
  if year.year_before is some(before) {
    for ended in year.ended {
      text.add("{before} #{ended.number} has no descendant. ")
      text.add("Cells found healthy: {ended.healthy} of {ended.area}\n")
    }
  }

  for fault in faults { text.add("Problem: {fault}\n") }
  for disagreement in disagreements { text.add("Disagreement: {disagreement}\n") }
  if disagreements.is_empty() { text.add("The old reader and writer agree.\n") }
  text
}

fn heading(year: Year) -> Text {
  before = year.year_before else return "Survey {year.year}, the first"
  if before + 1 == year.year { return "Survey {year.year}, compared with {before}" }
  "Survey {year.year}, compared with {before} (none from {year.year - 1}, so nothing is called new)"
}

// A patch that has no cells gets no row, since it's listed as a problem.
fn patch_table(patches: [PatchEntry]) -> Text {
  rows = patches.filter_map(patch => if patch.damage.area > 0 { row(patch) } else { none })
  if rows.is_empty() { return "" }

  titles: List<Text> = [
    "patch", "area", "new", "lasting", "undated", "islands", "since", "ancestry",
  ]
  unicode.format_table([titles] + rows, [:right, :right, :right, :right, :right])
}

fn row(patch: PatchEntry) -> List<Text> {
  damage = patch.damage
  parents = patch.parents.map(parent => " #{parent.number} ({parent.shared} shared)")
  [
    "#{patch.number}",
    "{damage.area}",
    "{damage.new}",
    "{damage.lasting}",
    "{damage.undated}",
    if patch.islands == 0 { "0" } else { "{patch.islands} ({cell_count(patch.island_cells)})" },
    "{patch.oldest.year} #{patch.oldest.number}",
    "{patch.origin.label}{parents.join(",")}",
  ]
}

fn cell_count(count: Int) -> Text {
  if count == 1 { "1 cell" } else { "{count} cells" }
}
