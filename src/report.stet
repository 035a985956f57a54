// Puts one year's findings into words.

part proofs/notices

import unicode
import ./ancestry
import ./distance
import ./format { Kind, Record, SurveyFile }
import ./history { Ended, PatchEntry, Year }
import ./regions { BadOutline, Region, Repeat }
import ./sources { Source }
import ./surveys { Survey }

// The words that tell a reader of an open outline. `index` is its place in its record.
spec fn open_notice(kind: Kind, number: Int, index: Int, x: Int, y: Int) -> [u8] {
  opaque

  "{kind.name} {number} is left out: outline {index + 1}, from ({x}, {y}), doesn't close"
}

spec fn lists_open(lines: [Text], kind: Kind, region: Region) -> Bool {
  every bad in region.bad_outlines {
    if bad.fault is :open(_, _) {
      any line in lines {
        line.bytes.contains(open_notice(kind, region.number, bad.index, bad.x, bad.y))
      }
    }
  }
}

pub spec fn lists_open_outlines(lines: [Text], survey: Survey) -> Bool {
  (every block in survey.blocks { lists_open(lines, :block, block) })
    and every patch in survey.patches { lists_open(lines, :patch, patch) }
}

pub spec fn names_open_outlines(text: [u8], file: SurveyFile) -> Bool {
  opaque

  every record in file.records {
    every index, outline in record.outlines {
      outline.closes()
        or text.contains(open_notice(record.kind, record.number, index, outline.x, outline.y))
    }
  }
}

pub spec fn all_outlines_close(file: SurveyFile) -> Bool {
  every record in file.records {
    every outline in record.outlines { outline.closes() }
  }
}

// The words that tell a reader that the outline at `index` repeats the one at `first`.
spec fn repeat_notice(kind: Kind, number: Int, index: Int, x: Int, y: Int, first: Int) -> [u8] {
  opaque

  "{kind.name} {number}: outline {index + 1}, from ({x}, {y}), repeats outline {first + 1}"
}

spec fn lists_repeats(lines: [Text], kind: Kind, region: Region) -> Bool {
  every each in region.repeats {
    any line in lines {
      line.bytes == repeat_notice(kind, region.number, each.index, each.x, each.y, each.first)
    }
  }
}

pub spec fn lists_all_repeats(lines: [Text], survey: Survey) -> Bool {
  opaque

  (every block in survey.blocks { lists_repeats(lines, :block, block) })
    and every patch in survey.patches { lists_repeats(lines, :patch, patch) }
}

pub spec fn names_repeats(text: [u8], file: SurveyFile) -> Bool {
  opaque

  every record in file.records {
    every index, outline in record.outlines {
      every first in 0..index {
        if regions.is_sound(record) and regions.is_repeat(record, index, first) {
          text.contains(
            repeat_notice(record.kind, record.number, index, outline.x, outline.y, first)
          )
        }
      }
    }
  }
}

// This passes over the records that are left out.
pub spec fn has_no_repeats(file: SurveyFile) -> Bool {
  opaque

  every record in file.records {
    every index: Int, first: Int {
      not (regions.is_sound(record) and regions.is_repeat(record, index, first))
    }
  }
}

// What's wrong with a survey that could still be read.
pub fn problems(survey: Survey) -> List<Text> {
  claim lists_open_outlines(result, survey)
  claim lists_all_repeats(result, survey)

  var found = List<Text>()
  for block in survey.blocks { found.append(describe_faults(:block, block)) }

  for patch in survey.patches {
    found.append(describe_faults(:patch, patch))
    if patch.cells.runs.is_empty() and not patch.is_left_out() {
      found.push("patch {patch.number} encloses no cells")
    }
  }

  for overlap in ancestry.overlaps(survey.patches, survey.patches) {
    if overlap.first >= overlap.second { continue }
    first = survey.patches[overlap.first].number
    second = survey.patches[overlap.second].number
    found.push("patches {first} and {second} overlap in {cell_count(overlap.cells)}")
  }

  found
}

fn describe_faults(kind: Kind, region: Region) -> List<Text> {
  claim lists_open(result, kind, region) and lists_repeats(result, kind, region)

  region.bad_outlines.map(bad => describe_fault(kind, region.number, bad))
    + region.repeats.map(repeat => describe_repeat(kind, region.number, repeat))
}

fn describe_repeat(kind: Kind, number: u32, repeat: Repeat) -> Text {
  claim result.bytes == repeat_notice(kind, number, repeat.index, repeat.x, repeat.y, repeat.first)

  Repeat { index, x, y, first } = repeat
  "{kind.name} {number}: outline {index + 1}, from ({x}, {y}), repeats outline {first + 1}"
}

fn describe_fault(kind: Kind, number: u32, bad: BadOutline) -> Text {
  claim if bad.fault is :open(_, _) {
    result.bytes.contains(open_notice(kind, number, bad.index, bad.x, bad.y))
  }

  fault = match bad.fault {
    :open(x, y) => "doesn't close, but ends at ({x}, {y})"
    :off_grid(step) => "leaves the grid at step {step}"
  }

  "{kind.name} {number} is left out: outline {bad.index + 1}, from ({bad.x}, {bad.y}), {fault}"
}

pub fn section(year: Year, faults: [Text], disagreements: [Text]) -> Text {
  claim every fault in faults { result.contains(fault) }
  claim every disagreement in disagreements { result.contains(disagreement) }

  total = year.total
  var text = "{heading(year)}\n"
  text.add("Damaged: {cell_count(total.area)} ")
  text.add("({total.new} new, {total.lasting} lasting, {total.undated} undated)\n")
  if year.new_within_reach is some(count) { text.add("New within reach: {count} of {total.new}\n") }
  if year.at_risk is some(count) { text.add("At risk: {cell_count(count)}\n") }
  text.add(patch_table(year.patches))
  if year.year_before is some(before) {
    for ended in year.ended {
      text.add("{before} #{ended.number} {fate(ended)}. ")
      text.add("Cells found healthy: {ended.healthy} of {ended.area}\n")
    }
  }

  add_lines(edit text, "Problem", faults)
  add_lines(edit text, "Disagreement", disagreements)
  if disagreements.is_empty() { text.add("The old reader and writer agree.\n") }
  text
}

fn add_lines(edit text: Text, label: Str, lines: [Text]) {
  claim every line in lines { text.contains(line) }
  claim every earlier: Text {
    if (old text).contains(earlier) { text.contains(earlier) }
  }

  for line in lines { text.add("{label}: {line}\n") }
}

fn heading(year: Year) -> Text {
  before = year.year_before else return "Survey {year.year}, the first"
  if before + 1 == year.year { return "Survey {year.year}, compared with {before}" }
  "Survey {year.year}, compared with {before} (none from {year.year - 1}, so nothing is called new)"
}

fn fate(ended: Ended) -> Text {
  // A source has moved on just if some of it was found healthy.
  claim result.starts_with("moved on") == (ended.healthy > 0 and not ended.source_of.is_empty())

  if ended.source_of.is_empty() { return "has no descendant" }
  patches = ended.source_of.map(number => "#{number}").join(", ")

  // It has no child, so any cell of it that was seen was healthy.
  if ended.healthy > 0 { "moved on to {patches}" } else { "wasn't seen, but lay near {patches}" }
}

// A patch that has no cells gets no row, since it's listed as a problem.
fn patch_table(patches: [PatchEntry]) -> Text {
  rows = patches.filter_map(patch => if patch.damage.area > 0 { row(patch) } else { none })
  if rows.is_empty() { return "" }

  titles: List<Text> = [
    "patch", "area", "new", "lasting", "undated", "islands", "since", "ancestry",
  ]
  unicode.format_table([titles] + rows, [:right, :right, :right, :right, :right])
}

fn row(patch: PatchEntry) -> List<Text> {
  damage = patch.damage
  parents = patch.parents.map(parent => " #{parent.number} ({parent.shared} shared)")
  relatives = if patch.source is some(source) { describe_source(source) } else { parents.join(",") }
  [
    "#{patch.number}",
    "{damage.area}",
    "{damage.new}",
    "{damage.lasting}",
    "{damage.undated}",
    if patch.islands == 0 { "0" } else { "{patch.islands} ({cell_count(patch.island_cells)})" },
    "{patch.oldest.year} #{patch.oldest.number}",
    "{patch.origin.label}{relatives}",
  ]
}

fn describe_source(source: Source) -> Text {
  length = cell_count(distance.rounded_up(source.squared_distance))
  way = if source.direction is some(direction) { " {direction.label}" } else { "" }
  " #{source.number} ({length}{way})"
}

fn cell_count(count: Int) -> Text {
  if count == 1 { "1 cell" } else { "{count} cells" }
}
