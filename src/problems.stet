// Lists what's wrong with a survey that could still be read. The words in its claims are in
// specs/flaws.stet.

part specs/flaws, proofs/notices

import ./ancestry
import ./format { Kind, Record, SurveyFile }
import ./regions { BadOutline, Region, Repeat }
import ./report { cell_count }
import ./surveys { Survey }

pub fn of(survey: Survey) -> List<Text> {
  claim lists_survey_flaws(result, survey)

  var found = List<Text>()
  for block in survey.blocks { found.append(describe_faults(:block, block)) }

  for patch in survey.patches {
    found.append(describe_faults(:patch, patch))
    if patch.cells.runs.is_empty() and not patch.is_left_out() {
      found.push("patch {patch.number} encloses no cells")
    }
  }

  for overlap in ancestry.overlaps(survey.patches, survey.patches) {
    if overlap.first >= overlap.second { continue }
    first = survey.patches[overlap.first].number
    second = survey.patches[overlap.second].number
    found.push("patches {first} and {second} overlap in {cell_count(overlap.cells)}")
  }

  found
}

fn describe_faults(kind: Kind, region: Region) -> List<Text> {
  claim lists_region_flaws(result, kind, region)

  region.bad_outlines.map(bad => describe_fault(kind, region.number, bad))
    + region.repeats.map(repeat => describe_repeat(kind, region.number, repeat))
}

fn describe_repeat(kind: Kind, number: u32, repeat: Repeat) -> Text {
  claim result.bytes
    == notice(:repeat(repeat.first), kind, number, repeat.index, repeat.x, repeat.y)

  Repeat { index, x, y, first } = repeat
  "{kind.name} {number}: outline {index + 1}, from ({x}, {y}), repeats outline {first + 1}"
}

fn describe_fault(kind: Kind, number: u32, bad: BadOutline) -> Text {
  claim if bad.fault is :open(_, _) {
    result.bytes.contains(notice(:open, kind, number, bad.index, bad.x, bad.y))
  }

  fault = match bad.fault {
    :open(x, y) => "doesn't close, but ends at ({x}, {y})"
    :off_grid(step) => "leaves the grid at step {step}"
  }

  "{kind.name} {number} is left out: outline {bad.index + 1}, from ({bad.x}, {bad.y}), {fault}"
}
