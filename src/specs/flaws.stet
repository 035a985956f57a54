// Which problems the report is proved to name, in terms of a file's own records.
part of problems

// To claim this of another kind of problem, give it a case here and an arm in the next two
// functions.
pub spec type Flaw = open | repeat(first: Int)

// `index` is an outline's place in the record.
spec fn has_flaw(record: Record, index: Int, flaw: Flaw) -> Bool {
  match flaw {
    :open => record.outlines.get(index) is some(outline) and not outline.closes()
    :repeat(first) => regions.is_sound(record) and regions.is_repeat(record, index, first)
  }
}

// The words that tell a reader of a flaw in the outline that starts at (x, y).
spec fn notice(flaw: Flaw, kind: Kind, number: Int, index: Int, x: Int, y: Int) -> [u8] {
  opaque

  match flaw {
    :open => "{kind.name} {number} is left out: outline {index + 1}, from ({x}, {y}), doesn't close"
    :repeat(first) =>
      "{kind.name} {number}: outline {index + 1}, from ({x}, {y}), repeats outline {first + 1}"
  }
}

spec fn lists_flaw(lines: [Text], record: Record, index: Int, flaw: Flaw) -> Bool {
  record.outlines.get(index) is some(outline) and any line in lines {
    line.bytes.contains(notice(flaw, record.kind, record.number, index, outline.x, outline.y))
  }
}

// The lines have each flaw of the record that the region was read from.
spec fn lists_region_flaws(lines: [Text], kind: Kind, region: Region) -> Bool {
  every record: Record, index: Int, flaw: Flaw {
    if record.kind == kind and region.is_read_from(record) and has_flaw(record, index, flaw) {
      lists_flaw(lines, record, index, flaw)
    }
  }
}

pub spec fn lists_survey_flaws(lines: [Text], survey: Survey) -> Bool {
  opaque

  (every block in survey.blocks { lists_region_flaws(lines, :block, block) })
    and every patch in survey.patches { lists_region_flaws(lines, :patch, patch) }
}

pub spec fn names_flaws(text: [u8], file: SurveyFile) -> Bool {
  opaque

  every record in file.records {
    every index, outline in record.outlines {
      every flaw: Flaw {
        if has_flaw(record, index, flaw) {
          text.contains(notice(flaw, record.kind, record.number, index, outline.x, outline.y))
        }
      }
    }
  }
}

pub spec fn has_no_flaws(file: SurveyFile) -> Bool {
  opaque

  every record in file.records {
    every index: Int, flaw: Flaw { not has_flaw(record, index, flaw) }
  }
}
