// Why a text that has each of a survey's problems names each open or repeated outline in its file.
part of report

pub proof fn problems_name_open_outlines(
  file: SurveyFile,
  survey: Survey,
  lines: [Text],
  text: [u8],
) {
  require survey.is_read_from(file), lists_open_outlines(lines, survey)
  require every line in lines { text.contains(line) }
  claim names_open_outlines(text, file)
  claim if lines.is_empty() { all_outlines_close(file) }

  prove every record in file.records {
    every index, outline in record.outlines {
      if not outline.closes() {
        lines.size > 0
          and text.contains(open_notice(record.kind, record.number, index, outline.x, outline.y))
      }
    }
  } by {
    is_listed(file, survey, lines, record, index)
  }
}

proof fn is_listed(file: SurveyFile, survey: Survey, lines: [Text], record: Record, index: Int) {
  require survey.is_read_from(file), lists_open_outlines(lines, survey)
  require file.records.has(record), 0 <= index < record.outlines.size

  spec outline = record.outlines[index]
  claim outline.closes() or any line in lines {
    line.bytes.contains(open_notice(record.kind, record.number, index, outline.x, outline.y))
  }

  prove surveys.of_kind(file.records, record.kind).has(record)
}

pub proof fn problems_name_repeats(file: SurveyFile, survey: Survey, lines: [Text], text: [u8]) {
  require survey.is_read_from(file), lists_all_repeats(lines, survey)
  require every line in lines { text.contains(line) }
  claim names_repeats(text, file)
  claim if lines.is_empty() { has_no_repeats(file) }

  prove every record in file.records {
    every index, outline in record.outlines {
      every first in 0..index {
        if regions.is_sound(record) and regions.is_repeat(record, index, first) {
          lines.size > 0
            and text.contains(
              repeat_notice(record.kind, record.number, index, outline.x, outline.y, first)
            )
        }
      }
    }
  } by {
    repeat_is_listed(file, survey, lines, record, index, first)
  }
}

proof fn repeat_is_listed(
  file: SurveyFile,
  survey: Survey,
  lines: [Text],
  record: Record,
  index: Int,
  first: Int,
) {
  require survey.is_read_from(file), lists_all_repeats(lines, survey)
  require file.records.has(record),
    regions.is_sound(record),
    regions.is_repeat(record, index, first)

  spec outline = record.outlines[index]
  claim any line in lines {
    line.bytes == repeat_notice(record.kind, record.number, index, outline.x, outline.y, first)
  }

  spec found = if record.kind == :block { survey.blocks } else { survey.patches }
  prove any region in found { region.is_read_from(record) }
}
