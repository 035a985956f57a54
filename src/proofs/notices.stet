// Why a text that has each of a survey's problems names each open outline in its file.
part of report

pub proof fn problems_name_open_outlines(
  file: SurveyFile,
  survey: Survey,
  lines: [Text],
  text: [u8],
) {
  require survey.is_read_from(file), lists_open_outlines(lines, survey)
  require every line in lines { text.contains(line) }
  claim names_open_outlines(text, file)
  claim if lines.is_empty() { all_outlines_close(file) }

  prove every record in file.records {
    every index, outline in record.outlines {
      if not outline.closes() {
        lines.size > 0
          and text.contains(open_notice(record.kind, record.number, index, outline.x, outline.y))
      }
    }
  } by {
    is_listed(file, survey, lines, record, index)
  }
}

proof fn is_listed(file: SurveyFile, survey: Survey, lines: [Text], record: Record, index: Int) {
  require survey.is_read_from(file), lists_open_outlines(lines, survey)
  require file.records.has(record), 0 <= index < record.outlines.size

  spec outline = record.outlines[index]
  claim outline.closes() or any line in lines {
    line.bytes.contains(open_notice(record.kind, record.number, index, outline.x, outline.y))
  }

  prove surveys.of_kind(file.records, record.kind).has(record)
}
