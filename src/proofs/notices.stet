// Why a text that has each of a survey's problems names each flaw in its file.
part of problems

pub proof fn flaws_are_named(file: SurveyFile, survey: Survey, lines: [Text], text: [u8]) {
  require survey.is_read_from(file), lists_survey_flaws(lines, survey)
  require every line in lines { text.contains(line) }
  claim names_flaws(text, file)
  claim if lines.is_empty() { has_no_flaws(file) }

  prove every record in file.records {
    every index: Int, flaw: Flaw {
      if has_flaw(record, index, flaw) { lists_flaw(lines, record, index, flaw) }
    }
  } by {
    flaw_is_listed(file, survey, lines, record, index, flaw)
  }
}

proof fn flaw_is_listed(
  file: SurveyFile,
  survey: Survey,
  lines: [Text],
  record: Record,
  index: Int,
  flaw: Flaw,
) {
  require survey.is_read_from(file), lists_survey_flaws(lines, survey)
  require file.records.has(record), has_flaw(record, index, flaw)
  claim lists_flaw(lines, record, index, flaw)

  // The record became one of the survey's regions.
  spec found = if record.kind == :block { survey.blocks } else { survey.patches }
  prove any region in found { region.is_read_from(record) }
}
