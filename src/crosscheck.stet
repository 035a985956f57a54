// Holds the new reader's cells against the old reader and the old writer.

import glue
import ./cells { Cells, Run, cell_at, column_of, row_of }
import ./format { Kind }
import ./legacy { Legacy, OldRecord, OldSurvey, Shape, OldSpan }
import ./regions { Region }
import ./surveys { Survey }

pub type Disagreement =
  | refused(message: Text)
  | records
  | filled(kind: Kind, number: u32)
  | retraced(kind: Kind, number: u32)

pub fn Disagreement.message(self) -> Text {
  match self {
    :refused(message) => message
    :records => "the old reader finds other records"
    :filled(kind, number) => "the old reader fills other cells for {kind.name} {number}"
    :retraced(kind, number) => "the old writer traces other cells for {kind.name} {number}"
  }
}

// `survey` is what the new reader made of `file`.
pub fn disagreements(file: [u8], survey: Survey) -> List<Disagreement> {
  {
    old_survey = OldSurvey.open(file)
    compare(old_survey, :block, survey.blocks) + compare(old_survey, :patch, survey.patches)
  } catch glue.LibraryError(e) {
    [:refused(e.message)]
  }
}

fn compare(old_survey: OldSurvey, kind: Kind, regions: [Region]) -> List<Disagreement> {
  theirs = old_survey.records().filter(record => record.is_patch == (kind == :patch))
  if theirs.map(each => each.number) != regions.map(region => region.number) { return [:records] }

  var found = List<Disagreement>()
  for at, region in regions {
    record = theirs[at]
    if record.is_sound == region.is_left_out() or old_cells(old_survey, record) != region.cells {
      found.push(:filled(kind, region.number))
    }

    if not survives_retracing(kind, region) { found.push(:retraced(kind, region.number)) }
  }

  found
}

fn old_cells(old_survey: OldSurvey, record: OldRecord) -> Cells {
  var runs = List<Run>()
  for strip in record.strips {
    for span in old_survey.fill(strip.index) {
      runs.push(Run { start: cell_at(span.start, span.y), end: cell_at(span.end, span.y) })
    }
  }

  cells.covered_by(runs)
}

// The old writer may start and turn elsewhere than the file did, so only the cells are compared.
fn survives_retracing(kind: Kind, region: Region) -> Bool {
  traced = Legacy.write(0, [shape_of(kind, region.number, region.cells)])
  file = format.parse(traced) catch format.FormatError(_) { return false }
  [record] = file.records else return false
  again = Region(record)
  not again.is_left_out() and again.cells == region.cells
}

pub fn shape_of(kind: Kind, number: u32, area: Cells) -> Shape {
  spans = area.runs.map(run => OldSpan {
    y: u16(row_of(run.start)),
    start: u16(column_of(run.start)),
    end: u16(column_of(run.end)),
  })

  Shape { is_patch: kind == :patch, number, spans }
}
