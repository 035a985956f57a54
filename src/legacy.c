// Answers the port in legacy.stet by calling the old library. strips.c plans what its reader fills.
// files: legacy src/allocate.h src/strips.c src/strips.h
// cc: -Ilegacy legacy/reader.c legacy/writer.c src/strips.c
#include <stdlib.h>
#include <string.h>
#include "allocate.h"
#include "outline.h"
#include "stet.h"
#include "strips.h"

static bool write_shape(ol_output *out, const Shape *shape) {
  ol_span *spans = allocate(shape->spans.size, sizeof *spans);
  for (size_t i = 0; i < shape->spans.size; i++) {
    OldSpan span = shape->spans.data[i];
    spans[i] = (ol_span){.y = span.y, .west = span.start, .east = span.end};
  }

  bool is_written = ol_write_record(out, shape->is_patch ? 'P' : 'S', shape->number, spans, shape->spans.size);
  free(spans);
  return is_written;
}

static StetOutcome legacy_write(uint16_t year, ShapeList shapes, StetOutcome ok(Bytes result)) {
  ol_output out;
  ol_begin_survey(&out, year);
  for (size_t i = 0; i < shapes.size; i++) {
    if (write_shape(&out, &shapes.data[i])) continue;
    free(out.data);
    return stet_fail("the old writer needs spans in reading order");
  }

  Bytes file = stet_bytes(out.data, out.size);
  free(out.data);
  return ok(file);
}

typedef struct { char kind; uint32_t number; bool is_sound; size_t first_plan, end_plan; } entry;

struct OldSurvey {
  uint8_t *file;
  entry *entries;
  size_t entry_count;
  plan_list plans;  // A Strip's index is its plan's place here.
};

static void legacy_free_OldSurvey(OldSurvey *self) {
  free(self->file);
  free(self->entries);
  free_plans(&self->plans);
  free(self);
}

static bool read_records(OldSurvey *self, Bytes file) {
  ol_input in;
  self->file = copy_of(file.data, file.size);
  if (!ol_open_survey(&in, self->file, file.size)) return false;
  self->entries = allocate(in.records_left, sizeof *self->entries);
  while (in.records_left > 0) {
    ol_record record;
    if (!ol_read_record(&in, &record)) return false;
    size_t first_plan = self->plans.count;
    if (record.is_sound) plan_strips(&self->plans, &record);
    self->entries[self->entry_count++] =
      (entry){record.kind, record.number, record.is_sound, first_plan, self->plans.count};
  }
  return in.next == in.end;
}

static StetOutcome legacy_OldSurvey_open(Bytes file, StetOutcome ok(OldSurvey *result)) {
  OldSurvey *self = allocate(1, sizeof *self);
  if (read_records(self, file)) return ok(self);
  legacy_free_OldSurvey(self);
  return stet_fail("the old reader can't read the file");
}

static OldRecordList legacy_OldSurvey_records(OldSurvey *self) {
  OldRecordList records = {0};
  for (size_t i = 0; i < self->entry_count; i++) {
    entry found = self->entries[i];
    OldRecord record = {.is_patch = found.kind == 'P', .number = found.number, .is_sound = found.is_sound};
    for (size_t index = found.first_plan; index < found.end_plan; index++) {
      ol_window window = self->plans.items[index].window;
      stet_push(&record.strips, (Strip){
        .index = index,
        .west = window.west, .north = window.north, .east = window.east, .south = window.south,
      });
    }
    stet_push(&records, record);
  }
  return records;
}

static void add_spans(OldSpanList *spans, ol_window window, const uint8_t *cells) {
  size_t width = window.east - window.west;
  for (int y = window.north; y < window.south; y++, cells += width) {
    const uint8_t *start, *stop = cells, *end = cells + width;
    while ((start = memchr(stop, 1, end - stop))) {
      stop = memchr(start, 0, end - start);
      if (!stop) stop = end;
      OldSpan span = {.y = y, .start = window.west + (start - cells), .end = window.west + (stop - cells)};
      stet_push(spans, span);
    }
  }
}

static int smaller(int a, int b) { return a < b ? a : b; }

// The old reader takes a byte for each cell, so a large strip is filled some rows at a time.
enum { MOST_CELLS_AT_ONCE = 16 << 20 };

static OldSpanList legacy_OldSurvey_fill(OldSurvey *self, uint64_t index) {
  if (index >= self->plans.count) abort();
  strip_plan plan = self->plans.items[index];
  int width = plan.window.east - plan.window.west, height = plan.window.south - plan.window.north;
  OldSpanList spans = {0};
  if (width == 0) return spans;

  // The old reader gets the strip as a record of its own, with each outline as the file has it.
  // They may leave the window in other rows, where outline.h promises that ol_fill marks nothing.
  uint8_t *outlines = allocate(plan.size, 1);
  for (size_t i = 0, at = 0; i < plan.count; at += plan.outlines[i++].size)
    memcpy(outlines + at, plan.outlines[i].data, plan.outlines[i].size);

  ol_record record = {.outline_count = plan.count, .outlines = outlines, .is_sound = 1, .bounds = plan.window};
  int rows_at_once = smaller(height, MOST_CELLS_AT_ONCE / width);
  uint8_t *cells = stet_allocate((size_t)rows_at_once * width);
  for (ol_window window = plan.window; window.north < plan.window.south; window.north = window.south) {
    window.south = smaller(window.north + rows_at_once, plan.window.south);
    ol_fill(&record, window, cells);
    add_spans(&spans, window, cells);
  }

  free(outlines);
  return spans;
}
