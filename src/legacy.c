// Answers the port in legacy.stet by calling the old library.
// files: legacy
// cc: -Ilegacy legacy/reader.c legacy/writer.c
#include <stdlib.h>
#include <string.h>
#include "outline.h"
#include "stet.h"

static bool write_shape(ol_output *out, const Shape *shape) {
  ol_span *spans = calloc(shape->spans.size + 1, sizeof *spans);
  if (!spans) abort();
  for (size_t i = 0; i < shape->spans.size; i++) {
    Span span = shape->spans.data[i];
    spans[i] = (ol_span){.y = span.y, .west = span.west, .east = span.east};
  }

  bool is_written = ol_write_record(out, shape->is_patch ? 'P' : 'S', shape->number, spans, shape->spans.size);
  free(spans);
  return is_written;
}

static StetOutcome legacy_write(uint16_t year, ShapeList shapes, StetOutcome ok(Bytes result)) {
  ol_output out;
  ol_begin_survey(&out, year);
  for (size_t i = 0; i < shapes.size; i++) {
    if (write_shape(&out, &shapes.data[i])) continue;
    free(out.data);
    return stet_fail("the old writer needs spans in reading order");
  }

  Bytes file = stet_bytes(out.data, out.size);
  free(out.data);
  return ok(file);
}

struct OldSurvey { uint8_t *file; ol_record *records; size_t count; };

static void legacy_free_OldSurvey(OldSurvey *self) {
  free(self->file);
  free(self->records);
  free(self);
}

static bool read_records(OldSurvey *self, size_t file_size) {
  ol_input in;
  if (!ol_open_survey(&in, self->file, file_size)) return false;
  self->records = calloc((size_t)in.records_left + 1, sizeof *self->records);
  if (!self->records) abort();
  while (in.records_left > 0)
    if (!ol_read_record(&in, &self->records[self->count++])) return false;
  return in.next == in.end;
}

static StetOutcome legacy_OldSurvey_open(Bytes file, StetOutcome ok(OldSurvey *result)) {
  OldSurvey *self = calloc(1, sizeof *self);
  if (!self || !(self->file = malloc(file.size + 1))) abort();
  if (file.size > 0) memcpy(self->file, file.data, file.size);
  if (read_records(self, file.size)) return ok(self);
  legacy_free_OldSurvey(self);
  return stet_fail("the old reader can't read the file");
}

static OldRecordList legacy_OldSurvey_records(OldSurvey *self) {
  OldRecordList records = {0};
  for (size_t i = 0; i < self->count; i++) {
    const ol_record *record = &self->records[i];
    stet_push(&records, (OldRecord){
      .is_patch = record->kind == 'P', .number = record->number, .is_sound = record->is_sound,
      .west = record->bounds.west, .north = record->bounds.north,
      .east = record->bounds.east, .south = record->bounds.south,
    });
  }
  return records;
}

static Bytes legacy_OldSurvey_fill(OldSurvey *self, uint32_t index, uint16_t north, uint16_t south) {
  if (index >= self->count || north > south) abort();
  const ol_record *record = &self->records[index];
  ol_window window = {.west = record->bounds.west, .north = north, .east = record->bounds.east, .south = south};
  size_t size = (size_t)(window.east - window.west) * (south - north);
  uint8_t *cells = stet_allocate(size + 1);
  ol_fill(record, window, cells);
  return (Bytes){cells, size};
}
