// Answers the port in legacy.stet by calling the old library.
// files: legacy
// cc: -Ilegacy legacy/reader.c legacy/writer.c
#include <stdlib.h>
#include <string.h>
#include "outline.h"
#include "stet.h"

static void *allocate(size_t count, size_t size) {
  void *items = calloc(count > 0 ? count : 1, size);
  if (!items) abort();
  return items;
}

static bool write_shape(ol_output *out, const Shape *shape) {
  ol_span *spans = allocate(shape->spans.size, sizeof *spans);
  for (size_t i = 0; i < shape->spans.size; i++) {
    Span span = shape->spans.data[i];
    spans[i] = (ol_span){.y = span.y, .west = span.west, .east = span.east};
  }

  bool is_written = ol_write_record(out, shape->is_patch ? 'P' : 'S', shape->number, spans, shape->spans.size);
  free(spans);
  return is_written;
}

static StetOutcome legacy_write(uint16_t year, ShapeList shapes, StetOutcome ok(Bytes result)) {
  ol_output out;
  ol_begin_survey(&out, year);
  for (size_t i = 0; i < shapes.size; i++) {
    if (write_shape(&out, &shapes.data[i])) continue;
    free(out.data);
    return stet_fail("the old writer needs spans in reading order");
  }

  Bytes file = stet_bytes(out.data, out.size);
  free(out.data);
  return ok(file);
}

typedef struct { char kind; uint32_t number; bool is_sound; size_t first_strip, end_strip; } entry;

// The old reader fills each strip as a record of its own, whose outlines are kept in `outlines`.
struct OldSurvey {
  entry *entries;
  ol_record *strips;
  uint8_t *outlines;
  size_t entry_count, strip_count, outlines_size;
};

static void legacy_free_OldSurvey(OldSurvey *self) {
  free(self->entries);
  free(self->strips);
  free(self->outlines);
  free(self);
}

typedef struct { const uint8_t *data; size_t size; ol_window bounds; } outline;

static int compare_north(const void *a, const void *b) {
  return ((const outline *)a)->bounds.north - ((const outline *)b)->bounds.north;
}

// The caller frees the result.
static outline *outlines_from_north(const ol_record *record) {
  outline *found = allocate(record->outline_count, sizeof *found);
  const uint8_t *next = record->outlines;
  for (size_t i = 0; i < record->outline_count; i++) {
    found[i].data = next;
    found[i].size = ol_measure_outline(next, &found[i].bounds);
    next += found[i].size;
  }

  qsort(found, record->outline_count, sizeof *found, compare_north);
  return found;
}

static void add_strips(OldSurvey *self, const ol_record *record) {
  outline *sorted = outlines_from_north(record);
  ol_record *strip = NULL;
  for (size_t i = 0; i < record->outline_count; i++) {
    ol_window bounds = sorted[i].bounds;
    if (bounds.north >= bounds.south) continue;  // It crosses no row.

    uint8_t *kept = memcpy(self->outlines + self->outlines_size, sorted[i].data, sorted[i].size);
    self->outlines_size += sorted[i].size;
    if (!strip || strip->bounds.south <= bounds.north) {
      strip = &self->strips[self->strip_count++];
      *strip = (ol_record){.outlines = kept, .is_sound = 1, .bounds = bounds};
    }

    strip->outline_count++;
    if (bounds.west < strip->bounds.west) strip->bounds.west = bounds.west;
    if (bounds.east > strip->bounds.east) strip->bounds.east = bounds.east;
    if (bounds.south > strip->bounds.south) strip->bounds.south = bounds.south;
  }

  free(sorted);
}

static bool read_records(OldSurvey *self, Bytes file) {
  ol_input in;
  if (!ol_open_survey(&in, file.data, file.size)) return false;
  self->entries = allocate(in.records_left, sizeof *self->entries);
  self->strips = allocate(file.size / 8, sizeof *self->strips);  // No outline is under 8 bytes.
  self->outlines = allocate(file.size, 1);
  while (in.records_left > 0) {
    ol_record record;
    if (!ol_read_record(&in, &record)) return false;
    size_t first_strip = self->strip_count;
    if (record.is_sound) add_strips(self, &record);
    self->entries[self->entry_count++] =
      (entry){record.kind, record.number, record.is_sound, first_strip, self->strip_count};
  }
  return in.next == in.end;
}

static StetOutcome legacy_OldSurvey_open(Bytes file, StetOutcome ok(OldSurvey *result)) {
  OldSurvey *self = allocate(1, sizeof *self);
  if (read_records(self, file)) return ok(self);
  legacy_free_OldSurvey(self);
  return stet_fail("the old reader can't read the file");
}

static OldRecordList legacy_OldSurvey_records(OldSurvey *self) {
  OldRecordList records = {0};
  for (size_t i = 0; i < self->entry_count; i++) {
    entry found = self->entries[i];
    OldRecord record = {.is_patch = found.kind == 'P', .number = found.number, .is_sound = found.is_sound};
    for (size_t index = found.first_strip; index < found.end_strip; index++) {
      ol_window bounds = self->strips[index].bounds;
      stet_push(&record.strips, (Strip){
        .index = index,
        .west = bounds.west, .north = bounds.north, .east = bounds.east, .south = bounds.south,
      });
    }
    stet_push(&records, record);
  }
  return records;
}

static Bytes legacy_OldSurvey_fill(OldSurvey *self, uint64_t index, uint16_t north, uint16_t south) {
  if (index >= self->strip_count || north > south) abort();
  const ol_record *strip = &self->strips[index];
  ol_window window = {.west = strip->bounds.west, .north = north, .east = strip->bounds.east, .south = south};
  size_t size = (size_t)(window.east - window.west) * (south - north);
  uint8_t *cells = stet_allocate(size + 1);
  ol_fill(strip, window, cells);
  return (Bytes){cells, size};
}
