// Answers the port in legacy.stet by calling the old library.
// files: legacy
// cc: -Ilegacy legacy/reader.c legacy/writer.c
#include <stdlib.h>
#include <string.h>
#include "outline.h"
#include "stet.h"

static void *allocate(size_t count, size_t size) {
  void *items = calloc(count > 0 ? count : 1, size);
  if (!items) abort();
  return items;
}

static void *copy_of(const void *data, size_t size) { return memcpy(allocate(size, 1), data, size); }

static bool write_shape(ol_output *out, const Shape *shape) {
  ol_span *spans = allocate(shape->spans.size, sizeof *spans);
  for (size_t i = 0; i < shape->spans.size; i++) {
    Span span = shape->spans.data[i];
    spans[i] = (ol_span){.y = span.y, .west = span.west, .east = span.east};
  }

  bool is_written = ol_write_record(out, shape->is_patch ? 'P' : 'S', shape->number, spans, shape->spans.size);
  free(spans);
  return is_written;
}

static StetOutcome legacy_write(uint16_t year, ShapeList shapes, StetOutcome ok(Bytes result)) {
  ol_output out;
  ol_begin_survey(&out, year);
  for (size_t i = 0; i < shapes.size; i++) {
    if (write_shape(&out, &shapes.data[i])) continue;
    free(out.data);
    return stet_fail("the old writer needs spans in reading order");
  }

  Bytes file = stet_bytes(out.data, out.size);
  free(out.data);
  return ok(file);
}

typedef struct { char kind; uint32_t number; bool is_sound; size_t first_strip, end_strip; } entry;

// One of a record's outlines. `bounds` holds its steps north and south in the rows at hand.
typedef struct { const uint8_t *data; size_t size; ol_window bounds; } outline;

// The outlines that pass through a window. No other outline of their record has a cell in it.
typedef struct { outline *outlines; size_t count, size; ol_window window; } strip;

struct OldSurvey {
  uint8_t *file;
  entry *entries;
  strip *strips;
  size_t entry_count, strip_count, strip_capacity;
};

static void legacy_free_OldSurvey(OldSurvey *self) {
  for (size_t i = 0; i < self->strip_count; i++) free(self->strips[i].outlines);
  free(self->file);
  free(self->entries);
  free(self->strips);
  free(self);
}

static const ol_window nowhere = {OL_LAST_POINT, OL_LAST_POINT, 0, 0};

static void widen(ol_window *window, ol_window other) {
  if (other.west < window->west) window->west = other.west;
  if (other.north < window->north) window->north = other.north;
  if (other.east > window->east) window->east = other.east;
  if (other.south > window->south) window->south = other.south;
}

static size_t area_of(ol_window window) {
  return (size_t)(window.east - window.west) * (window.south - window.north);
}

// The bounds of the outline's steps across rows north to south - 1, or else `nowhere`.
static ol_window bounds_in_rows(outline whole, int north, int south) {
  if (whole.bounds.south <= north || south <= whole.bounds.north) return nowhere;
  if (north <= whole.bounds.north && whole.bounds.south <= south) return whole.bounds;

  const uint8_t *data = whole.data;
  int x = data[0] << 8 | data[1], y = data[2] << 8 | data[3];
  uint32_t count = (uint32_t)data[4] << 24 | data[5] << 16 | data[6] << 8 | data[7];
  ol_window bounds = nowhere;
  for (uint32_t i = 0; i < count; i++) {
    int step = data[8 + i / 4] >> (6 - 2 * (i % 4)) & 3, row = y - (step == OL_NORTH);
    if ((step == OL_NORTH || step == OL_SOUTH) && north <= row && row < south)
      widen(&bounds, (ol_window){x, row, x, row + 1});
    x += (step == OL_EAST) - (step == OL_WEST);
    y += (step == OL_SOUTH) - (step == OL_NORTH);
  }
  return bounds;
}

static void keep_strip(OldSurvey *self, strip found) {
  if (self->strip_count == self->strip_capacity) {
    self->strip_capacity = self->strip_capacity * 2 + 64;
    self->strips = realloc(self->strips, self->strip_capacity * sizeof *self->strips);
    if (!self->strips) abort();
  }

  found.outlines = copy_of(found.outlines, found.count * sizeof *found.outlines);
  self->strips[self->strip_count++] = found;
}

static int compare_west(const void *a, const void *b) {
  return ((const outline *)a)->bounds.west - ((const outline *)b)->bounds.west;
}

// How many of the outlines, which are in order from the west, come before a gap between columns.
static size_t count_before_gap(const outline *sorted, size_t count) {
  ol_window joined = sorted[0].bounds;
  size_t at = 1;
  while (at < count && sorted[at].bounds.west < joined.east) widen(&joined, sorted[at++].bounds);
  return at;
}

// Asking for a strip, starting a row and following a byte of an outline each take about as long as
// filling this many cells.
enum { CELLS_PER_STRIP = 1 << 16, CELLS_PER_ROW = 64, CELLS_PER_BYTE = 256 };

static void add_rows(OldSurvey *self, const outline *outlines, size_t count, int north, int south);

// The old reader visits every cell of a strip, and follows every step of its outlines. While the
// cells cost more, this cuts the strip at each gap between columns, or else across the middle.
static void add_strips(OldSurvey *self, outline *outlines, size_t count) {
  strip whole = {.outlines = outlines, .count = count, .window = nowhere};
  for (size_t i = 0; i < count; i++) {
    whole.size += outlines[i].size;
    widen(&whole.window, outlines[i].bounds);
  }

  size_t rows = whole.window.south - whole.window.north;
  if (area_of(whole.window) + CELLS_PER_ROW * rows <= CELLS_PER_STRIP + CELLS_PER_BYTE * whole.size) {
    keep_strip(self, whole);
    return;
  }

  qsort(outlines, count, sizeof *outlines, compare_west);
  if (count_before_gap(outlines, count) < count) {
    for (size_t done = 0, joined; done < count; done += joined) {
      joined = count_before_gap(outlines + done, count - done);
      add_strips(self, outlines + done, joined);
    }
  } else {
    // Even the widest single row is kept whole, so there are at least two here.
    int middle = (whole.window.north + whole.window.south) / 2;
    add_rows(self, outlines, count, whole.window.north, middle);
    add_rows(self, outlines, count, middle, whole.window.south);
  }
}

// Adds strips for what the outlines enclose in rows north to south - 1.
static void add_rows(OldSurvey *self, const outline *outlines, size_t count, int north, int south) {
  outline *crossing = allocate(count, sizeof *crossing);
  size_t found = 0;
  for (size_t i = 0; i < count; i++) {
    outline part = outlines[i];
    part.bounds = bounds_in_rows(part, north, south);
    if (part.bounds.north < part.bounds.south) crossing[found++] = part;
  }

  if (found > 0) add_strips(self, crossing, found);
  free(crossing);
}

static void add_record(OldSurvey *self, const ol_record *record) {
  outline *outlines = allocate(record->outline_count, sizeof *outlines);
  const uint8_t *next = record->outlines;
  for (size_t i = 0; i < record->outline_count; i++) {
    outlines[i].data = next;
    outlines[i].size = ol_measure_outline(next, &outlines[i].bounds);
    next += outlines[i].size;
  }

  add_rows(self, outlines, record->outline_count, 0, OL_LAST_POINT);
  free(outlines);
}

static bool read_records(OldSurvey *self, Bytes file) {
  ol_input in;
  self->file = copy_of(file.data, file.size);
  if (!ol_open_survey(&in, self->file, file.size)) return false;
  self->entries = allocate(in.records_left, sizeof *self->entries);
  while (in.records_left > 0) {
    ol_record record;
    if (!ol_read_record(&in, &record)) return false;
    size_t first_strip = self->strip_count;
    if (record.is_sound) add_record(self, &record);
    self->entries[self->entry_count++] =
      (entry){record.kind, record.number, record.is_sound, first_strip, self->strip_count};
  }
  return in.next == in.end;
}

static StetOutcome legacy_OldSurvey_open(Bytes file, StetOutcome ok(OldSurvey *result)) {
  OldSurvey *self = allocate(1, sizeof *self);
  if (read_records(self, file)) return ok(self);
  legacy_free_OldSurvey(self);
  return stet_fail("the old reader can't read the file");
}

static OldRecordList legacy_OldSurvey_records(OldSurvey *self) {
  OldRecordList records = {0};
  for (size_t i = 0; i < self->entry_count; i++) {
    entry found = self->entries[i];
    OldRecord record = {.is_patch = found.kind == 'P', .number = found.number, .is_sound = found.is_sound};
    for (size_t index = found.first_strip; index < found.end_strip; index++) {
      ol_window bounds = self->strips[index].window;
      stet_push(&record.strips, (Strip){
        .index = index,
        .west = bounds.west, .north = bounds.north, .east = bounds.east, .south = bounds.south,
      });
    }
    stet_push(&records, record);
  }
  return records;
}

static void add_spans(SpanList *spans, ol_window window, const uint8_t *cells) {
  size_t width = window.east - window.west;
  for (int y = window.north; y < window.south; y++, cells += width) {
    const uint8_t *start, *stop = cells, *end = cells + width;
    while ((start = memchr(stop, 1, end - stop))) {
      stop = memchr(start, 0, end - start);
      if (!stop) stop = end;
      Span span = {.y = y, .west = window.west + (start - cells), .east = window.west + (stop - cells)};
      stet_push(spans, span);
    }
  }
}

// The old reader takes a byte for each cell, so a large strip is filled a band of rows at a time.
enum { BAND_BYTES = 16 << 20 };

static SpanList legacy_OldSurvey_fill(OldSurvey *self, uint64_t index) {
  if (index >= self->strip_count) abort();
  strip found = self->strips[index];
  SpanList spans = {0};
  if (area_of(found.window) == 0) return spans;

  // The old reader gets the strip as a record of its own, with each outline as the file has it.
  // They may leave the window in other rows, where the reader marks nothing.
  uint8_t *outlines = allocate(found.size, 1);
  for (size_t i = 0, at = 0; i < found.count; at += found.outlines[i++].size)
    memcpy(outlines + at, found.outlines[i].data, found.outlines[i].size);

  ol_window band = found.window;
  ol_record record = {.outline_count = found.count, .outlines = outlines, .is_sound = 1, .bounds = band};
  int band_rows = BAND_BYTES / (band.east - band.west), south = band.south;
  uint8_t *cells = stet_allocate(area_of(band) < BAND_BYTES ? area_of(band) : BAND_BYTES);
  for (; band.north < south; band.north = band.south) {
    band.south = band.north + band_rows < south ? band.north + band_rows : south;
    ol_fill(&record, band, cells);
    add_spans(&spans, band, cells);
  }

  free(outlines);
  return spans;
}
