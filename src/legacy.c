// Answers the port in legacy.stet by calling the old library.
// files: legacy
// cc: -Ilegacy legacy/writer.c
#include <stdlib.h>
#include "outline.h"
#include "stet.h"

static bool write_shape(ol_output *out, const Shape *shape) {
  ol_span *spans = calloc(shape->spans.size + 1, sizeof *spans);
  if (!spans) abort();
  for (size_t i = 0; i < shape->spans.size; i++) {
    Span span = shape->spans.data[i];
    spans[i] = (ol_span){.y = span.y, .west = span.west, .east = span.east};
  }

  bool is_written = ol_write_record(out, shape->is_patch ? 'P' : 'S', shape->number, spans, shape->spans.size);
  free(spans);
  return is_written;
}

static StetOutcome legacy_write(uint16_t year, ShapeList shapes, StetOutcome ok(Bytes result)) {
  ol_output out;
  ol_begin_survey(&out, year);
  for (size_t i = 0; i < shapes.size; i++) {
    if (write_shape(&out, &shapes.data[i])) continue;
    free(out.data);
    return stet_fail("the old writer needs spans in reading order");
  }

  Bytes file = stet_bytes(out.data, out.size);
  free(out.data);
  return ok(file);
}
