/* Traces the outlines of a set of cells. */
#include <stdlib.h>
#include "outline.h"

#define RECORD_COUNT_AT 6

typedef struct {
  const ol_span *spans;
  size_t count;
  uint8_t *is_traced; /* For each span, whether an outline has passed its west end. */
} shape;

/* For each direction: its move, its turns, and where the cell on the left of a step lies from the
 * point that the step starts at. */
static const struct { int dx, dy, left, right, left_x, left_y; } compass[4] = {
  [OL_NORTH] = {0, -1, OL_WEST, OL_EAST, -1, -1},
  [OL_SOUTH] = {0, 1, OL_EAST, OL_WEST, 0, 0},
  [OL_EAST] = {1, 0, OL_NORTH, OL_SOUTH, 0, -1},
  [OL_WEST] = {-1, 0, OL_SOUTH, OL_NORTH, -1, 0},
};

static void put_number(ol_output *out, uint32_t value, int size) {
  if (out->capacity - out->size < (size_t)size) {
    out->capacity = out->capacity * 2 + 64;
    out->data = realloc(out->data, out->capacity);
    if (!out->data) abort();
  }
  while (size--) out->data[out->size++] = (uint8_t)(value >> 8 * size);
}

/* Adds one to the four-byte count that was written at this offset. */
static void increment_count(ol_output *out, size_t at) {
  for (int i = 3; i >= 0; i--)
    if (++out->data[at + i] != 0) return;
  abort(); /* The format can't hold it. */
}

/* Returns the span that holds the cell on the left of a step from (x, y), or NULL. */
static const ol_span *span_on_left(const shape *cells, int x, int y, int direction) {
  size_t low = 0, high = cells->count;
  x += compass[direction].left_x;
  y += compass[direction].left_y;
  while (low < high) {
    size_t middle = low + (high - low) / 2;
    const ol_span *span = &cells->spans[middle];
    if (span->y < y || (span->y == y && span->east <= x)) low = middle + 1;
    else if (span->y > y || span->west > x) high = middle;
    else return span;
  }
  return NULL;
}

/* Walks from the west end of a span, with the filled cells on the left, until it is back there. */
static void trace_outline(ol_output *out, shape *cells, const ol_span *first) {
  int x = first->west, y = first->y, direction = OL_SOUTH;
  size_t count_at, steps = 0;

  put_number(out, x, 2);
  put_number(out, y, 2);
  count_at = out->size;
  put_number(out, 0, 4);
  do {
    if (direction == OL_SOUTH) cells->is_traced[span_on_left(cells, x, y, direction) - cells->spans] = 1;
    if (steps % 4 == 0) put_number(out, 0, 1);
    out->data[out->size - 1] |= direction << (6 - 2 * (steps++ % 4));
    increment_count(out, count_at);
    x += compass[direction].dx;
    y += compass[direction].dy;

    /* Trying the right turn first is what joins cells that touch at a corner. */
    if (span_on_left(cells, x, y, compass[direction].right)) direction = compass[direction].right;
    else if (!span_on_left(cells, x, y, direction)) direction = compass[direction].left;
  } while (x != first->west || y != first->y || direction != OL_SOUTH);
}

static int are_in_order(const ol_span *spans, size_t count) {
  for (size_t i = 0; i < count; i++) {
    if (spans[i].west >= spans[i].east || spans[i].y == OL_LAST_POINT) return 0;
    if (i == 0 || spans[i - 1].y < spans[i].y) continue;
    if (spans[i - 1].y > spans[i].y || spans[i - 1].east >= spans[i].west) return 0;
  }
  return 1;
}

void ol_begin_survey(ol_output *out, uint16_t year) {
  *out = (ol_output){0};
  for (const char *magic = "BPO1"; *magic; magic++) put_number(out, *magic, 1);
  put_number(out, year, 2);
  put_number(out, 0, 4);
}

int ol_write_record(ol_output *out, char kind, uint32_t number, const ol_span *spans, size_t count) {
  shape cells = {spans, count, NULL};
  size_t count_at;

  if (!are_in_order(spans, count)) return 0;
  cells.is_traced = calloc(count + 1, 1);
  if (!cells.is_traced) abort();

  increment_count(out, RECORD_COUNT_AT);
  put_number(out, kind, 1);
  put_number(out, number, 4);
  count_at = out->size;
  put_number(out, 0, 4);

  /* Every outline has a step south, and each of those is the west end of a span. */
  for (size_t i = 0; i < count; i++) {
    if (cells.is_traced[i]) continue;
    increment_count(out, count_at);
    trace_outline(out, &cells, &spans[i]);
  }
  free(cells.is_traced);
  return 1;
}
