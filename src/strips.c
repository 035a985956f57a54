// Cuts a record into strips, as strips.h describes.
#include <stdlib.h>
#include "allocate.h"
#include "strips.h"

// An outline's layout, from outline.h. The old reader keeps its own code for this private.
enum { X_OFFSET = 0, Y_OFFSET = 2, STEP_COUNT_OFFSET = 4, STEPS_OFFSET = 8 };
enum { STEPS_PER_BYTE = 4, BITS_PER_STEP = 2, STEP_MASK = (1 << BITS_PER_STEP) - 1 };

static uint16_t read_u16(const uint8_t *at) { return at[0] << 8 | at[1]; }

static uint32_t read_u32(const uint8_t *at) { return (uint32_t)read_u16(at) << 16 | read_u16(at + 2); }

// A byte's first step is in its top bits.
static int step_at(const uint8_t *steps, uint32_t index) {
  int later_in_byte = STEPS_PER_BYTE - 1 - index % STEPS_PER_BYTE;
  return steps[index / STEPS_PER_BYTE] >> (later_in_byte * BITS_PER_STEP) & STEP_MASK;
}

static const ol_window nowhere = {OL_LAST_POINT, OL_LAST_POINT, 0, 0};

static void widen(ol_window *window, ol_window other) {
  if (other.west < window->west) window->west = other.west;
  if (other.north < window->north) window->north = other.north;
  if (other.east > window->east) window->east = other.east;
  if (other.south > window->south) window->south = other.south;
}

static size_t area_of(ol_window window) {
  return (size_t)(window.east - window.west) * (window.south - window.north);
}

// The bounds of the outline's steps across rows north to south - 1, or else `nowhere`.
static ol_window bounds_in_rows(outline whole, int north, int south) {
  if (whole.bounds.south <= north || south <= whole.bounds.north) return nowhere;
  if (north <= whole.bounds.north && whole.bounds.south <= south) return whole.bounds;

  int x = read_u16(whole.data + X_OFFSET), y = read_u16(whole.data + Y_OFFSET);
  uint32_t count = read_u32(whole.data + STEP_COUNT_OFFSET);
  ol_window bounds = nowhere;
  for (uint32_t i = 0; i < count; i++) {
    int step = step_at(whole.data + STEPS_OFFSET, i), row = y - (step == OL_NORTH);
    if ((step == OL_NORTH || step == OL_SOUTH) && north <= row && row < south)
      widen(&bounds, (ol_window){x, row, x, row + 1});
    x += (step == OL_EAST) - (step == OL_WEST);
    y += (step == OL_SOUTH) - (step == OL_NORTH);
  }
  return bounds;
}

static void keep_plan(plan_list *plans, strip_plan plan) {
  if (plans->count == plans->capacity) {
    plans->capacity = plans->capacity * 2 + 64;
    plans->items = realloc(plans->items, plans->capacity * sizeof *plans->items);
    if (!plans->items) abort();
  }

  plan.outlines = copy_of(plan.outlines, plan.count * sizeof *plan.outlines);
  plans->items[plans->count++] = plan;
}

static int compare_west(const void *a, const void *b) {
  return ((const outline *)a)->bounds.west - ((const outline *)b)->bounds.west;
}

// How many of the outlines, which are in order from the west, come before a gap between columns.
static size_t count_before_gap(const outline *sorted, size_t count) {
  ol_window joined = sorted[0].bounds;
  size_t at = 1;
  while (at < count && sorted[at].bounds.west < joined.east) widen(&joined, sorted[at++].bounds);
  return at;
}

// Asking for a strip, starting a row and following a byte of an outline each take about as long as
// filling this many cells.
enum { CELLS_PER_STRIP = 1 << 16, CELLS_PER_ROW = 64, CELLS_PER_BYTE = 256 };

static void add_rows(plan_list *plans, const outline *outlines, size_t count, int north, int south);

// The old reader visits every cell of a strip, and follows every step of its outlines. While the
// cells cost more, this cuts the strip at each gap between columns, or else across the middle.
static void add_strips(plan_list *plans, outline *outlines, size_t count) {
  strip_plan whole = {.outlines = outlines, .count = count, .window = nowhere};
  for (size_t i = 0; i < count; i++) {
    whole.size += outlines[i].size;
    widen(&whole.window, outlines[i].bounds);
  }

  size_t rows = whole.window.south - whole.window.north;
  if (area_of(whole.window) + CELLS_PER_ROW * rows <= CELLS_PER_STRIP + CELLS_PER_BYTE * whole.size) {
    keep_plan(plans, whole);
    return;
  }

  qsort(outlines, count, sizeof *outlines, compare_west);
  if (count_before_gap(outlines, count) < count) {
    for (size_t done = 0, joined; done < count; done += joined) {
      joined = count_before_gap(outlines + done, count - done);
      add_strips(plans, outlines + done, joined);
    }
  } else {
    // Even the widest single row is kept whole, so there are at least two here.
    int middle = (whole.window.north + whole.window.south) / 2;
    add_rows(plans, outlines, count, whole.window.north, middle);
    add_rows(plans, outlines, count, middle, whole.window.south);
  }
}

// Adds strips for what the outlines enclose in rows north to south - 1.
static void add_rows(plan_list *plans, const outline *outlines, size_t count, int north, int south) {
  outline *crossing = allocate(count, sizeof *crossing);
  size_t found = 0;
  for (size_t i = 0; i < count; i++) {
    outline part = outlines[i];
    part.bounds = bounds_in_rows(part, north, south);
    if (part.bounds.north < part.bounds.south) crossing[found++] = part;
  }

  if (found > 0) add_strips(plans, crossing, found);
  free(crossing);
}

void plan_strips(plan_list *plans, const ol_record *record) {
  outline *outlines = allocate(record->outline_count, sizeof *outlines);
  const uint8_t *next = record->outlines;
  for (size_t i = 0; i < record->outline_count; i++) {
    outlines[i].data = next;
    outlines[i].size = ol_measure_outline(next, &outlines[i].bounds);
    next += outlines[i].size;
  }

  add_rows(plans, outlines, record->outline_count, 0, OL_LAST_POINT);
  free(outlines);
}

void free_plans(plan_list *plans) {
  for (size_t i = 0; i < plans->count; i++) free(plans->items[i].outlines);
  free(plans->items);
}
