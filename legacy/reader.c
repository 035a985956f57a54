/* Fills the cells inside a record's outlines. */
#include <string.h>
#include "outline.h"

enum { SURVEY_HEADER = 10, RECORD_HEADER = 9, OUTLINE_HEADER = 8 };

static const int move_x[4] = {[OL_EAST] = 1, [OL_WEST] = -1};
static const int move_y[4] = {[OL_SOUTH] = 1, [OL_NORTH] = -1};

static uint32_t get_number(const uint8_t *at, int size) {
  uint32_t value = 0;
  while (size--) value = value << 8 | *at++;
  return value;
}

static uint32_t step_count(const uint8_t *outline) { return get_number(outline + 4, 4); }

static size_t outline_size(const uint8_t *outline) {
  return OUTLINE_HEADER + ((size_t)step_count(outline) + 3) / 4;
}

static int step_at(const uint8_t *outline, uint32_t i) {
  return outline[OUTLINE_HEADER + i / 4] >> (6 - 2 * (i % 4)) & 3;
}

/* Widens the bounds to hold the outline. Returns whether it closes, and stays on the grid. */
static int measure(const uint8_t *outline, ol_window *bounds) {
  const int start_x = get_number(outline, 2), start_y = get_number(outline + 2, 2);
  int x = start_x, y = start_y;

  for (uint32_t i = 0, count = step_count(outline); i < count; i++) {
    x += move_x[step_at(outline, i)];
    y += move_y[step_at(outline, i)];
    if (x < 0 || y < 0 || x > OL_LAST_POINT || y > OL_LAST_POINT) return 0;
    if (x < bounds->west) bounds->west = x;
    if (x > bounds->east) bounds->east = x;
    if (y < bounds->north) bounds->north = y;
    if (y > bounds->south) bounds->south = y;
  }
  return x == start_x && y == start_y;
}

size_t ol_measure_outline(const uint8_t *outline, ol_window *bounds) {
  *bounds = (ol_window){OL_LAST_POINT, OL_LAST_POINT, 0, 0};
  measure(outline, bounds);
  return outline_size(outline);
}

int ol_open_survey(ol_input *in, const uint8_t *data, size_t size) {
  if (size < SURVEY_HEADER || memcmp(data, "BPO1", 4) != 0) return 0;
  *in = (ol_input){data + SURVEY_HEADER, data + size, get_number(data + 4, 2), get_number(data + 6, 4)};
  return in->records_left <= (size - SURVEY_HEADER) / RECORD_HEADER;
}

int ol_read_record(ol_input *in, ol_record *record) {
  if (in->records_left == 0 || in->end - in->next < RECORD_HEADER) return 0;
  if (*in->next != 'S' && *in->next != 'P') return 0;
  *record = (ol_record){
    .kind = *in->next,
    .number = get_number(in->next + 1, 4),
    .outline_count = get_number(in->next + 5, 4),
    .outlines = in->next + RECORD_HEADER,
    .is_sound = 1,
    .bounds = {OL_LAST_POINT, OL_LAST_POINT, 0, 0},
  };

  in->next = record->outlines;
  in->records_left--;
  for (uint32_t i = 0; i < record->outline_count; i++) {
    size_t left = in->end - in->next;
    if (left < OUTLINE_HEADER || left < outline_size(in->next)) return 0;
    if (!measure(in->next, &record->bounds)) record->is_sound = 0;
    in->next += outline_size(in->next);
  }
  if (!record->is_sound || record->bounds.west >= record->bounds.east) record->bounds = (ol_window){0};
  return 1;
}

/* Flips the cell just east of each step north or south. */
static void mark_crossings(const uint8_t *outline, ol_window window, uint8_t *cells) {
  size_t width = window.east - window.west;
  int x = get_number(outline, 2), y = get_number(outline + 2, 2);

  for (uint32_t i = 0, count = step_count(outline); i < count; i++) {
    int step = step_at(outline, i), row = step == OL_NORTH ? y - 1 : y;
    if (move_y[step] != 0 && window.north <= row && row < window.south && x < window.east)
      cells[(row - window.north) * width + (x - window.west)] ^= 1;
    x += move_x[step];
    y += move_y[step];
  }
}

/* Paints from each mark up to the next one, or else to the end of the row. */
static void paint_row(uint8_t *at, uint8_t *end) {
  while ((at = memchr(at, 1, end - at))) {
    uint8_t *stop = memchr(at + 1, 1, end - at - 1);
    memset(at, 1, (stop ? stop : end) - at);
    if (!stop) return;
    *stop = 0;
    at = stop;
  }
}

void ol_fill(const ol_record *record, ol_window window, uint8_t *cells) {
  size_t width = window.east - window.west, height = window.south - window.north;
  const uint8_t *outline = record->outlines;

  memset(cells, 0, width * height);
  if (record->bounds.west == record->bounds.east) return;
  for (uint32_t i = 0; i < record->outline_count; i++) {
    mark_crossings(outline, window, cells);
    outline += outline_size(outline);
  }
  for (size_t row = 0; row < height; row++) paint_row(cells + row * width, cells + (row + 1) * width);
}
