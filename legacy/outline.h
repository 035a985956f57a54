/* The old survey library: a writer that traces outlines, and a reader that fills cells.
 *
 * The grid. x grows to the east and y to the south. Grid points run from 0 to 65535 each way.
 * Cell (x, y) has point (x, y) as its north-west corner, so cells run from 0 to 65534.
 *
 * The file. Numbers are unsigned, with the high byte first.
 *
 *   survey   "BPO1", year (2 bytes), count of records (4), the records
 *   record   kind (1: 'S' for surveyed ground or 'P' for a patch), number (4),
 *            count of outlines (4), the outlines
 *   outline  x (2) and y (2) of the starting point, count of steps (4), the steps
 *   steps    four to a byte, the first in the top two bits: 0 north, 1 south, 2 east, 3 west.
 *            Spare bits in the last byte are ignored.
 *
 * A cell belongs to a record if it is inside an odd number of the record's outlines. So an outline
 * inside another is an island, whatever their order and whichever way they run. No two records of
 * one kind may have the same number.
 */
#ifndef OUTLINE_H
#define OUTLINE_H

#include <stddef.h>
#include <stdint.h>

#define OL_LAST_POINT 65535

enum { OL_NORTH, OL_SOUTH, OL_EAST, OL_WEST };

/* Cells west to east - 1 of row y. */
typedef struct { uint16_t y, west, east; } ol_span;

/* A file that is being written. The caller frees data. Running out of memory aborts. */
typedef struct { uint8_t *data; size_t size, capacity; } ol_output;

void ol_begin_survey(ol_output *out, uint16_t year);

/* Traces the cells, and adds them as a record. The spans have to be in reading order, and those in
 * one row mustn't touch. Returns 0, having written nothing, if they break that rule or are empty
 * spans. Edges run anticlockwise and islands clockwise. Cells that touch at a corner share an
 * outline. */
int ol_write_record(ol_output *out, char kind, uint32_t number, const ol_span *spans, size_t count);

/* Cells west to east - 1 of rows north to south - 1. */
typedef struct { uint16_t west, north, east, south; } ol_window;

typedef struct {
  char kind;
  uint32_t number, outline_count;
  const uint8_t *outlines;
  int is_sound;     /* Whether every outline closes, and stays on the grid. */
  ol_window bounds; /* Holds all its cells. It's empty unless the record is sound. */
} ol_record;

/* A file that is being read. Its bytes have to outlive its records. */
typedef struct { const uint8_t *next, *end; uint16_t year; uint32_t records_left; } ol_input;

/* These two return 0 if the file is damaged. */
int ol_open_survey(ol_input *in, const uint8_t *data, size_t size);
int ol_read_record(ol_input *in, ol_record *record);

/* Finds the bounds of one of a sound record's outlines, and returns its size in bytes. If it has no
 * step north or south, north isn't less than south. */
size_t ol_measure_outline(const uint8_t *outline, ol_window *bounds);

/* Sets a byte for each cell of the window, row by row: 1 if it's the record's, or else 0. A record
 * that isn't sound has no cells. It marks nothing outside the window's rows, and the outlines may go
 * anywhere in other rows. The window only has to span their steps north and south in its own rows, as
 * one that's as wide as the record's bounds always does. */
void ol_fill(const ol_record *record, ol_window window, uint8_t *cells);

#endif
