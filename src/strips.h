// Plans how the old reader fills a record. It visits every cell of the window that it's given, so
// the record is cut into strips, whose windows leave out most of its empty ground.
#ifndef STRIPS_H
#define STRIPS_H

#include "outline.h"

// An outline's bytes in its file. `bounds` holds its steps north and south in the rows at hand.
typedef struct { const uint8_t *data; size_t size; ol_window bounds; } outline;

// A strip's window, and the outlines that pass through it, which have `size` bytes in all. No other
// outline of their record has a cell in the window.
typedef struct { ol_window window; outline *outlines; size_t count, size; } strip_plan;

typedef struct { strip_plan *items; size_t count, capacity; } plan_list;

// Adds a plan for each strip of a sound record. The file's bytes have to outlive the plans.
void plan_strips(plan_list *plans, const ol_record *record);

void free_plans(plan_list *plans);

#endif
