// Allocation for legacy.c and strips.c. Running out of memory aborts, as in the old library.
#ifndef ALLOCATE_H
#define ALLOCATE_H

#include <stdlib.h>
#include <string.h>

static inline void *allocate(size_t count, size_t size) {
  void *items = calloc(count > 0 ? count : 1, size);
  if (!items) abort();
  return items;
}

static inline void *copy_of(const void *data, size_t size) {
  return memcpy(allocate(size, 1), data, size);
}

#endif
