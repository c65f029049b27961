// For tests. A program that's linked with this can only ever allocate 100 MB for the library.

#include "singalong.h"
#include <stdlib.h>

static size_t bytes_left = 100 * 1000 * 1000;

static bool spend(size_t size) {
  if (size > bytes_left) return false;
  bytes_left -= size;
  return true;
}

static void *allocate(size_t size) { return spend(size) ? malloc(size) : NULL; }

static void *allocate_zeros(size_t size) { return spend(size) ? calloc(size, 1) : NULL; }

static void *resize(void *block, size_t size) { return spend(size) ? realloc(block, size) : NULL; }

__attribute__((constructor)) static void use_scarce_memory(void) {
  static const singalong_Allocator allocator = {allocate, allocate_zeros, resize, free};
  singalong_use_allocator(&allocator);
}
