// Like assert, but NDEBUG doesn't remove it.
#pragma once
#include <stdio.h>
#include <stdlib.h>

#define CHECK(condition) \
  do { if (!(condition)) { fprintf(stderr, "line %d failed: %s\n", __LINE__, #condition); exit(1); } } while (0)
