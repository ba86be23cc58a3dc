// An allocator that counts its blocks, spoils those that are freed, and can be made to fail.
#pragma once
#include <stdatomic.h>
#include <stddef.h>
#include <string.h>

#include "check.h"
#include "rib.h"

typedef union { size_t size; max_align_t alignment; } Header;

static atomic_long live_blocks;
static _Thread_local long requests_left = -1;  // The request that finds this at 0 fails.

static void *allocate(size_t size) {
  if (requests_left >= 0 && requests_left-- == 0) return NULL;
  Header *header = malloc(sizeof *header + size);
  CHECK(header);
  header->size = size;
  live_blocks++;
  return header + 1;
}

static void *allocate_zeros(size_t size) {
  void *block = allocate(size);
  return block ? memset(block, 0, size) : NULL;
}

static void release(void *block) {
  static void *(*volatile spoil)(void *, int, size_t) = memset;  // Or the compiler would leave it out.
  if (!block) return;
  Header *header = (Header *)block - 1;
  spoil(block, 0xdd, header->size);
  live_blocks--;
  free(header);
}

static void *resize(void *block, size_t size) {
  void *moved = allocate(size);
  if (!moved || !block) return moved;
  size_t old_size = ((Header *)block - 1)->size;
  memcpy(moved, block, old_size < size ? old_size : size);
  release(block);
  return moved;
}

static const rib_Allocator WATCHFUL = {allocate, allocate_zeros, resize, release};
