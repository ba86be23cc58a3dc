// Keeps a table for a daemon that has several threads, and wants to survive running out of memory.
// It does just what README.md says, and is there to be copied. Each call gives rib_HEAP_LOST while
// there's no table.
#include <pthread.h>
#include <stdio.h>
#include <stdlib.h>
#include <string.h>

#include "rib.h"

typedef struct {
  pthread_rwlock_t lock;
  rib_Heap heap;  // Only for the thread that holds the lock for writing.
  rib_Table table;
  bool has_table;
} Keeper;

#define KEEPER_INITIALIZER {.lock = PTHREAD_RWLOCK_INITIALIZER}

// A batch's outcome, in the daemon's own memory, so that it outlasts the table.
typedef struct { bool is_refused; rib_BadUpdate refusal; rib_Change *data; size_t size; } Changes;

// It mustn't be moved while it has a list.
typedef struct { rib_Heap heap; rib_EntryList list; } Listing;

// Without its lock, no call on the table is safe.
static inline void keeper_check_lock(int error) {
  if (error == 0) return;
  fprintf(stderr, "the table's lock failed: %s\n", strerror(error));
  exit(1);
}

// The caller has the table to itself.
static inline void keeper_forget(Keeper *keeper) {
  keeper->has_table = false;
  rib_free_heap(&keeper->heap);
}

// Starts an empty table, at first or after a stop. A limit of 0 is none.
static inline rib_TryStatus keeper_start(Keeper *keeper, size_t memory_limit) {
  keeper_check_lock(pthread_rwlock_wrlock(&keeper->lock));
  keeper_forget(keeper);
  keeper->heap = (rib_Heap){.limit = memory_limit};
  rib_TryStatus status = rib_TRY(&keeper->heap, rib_Table_new(&keeper->table));
  keeper->has_table = status == rib_RETURNED;
  keeper_check_lock(pthread_rwlock_unlock(&keeper->lock));
  return status;
}

// The next stop would free the library's list, so this copies it and frees it at once.
static inline rib_TryStatus take_changes(rib_Heap *heap, rib_ChangeListOrBadUpdate *result, Changes *changes) {
  *changes = (Changes){.is_refused = result->kind == rib_ChangeListOrBadUpdate_failed};
  if (changes->is_refused) {
    changes->refusal = result->failed;
    return rib_RETURNED;
  }

  if (result->ok.size > 0) {
    changes->data = malloc(result->ok.size * sizeof *changes->data);
    if (!changes->data) return rib_OUT_OF_MEMORY;
    changes->size = result->ok.size;
    memcpy(changes->data, result->ok.data, changes->size * sizeof *changes->data);
  }
  return rib_TRY(heap, rib_drop_ChangeList(&result->ok));
}

// With any status but rib_RETURNED, there are no changes to free, and the table is lost.
static inline rib_TryStatus keeper_apply(Keeper *keeper, rib_UpdateSlice batch, Changes *changes) {
  rib_ChangeListOrBadUpdate result;
  keeper_check_lock(pthread_rwlock_wrlock(&keeper->lock));
  rib_TryStatus status = keeper->has_table ? rib_TRY(&keeper->heap, result = rib_Table_apply(&keeper->table, batch)) : rib_HEAP_LOST;
  if (status == rib_RETURNED) status = take_changes(&keeper->heap, &result, changes);
  if (status != rib_RETURNED) keeper_forget(keeper);
  keeper_check_lock(pthread_rwlock_unlock(&keeper->lock));
  return status;
}

static inline void free_changes(Changes *changes) { free(changes->data); }

// Each read has a heap of its own, so it touches nothing of another thread's, even if it stops.

static inline rib_TryStatus keeper_list(Keeper *keeper, Listing *listing) {
  listing->heap = (rib_Heap){0};
  keeper_check_lock(pthread_rwlock_rdlock(&keeper->lock));
  rib_TryStatus status = keeper->has_table ? rib_TRY(&listing->heap, listing->list = rib_Table_entries(&keeper->table)) : rib_HEAP_LOST;
  keeper_check_lock(pthread_rwlock_unlock(&keeper->lock));
  if (status != rib_RETURNED) rib_free_heap(&listing->heap);
  return status;
}

static inline void free_listing(Listing *listing) { rib_free_heap(&listing->heap); }

static inline rib_TryStatus keeper_lookup(Keeper *keeper, const rib_Address *address, rib_EntryOrNone *found) {
  rib_Heap heap = {0};
  keeper_check_lock(pthread_rwlock_rdlock(&keeper->lock));
  rib_TryStatus status = keeper->has_table ? rib_TRY(&heap, *found = rib_Table_lookup(&keeper->table, address)) : rib_HEAP_LOST;
  keeper_check_lock(pthread_rwlock_unlock(&keeper->lock));
  rib_free_heap(&heap);
  return status;
}

static inline rib_TryStatus keeper_winner(Keeper *keeper, const rib_Prefix *prefix, rib_RouteOrNone *found) {
  rib_Heap heap = {0};
  keeper_check_lock(pthread_rwlock_rdlock(&keeper->lock));
  rib_TryStatus status = keeper->has_table ? rib_TRY(&heap, *found = rib_Table_winner(&keeper->table, prefix)) : rib_HEAP_LOST;
  keeper_check_lock(pthread_rwlock_unlock(&keeper->lock));
  rib_free_heap(&heap);
  return status;
}
