// Keeps a table for a daemon that has several threads, and wants to survive running out of memory.
// It does just what README.md says.
#include <pthread.h>

#include "check.h"
#include "rib.h"

typedef struct {
  pthread_rwlock_t lock;
  rib_Heap heap;  // Only for the thread that holds the lock for writing.
  rib_Table table;
} Keeper;

#define KEEPER_INITIALIZER {.lock = PTHREAD_RWLOCK_INITIALIZER}

typedef struct { rib_ChangeList list; } Changes;

// It mustn't be moved while it has a list.
typedef struct { rib_Heap heap; rib_EntryList list; } Listing;

// Starts an empty table. A limit of 0 is none.
static rib_TryStatus keeper_start(Keeper *keeper, size_t memory_limit) {
  CHECK(pthread_rwlock_wrlock(&keeper->lock) == 0);
  rib_free_heap(&keeper->heap);
  keeper->heap = (rib_Heap){.limit = memory_limit};
  rib_TryStatus status = rib_TRY(&keeper->heap, rib_Table_new(&keeper->table));
  CHECK(pthread_rwlock_unlock(&keeper->lock) == 0);
  return status;
}

// No other thread may be using it.
static void keeper_finish(Keeper *keeper) { rib_free_heap(&keeper->heap); }

// The batch mustn't be one that's refused.
static rib_TryStatus keeper_apply(Keeper *keeper, rib_UpdateSlice batch, Changes *changes) {
  rib_ChangeListOrBadUpdate result = {0};
  CHECK(pthread_rwlock_wrlock(&keeper->lock) == 0);
  rib_TryStatus status = rib_TRY(&keeper->heap, result = rib_Table_apply(&keeper->table, batch));
  if (status == rib_RETURNED) {
    CHECK(result.kind == rib_ChangeListOrBadUpdate_ok);
    changes->list = result.ok;
  }
  CHECK(pthread_rwlock_unlock(&keeper->lock) == 0);
  return status;
}

static void keeper_free_changes(Keeper *keeper, Changes *changes) {
  CHECK(pthread_rwlock_wrlock(&keeper->lock) == 0);
  rib_TRY(&keeper->heap, rib_drop_ChangeList(&changes->list));
  CHECK(pthread_rwlock_unlock(&keeper->lock) == 0);
}

// Each read has a heap of its own, so it touches nothing of another thread's, even if it stops.

static rib_TryStatus keeper_list(Keeper *keeper, Listing *listing) {
  listing->heap = (rib_Heap){0};
  CHECK(pthread_rwlock_rdlock(&keeper->lock) == 0);
  rib_TryStatus status = rib_TRY(&listing->heap, listing->list = rib_Table_entries(&keeper->table));
  CHECK(pthread_rwlock_unlock(&keeper->lock) == 0);
  if (status != rib_RETURNED) rib_free_heap(&listing->heap);
  return status;
}

static void free_listing(Listing *listing) { rib_free_heap(&listing->heap); }

static rib_TryStatus keeper_lookup(Keeper *keeper, const rib_Address *address, rib_EntryOrNone *found) {
  rib_Heap heap = {0};
  CHECK(pthread_rwlock_rdlock(&keeper->lock) == 0);
  rib_TryStatus status = rib_TRY(&heap, *found = rib_Table_lookup(&keeper->table, address));
  CHECK(pthread_rwlock_unlock(&keeper->lock) == 0);
  rib_free_heap(&heap);
  return status;
}
