// Queues updates for one table, and applies, checks and times them as a batch.
#include <stdio.h>
#include <stdlib.h>
#include <time.h>

#include "check.h"
#include "notation.h"
#include "rib.h"

static rib_Table table;
static rib_Update *batch;
static size_t batch_size, batch_capacity;

static inline double seconds(void) { return (double)clock() / CLOCKS_PER_SEC; }

static inline void queue(rib_Update update) {
  if (batch_size == batch_capacity) {
    batch_capacity = 2 * batch_capacity + 16;
    CHECK(batch = realloc(batch, batch_capacity * sizeof *batch));
  }
  batch[batch_size++] = update;
}

static inline void up(uint32_t interface) { queue((rib_Update){.kind = rib_Update_interface_up, .interface_up = interface}); }
static inline void down(uint32_t interface) { queue((rib_Update){.kind = rib_Update_interface_down, .interface_down = interface}); }

static inline void add(rib_Prefix prefix, uint32_t source, uint32_t preference, rib_Hop hop) {
  queue(addition((rib_Route){.prefix = prefix, .source = source, .preference = preference, .hop = hop}));
}

static inline void withdraw(rib_Prefix prefix, uint32_t source) { queue(withdrawal(prefix, source)); }

static inline void set_limit(uint32_t source, uint32_t max_routes) {
  queue((rib_Update){.kind = rib_Update_set_limit, .set_limit = {.source = source, .max_routes = max_routes}});
}

// A discard is given as a negative number, and an interface as itself.
enum { DROPS = -1, REJECTS = -2 };

static inline int64_t way_out(const rib_Exit *exit) {
  if (exit->kind == rib_Exit_forward) return exit->forward.interface;
  return exit->discard == rib_Discard_drop ? DROPS : REJECTS;
}

typedef struct { rib_ChangeListOrBadUpdate result; double time; } Applied;

// Applies the queued updates. Only a batch that has a title is timed, and its time is printed too.
static inline Applied apply(const char *title) {
  double start = title ? seconds() : 0;
  rib_ChangeListOrBadUpdate result = rib_Table_apply(&table, (rib_UpdateSlice){.data = batch, .size = batch_size});
  double time = title ? seconds() - start : 0;
  if (title) printf("%9.1f ms  %s\n", time * 1e3, title);
  batch_size = 0;
  return (Applied){result, time};
}

// Some changes that are all of one kind, and whose entries, if any, have the same way out.
typedef struct { size_t count; int kind; int64_t way; } Expected;

static inline Expected adds(size_t count, int64_t way) { return (Expected){count, rib_Change_add, way}; }
static inline Expected replaces(size_t count, int64_t way) { return (Expected){count, rib_Change_replace, way}; }
static inline Expected removes(size_t count) { return (Expected){.count = count, .kind = rib_Change_remove}; }
static inline Expected no_changes(void) { return (Expected){.count = 0}; }

// Applies the queued updates, checks their changes, and returns the time.
static inline double commit(const char *title, Expected expected) {
  Applied applied = apply(title);
  rib_ChangeList *changes = &applied.result.ok;
  CHECK(applied.result.kind == rib_ChangeListOrBadUpdate_ok && changes->size == expected.count);
  for (size_t i = 0; i < changes->size; i++) {
    const rib_Change *change = &changes->data[i];
    CHECK(change->kind == expected.kind);
    if (change->kind == rib_Change_add) CHECK(way_out(&change->add.exit) == expected.way);
    if (change->kind == rib_Change_replace) CHECK(way_out(&change->replace.exit) == expected.way);
  }
  rib_drop_ChangeList(changes);
  return applied.time;
}
