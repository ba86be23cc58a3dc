// Queues updates for one table, and applies, checks and times them as a batch.
#include <stdio.h>
#include <stdlib.h>
#include <time.h>

#include "check.h"
#include "notation.h"
#include "rib.h"

static rib_Table table;
static rib_Update *batch;
static size_t batch_size, batch_capacity;

static inline double seconds(void) { return (double)clock() / CLOCKS_PER_SEC; }

static inline void queue(rib_Update update) {
  if (batch_size == batch_capacity) {
    batch_capacity = 2 * batch_capacity + 16;
    CHECK(batch = realloc(batch, batch_capacity * sizeof *batch));
  }
  batch[batch_size++] = update;
}

static inline void up(uint32_t interface) { queue((rib_Update){.kind = rib_Update_interface_up, .interface_up = interface}); }
static inline void down(uint32_t interface) { queue((rib_Update){.kind = rib_Update_interface_down, .interface_down = interface}); }

static inline void add(rib_Prefix prefix, uint32_t source, uint32_t preference, rib_Hop hop) {
  queue(addition((rib_Route){.prefix = prefix, .source = source, .preference = preference, .hop = hop}));
}

static inline void withdraw(rib_Prefix prefix, uint32_t source) { queue(withdrawal(prefix, source)); }

static inline void set_limit(uint32_t source, uint32_t max_routes) {
  queue((rib_Update){.kind = rib_Update_set_limit, .set_limit = {.source = source, .max_routes = max_routes}});
}

// A discard is given as a negative number, and an interface as itself.
enum { DROPS = -1, REJECTS = -2 };

static inline int64_t way_out(const rib_Exit *exit) {
  if (exit->kind == rib_Exit_forward) return exit->forward.interface;
  return exit->discard == rib_Discard_drop ? DROPS : REJECTS;
}

// Expects `count` changes, all of one kind, and any entries among them to have the same way out. A
// batch that has a title is timed, and the time is returned.
static inline double commit(const char *title, size_t count, int kind, int64_t way) {
  double start = title ? seconds() : 0;
  rib_ChangeListOrBadUpdate result = rib_Table_apply(&table, (rib_UpdateSlice){.data = batch, .size = batch_size});
  double time = title ? seconds() - start : 0;
  if (title) printf("%9.1f ms  %s\n", time * 1e3, title);
  batch_size = 0;

  CHECK(result.kind == rib_ChangeListOrBadUpdate_ok && result.ok.size == count);
  for (size_t i = 0; i < count; i++) {
    const rib_Change *change = &result.ok.data[i];
    CHECK(change->kind == kind);
    if (kind == rib_Change_add) CHECK(way_out(&change->add.exit) == way);
    if (kind == rib_Change_replace) CHECK(way_out(&change->replace.exit) == way);
  }
  rib_drop_ChangeList(&result.ok);
  return time;
}
