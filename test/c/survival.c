// Tests what README.md allows a daemon that wants to survive running out of memory.
#include "allocator.h"
#include "check.h"
#include "notation.h"
#include "rib.h"

// The daemon's own copies come from that allocator too.
#define malloc allocate
#define free release
#include "keeper.h"
#undef malloc
#undef free

static Keeper keeper = KEEPER_INITIALIZER;

static rib_Update drop(rib_Prefix prefix) {
  return addition((rib_Route){.prefix = prefix, .source = 1, .preference = 1, .hop = discard(rib_Discard_drop)});
}

static bool is_drop(const rib_Entry *entry) {
  return entry->prefix.first.kind == rib_Address_v4 && entry->exit.kind == rib_Exit_discard && entry->exit.discard == rib_Discard_drop;
}

// The table gets 0.0.0.0/8 to 99.0.0.0/8.
static void start_with_100_routes(void) {
  rib_Update batch[100];
  for (uint32_t n = 0; n < 100; n++) batch[n] = drop(net(v4(n << 24), 8));
  Changes changes;
  CHECK(keeper_start(&keeper, 0) == rib_RETURNED);
  CHECK(keeper_apply(&keeper, (rib_UpdateSlice){batch, 100}, &changes) == rib_RETURNED);
  free_changes(&changes);
}

static void finish(void) {
  keeper_forget(&keeper);
  CHECK(live_blocks == 0);
}

enum { MOST_THREADS = 4 };

// Each thread is given its number.
static void on_threads(uintptr_t count, void *work(void *)) {
  pthread_t threads[MOST_THREADS];
  for (uintptr_t n = 0; n < count; n++) CHECK(pthread_create(&threads[n], NULL, work, (void *)n) == 0);
  for (uintptr_t n = 0; n < count; n++) CHECK(pthread_join(threads[n], NULL) == 0);
}

static void *list_often(void *unused) {
  for (int i = 0; i < 200000; i++) {
    Listing listing;
    CHECK(keeper_list(&keeper, &listing) == rib_RETURNED && listing.list.size == 100);
    free_listing(&listing);
  }
  return unused;
}

static void two_threads_list_the_entries(void) {
  start_with_100_routes();
  on_threads(2, list_often);
  finish();
}

// Makes calls of every kind in a drawn order, and keeps its last list of each kind across them.
static void *make_any_calls(void *number) {
  unsigned seed = (uintptr_t)number;
  rib_Prefix own = net(v4((200u + seed) << 24), 8);
  Changes changes;
  Listing listing, failed;
  bool has_changes = false, has_route = false;
  CHECK(keeper_list(&keeper, &listing) == rib_RETURNED);

  for (int step = 0; step < 20000; step++) {
    rib_Update update = drop(own);
    rib_EntryOrNone found;
    rib_RouteOrNone winner;
    switch (rand_r(&seed) % 5) {
      case 0:
        if (has_changes) free_changes(&changes);
        if (has_route) update = withdrawal(own, 1);
        CHECK(keeper_apply(&keeper, (rib_UpdateSlice){&update, 1}, &changes) == rib_RETURNED);
        has_changes = true, has_route = !has_route;
        break;
      case 1:
        free_listing(&listing);
        CHECK(keeper_list(&keeper, &listing) == rib_RETURNED);
        break;
      case 2:
        CHECK(keeper_lookup(&keeper, &own.first, &found) == rib_RETURNED && found.is_some == has_route);
        CHECK(keeper_winner(&keeper, &own, &winner) == rib_RETURNED && winner.is_some == has_route);
        break;
      case 3:
        CHECK(keeper_lookup(&keeper, &(rib_Address){.kind = 99}, &found) == rib_PANICKED);
        break;
      case 4:
        requests_left = 0;
        CHECK(keeper_list(&keeper, &failed) == rib_OUT_OF_MEMORY);
        break;
    }

    if (has_changes) CHECK(changes.size == 1 && changes.data[0].kind == (has_route ? rib_Change_add : rib_Change_remove));
    CHECK(listing.list.size >= 100 && listing.list.size <= 100 + MOST_THREADS);
    for (size_t i = 0; i < listing.list.size; i++) CHECK(is_drop(&listing.list.data[i]));
  }

  if (has_changes) free_changes(&changes);
  free_listing(&listing);
  return NULL;
}

// No thread's calls spoil the table or anyone's lists, even if a read stops.
static void threads_make_any_calls(void) {
  start_with_100_routes();
  on_threads(MOST_THREADS, make_any_calls);
  finish();
}

// The changes add 16.0.0.0/24 and the /24s after it, each of them once.
static void check_adds(const Changes *changes, size_t count) {
  CHECK(changes->size == count);
  bool *seen = calloc(count, sizeof *seen);
  CHECK(seen);
  for (size_t i = 0; i < count; i++) {
    const rib_Change *change = &changes->data[i];
    CHECK(change->kind == rib_Change_add && is_drop(&change->add) && change->add.prefix.length == 24);
    const uint8_t *bytes = change->add.prefix.first.v4.data;
    size_t n = (size_t)(bytes[0] - 16) << 16 | bytes[1] << 8 | bytes[2];
    CHECK(n < count && !seen[n]);
    seen[n] = true;
  }
  free(seen);
}

enum { MOST_DROPS = 1000000 };

// Returns drop routes for `count` of those /24s, after the first `skipped`. It lasts until the next call.
static rib_UpdateSlice drops(uint32_t skipped, uint32_t count) {
  static rib_Update batch[MOST_DROPS];
  for (uint32_t n = 0; n < count; n++) batch[n] = drop(net(v4((16 << 24) + ((skipped + n) << 8)), 24));
  return (rib_UpdateSlice){batch, count};
}

static void changes_wait_while_memory_runs_out(void) {
  Changes waiting, later;
  CHECK(keeper_start(&keeper, 64 << 20) == rib_RETURNED);
  CHECK(keeper_apply(&keeper, drops(0, 10000), &waiting) == rib_RETURNED);
  CHECK(keeper_apply(&keeper, drops(10000, 1000000), &later) == rib_OUT_OF_MEMORY);
  check_adds(&waiting, 10000);
  free_changes(&waiting);
  CHECK(live_blocks == 0);

  CHECK(keeper_start(&keeper, 64 << 20) == rib_RETURNED);
  CHECK(keeper_apply(&keeper, drops(0, 10000), &later) == rib_RETURNED);
  check_adds(&later, 10000);
  free_changes(&later);
  finish();
}

// Each route of the batch has its next hop in the one before, so it needs memory in every part of the library.
static rib_UpdateSlice chain(uint32_t count) {
  rib_UpdateSlice batch = drops(0, count);
  rib_Update *updates = (rib_Update *)batch.data;
  for (uint32_t n = 1; n < count; n++) updates[n].add.hop = via(updates[n - 1].add.prefix.first, 0);
  return batch;
}

static void a_heap_limit_stops_only_a_batch_that_needs_more(void) {
  Changes changes;
  CHECK(keeper_start(&keeper, 16 << 20) == rib_RETURNED);
  CHECK(keeper_apply(&keeper, chain(200), &changes) == rib_RETURNED);
  free_changes(&changes);
  CHECK(keeper_start(&keeper, 16 << 10) == rib_RETURNED);
  CHECK(keeper_apply(&keeper, chain(200), &changes) == rib_OUT_OF_MEMORY);
  finish();
}

// The daemon holds a list of each kind when this batch stops. Returns false if it doesn't stop.
static bool survives(rib_UpdateSlice batch, long requests, rib_TryStatus expected) {
  Changes waiting, later;
  Listing listing, missing;
  CHECK(keeper_start(&keeper, 0) == rib_RETURNED);
  rib_Update first = drop(net(v4(16 << 24), 24));
  CHECK(keeper_apply(&keeper, (rib_UpdateSlice){&first, 1}, &waiting) == rib_RETURNED);
  CHECK(keeper_list(&keeper, &listing) == rib_RETURNED);

  requests_left = requests;
  rib_TryStatus status = keeper_apply(&keeper, batch, &later);
  requests_left = -1;
  if (status == rib_RETURNED) {
    free_changes(&later);
  } else {
    // Another thread may make any call before the daemon has started again.
    rib_EntryOrNone found;
    CHECK(status == expected);
    CHECK(keeper_lookup(&keeper, &first.add.prefix.first, &found) == rib_HEAP_LOST);
    CHECK(keeper_winner(&keeper, &first.add.prefix, &(rib_RouteOrNone){0}) == rib_HEAP_LOST);
    CHECK(keeper_list(&keeper, &missing) == rib_HEAP_LOST);
    CHECK(keeper_apply(&keeper, batch, &later) == rib_HEAP_LOST);
  }

  // Both lists outlast the table, and can be freed beside the new one.
  CHECK(keeper_start(&keeper, 0) == rib_RETURNED);
  check_adds(&waiting, 1);
  CHECK(listing.list.size == 1 && is_drop(&listing.list.data[0]));
  free_changes(&waiting);
  free_listing(&listing);

  CHECK(keeper_apply(&keeper, chain(50), &later) == rib_RETURNED);
  check_adds(&later, 50);
  free_changes(&later);
  finish();
  return status != rib_RETURNED;
}

// A batch stops at each of its requests for memory in turn, and at a bad kind.
static void any_stop_is_survived(void) {
  long requests = 0;
  while (survives(chain(1000), requests, rib_OUT_OF_MEMORY)) requests++;
  printf("%9ld     stops, each at another request for memory\n", requests);
  CHECK(requests > 20);
  CHECK(survives((rib_UpdateSlice){&(rib_Update){.kind = 99}, 1}, -1, rib_PANICKED));
}

static void a_refusal_is_no_stop(void) {
  start_with_100_routes();
  Changes changes;
  Listing listing;
  rib_Update batch[] = {drop(net(v4(200u << 24), 8)), drop(net(v4(1), 8))};
  CHECK(keeper_apply(&keeper, (rib_UpdateSlice){batch, 2}, &changes) == rib_RETURNED);
  CHECK(changes.is_refused && changes.refusal.index == 1 && changes.size == 0);
  free_changes(&changes);
  CHECK(keeper_list(&keeper, &listing) == rib_RETURNED && listing.list.size == 100);
  free_listing(&listing);
  finish();
}

int main(void) {
  rib_use_allocator(&WATCHFUL);
  threads_make_any_calls();
  two_threads_list_the_entries();
  any_stop_is_survived();
  changes_wait_while_memory_runs_out();
  a_heap_limit_stops_only_a_batch_that_needs_more();
  a_refusal_is_no_stop();
}
