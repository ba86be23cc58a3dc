// Runs tables of real size, and of awkward shapes, through the built library. It checks each batch's
// changes, and prints how long the batch took. An argument divides the sizes, for slow tools.
#include "batches.h"

enum { PEERS = 1000, LOOPBACKS = 10 << 24, INTERNET = 16 << 24 };

static rib_Address router(uint32_t n) { return v4(LOOPBACKS + n); }

// One prefix in five is IPv6, much as on the internet.
static rib_Prefix internet(uint32_t n) {
  if (n % 5 != 0) return net(v4(INTERNET + (n << 8)), 24);
  rib_Address first = {.kind = rib_Address_v6, .v6 = {{0x20, 0x01, n >> 24, n >> 16, n >> 8, n}}};
  return net(first, 48);
}

// Each prefix has routes from two of the peers, and each peer has a host route.
static void full_table(uint32_t size) {
  rib_Table_new(&table);
  for (uint32_t interface = 1; interface <= 3; interface++) up(interface);
  for (uint32_t peer = 0; peer < PEERS; peer++) {
    add(host(router(peer)), 1, 1, dev(1));
    add(host(router(peer)), 2, 2, dev(2));
  }
  for (uint32_t n = 0; n < size; n++) {
    add(internet(n), 1, 1, via(router(n % PEERS), 0));
    add(internet(n), 2, 2, via(router((n + 1) % PEERS), 0));
  }
  commit("load the full table", adds(size + PEERS, 1));

  double start = seconds();
  for (uint32_t n = 0; n < size; n++) {
    rib_Prefix prefix = internet((uint64_t)n * 7919 % size);
    rib_EntryOrNone found = rib_Table_lookup(&table, &prefix.first);
    CHECK(found.is_some && found.value.prefix.length == prefix.length);
  }
  printf("%9.1f us  a lookup\n", (seconds() - start) * 1e6 / size);

  start = seconds();
  for (uint32_t n = 0; n < size / 10; n++) {
    add(internet(n), 0, 0, dev(3));
    commit(NULL, replaces(1, 3));
    withdraw(internet(n), 0);
    commit(NULL, replaces(1, 1));
  }
  printf("%9.1f us  a batch of one route\n", (seconds() - start) * 1e6 / (size / 5));

  for (uint32_t peer = 0; peer < PEERS; peer++) add(host(router(peer)), 0, 0, dev(1));
  commit("every peer gets a new winner with the same exit", no_changes());
  add(net(v4(0), 0), 1, 1, via(router(1), 0));
  commit("add a default route", adds(1, 1));
  add(host(router(0)), 0, 0, dev(2));
  commit("one peer moves", replaces(size / PEERS + 1, 2));
  down(1);
  commit("the other peers move", replaces(size - size / PEERS + PEERS, 2));

  for (uint32_t n = 0; n < size; n++) {
    withdraw(internet(n), 1);
    withdraw(internet(n), 2);
  }
  commit("withdraw the full table", removes(size));

  rib_EntryList entries = rib_Table_entries(&table);
  CHECK(entries.size == PEERS + 1);
  rib_drop_EntryList(&entries);
  rib_drop_Table(&table);
}

// The same table, but each peer's routes have every floor from 1 to 32, and there's a default route.
static void floors_and_discards(uint32_t size) {
  rib_Table_new(&table);
  up(1);
  add(net(v4(0), 0), 1, 1, dev(1));
  for (uint32_t peer = 0; peer < PEERS; peer++) add(host(router(peer)), 1, 1, dev(1));
  for (uint32_t n = 0; n < size; n++) {
    add(internet(n), 1, 1, via(router(n % PEERS), 1 + n / PEERS % 32));
    add(internet(n), 2, 2, via(router((n + 1) % PEERS), 32));
  }
  double limit = 3 * commit("load the full table with floors", adds(size + PEERS + 1, 1));

  for (uint32_t peer = 0; peer < PEERS; peer++) add(host(router(peer)), 0, 0, discard(rib_Discard_drop));
  CHECK(commit("it all turns to drops", replaces(size + PEERS, DROPS)) < limit);
  for (uint32_t peer = 0; peer < PEERS; peer++) add(host(router(peer)), 0, 0, discard(rib_Discard_reject));
  CHECK(commit("and then to rejects", replaces(size + PEERS, REJECTS)) < limit);
  for (uint32_t peer = 0; peer < PEERS; peer++) withdraw(host(router(peer)), 0), withdraw(host(router(peer)), 1);
  CHECK(commit("the peers die, and no floor allows the default route", removes(size + PEERS)) < limit);
  for (uint32_t n = 0; n < size; n++) add(internet(n), 3, 3, discard(rib_Discard_drop));
  CHECK(commit("each prefix gets a discard route", adds(size, DROPS)) < limit);
  rib_drop_Table(&table);
}

static int group_of(const rib_Exit *exit) {
  if (exit->kind == rib_Exit_discard) return 3;
  return exit->forward.gateway.is_some ? 2 : 1;
}

// One batch adds or replaces `size` entries, of each of the three groups in turn, and removes a few.
static void mixed_changes(uint32_t size) {
  rib_Table_new(&table);
  up(1), up(2);
  for (uint32_t n = 0; n < PEERS; n++) add(host(router(n + 1)), 1, 1, dev(1));
  for (uint32_t n = 0; n < size / 2; n++) add(internet(n), 1, 1, dev(1));
  commit(NULL, adds(PEERS + size / 2, 1));

  rib_Hop hops[] = {discard(rib_Discard_drop), via(router(0), 0), dev(2)};
  for (uint32_t n = 0; n < PEERS; n++) withdraw(host(router(n + 1)), 1);
  for (uint32_t n = 0; n < size; n++) add(internet(n), 1, 1, hops[n % 3]);
  add(host(router(0)), 1, 1, dev(2));
  size_t links = size / 3 + 1, forwards = links + (size + 1) / 3, count = size + 1;

  rib_ChangeListOrBadUpdate result = apply("changes in all four groups").result;
  CHECK(result.kind == rib_ChangeListOrBadUpdate_ok && result.ok.size == count + PEERS);
  for (size_t i = 0; i < result.ok.size; i++) {
    const rib_Change *change = &result.ok.data[i];
    int group = 1 + (i >= links) + (i >= forwards);
    CHECK((change->kind == rib_Change_remove) == (i >= count));
    if (change->kind == rib_Change_add) CHECK(group_of(&change->add.exit) == group);
    if (change->kind == rib_Change_replace) CHECK(group_of(&change->replace.exit) == group);
  }
  rib_drop_ChangeList(&result.ok);

  double start = seconds();
  rib_EntryList entries = rib_Table_entries(&table);
  printf("%9.1f ms  list all entries\n", (seconds() - start) * 1e3);
  CHECK(entries.size == count);
  for (size_t i = 0; i < count; i++) CHECK(group_of(&entries.data[i].exit) == 1 + (i >= links) + (i >= forwards));
  rib_drop_EntryList(&entries);
  rib_drop_Table(&table);
}

// Each host is reached through the one that's `step` further round a ring.
static void ring(uint32_t size, uint32_t step) {
  rib_Table_new(&table);
  for (uint32_t n = 0; n < size; n++) add(host(router(n)), 1, 1, via(router((n + step) % size), 0));
  add(host(router(0)), 2, 2, dev(1));
  commit("a ring with no way out", no_changes());
  up(1);
  commit("the ring gets a way out", adds(size, 1));
  for (uint32_t n = 0; n < size; n++) add(host(router(n)), 0, 0, via(router(size), 0));
  commit("each hop gets a better route that leads nowhere", no_changes());
  down(1);
  commit("the ring loses its way out", removes(size));
  up(2);
  add(net(v4(0), 0), 1, 1, dev(2));
  for (uint32_t n = 0; n < size; n++) withdraw(host(router(n)), 0);
  commit("the ring gets a default route", adds(size, 2));
  rib_drop_Table(&table);
}

// Each /30's best route comes back to it, until the /31 inside it has a winner. And that /31's route
// comes back to it, until the /30 before has moved to its best route. So one route undoes every loop.
static void cascade(uint32_t size) {
  rib_Table_new(&table);
  uint32_t end = 8 * size;
  up(1);
  add(net(router(end), 30), 1, 1, dev(1));
  for (uint32_t n = 0; n < end; n += 8) {
    add(net(router(n), 30), 1, 1, via(router(n + 4), 0));
    add(host(router(n + 4)), 1, 1, via(router(n + 2), 0));
    add(net(router(n), 30), 2, 2, via(router(n + 8 + 3), 0));
    if (n > 0) add(net(router(n + 2), 31), 1, 1, via(router(n - 8), 0));
  }
  double load = commit("a row of loops, each held shut by the one before", adds(2 * size + 1, 1));
  add(net(router(2), 31), 1, 1, via(router(end + 3), 0));
  CHECK(commit("one route undoes them all", adds(size, 1)) < 8 * load);
  rib_drop_Table(&table);
}

// Each /30's route comes back to it, until the host inside it has a winner. And that host's floor isn't
// met until the /30 before has one. So the loops can only be undone one at a time.
static void cascade_of_floors(uint32_t size) {
  rib_Table_new(&table);
  up(1);
  add(net(router(0), 8), 1, 1, to_gateway(1, v4(1)));
  for (uint32_t n = 0; n < 8 * size; n += 8) {
    add(host(router(n)), 1, 1, via(router(n + 6), 0));
    add(net(router(n + 4), 30), 1, 1, via(router(n), 0));
    if (n > 0) add(host(router(n + 6)), 1, 1, via(router(n - 4), 30));
  }
  double load = commit("a row of loops, each held shut by a floor", adds(size + 1, 1));
  add(host(router(6)), 1, 1, via(router(1), 0));
  CHECK(commit("one route undoes them in turn", adds(2 * size, 1)) < 8 * load);
  rib_drop_Table(&table);
}

// Returns the time that it takes to add and withdraw a route with a new next hop, 20,000 times.
static double flap(uint32_t target) {
  double start = seconds();
  for (int n = 0; n < 20000; n++) {
    add(internet(1), 1, 1, via(router(target), 0));
    commit(NULL, adds(1, 1));
    withdraw(internet(1), 1);
    commit(NULL, removes(1));
  }
  return seconds() - start;
}

// A small batch mustn't pay for the size of the table, or of an earlier batch.
static void small_batches(uint32_t size) {
  rib_Table_new(&table);
  up(1);
  add(net(router(0), 8), 1, 1, dev(1));
  commit(NULL, adds(1, 1));
  double alone = flap(size);

  for (uint32_t n = 0; n < size; n++) add(internet(n + 2), 1, 1, via(router(n), 0));
  commit("many routes, each with its own next hop", adds(size, 1));
  double among_many = flap(size);
  printf("%9.1f us  a batch of one more, against %.1f us before\n", among_many * 25, alone * 25);
  CHECK(among_many < 8 * alone);
  rib_drop_Table(&table);
}

// Expects the queued batch to be refused for a limit, at `index`.
static void over_limit(const char *title, int64_t index) {
  rib_ChangeListOrBadUpdate result = apply(title).result;
  CHECK(result.kind == rib_ChangeListOrBadUpdate_failed);
  CHECK(result.failed.reason == rib_Reason_over_limit && result.failed.index == index);
}

// Two sources each send a full table, and then have room for one more route. Neither a small batch nor
// a new limit may pay for the routes that a source has, or for the other sources' limits.
static void limited_sources(uint32_t size) {
  rib_Table_new(&table);
  up(1);
  add(net(router(0), 8), 0, 0, dev(1));
  set_limit(1, 100);
  commit(NULL, adds(1, 1));
  double alone = flap(PEERS);

  for (uint32_t n = 0; n < size; n++) add(internet(n), 1, 1, via(router(0), 0));
  over_limit("a source that may have 100 routes leaks the full table", 100);

  set_limit(1, size + 1), set_limit(2, size + 1);
  for (uint32_t n = 0; n < size; n++) {
    add(internet(n + 2), 1, 1, via(router(n % PEERS), 0));
    add(internet(n + 2), 2, 2, via(router((n + 1) % PEERS), 0));
  }
  double load = commit("load the full table with limits", adds(size, 1));
  for (uint32_t n = 0; n < size + 2; n++) add(internet(n + 2), 2, 2, dev(1));
  over_limit("a source replaces all of its routes, and adds one too many", size + 1);

  for (uint32_t n = 0; n < size / 10; n++) {
    queue((rib_Update){.kind = rib_Update_lift_limit, .lift_limit = 1});
    set_limit(1, size + 1), set_limit(n + 3, 0);
  }
  CHECK(commit("one limit flaps, and many more are set", no_changes()) < load);

  double among_many = flap(PEERS);
  printf("%9.1f us  a batch of one route at its limit, against %.1f us before\n", among_many * 25, alone * 25);
  CHECK(among_many < 8 * alone);
  rib_drop_Table(&table);
}

// A next hop's lookup moves between a /8 and a /32 with the same exit. That mustn't visit the routes
// whose floors both meet, though one beside them needs the /32.
static void shared_floors(uint32_t size) {
  rib_Table_new(&table);
  up(1);
  add(net(router(0), 8), 1, 1, dev(1));
  for (uint32_t n = 0; n < size; n++) add(internet(n), 1, 1, via(router(0), n % 9));
  add(internet(size), 1, 1, via(router(0), 32));
  double load = commit("many routes with one next hop, and several floors", adds(size + 1, 1));

  double start = seconds();
  for (int n = 0; n < 100; n++) {
    add(host(router(0)), 1, 1, dev(1));
    commit(NULL, adds(2, 1));
    withdraw(host(router(0)), 1);
    commit(NULL, removes(2));
  }
  double time = seconds() - start;
  printf("%9.1f us  its host route comes or goes\n", time * 1e6 / 200);
  CHECK(time < load);
  rib_drop_Table(&table);
}

// Sends the queued updates 1,000 times over, in one batch that should change nothing.
static double storm(const char *title) {
  for (size_t n = 0, count = 999 * batch_size; n < count; n++) queue(batch[n]);
  return commit(title, no_changes());
}

// A batch may hold many updates of one thing, and mustn't pay for all that depends on it each time.
// So this repeats each kind of update, on each kind of thing that many routes can depend on.
static void storms(uint32_t size) {
  rib_Table_new(&table);
  up(1);
  add(net(router(0), 8), 1, 1, dev(1));
  add(host(router(0)), 1, 1, dev(1));
  for (uint32_t n = 0; n < size; n++) {
    add(internet(n), 1, 1, dev(1));
    add(internet(n), 2, 2, via(router(0), 0));
    add(internet(n), 3, 3, via(router(n + 1), 0));
    add(internet(n), 4, 4, dev(2));
  }
  double limit = 2 * commit("many routes that share hops", adds(size + 2, 1));

  withdraw(internet(0), 2), add(internet(0), 2, 2, via(router(0), 0));
  CHECK(storm("one of a next hop's routes flaps 1,000 times") < limit);
  withdraw(host(router(0)), 1), add(host(router(0)), 1, 1, dev(1));
  CHECK(storm("the route to that hop flaps") < limit);
  add(net(router(0), 8), 1, 1, dev(2)), add(net(router(0), 8), 1, 1, dev(1));
  CHECK(storm("the route to many hops moves to and fro") < limit);
  up(1), down(2);
  CHECK(storm("the interfaces are reported as they were") < limit);
  up(2), down(2);
  CHECK(storm("a dead interface flaps") < limit);
  down(1), up(1);
  CHECK(storm("a live interface flaps") < limit);
  rib_drop_Table(&table);
}

int main(int count, char **arguments) {
  int divisor = count > 1 ? atoi(arguments[1]) : 1;
  CHECK(divisor > 0 && 1000 % divisor == 0);
  full_table(1000000 / divisor);
  floors_and_discards(1000000 / divisor);
  mixed_changes(1000000 / divisor);
  ring(100000 / divisor, 1);
  ring(100000 / divisor, 100000 / divisor - 1);
  cascade(10000 / divisor);
  cascade_of_floors(10000 / divisor);
  small_batches(300000 / divisor);
  limited_sources(1000000 / divisor);
  shared_floors(300000 / divisor);
  storms(100000 / divisor);
}
