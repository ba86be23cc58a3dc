// Checks that a batch isn't slowed by routes that make no difference to it.
#include <arpa/inet.h>
#include <string.h>

#include "batches.h"

static rib_Address after(rib_Address address, uint32_t count) {
  uint8_t *last = address.kind == rib_Address_v6 ? address.v6.data + 12 : address.v4.data;
  uint32_t number;
  memcpy(&number, last, 4);
  number = htonl(ntohl(number) + count);
  memcpy(last, &number, 4);
  return address;
}

static bool is_same(const rib_Address *a, const rib_Address *b) {
  return a->kind == b->kind && memcmp(a->v6.data, b->v6.data, a->kind == rib_Address_v6 ? 16 : 4) == 0;
}

// The prefix has an entry on interface 1, with this gateway.
static void check_entry(rib_Prefix prefix, rib_Address gateway) {
  rib_EntryOrNone found = rib_Table_lookup(&table, &prefix.first);
  CHECK(found.is_some && found.value.prefix.length == prefix.length && way_out(&found.value.exit) == 1);
  CHECK(found.value.exit.forward.gateway.is_some && is_same(&found.value.exit.forward.gateway.value, &gateway));
}

// The time to load a table, and for the batches that then edit it.
typedef struct { double load, edit; } Times;

static Times least(Times a, Times b) { return (Times){a.load < b.load ? a.load : b.load, a.edit < b.edit ? a.edit : b.edit}; }
static bool is_under_twice(Times a, Times b) { return a.load < 2 * b.load && a.edit < 2 * b.edit; }

// A busy machine can double a time by itself, so this compares the best of up to three runs of each.
#define CHECK_UNDER_TWICE(run_with, run_without) \
  do { \
    Times without = run_without, with = run_with; \
    for (int runs = 1; runs < 3 && !is_under_twice(with, without); runs++) { \
      without = least(without, run_without); \
      with = least(with, run_with); \
    } \
    CHECK(is_under_twice(with, without)); \
  } while (0)

// One route's next hop moves through each prefix of a full table, and then the route is withdrawn.
static void roaming_route(uint32_t size) {
  rib_Prefix link = net(ip("192.0.2.0"), 24), roamer = net(ip("203.0.113.0"), 24);
  rib_Address router = ip("192.0.2.1"), first = ip("16.0.0.0");
  rib_Table_new(&table);
  up(1);
  set_limit(3, 1);
  add(link, 1, 0, dev(1));
  for (uint32_t n = 0; n < size; n++) add(net(after(first, n << 8), 24), 2, 20, via(router, 0));
  commit(NULL, adds(size + 1, 1));

  double start = seconds();
  for (uint32_t n = 0; n < size; n++) {
    add(roamer, 3, 200, via(after(first, (n << 8) + 1), 0));
    commit(NULL, adds(n == 0, 1));
    if (n == 0) check_entry(roamer, router);
  }
  printf("%9.1f us  a next hop moves to another prefix\n", (seconds() - start) * 1e6 / size);
  withdraw(roamer, 3);
  commit(NULL, removes(1));

  start = seconds();
  for (uint32_t preference = 200; preference < 400; preference++) {
    add(link, 3, preference, via(ip("9.9.9.9"), 0));
    commit(NULL, no_changes());
    CHECK(seconds() - start < 3);
  }
  printf("%9.1f ms  200 backups for the link, once that route has gone\n", (seconds() - start) * 1e3);
  rib_drop_Table(&table);
}

// Each peer sends a default route that loses.
static Times losing_defaults(uint32_t peers, uint8_t floor) {
  enum { HOSTS = 100000 };
  rib_Prefix anywhere = net(ip("0.0.0.0"), 0), link = net(ip("10.0.0.0"), 16);
  rib_Address router = ip("10.0.0.1"), near = ip("16.0.0.0"), far = ip("64.0.0.0");
  printf("%d default routes that lose:\n", (int)peers);
  rib_Table_new(&table);
  up(1);
  add(link, 0, 0, dev(1));
  add(anywhere, 0, 0, to_gateway(1, ip("10.0.255.1")));
  for (uint32_t n = 1; n <= peers; n++) add(anywhere, n, 20, via(after(link.first, n), 0));
  for (uint32_t n = 0; n < HOSTS; n++) add(host(after(near, n)), 1, 1, via(router, 0));
  Times times = {.load = commit("load them", adds(HOSTS + 2, 1))};

  double start = seconds();
  for (uint32_t n = 0; n < HOSTS; n++) {
    add(host(after(far, n)), 1, 1, via(after(near, n), floor));
    commit(NULL, adds(1, 1));
    check_entry(host(after(far, n)), router);
  }
  times.edit = seconds() - start;
  printf("%9.1f ms  100,000 batches of one route, with a floor of %d\n", times.edit * 1e3, floor);

  if (peers > 0) {
    withdraw(anywhere, 0);
    commit(NULL, replaces(1, 1));
    check_entry(anywhere, router);
  }
  rib_drop_Table(&table);
  return times;
}

enum { NESTED = 107, STEPS = 120 };

// The search takes lower prefixes first, so a chain that counts down takes it a round for each step.
static rib_Address step(uint32_t n) { return after(ip("fd00::"), 0x999 - n); }

// Why the nested prefixes are unusable, what has them tried again, and whether a lookup that passes over
// them finds anything.
typedef struct { bool loops, has_one_mover, has_cover; } Shape;

// Makes a table whose next hops lie in nested prefixes that are unusable, and gives one of those a backup.
// Each step of a chain gives a new winner to a prefix around their own next hop, so they're tried again.
static Times load_nested_prefixes(Shape shape, uint32_t hops, uint32_t steps) {
  rib_Address outside = ip("8000::"), zero = ip("::"), hosts = ip("2001:db8::");
  rib_Table_new(&table);
  up(1);
  if (shape.has_cover) add(net(zero, 3), 1, 1, dev(1));
  add(host(step(0)), 1, 1, shape.loops ? via(zero, 0) : dev(1));
  for (uint32_t n = 0; n < hops; n++) add(host(after(hosts, n)), 1, 1, via(after(zero, n), 0));
  for (uint8_t n = 0; n < NESTED; n++) add(net(zero, 4 + n), 1, 1, via(outside, shape.loops ? 0 : 128));
  for (uint32_t n = 1; n <= steps; n++) {
    add(host(step(n)), 1, 1, via(step(n - 1), 0));
    add(net(outside, shape.has_one_mover ? 4 : 3 + n), n, steps - n, via(step(n), 0));
  }

  size_t movers = shape.has_one_mover ? steps > 0 : steps;
  Times times = {.load = commit("load them", adds(1 + steps + movers + (shape.has_cover ? 1 + hops : 0), 1))};
  add(net(ip("::"), 4), 2, 9, via(ip("9.9.9.9"), 0));
  times.edit = commit("one gets a backup", no_changes());
  return times;
}

// The nested prefixes miss their floors, until a host route meets them all.
static Times unmet_floors(uint32_t hops, uint32_t steps) {
  printf("%d next hops in nested prefixes, and %d more routes:\n", (int)hops, 2 * (int)steps);
  Times times = load_nested_prefixes((Shape){.loops = false}, hops, steps);

  rib_Address outside = ip("8000::");
  add(host(outside), 1, 1, dev(1));
  rib_ChangeListOrBadUpdate result = apply(NULL).result;
  CHECK(result.kind == rib_ChangeListOrBadUpdate_ok && result.ok.size == 1 + NESTED + hops);
  for (size_t i = 0; i < result.ok.size; i++) {
    const rib_Entry *entry = &result.ok.data[i].add;
    CHECK(result.ok.data[i].kind == rib_Change_add && way_out(&entry->exit) == 1);
    CHECK(is_same(&entry->prefix.first, &outside) == (i == 0) && entry->exit.forward.gateway.is_some == (i > 0));
    CHECK(i == 0 || is_same(&entry->exit.forward.gateway.value, &outside));
  }
  rib_drop_ChangeList(&result.ok);
  rib_drop_Table(&table);
  return times;
}

static Times retried_prefixes(Shape shape, uint32_t steps) {
  Times times = load_nested_prefixes(shape, 10000, steps);
  rib_drop_Table(&table);
  return times;
}

// Trying a prefix again costs little, however many next hops it holds, and whatever keeps it unusable.
static void retries_are_cheap(void) {
  for (int bits = 0; bits < 8; bits++) {
    Shape shape = {.loops = !(bits & 1), .has_one_mover = bits & 2, .has_cover = !(bits & 4)};
    if (shape.loops && !shape.has_cover) continue;  // The chain would have no way out, so nothing would move.
    printf("nested prefixes that %s, beside %s, %s a cover, without those and then with:\n",
           shape.loops ? "loop" : "miss a floor", shape.has_one_mover ? "a prefix of many routes" : "many prefixes",
           shape.has_cover ? "under" : "without");
    CHECK_UNDER_TWICE(retried_prefixes(shape, STEPS), retried_prefixes(shape, 0));
  }
}

int main(void) {
  roaming_route(1000000);
  CHECK_UNDER_TWICE(losing_defaults(1000, 32), losing_defaults(0, 32));
  CHECK_UNDER_TWICE(losing_defaults(1000, 0), losing_defaults(0, 0));
  CHECK_UNDER_TWICE(unmet_floors(10000, STEPS), unmet_floors(10000, 0));
  CHECK_UNDER_TWICE(unmet_floors(100000, STEPS), unmet_floors(100000, 0));
  retries_are_cheap();
}
