// Checks that a table's memory follows the routes that it has, and not all that it ever had. Each
// table is in a heap just so that its size can be read. hosts/c/keeper.h shows how a daemon uses heaps.
#include "check.h"
#include "notation.h"
#include "rib.h"

enum { CROWD = 1000, PLACES = 200 };

static rib_Address destination(uint16_t n) { return v4((1 << 24) + n); }
static rib_Address router(uint16_t n) { return v4((2 << 24) + n); }

static void apply_in_heap(rib_Heap *heap, rib_Table *table, const rib_Update *batch, size_t size) {
  static rib_ChangeListOrBadUpdate result;
  CHECK(rib_TRY(heap, result = rib_Table_apply(table, (rib_UpdateSlice){batch, size})) == rib_RETURNED);
  CHECK(result.kind == rib_ChangeListOrBadUpdate_ok);
  CHECK(rib_TRY(heap, rib_drop_ChangeList(&result.ok)) == rib_RETURNED);
}

// Returns one of the routes that gather at a place, such as a next hop.
typedef rib_Route Crowd(int place, int member);

// A crowd gathers at each place in turn, and then all but one of its routes are withdrawn.
static void stays_small(const char *title, Crowd *crowd) {
  rib_Heap heap = {0};
  rib_Table table;
  CHECK(rib_TRY(&heap, rib_Table_new(&table)) == rib_RETURNED);

  static rib_Update batch[CROWD];
  static size_t first_size;
  for (int place = 0; place < PLACES; place++) {
    for (int n = 0; n < CROWD; n++) batch[n] = addition(crowd(place, n));
    apply_in_heap(&heap, &table, batch, CROWD);
    if (place == 0) first_size = heap.size;

    for (int n = 1; n < CROWD; n++) {
      rib_Route route = crowd(place, n);
      batch[n] = withdrawal(route.prefix, route.source);
    }
    apply_in_heap(&heap, &table, batch + 1, CROWD - 1);
  }

  printf("%9zu KB  %s, against %zu KB with the first crowd\n", heap.size >> 10, title, first_size >> 10);
  CHECK(heap.size < 3 * first_size);
  CHECK(rib_TRY(&heap, rib_drop_Table(&table)) == rib_RETURNED);
  rib_free_heap(&heap);
}

static rib_Route at_a_next_hop(int place, int member) {
  return (rib_Route){.prefix = host(destination(member)), .source = place, .hop = via(router(place), 0)};
}

static rib_Route at_an_interface(int place, int member) {
  return (rib_Route){.prefix = host(destination(member)), .source = place, .hop = dev(place)};
}

static rib_Route at_a_prefix(int place, int member) {
  return (rib_Route){.prefix = host(destination(place)), .source = member, .hop = via(router(0), 0)};
}

// Every other route has its next hop in the one before.
static rib_Route at_the_end_of_chains(int place, int member) {
  rib_Route route = at_a_next_hop(place, member);
  if (member % 2 == 1) route.hop = via(destination(member - 1), 0);
  return route;
}

static rib_Route at_every_floor(int place, int member) {
  rib_Address target = {.kind = rib_Address_v6, .v6 = {{0x20, 0x01, place}}};
  rib_Route route = at_a_next_hop(place, member);
  route.hop = via(target, member % 129);
  return route;
}

// Each batch has new sources, which get a limit and a route, and then lose both.
static void sources_are_forgotten(void) {
  rib_Heap heap = {0};
  rib_Table table;
  CHECK(rib_TRY(&heap, rib_Table_new(&table)) == rib_RETURNED);

  static rib_Update batch[4 * CROWD];
  static size_t first_size;
  for (int round = 0; round < PLACES; round++) {
    for (int n = 0; n < CROWD; n++) {
      rib_Route route = {.prefix = host(destination(n)), .source = round * CROWD + n, .hop = via(router(0), 0)};
      batch[n] = (rib_Update){.kind = rib_Update_set_limit, .set_limit = {.source = route.source, .max_routes = 1}};
      batch[CROWD + n] = addition(route);
      batch[2 * CROWD + n] = withdrawal(route.prefix, route.source);
      batch[3 * CROWD + n] = (rib_Update){.kind = rib_Update_lift_limit, .lift_limit = route.source};
    }
    apply_in_heap(&heap, &table, batch, 4 * CROWD);
    if (round == 0) first_size = heap.size;
  }

  printf("%9zu KB  sources that came and went, against %zu KB after the first crowd\n", heap.size >> 10, first_size >> 10);
  CHECK(heap.size < 3 * first_size);
  CHECK(rib_TRY(&heap, rib_drop_Table(&table)) == rib_RETURNED);
  rib_free_heap(&heap);
}

int main(void) {
  stays_small("next hops that once had many routes", at_a_next_hop);
  stays_small("interfaces that did", at_an_interface);
  stays_small("prefixes that did", at_a_prefix);
  stays_small("next hops that once ended many chains", at_the_end_of_chains);
  stays_small("next hops that once had many floors", at_every_floor);
  sources_are_forgotten();
}
