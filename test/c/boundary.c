// Tests what only a caller in C can do: leave junk in unused bytes, read from several threads, and
// count the blocks that a table holds. survival.c has the calls that stop.
#include <pthread.h>
#include <string.h>

#include "allocator.h"
#include "check.h"
#include "notation.h"
#include "rib.h"

// Unlike v4, this leaves the address's unused bytes as they are.
static void set_v4(rib_Address *address, uint8_t first_byte) {
  address->kind = rib_Address_v4;
  memcpy(address->v4.data, (uint8_t[]){first_byte, 0, 0, 0}, 4);
}

enum { CHAIN = 200 };

// Each n.0.0.0/8 leads to the one before, and the first to interface 1. Every unused byte is `junk`.
static rib_UpdateSlice chain(int junk) {
  static rib_Update updates[CHAIN + 1];
  memset(updates, junk, sizeof updates);
  for (int n = 0; n < CHAIN; n++) {
    updates[n].kind = rib_Update_add;
    rib_Route *route = &updates[n].add;
    set_v4(&route->prefix.first, n);
    route->prefix.length = 8;
    route->source = route->preference = 1;
    if (n == 0) {
      route->hop.kind = rib_Hop_direct;
      route->hop.direct.interface = 1;
      route->hop.direct.gateway.is_some = false;
    } else {
      route->hop.kind = rib_Hop_indirect;
      set_v4(&route->hop.indirect.address, n - 1);
      route->hop.indirect.floor = 8;
    }
  }
  updates[CHAIN].kind = rib_Update_interface_up;
  updates[CHAIN].interface_up = 1;
  return (rib_UpdateSlice){.data = updates, .size = CHAIN + 1};
}

static size_t count_changes(rib_Table *table, rib_UpdateSlice batch) {
  rib_ChangeListOrBadUpdate result = rib_Table_apply(table, batch);
  CHECK(result.kind == rib_ChangeListOrBadUpdate_ok);
  size_t count = result.ok.size;
  rib_drop_ChangeList(&result.ok);
  return count;
}

static void *look_up_all(void *table) {
  for (int i = 0; i < 100000; i++) {
    rib_Address address;
    memset(&address, i / 256, sizeof address);
    set_v4(&address, i % 256);
    CHECK(rib_Table_lookup(table, &address).is_some == (i % 256 < CHAIN));
  }
  return NULL;
}

static void unused_bytes_are_ignored(rib_Table *table) {
  CHECK(count_changes(table, chain(0xa5)) == CHAIN);
  CHECK(count_changes(table, chain(0x5a)) == 0);
}

static void threads_can_read_at_once(rib_Table *table) {
  pthread_t threads[4];
  for (int i = 0; i < 4; i++) CHECK(pthread_create(&threads[i], NULL, look_up_all, table) == 0);
  for (int i = 0; i < 4; i++) CHECK(pthread_join(threads[i], NULL) == 0);
}

static void withdrawn_routes_are_freed(rib_Table *table) {
  for (int n = CHAIN - 1; n >= 0; n--) {
    rib_Update update = withdrawal(net(v4((uint32_t)n << 24), 8), 1);
    CHECK(count_changes(table, (rib_UpdateSlice){.data = &update, .size = 1}) == 1);
  }
  CHECK(live_blocks <= 16);  // The table's few maps keep their own blocks.
}

int main(void) {
  rib_use_allocator(&WATCHFUL);
  rib_Table table;
  rib_Table_new(&table);
  unused_bytes_are_ignored(&table);
  CHECK(live_blocks >= CHAIN);
  threads_can_read_at_once(&table);
  withdrawn_routes_are_freed(&table);
  rib_drop_Table(&table);
  CHECK(live_blocks == 0);
}
