// Tests what README.md allows a daemon that wants to survive running out of memory.
#include "keeper.h"

static Keeper keeper = KEEPER_INITIALIZER;

static rib_Prefix v4(uint32_t n, uint8_t length) {
  return (rib_Prefix){.first = {.kind = rib_Address_v4, .v4 = {{n >> 24, n >> 16, n >> 8, n}}}, .length = length};
}

static rib_Update drop(rib_Prefix prefix) {
  rib_Hop hop = {.kind = rib_Hop_discard, .discard = rib_Discard_drop};
  return (rib_Update){.kind = rib_Update_add, .add = {.prefix = prefix, .source = 1, .preference = 1, .hop = hop}};
}

static void *list_often(void *unused) {
  for (int i = 0; i < 200000; i++) {
    Listing listing;
    CHECK(keeper_list(&keeper, &listing) == rib_RETURNED && listing.list.size == 100);
    keeper_free_listing(&keeper, &listing);
  }
  return unused;
}

static void two_threads_list_the_entries(void) {
  rib_Update batch[100];
  for (uint32_t n = 0; n < 100; n++) batch[n] = drop(v4(n << 24, 8));
  Changes changes;
  CHECK(keeper_start(&keeper, 0) == rib_RETURNED);
  CHECK(keeper_apply(&keeper, (rib_UpdateSlice){batch, 100}, &changes) == rib_RETURNED);
  keeper_free_changes(&keeper, &changes);

  pthread_t other;
  CHECK(pthread_create(&other, NULL, list_often, NULL) == 0);
  list_often(NULL);
  CHECK(pthread_join(other, NULL) == 0);
  keeper_finish(&keeper);
}

int main(void) {
  two_threads_list_the_entries();
}
