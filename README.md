# rib
A route table for a routing daemon in C, written in Stet. The daemon hands it batches of IPv4 and
IPv6 routes, withdrawals and interface changes. It follows each next hop to a live interface, picks a
winner for each prefix, and returns just the forwarding entries to add, replace or remove.

## Try it
```sh
stet release rib.stet --lib c -o out
cc -O2 -iquote out hosts/c/demo.c out/librib.a -pthread -o out/demo
out/demo < hosts/c/demo.txt
```
[demo.c](hosts/c/demo.c) is a small caller to start from. It reads commands such as those in
[demo.txt](hosts/c/demo.txt), and [prints the changes](hosts/c/demo.expected).

## Call it
```c
#include <stdio.h>
#include "rib.h"

int main(void) {
  rib_Table table;
  rib_Table_new(&table);

  // 192.0.2.0/24 is on interface 7, and the default route goes by way of 192.0.2.1.
  rib_Address anywhere = {.kind = rib_Address_v4, .v4 = {{0, 0, 0, 0}}};
  rib_Address subnet = {.kind = rib_Address_v4, .v4 = {{192, 0, 2, 0}}};
  rib_Address router = {.kind = rib_Address_v4, .v4 = {{192, 0, 2, 1}}};
  rib_Update batch[] = {
    {.kind = rib_Update_interface_up, .interface_up = 7},
    {.kind = rib_Update_add, .add = {.prefix = {subnet, 24}, .source = 1, .preference = 0,
      .hop = {.kind = rib_Hop_direct, .direct = {.interface = 7}}}},
    {.kind = rib_Update_add, .add = {.prefix = {anywhere, 0}, .source = 2, .preference = 20,
      .hop = {.kind = rib_Hop_indirect, .indirect = router}}},
  };

  rib_ChangeListOrBadPrefix result = rib_Table_apply(&table, (rib_UpdateSlice){batch, 3});
  if (result.kind == rib_ChangeListOrBadPrefix_ok) {
    printf("%zu changes\n", result.ok.size);  // 2 changes
    rib_drop_ChangeList(&result.ok);
  } else {
    printf("batch[%d] has a bad prefix\n", (int)result.failed.index);
  }

  rib_drop_Table(&table);
}
```

| Function | Returns | Free it with |
|-|-|-|
| `rib_Table_new` | An empty table | `rib_drop_Table` |
| `rib_Table_apply` | A batch's changes to the forwarding table, with removals last | `rib_drop_ChangeList` |
| `rib_Table_lookup` | The forwarding entry for an address, if any | |
| `rib_Table_winner` | The route that won a prefix, if any | |
| `rib_Table_entries` | The whole forwarding table | `rib_drop_EntryList` |

- **Winners.** Of a prefix's usable routes, the lowest preference wins, and then the lowest source.
  A source has one route for each prefix, so its new one replaces its old one.
- **Hops.** A direct hop names an interface, and perhaps a gateway on it. An indirect hop is an
  address of either family, which is looked up in the same table, to any depth. An interface is down
  until you say that it's up. [NOTES.md](NOTES.md) has the finer points about loops.
- **Entries.** An entry has a prefix, an interface and perhaps a gateway. So a new winner that
  forwards the same way isn't a change.
- **Refusals.** A prefix such as 10.0.0.0/33 or 10.0.0.1/8 gets its whole batch refused.
- **Threads.** Several may read a table at once, but `apply` needs it to itself.
- **Aborts.** Running out of memory, or passing a `kind` that isn't in rib.h, aborts the process. With
  `rib_TRY` you lose the table instead, as [boundary.c](hosts/c/boundary.c) shows.

## What's proved
- Applying the reported changes to the old forwarding table gives exactly the new one.
- Each change is real, and no prefix gets two. An add is for a prefix that had no entry, a
  replacement differs from the old entry, and a removal is for an entry that was there.
- A lookup finds the longest prefix in the forwarding table that holds the address, and `entries`
  lists exactly that table.
- A batch is refused exactly when it has a bad prefix, and then nothing changes. Telling which
  prefixes are bad is only tested.

These hold for calls that return. Indexes and the table's inner links are checked at run time.

## What's only tested
**Which entries belong in the forwarding table is tested, and not proved.** After each of many random
batches, [a plain model](tests/model.tests) checks that:
- every winner's hops end at a live interface, with no loop, and give its entry;
- every better route, and every route of a prefix that has no entry, would loop or lead nowhere;
- a new table that's given the same routes in another order has the same winners and entries;
- removals come last.

The C programs test the calls themselves, readers on several threads, leaks and speed.

## Speed
[scale.c](hosts/c/scale.c) has a million prefixes, two routes for each, and 1,000 next hops. On one
core it took about this long, and 700 MB at its peak, counting its own batch.

| Job | Time |
|-|-|
| Load it all in one batch | 2 s |
| A batch of one direct route | 1 µs |
| A lookup | 2 µs |
| A next hop moves, and 1,000 entries change | 2 ms |
| An interface dies, and a million entries change | 1 s |

A batch that touches a chain of hops resolves the whole chain again, which takes 0.4 s if it's
100,000 hops long. Adding a route takes time in proportion to the routes that its prefix has.

## The code
rib.stet has the exports. In core/, selection.stet holds the routes and finds what a batch affects,
resolution.stet follows hops and breaks loops, and forwarding.stet works out the changes.
