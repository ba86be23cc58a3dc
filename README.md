# rib
A route table for a routing daemon in C, written in Stet. The daemon hands it batches of IPv4 and
IPv6 routes, withdrawals and interface changes. It follows each next hop to a live interface or a
discard, picks a winner for each prefix, and returns just the forwarding entries to add, replace or
remove.

## Try it
```sh
stet release rib.stet --lib c -o out
cc -O2 -iquote out hosts/c/demo.c out/librib.a -pthread -o out/demo
out/demo < hosts/c/demo.txt
```
[demo.c](hosts/c/demo.c) is a small caller to start from. It reads commands such as those in
[demo.txt](hosts/c/demo.txt), and [prints the changes](hosts/c/demo.expected).

## Call it
```c
#include <stdio.h>
#include "rib.h"

int main(void) {
  rib_Table table;
  rib_Table_new(&table);

  // 192.0.2.0/24 is on interface 7, and the default route goes by way of 192.0.2.1.
  rib_Address anywhere = {.kind = rib_Address_v4, .v4 = {{0, 0, 0, 0}}};
  rib_Address subnet = {.kind = rib_Address_v4, .v4 = {{192, 0, 2, 0}}};
  rib_Address router = {.kind = rib_Address_v4, .v4 = {{192, 0, 2, 1}}};
  rib_Update batch[] = {
    {.kind = rib_Update_interface_up, .interface_up = 7},
    {.kind = rib_Update_add, .add = {.prefix = {subnet, 24}, .source = 1, .preference = 0,
      .hop = {.kind = rib_Hop_direct, .direct = {.interface = 7}}}},
    {.kind = rib_Update_add, .add = {.prefix = {anywhere, 0}, .source = 2, .preference = 20,
      .hop = {.kind = rib_Hop_indirect, .indirect = {.address = router}}}},
  };

  rib_ChangeListOrBadUpdate result = rib_Table_apply(&table, (rib_UpdateSlice){batch, 3});
  if (result.kind == rib_ChangeListOrBadUpdate_ok) {
    printf("%zu changes\n", result.ok.size);  // 2 changes
    rib_drop_ChangeList(&result.ok);
  } else if (result.failed.reason == rib_Reason_over_limit) {
    printf("batch[%d] is over its source's limit\n", (int)result.failed.index);
  } else {
    printf("batch[%d] has a bad prefix or floor\n", (int)result.failed.index);
  }

  rib_drop_Table(&table);
}
```

| Function | Returns | Free it with |
|-|-|-|
| `rib_Table_new` | An empty table | `rib_drop_Table` |
| `rib_Table_apply` | A batch's changes to the forwarding table, in the order to install them | `rib_drop_ChangeList` |
| `rib_Table_lookup` | The forwarding entry for an address, if any | |
| `rib_Table_winner` | The route that won a prefix, if any | |
| `rib_Table_entries` | The whole forwarding table, in the order to install it | `rib_drop_EntryList` |

- **Winners.** Of a prefix's usable routes, the lowest preference wins, and then the lowest source.
  A source has one route for each prefix, so its new one replaces its old one.
- **Hops.** A direct hop names an interface, and perhaps a gateway on it. An indirect hop is an
  address of either family, which is looked up in the same table, to any depth. An interface is down
  until you say that it's up. [NOTES.md](NOTES.md) has the finer points about loops.
- **Floors.** An indirect hop's `floor` is the shortest prefix that its lookup may find, in the next
  hop's family. If it finds a shorter one, the route isn't usable. 0 allows any. It binds only that
  one lookup, and each later step obeys the floor of the route that makes it.
- **Discards.** A hop may also be a `drop`, which is silent, or a `reject`, which has the kernel tell
  the sender. Such a route is always usable, and competes like any other. An indirect route whose hops
  end at one discards in the same way, and beats a worse route that forwards.
- **Entries.** An entry has a prefix and an `exit`. If `exit.kind` is `rib_Exit_forward`, then
  `exit.forward` has an interface and perhaps a gateway. If it's `rib_Exit_discard`, then
  `exit.discard` has the kind. So a new winner that forwards or discards the same way isn't a change.
- **Order.** Some kernels refuse a gateway that they can't reach yet, and a new aggregate mustn't
  swallow the traffic of the prefixes under it. So a batch's changes come in four groups, and
  `entries` follows the first three. Each spans both address families, and no order is promised
  within one.
  1. Adds and replacements whose new entry has an interface and no gateway.
  2. Those whose new entry has a gateway, whether the route named it or its hops led to it. A direct
     route is usable even if no entry holds its gateway, so a kernel may still refuse that one.
  3. Those whose new entry discards.
  4. Removals.
- **Refusals.** A prefix such as 10.0.0.0/33 or 10.0.0.1/8 gets its whole batch refused. So does a
  floor above 32 for an IPv4 next hop, or above 128 for an IPv6 one. The `reason` for those is
  `rib_Reason_malformed`. For any other add that's over its source's limit, it's
  `rib_Reason_over_limit`. The `index` is that of the first update with either fault.
- **Threads.** Several may read a table at once, but `apply` and `rib_drop_Table` need it to
  themselves. Inside `rib_TRY`, there's [a rule about heaps](#survive-running-out-of-memory) too.
- **Aborts.** Running out of memory, or passing a `kind` that isn't in rib.h, aborts the process. So
  does a sandbox that denies `getentropy`, which seeds the hash tables. To carry on instead, see below.

## Survive running out of memory
Make each call inside `rib_TRY`, with a `rib_Heap` that started zeroed, and that you never move. A
call that would have aborted then *stops*, and gives a status. [keeper.h](hosts/c/keeper.h) follows
these rules, with a read-write lock.

**Only use the table's heap while you have the table to yourself. Give each read a heap of its own.**
A heap has no lock, so two threads that use one at once corrupt the process's memory, and
`rib_HEAP_BUSY` doesn't prevent that.
- The table's heap is for `new`, `apply`, and freeing the table or a list of changes. Any of those
  with another heap, or none, corrupts memory too.
- The reads are `lookup`, `winner` and `entries`, and several threads may make them at once. Free a
  read's heap with `rib_free_heap` when you're done. That frees its list of entries, so don't call
  `rib_drop_EntryList`. A read that stops loses nothing but its own heap.

**A stop with the table's heap frees the table, and every list of changes that it has returned,** even
those of earlier batches. Never read or free any of them again. The batch that stopped has no result.
Your own memory, and lists of entries in other heaps, are safe. A refusal isn't a stop.
- Send or copy a batch's changes, and free the list, while you still have the table to yourself. Only
  a copy may wait for the kernel, or go to another thread.
- After a stop, mark the table as lost before any other thread can get at it, and have each call check
  that first. A read with its own heap can't tell, and would use freed memory.

To start again, with the table to yourself:
1. Call `rib_free_heap`, zero the heap, and set its `limit` again if it had one.
2. Call `rib_Table_new` with it, which may stop too.
3. Send all of your interfaces' states, limits and routes again, since they were lost with the table.
4. The new table knows nothing of the kernel, so it adds entries that are already there, and never
   removes the old table's. Drop any copies that still wait, and make the kernel match `entries`.

## Protect a route from the default route and an aggregate
When a router's own route goes, a lookup of its address finds the next shorter prefix. So its traffic
would follow the default route, or be discarded by an aggregate, though it has a backup. A floor of 1
only forbids the default route. To forbid both, make it longer than the aggregate, or demand a host
route with 32 or 128. In the demo's words:
```
up 1
up 2
add 0.0.0.0/0 1 1 dev 1 192.0.2.1
add 10.0.0.0/8 1 1 drop                         # The aggregate.
add 10.0.0.1/32 1 1 dev 1 192.0.2.7             # The router.
add 203.0.113.0/24 1 1 via 10.0.0.1 floor 9     # Neither the /0 nor the /8 will do.
add 203.0.113.0/24 2 2 dev 2 198.51.100.7       # The backup.
commit
withdraw 10.0.0.1/32 1
commit                                          # replace 203.0.113.0/24 dev 2 198.51.100.7
```
In C, that hop is `{.kind = rib_Hop_indirect, .indirect = {.address = router, .floor = 9}}`, and the
aggregate's is `{.kind = rib_Hop_discard, .discard = rib_Discard_drop}`. If the route to the router is
itself indirect, give it a floor too, or it may stay usable by way of the default route.

## Limit a source's routes
A peer that should send a hundred prefixes can leak a million. To stop that, put a limit in a batch.
It may be from 0 to 4,294,967,295, and lasts until it's replaced or lifted. A source starts with none.
```c
rib_Update limit = {.kind = rib_Update_set_limit, .set_limit = {.source = 2, .max_routes = 100}};
rib_Update lift = {.kind = rib_Update_lift_limit, .lift_limit = 2};
```
In the demo's words, those are `limit 2 100` and `lift 2`.

- A source's count is all of its routes, in both families, whether they win, lose or aren't usable.
- An add gets its whole batch refused if it would give a new route to a source that already has as
  many as its limit, or more. An add that replaces a route is always within the limit.
- Updates count in order. A limit binds the updates after it, and a withdrawal makes room for a later
  add. So put a batch's withdrawals first.
- A limit below the count is accepted, and takes no route away. Setting or lifting a limit never
  changes an entry.

## What's proved
These hold after any series of batches. [rib.stet](rib.stet) has the claims.

A route is *usable* if, once installed, its hops would lead through the other winners to a live
interface or a discard, without looping or missing a floor. [rules.stet](core/rules.stet) has the exact
rule. So when routes for different prefixes loop together, one can make another unusable, whatever
their preferences. Which of them gives way is [only tested](#whats-only-tested).

- **No update is lost.** The routes, the limits and the interfaces' states are just what the
  accepted batches said, in order. So a limit never takes a route away.
- **The best usable route wins.** So a route that loops, misses a floor or ends at a dead interface
  never does, and a prefix only lacks a winner if none of its routes is usable.
- **Entries match winners.** A prefix has an entry exactly when `winner` returns a route, and that
  entry is where the route's hops lead. `entries` lists exactly those.
- **A lookup** finds the longest prefix that holds the address and has a usable route.
- **Changes.** Applying them to the old forwarding table gives exactly the new one. Only entries that
  differ are reported, each of them once.
- **Order.** Changes come in the four groups above. So when the daemon comes to a change whose new
  entry has a gateway, it already has every entry with an interface and no gateway. When it comes to
  one that discards, it has every entry that forwards. `entries` follows the first three groups.
- **Limits.** No add raises a source's count above its limit, even partway through a batch.
- **Refusals.** A batch is refused exactly when it has a bad prefix or floor, or an add that's over its
  source's limit, and then nothing changes. The index and the reason are those of the first such
  update. If it has both faults, the reason is the bad prefix or floor.
- **Every call ends, and none panics,** apart from the aborts above, or a table of 2^48 next hops.

In case "usable" is itself defined wrongly, [proved.stet](proved.stet) has laws that don't mention it:
- No lookup gives an interface that's down.
- Following the winners' next hops never goes round a loop.
- An indirect winner's entry leaves the way that a lookup of its next hop does.
- No winner's next hop is found in a prefix that's shorter than its floor.
- An entry discards exactly when its winner's hops end at a discard route, and it has that kind.
- A discard route, or a direct one on a live interface, always gets its prefix an entry. So does a
  route whose next hop's lookup finds such a winner within its floor, unless the route's own prefix
  would take over that lookup.

The proofs cover the Stet code, and trust Stet's standard library and the C interface that it
generates. They don't say how much memory a call needs, or how long it takes, which for
[some tables](REVIEWS.md) is minutes. Many indexes are still checked at run time, though those checks
are proved never to fail.

## What's only tested
**Which route gives way, when several are usable alone but loop together.** The table is proved to
be one that the rules allow, but not to be the same one however its routes arrived. After each of
many random batches, [a plain model](tests/model.tests) checks that:
- a new table that's given the same routes in another order has the same winners and entries;
- those are the winners that a plain search of the whole table finds.

Two of its worlds have floors and discards, among crowded host routes or addresses and lengths of
every kind. The others have a tangle of loops among 32 subnets, and rivals that are freed from their
loops together, with floors and without. It checks the proved rules about winners, lookups, changes
and their order too, in its own words.

**The rules for surviving a stop.** [survival.c](test/c/survival.c) makes every kind of call through
keeper.h on four threads at once. It also stops a batch at each of its requests for memory while lists
are held, starts again, and checks that nothing was spoiled or leaked. It has no kernel to bring back
in line.

**That setting or lifting a limit changes no entry.** It's proved to change no route or interface,
but the rest depends on which route gives way. So the model has a world with limits too, where it
counts the routes for itself, and the new table that it compares has no limits.

**Time and memory.** Random knots of loops are settled in two sweeps, and with floors, a follow-up of
the second. The C programs check that a batch of one ordinary route stays fast in a large table, even
if its source has a limit, or it changes which floors a busy next hop meets. They check that repeating
an update within a batch is cheap, that a hop or a prefix gives memory back as it loses routes, and
that a source with no routes and no limit is forgotten. They also test the calls themselves, readers
on several threads, leaks and full-size tables, with the order of a million changes.

On random tables, a repeated edit visits just what it would in a new table with the same routes, and
routes behind a best one that's direct or discards add nothing to what it resolves.
[stalls.c](test/c/stalls.c) times those at full size, and checks that trying an unusable prefix again
is cheap, however many next hops it holds.

## Speed
[scale.c](test/c/scale.c) has a million prefixes, two routes for each, and 1,000 next hops. On one
core it took about this long, and 750 MB at its peak, counting its own batch.

| Job | Time |
|-|-|
| Load it all in one batch, with floors, limits or neither | 2 s |
| A batch of one direct route | 1 µs |
| The same, if its source has a limit | 2 µs |
| Refuse a leak of a million routes, at a limit of 100 | 20 ms |
| A lookup | 2 µs |
| A next hop moves, and 1,000 entries change | 2 ms |
| An interface dies, and a million entries change | 1 s |
| A million entries turn into discards | 1 s |

Some shapes of table cost more, even in a batch that changes no entry:
- **Long chains.** A batch that touches a chain of hops resolves the whole chain again, which takes
  0.5 s if it's 100,000 hops long. It does that twice if it changes the winner of a prefix that has
  just come to hold a next hop.
- **A prefix that holds many next hops,** as a default route does. Editing it visits them all. So does
  editing the route to one of its own next hops, unless its best route is direct or discards. For
  100,000 that takes 6 ms if longer prefixes with live direct routes hold them, and otherwise 0.4 s.
  Prefixes with no usable route add to that: 107 of them, nested around those hops, took 2 s.
- **Many routes behind an indirect best one.** Even those that lose can decide a loop. So a batch that
  resolves a next hop in their prefix visits them all, whatever its floor, unless a longer prefix with
  a live direct route or a discard holds that hop. With 1,000 default routes that's 0.7 ms a batch.
  They cost nothing while the best, apart from any on a dead interface, is direct or discards.
- **Many prefixes that hold next hops, and wait for the same one.** Each is tried again whenever the
  search gives a new winner to a prefix around that hop. For 100,000 host routes whose floors aren't
  met, a batch took 0.9 s, and 3 s with a chain that gave 120 such winners in turn.
- **Many sources for one prefix.** Adding a route takes time in proportion to the routes that its
  prefix has, so 4,000 take 30 ms in all, and 32,000 take 2 s.
- **Loops that floors hold shut,** so that each is only undone by the one before. A row of 10,000
  takes 0.2 s. But each step visits the next hops whose paths it changes, so that row took 16 s when
  each step also moved what was left of a chain of 10,000 hops.
- **Prefixes that used to hold next hops.** The next batch that edits the route to their own next hop
  visits them one last time, which takes 0.7 s for a million.

A table keeps room for the most prefixes, next hops, sources and limits that it has had at one time.

## The code
rib.stet has the exports. In core/, limits.stet checks a batch against the limits, destinations.stet
holds and counts the routes, hops.stet and users.stet track who uses each next hop, selection.stet finds
what a batch affects, resolution.stet follows hops and breaks loops, and forwarding.stet works out the
changes. Most of the lemmas are in core/proofs/, where settling.stet shows why a batch can leave the
rest of the table alone.
