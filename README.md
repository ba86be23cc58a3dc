# rib
rib is a route table for a routing daemon in C, and is written in Stet. The daemon keeps its sockets
and its protocols, and hands the library batches of IPv4 and IPv6 routes, withdrawals and interface
changes. The library picks a winning route for each prefix, and returns just the forwarding entries
that the daemon has to add, replace or remove in the kernel.

A route comes from a *source*, such as a protocol or a peer, and has a preference and a hop. The hop
may name an interface, discard the traffic, or give a *next hop*, which is an address that has to be
looked up in the same table. A next hop can have a *floor*, which is the shortest prefix that its
lookup may find. A source can have a *limit* on how many routes it has.

## Try it
You need `stet` and a C compiler. Run this in the project's folder, to build the library and
[demo.c](hosts/c/demo.c), a small caller that reads its updates as text.
```sh
stet release rib.stet --lib c -o out
cc -O2 -iquote out hosts/c/demo.c out/librib.a -pthread -o out/demo
out/demo <<END
up 1
up 2
add 192.0.2.0/24 1 0 dev 1                # The numbers are the source and the preference.
add 0.0.0.0/0 2 20 via 192.0.2.1          # The default route goes by way of a router on that link.
add 0.0.0.0/0 3 30 dev 2 198.51.100.1     # Its backup is on another interface.
commit
lookup 203.0.113.9
down 1
commit
END
```
Each `commit` ends a batch, and the demo prints that batch's changes. When interface 1 goes down, the
router can't be reached, so the backup takes over.
```
changes: 2
  add 192.0.2.0/24 dev 1
  add 0.0.0.0/0 dev 1 192.0.2.1
203.0.113.9 matches 0.0.0.0/0 dev 1 192.0.2.1
changes: 2
  replace 0.0.0.0/0 dev 2 198.51.100.1
  remove 192.0.2.0/24
```
[demo.txt](hosts/c/demo.txt) shows every command, and [demo.expected](hosts/c/demo.expected) has
what the demo prints for it.

## Call it from C
This program sends one batch, and prints `2 changes`. Save it as out/first.c, and run
`cc out/first.c out/librib.a -pthread -o out/first && out/first`.
```c
#include <stdio.h>
#include "rib.h"

int main(void) {
  rib_Table table;
  rib_Table_new(&table);

  // 192.0.2.0/24 is on interface 7, and the default route goes by way of 192.0.2.1.
  rib_Address anywhere = {.kind = rib_Address_v4, .v4 = {{0, 0, 0, 0}}};
  rib_Address subnet = {.kind = rib_Address_v4, .v4 = {{192, 0, 2, 0}}};
  rib_Address router = {.kind = rib_Address_v4, .v4 = {{192, 0, 2, 1}}};
  rib_Update batch[] = {
    {.kind = rib_Update_interface_up, .interface_up = 7},
    {.kind = rib_Update_add, .add = {.prefix = {subnet, 24}, .source = 1, .preference = 0,
      .hop = {.kind = rib_Hop_direct, .direct = {.interface = 7}}}},
    {.kind = rib_Update_add, .add = {.prefix = {anywhere, 0}, .source = 2, .preference = 20,
      .hop = {.kind = rib_Hop_indirect, .indirect = {.address = router}}}},
  };

  rib_ChangeListOrBadUpdate result = rib_Table_apply(&table, (rib_UpdateSlice){batch, 3});
  if (result.kind == rib_ChangeListOrBadUpdate_ok) {
    printf("%zu changes\n", result.ok.size);  // 2 changes
    rib_drop_ChangeList(&result.ok);
  } else if (result.failed.reason == rib_Reason_over_limit) {
    printf("batch[%d] is over its source's limit\n", (int)result.failed.index);
  } else {
    printf("batch[%d] has a bad prefix or floor\n", (int)result.failed.index);
  }

  rib_drop_Table(&table);
}
```

## What's proved
Stet's prover has checked that these hold after any series of batches. [rib.stet](rib.stet) has the
claims.

A route is *usable* if, once installed, its hops would lead through the other winners to a live
interface or a discard, without looping or missing a floor. [rules.stet](core/rules.stet) has the exact
rule. So when routes for different prefixes loop together, one can make another unusable, whatever
their preferences. Which of them gives way is [only tested](#whats-only-tested).

- **No update is lost.** The routes, the limits and the interfaces' states are just what the
  accepted batches said, in order. So a limit never takes a route away.
- **The best usable route wins.** So a route that loops, misses a floor or ends at a dead interface
  never does, and a prefix only lacks a winner if none of its routes is usable.
- **Entries match winners.** A prefix has an entry exactly when `winner` returns a route, and that
  entry is where the route's hops lead. `entries` lists exactly those.
- **A lookup** finds the longest prefix that holds the address and has a usable route.
- **Changes.** Applying them to the old forwarding table gives exactly the new one. Only entries that
  differ are reported, each of them once.
- **Order.** Entries with an interface and no gateway come first, then those with a gateway, then those
  that discard, and then removals. So when the daemon comes to a change whose new entry has a gateway,
  it already has every entry with an interface and no gateway. When it comes to one that discards, it
  has every entry that forwards. `entries` lists them in the same order.
- **Limits.** No add raises a source's count above its limit, even partway through a batch.
- **Refusals.** A batch is refused exactly when it has a bad prefix or floor, or an add that's over its
  source's limit, and then nothing changes. The index and the reason are those of the first such
  update. If it has both faults, the reason is the bad prefix or floor.
- **Every call ends, and none panics,** apart from [the aborts below](#rules-for-callers), or a table
  of 2^48 next hops.

In case "usable" is itself defined wrongly, [proved.stet](proved.stet) has laws that don't mention it:
- No lookup gives an interface that's down.
- Following the winners' next hops never goes round a loop.
- An indirect winner's entry leaves the way that a lookup of its next hop does.
- No winner's next hop is found in a prefix that's shorter than its floor.
- An entry discards exactly when its winner's hops end at a discard route, and it has that kind.
- A discard route, or a direct one on a live interface, always gets its prefix an entry. So does a
  route whose next hop's lookup finds such a winner within its floor, unless the route's own prefix
  would take over that lookup.

The proofs cover the Stet code, and trust Stet's standard library and the C interface that it
generates. They don't say how much memory a call needs, or how long it takes, which for
[some tables](#slow-shapes) is minutes. Many indexes are still checked at run time, though those checks
are proved never to fail.

## What's only tested
- **The same routes give the same table, in whatever order they arrived.** This is in doubt when
  routes loop together. Say that A's next hop is in B, B's is in A, and a default route covers both.
  Either could be installed, but not both. The library's choice is proved to be one that the rules
  allow, but not to be the same one each time. So [a slow, plain model](tests/model.tests) sends many
  random batches, with loops, floors and discards. After each, it checks that a new table gets the same
  winners and entries from the same routes in another order, and that they're the ones that
  [NOTES.md](NOTES.md) describes. It checks the proved rules too, in its own words.
- **Setting or lifting a limit changes no entry.** It's proved to change no route or interface, but
  the rest depends on the rule above. The model counts each source's routes for itself, and compares
  the table with a new one that has no limits.
- **A daemon can survive running out of memory,** if it follows
  [the rules for that](#survive-running-out-of-memory). [survival.c](test/c/survival.c) makes every
  kind of call on four threads at once. It also fails each of a batch's requests for memory in turn,
  starts again, and checks that nothing was spoiled or leaked. Bringing a kernel back in line
  afterward isn't tested.
- **The calls work from C.** [boundary.c](test/c/boundary.c) checks that several threads can read at
  once, that junk in unused bytes is ignored, and that nothing leaks. [scale.c](test/c/scale.c) checks
  the changes of full-size tables, and the order of a million of them.
- **Memory is given back.** [memory.c](test/c/memory.c) checks that a hop or a prefix shrinks as it
  loses routes, and that a source with no routes and no limit is forgotten.
- **A batch doesn't pay for routes that make no difference to it.** scale.c checks that a batch of one
  ordinary route stays fast in a large table, even if its source has a limit, or it changes which
  floors a busy next hop meets. It also checks that repeating an update within a batch is cheap.
  [stalls.c](test/c/stalls.c) checks that withdrawn routes don't go on slowing batches, and that
  neither do routes that lose to a direct one, or retries of an unusable prefix. On small random
  tables, core's tests count what a batch visits, and check that loops are settled in a few passes
  over the routes.

## Rules for callers
| Function | Returns | Free it with |
|-|-|-|
| `rib_Table_new` | An empty table | `rib_drop_Table` |
| `rib_Table_apply` | A batch's changes to the forwarding table, in the order to install them | `rib_drop_ChangeList` |
| `rib_Table_lookup` | The forwarding entry for an address, if any | |
| `rib_Table_winner` | The route that won a prefix, if any | |
| `rib_Table_entries` | The whole forwarding table, in the order to install it | `rib_drop_EntryList` |

- **Winners.** Of a prefix's usable routes, the lowest preference wins, and then the lowest source.
  A source has one route for each prefix, so its new one replaces its old one.
- **Hops.** A direct hop names an interface, and perhaps a gateway on it. An indirect hop is an
  address of either family, which is looked up in the same table, to any depth. An interface is down
  until you say that it's up. [NOTES.md](NOTES.md) has the finer points about loops.
- **Floors.** An indirect hop's `floor` is the shortest prefix that its lookup may find, in the next
  hop's family. If it finds a shorter one, the route isn't usable. 0 allows any. It binds only that
  one lookup, and each later step obeys the floor of the route that makes it.
- **Discards.** A hop may also be a `drop`, which is silent, or a `reject`, which has the kernel tell
  the sender. Such a route is always usable, and competes like any other. An indirect route whose hops
  end at one discards in the same way, and beats a worse route that forwards.
- **Entries.** An entry has a prefix and an `exit`. If `exit.kind` is `rib_Exit_forward`, then
  `exit.forward` has an interface and perhaps a gateway. If it's `rib_Exit_discard`, then
  `exit.discard` has the kind. So a new winner that forwards or discards the same way isn't a change.
- **Order.** Some kernels refuse a gateway that they can't reach yet, and a new aggregate mustn't
  swallow the traffic of the prefixes under it. So a batch's changes come in four groups, and
  `entries` follows the first three. Each spans both address families, and no order is promised
  within one.
  1. Adds and replacements whose new entry has an interface and no gateway.
  2. Those whose new entry has a gateway, whether the route named it or its hops led to it. A direct
     route is usable even if no entry holds its gateway, so a kernel may still refuse that one.
  3. Those whose new entry discards.
  4. Removals.
- **Refusals.** A prefix such as 10.0.0.0/33 or 10.0.0.1/8 gets its whole batch refused. So does a
  floor above 32 for an IPv4 next hop, or above 128 for an IPv6 one. The `reason` for those is
  `rib_Reason_malformed`. For any other add that's over its source's limit, it's
  `rib_Reason_over_limit`. The `index` is that of the first update with either fault.
- **Threads.** Several may read a table at once, but `apply` and `rib_drop_Table` need it to
  themselves. Inside `rib_TRY`, there's [a rule about heaps](#survive-running-out-of-memory) too.
- **Aborts.** Running out of memory, or passing a `kind` that isn't in rib.h, aborts the process. So
  does a sandbox that denies `getentropy`, which seeds the hash tables. A daemon can
  [carry on instead](#survive-running-out-of-memory).

## Protect a route from the default route and an aggregate
When a router's own route goes, a lookup of its address finds the next shorter prefix. So its traffic
would follow the default route, or be discarded by an aggregate, though it has a backup. A floor of 1
only forbids the default route. To forbid both, make it longer than the aggregate, or demand a host
route with 32 or 128. In the demo's words:
```
up 1
up 2
add 0.0.0.0/0 1 1 dev 1 192.0.2.1
add 10.0.0.0/8 1 1 drop                         # The aggregate.
add 10.0.0.1/32 1 1 dev 1 192.0.2.7             # The router.
add 203.0.113.0/24 1 1 via 10.0.0.1 floor 9     # Neither the /0 nor the /8 will do.
add 203.0.113.0/24 2 2 dev 2 198.51.100.7       # The backup.
commit
withdraw 10.0.0.1/32 1
commit                                          # replace 203.0.113.0/24 dev 2 198.51.100.7
```
In C, that hop is `{.kind = rib_Hop_indirect, .indirect = {.address = router, .floor = 9}}`, and the
aggregate's is `{.kind = rib_Hop_discard, .discard = rib_Discard_drop}`. If the route to the router is
itself indirect, give it a floor too, or it may stay usable by way of the default route.

## Limit a source's routes
A peer that should send a hundred prefixes can leak a million. To stop that, put a limit in a batch.
It may be from 0 to 4,294,967,295, and lasts until it's replaced or lifted. A source starts with none.
```c
rib_Update limit = {.kind = rib_Update_set_limit, .set_limit = {.source = 2, .max_routes = 100}};
rib_Update lift = {.kind = rib_Update_lift_limit, .lift_limit = 2};
```
In the demo's words, those are `limit 2 100` and `lift 2`.

- A source's count is all of its routes, in both families, whether they win, lose or aren't usable.
- An add gets its whole batch refused if it would give a new route to a source that already has as
  many as its limit, or more. An add that replaces a route is always within the limit.
- Updates count in order. A limit binds the updates after it, and a withdrawal makes room for a later
  add. So put a batch's withdrawals first.
- A limit below the count is accepted, and takes no route away. Setting or lifting a limit never
  changes an entry.

## Cautions
- **A refused batch also drops its interface changes, and other peers' routes.** So send the rest
  again, or give each peer its own batches.
- **An interface that goes down and up in one batch reports nothing,** though a kernel may have dropped
  its routes. So end the batch between the two.
- **A peer's host route can capture another source's next hop,** whatever its preference or the floor,
  since a lookup takes the longest prefix.
- **A link-local next hop needs a direct hop,** with its interface and the address as the gateway.
  Otherwise it can move to another link.
- **Limits don't bound time, and a batch can take minutes.** Nothing limits the depth of hops or the
  number of next hops, so a peer can build one of the [slow shapes](#slow-shapes). A chain of 4,000
  hops sent one to a batch took about 14 s in all. Among 100,000 hosts with two routes each by way of
  random others, one unusable backup took 0.6 s.

## Survive running out of memory
Make each call inside `rib_TRY`, with a `rib_Heap` that started zeroed, and that you never move. A
call that would have aborted then *stops*, and gives a status. [keeper.h](hosts/c/keeper.h) follows
these rules, with a read-write lock.

**Only use the table's heap while you have the table to yourself. Give each read a heap of its own.**
A heap has no lock, so two threads that use one at once corrupt the process's memory, and
`rib_HEAP_BUSY` doesn't prevent that.
- The table's heap is for `new`, `apply`, and freeing the table or a list of changes. Any of those
  with another heap, or none, corrupts memory too.
- The reads are `lookup`, `winner` and `entries`, and several threads may make them at once. Free a
  read's heap with `rib_free_heap` when you're done. That frees its list of entries, so don't call
  `rib_drop_EntryList`. A read that stops loses nothing but its own heap.

**A stop with the table's heap frees the table, and every list of changes that it has returned,** even
those of earlier batches. Never read or free any of them again. The batch that stopped has no result.
Your own memory, and lists of entries in other heaps, are safe. A refusal isn't a stop.
- Send or copy a batch's changes, and free the list, while you still have the table to yourself. Only
  a copy may wait for the kernel, or go to another thread.
- After a stop, mark the table as lost before any other thread can get at it, and have each call check
  that first. A read with its own heap can't tell, and would use freed memory.

To start again, with the table to yourself:
1. Call `rib_free_heap`, zero the heap, and set its `limit` again if it had one.
2. Call `rib_Table_new` with it, which may stop too.
3. Send all of your interfaces' states, limits and routes again, since they were lost with the table.
4. The new table knows nothing of the kernel, so it adds entries that are already there, and never
   removes the old table's. Drop any copies that still wait, and make the kernel match `entries`.

## Speed
[scale.c](test/c/scale.c) has a million prefixes, two routes for each, and 1,000 next hops. On one
core it took about this long, and 750 MB at its peak, counting its own batch.

| Job | Time |
|-|-|
| Load it all in one batch, with floors, limits or neither | 2 s |
| A batch of one direct route | 1 µs |
| The same, if its source has a limit | 2 µs |
| Refuse a leak of a million routes, at a limit of 100 | 20 ms |
| A lookup | 2 µs |
| A next hop moves, and 1,000 entries change | 2 ms |
| An interface dies, and a million entries change | 1 s |
| A million entries turn into discards | 1 s |

A table keeps room for the most prefixes, next hops, sources and limits that it has had at one time.

### Slow shapes
A prefix *holds* a next hop if that address lies in it. In a real table, few prefixes do. A batch looks
up each next hop again if an edit could affect it, and works out the winners of all the prefixes that
those lookups depend on. So these shapes cost more, even in a batch that changes no entry:
- **A long chain,** in which each route's next hop is in the prefix of the one before. A batch that
  touches the chain works out all of it again, which takes 0.5 s if it's 100,000 hops long. It does
  that twice if it changes the winner of a prefix that has just come to hold a next hop. A tangle of
  routes that go by way of one another costs as a chain does.
- **A prefix that holds many next hops,** as a default route does. Editing it visits them all. So does
  editing the route to one of its own next hops, unless its best route is direct or discards. For
  100,000 that takes 6 ms if longer prefixes with live direct routes hold them, and otherwise 0.4 s.
  Prefixes with no usable route add to that: 107 of them, nested around those hops, took 2 s.
- **A prefix that has many routes, whose best is indirect.** Even the routes that lose can decide which
  side of a loop gives way. So a batch that looks up a next hop in that prefix visits them all,
  whatever its floor, unless a longer prefix with a live direct route or a discard holds that hop. With
  1,000 default routes that's 0.7 ms a batch. They cost nothing while the best, apart from any on a
  dead interface, is direct or discards.
- **Many unusable routes that wait for the same next hop,** and whose prefixes hold next hops too.
  Within a batch, each is tried again whenever a prefix that holds the awaited hop gets a new winner.
  For 100,000 host routes whose floors aren't met, a batch took 0.9 s. It took 3 s when a chain gave
  120 such prefixes their winners, one after another.
- **Many sources for one prefix.** Adding a route takes time in proportion to the routes that its
  prefix has, so 4,000 take 30 ms in all, and 32,000 take 2 s.
- **A row of loops that have to be undone one at a time,** because the route that would break each has
  a floor that isn't met until the loop before it is broken. A row of 10,000 takes 0.2 s. But each step
  visits the next hops whose paths it changes, so that row took 16 s when each step also changed the
  path of what was left of a chain of 10,000 hops.
- **Prefixes that used to hold next hops.** The next batch that edits the route to their own next hop
  visits them one last time, which takes 0.7 s for a million.

## The code
[rib.stet](rib.stet) has the five exports and their claims. A batch goes through these files in core/,
in this order:

| Files | Their job |
|-|-|
| updates.stet | Defines the updates, and what a batch of them means. |
| refusals.stet, limits.stet | Check the batch, and count its adds in a dry run, before anything changes. |
| destinations.stet, hops.stet, users.stet | Hold and count the routes, and track which use each hop. |
| selection.stet | Finds what the batch affects, and gathers the region that has to be worked out again. |
| region.stet, graph.stet | Define a region, and turn it into a graph. |
| resolution.stet, forest.stet | Search that graph for the winners, and find and break loops. |
| forwarding.stet | Works out the changes and their order, and answers lookups. |

prefixes.stet, routes.stet, address_set.stet and key_set.stet have the basic types, and rules.stet says
what it means to be usable and to win. Most of the lemmas are in core/proofs/, where settling.stet shows
why a batch can leave the rest of the table alone.

hosts/c/ has the examples for a daemon to copy. [rib.tests](rib.tests) has plain cases by topic,
tests/ has the model, and test/c/ has the tests in C, which the scripts in test/ run. To check a change,
run `stet prove --thorough`, and then `stet test --thorough --scripts`.
