# Reviews

## 2027-01-07, at fadc45e
No wrong answer, crash or leak was found. There's one bug, about time, and it takes routes that were
built for the purpose. Inputs are in the demo's words, and times are for a release build.

### What was tried
- 6.5 million random batches from C, with loops, floors, discards, ties, limits, bad updates, both
  families and junk in unused bytes. Refusals, changes, their order, winners and lookups all matched
  a separate model, and the winners matched a new table that got the same routes shuffled.
- The largest and smallest numbers and addresses, empty batches, and bad `kind`s, which abort as
  README.md says.
- A million interfaces, sources and limits, a chain of a million hops, and 1,000 tied sources for each
  of 2,000 prefixes. Memory stayed at 21 MB while 10 million routes came and went in a table of 20,000.
- scale.c, which meets README.md's table of times, and the gaps that README.md and NOTES.md name.

### Bug: 240 more routes turn a batch of 8 seconds into one of 7 minutes
**Input.** One source sends this, as `python3 nest.py 100000 120 | out/demo`.
```python
import sys
hops, steps = int(sys.argv[1]), int(sys.argv[2])
print("up 1\nadd fd00::999/128 1 1 dev 1")
for i in range(hops):  # Next hops that lead nowhere.
    print(f"add 2001:db8::{i >> 16:x}:{i & 65535:x}/128 1 1 via ::{i >> 16:x}:{i & 65535:x}")
for length in range(4, 111):  # Unusable prefixes around them.
    print(f"add ::/{length} 1 1 via 8000:: floor 128")
for i in range(1, steps + 1):  # A short chain, and a prefix around 8000:: for each of its steps.
    print(f"add fd00::{999 - i}/128 1 1 via fd00::{1000 - i}")
    print(f"add 8000::/{i + 3} 1 1 via fd00::{999 - i}")
print("commit")
```
**The right answer** is 241 adds, within seconds. With 0 steps this is README.md's shape of nested
prefixes with no usable route, and takes the 8 s that it gives. The 240 other routes make none of
those prefixes usable. NOTES.md warns only of the shapes that README.md lists, and the slowest of
those takes 16 s.

**What it did.** It gave 241 changes after 7.5 minutes, and nothing can read the table during a batch.

| Next hops | 0 steps | 120 steps |
|-|-|-|
| 10,000 | 0.5 s | 19 s |
| 100,000 | 8 s | 452 s |

The cost comes back, too. With 10,000 next hops, a later batch of just `add ::/4 2 9 via 9.9.9.9`
changes nothing, and takes 20 s. So a peer that's within a limit of 11,000 routes can keep
stalling the daemon, if the daemon passes on such prefixes and gives them a floor.

### For the owner to decide
These follow README.md and NOTES.md, but could hurt a user.
1. **A peer's worst route can remove another source's entry.** Commit `up 1`,
   `add 0.0.0.0/0 1 1 dev 1 192.0.2.1` and `add 20.0.0.0/8 1 1 via 10.0.0.1`. Then
   `add 10.0.0.0/8 2 250 via 20.0.0.1` adds 10.0.0.0/8 and removes 20.0.0.0/8. A backup that never
   wins can do it too. With that default route, 10.0.0.0/8 via 40.0.0.1 and 40.0.0.0/8 via 10.0.0.1,
   `add 40.0.0.0/8 2 250 dev 1` removes 10.0.0.0/8. Should preference decide a loop?
2. **Limits don't bound time.** A chain of 10,000 hops that arrives one route to a batch took 159 s in
   all. README.md's row of loops with a chain took 14 s for 10,000 steps, and 2 minutes for 30,000.
   A tangle costs as a chain does, though README.md doesn't list it. Among 100,000 hosts with two
   routes each by way of random others, one backup on a dead interface took 0.9 s, and among a
   million, 13 s. Should there be a limit on depth, or on a source's next hops?
3. **One peer's leak also refuses the rest of its batch.** With source 2 at its limit, `down 1` and an
   add for source 2 are refused together, so lookups still give interface 1. The ticket asks for that.
   But README.md doesn't tell a daemon to send the rest again, or to keep peers in separate batches.
4. **Traffic can be dropped while a backup works.** Take `10.0.0.0/8 drop`, 10.0.0.0/24 on interface 1,
   and 203.0.113.0/24 via 10.0.0.1 with a backup on interface 2. `down 1` turns 203.0.113.0/24 into a
   drop. A floor is the remedy, but even `floor 32` doesn't help if the router's own host route is
   indirect, has no floor, and falls back on a discard.

## 2027-01-07, at 7dc268a
This review looked where the one above didn't. It found no wrong route or change, but one crash and
two more bugs about time. Times are for a release build, on a machine that was running other trials.

### What was tried
- `rib_TRY` with reader threads, with lists that outlive a stop, and with `getentropy` denied. Failing
  each of a large batch's 812 requests for memory in turn gave the right status, and leaked nothing.
- 116,000 batches, in histories of 300, on tables of up to 1,920 routes with loops and floors. After
  each, the winners and lookups matched those of a new table with the same routes.
- The time for the same table after different histories, and for routes sent together or one by one.
- 1,000 peers that each announce all the others' networks. That loads in 7 s.
- README.md's first program and its floor example, the header from C++, and odd text in the demo.

### Bug 1: two threads that list the entries inside `rib_TRY` corrupt the process's memory
**Input.** Build this as README.md builds the demo.
```c
#include <pthread.h>
#include "rib.h"

static rib_Heap heap;
static rib_Table table;
#define TRY(call) while (rib_TRY(&heap, call) == rib_HEAP_BUSY) {}

static void *reader(void *unused) {
  for (int i = 0; i < 200000; i++) {
    rib_EntryList list;
    TRY(list = rib_Table_entries(&table));
    TRY(rib_drop_EntryList(&list));
  }
  return unused;
}

int main(void) {
  rib_Update batch[100];
  for (int i = 0; i < 100; i++) batch[i] = (rib_Update){.kind = rib_Update_add,
    .add = {.prefix = {{.v4 = {{i}}}, 8}, .hop.kind = rib_Hop_discard}};
  TRY(rib_Table_new(&table));
  TRY(rib_Table_apply(&table, (rib_UpdateSlice){batch, 100}));

  pthread_t other;
  pthread_create(&other, NULL, reader, NULL);
  reader(NULL);
  pthread_join(other, NULL);
  rib_free_heap(&heap);
}
```
**The right answer** is to exit with 0. README.md says that several threads may read a table at once,
and that each call that makes or frees one of its lists has to be inside `rib_TRY`, with the same
heap. This does just that, and also tries again if the heap is busy, which README.md doesn't mention.

**What it did.** It aborted in 20 runs of 20, mostly with `malloc(): unsorted double linked list
corrupted`. It passed 20 of 20 with one thread, with a lock around each call, or with no `rib_TRY`.
So it did with a heap for each reader, which README.md forbids.

### Bug 2: one route, long withdrawn, leaves later batches taking 0.8 s each
**Input.** `python3 roam.py 1000000 200 | out/demo`. Source 3 has a limit of one route.
```python
import sys
moves, edits = int(sys.argv[1]), int(sys.argv[2])
nets = [f"{16 + (i >> 16)}.{i >> 8 & 255}.{i & 255}" for i in range(1000000)]
print("up 1\nlimit 3 1\nadd 192.0.2.0/24 1 0 dev 1")
for net in nets: print(f"add {net}.0/24 2 20 via 192.0.2.1")
print("commit")
for net in nets[:moves]:  # One route's next hop moves from network to network.
    print(f"add 203.0.113.0/24 3 200 via {net}.1\ncommit")
print("withdraw 203.0.113.0/24 3\ncommit")
for i in range(edits):  # A backup that never wins.
    print(f"add 192.0.2.0/24 3 {200 + i} via 9.9.9.9\ncommit")
```
**The right answer** is that the last 200 batches change nothing, and take well under a second in all,
as they do with 0 moves. By then the table is the same either way. It has two next hops, and none of
README.md's slow shapes.

**What it did.** They changed nothing, but took 168 s. A new preference for the link's own route is as
slow: 0.8 s, against 49 µs before the moves. Sending all the routes again doesn't help. The cost
grows with the networks that have ever held a next hop, and is about 4 ms a batch after 10,000. So it
can build up in a daemon that runs for long, and a peer can bring it about in 9 s.

### Bug 3: default routes that lose slow down one-route batches that can't use them
**Input.** `python3 defaults.py 1000 | out/demo`.
```python
import sys
print("up 1\nadd 10.0.0.0/16 0 0 dev 1\nadd 0.0.0.0/0 0 0 dev 1 10.0.255.1")
for i in range(1, int(sys.argv[1]) + 1):  # Each peer sends a default route, which loses.
    print(f"add 0.0.0.0/0 {i} 20 via 10.0.{i >> 8}.{i & 255}")
hosts = [f"{i >> 16}.{i >> 8 & 255}.{i & 255}" for i in range(100000)]
for host in hosts: print(f"add 16.{host}/32 1 1 via 10.0.0.1")
print("commit")
for host in hosts: print(f"add 64.{host}/32 1 1 via 16.{host} floor 32\ncommit")
```
**The right answer** is one add for each small batch, in a second or two in all. TICKET.md says that a
batch of one ordinary route stays fast in a large table. These don't edit the default route, or a
route to its next hops, and their floors forbid it. README.md only charges a route for its own
prefix's sources.

**What it did.** The changes were right, but took 1.3 s with no such peers, 13 s with 100, and 116 s
with 1,000. In one batch, the same routes take 1.3 s with 1,000.

### For the owner to decide
These don't contradict README.md or NOTES.md, but could hurt a user.
1. **A stop inside `rib_TRY` also frees earlier lists.** README.md says only that you lose the table.
   With a heap of 64 MB, a caller kept a batch's 10,000 changes, and the next batch ran out of memory.
   Reading those changes then gave a segmentation fault. rib_rt.h warns of this. Should README.md?
2. **A flap within one batch is invisible.** `down 1`, `up 1`, `commit` gives no changes. A kernel that
   drops an interface's routes when it goes down, as Linux does, would be left without them. Should
   README.md tell a daemon to commit between the two?
3. **One host route can capture another source's traffic, whatever its preference.** Take two links,
   192.0.2.0/24 on interface 1 and 198.51.100.0/24 on 2, and `0.0.0.0/0 1 1 via 192.0.2.1 floor 24`.
   `add 192.0.2.1/32 2 250 via 198.51.100.9` sends the default route to that peer. Neither a floor
   nor a limit above 0 stops it, and README.md's section on protecting a route doesn't mention it.
4. **A link-local next hop can go out on the wrong link.** With fe80::/64 on interfaces 1 and 2, a route
   `via fe80::2` uses 1, and moves to 2 when 1 goes down, where that address is another machine or none.
   Should README.md say to use a direct hop for those?
