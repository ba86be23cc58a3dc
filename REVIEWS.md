# Reviews

## 2027-01-07, at fadc45e
No wrong answer, crash or leak was found. There's one bug, about time, and it takes routes that were
built for the purpose. Inputs are in the demo's words, and times are for a release build.

### What was tried
- 6.5 million random batches from C, with loops, floors, discards, ties, limits, bad updates, both
  families and junk in unused bytes. Refusals, changes, their order, winners and lookups all matched
  a separate model, and the winners matched a new table that got the same routes shuffled.
- The largest and smallest numbers and addresses, empty batches, and bad `kind`s, which abort as
  README.md says.
- A million interfaces, sources and limits, a chain of a million hops, and 1,000 tied sources for each
  of 2,000 prefixes. Memory stayed at 21 MB while 10 million routes came and went in a table of 20,000.
- scale.c, which meets README.md's table of times, and the gaps that README.md and NOTES.md name.

### Bug: 240 more routes turn a batch of 8 seconds into one of 7 minutes
**Input.** One source sends this, as `python3 nest.py 100000 120 | out/demo`.
```python
import sys
hops, steps = int(sys.argv[1]), int(sys.argv[2])
print("up 1\nadd fd00::999/128 1 1 dev 1")
for i in range(hops):  # Next hops that lead nowhere.
    print(f"add 2001:db8::{i >> 16:x}:{i & 65535:x}/128 1 1 via ::{i >> 16:x}:{i & 65535:x}")
for length in range(4, 111):  # Unusable prefixes around them.
    print(f"add ::/{length} 1 1 via 8000:: floor 128")
for i in range(1, steps + 1):  # A short chain, and a prefix around 8000:: for each of its steps.
    print(f"add fd00::{999 - i}/128 1 1 via fd00::{1000 - i}")
    print(f"add 8000::/{i + 3} 1 1 via fd00::{999 - i}")
print("commit")
```
**The right answer** is 241 adds, within seconds. With 0 steps this is README.md's shape of nested
prefixes with no usable route, and takes the 8 s that it gives. The 240 other routes make none of
those prefixes usable. NOTES.md warns only of the shapes that README.md lists, and the slowest of
those takes 16 s.

**What it did.** It gave 241 changes after 7.5 minutes, and nothing can read the table during a batch.

| Next hops | 0 steps | 120 steps |
|-|-|-|
| 10,000 | 0.5 s | 19 s |
| 100,000 | 8 s | 452 s |

The cost comes back, too. With 10,000 next hops, a later batch of just `add ::/4 2 9 via 9.9.9.9`
changes nothing, and takes 20 s. So a peer that's within a limit of 11,000 routes can keep
stalling the daemon, if the daemon passes on such prefixes and gives them a floor.

### For the owner to decide
These follow README.md and NOTES.md, but could hurt a user.
1. **A peer's worst route can remove another source's entry.** Commit `up 1`,
   `add 0.0.0.0/0 1 1 dev 1 192.0.2.1` and `add 20.0.0.0/8 1 1 via 10.0.0.1`. Then
   `add 10.0.0.0/8 2 250 via 20.0.0.1` adds 10.0.0.0/8 and removes 20.0.0.0/8. A backup that never
   wins can do it too. With that default route, 10.0.0.0/8 via 40.0.0.1 and 40.0.0.0/8 via 10.0.0.1,
   `add 40.0.0.0/8 2 250 dev 1` removes 10.0.0.0/8. Should preference decide a loop?
2. **Limits don't bound time.** A chain of 10,000 hops that arrives one route to a batch took 159 s in
   all. README.md's row of loops with a chain took 14 s for 10,000 steps, and 2 minutes for 30,000.
   A tangle costs as a chain does, though README.md doesn't list it. Among 100,000 hosts with two
   routes each by way of random others, one backup on a dead interface took 0.9 s, and among a
   million, 13 s. Should there be a limit on depth, or on a source's next hops?
3. **One peer's leak also refuses the rest of its batch.** With source 2 at its limit, `down 1` and an
   add for source 2 are refused together, so lookups still give interface 1. The ticket asks for that.
   But README.md doesn't tell a daemon to send the rest again, or to keep peers in separate batches.
4. **Traffic can be dropped while a backup works.** Take `10.0.0.0/8 drop`, 10.0.0.0/24 on interface 1,
   and 203.0.113.0/24 via 10.0.0.1 with a backup on interface 2. `down 1` turns 203.0.113.0/24 into a
   drop. A floor is the remedy, but even `floor 32` doesn't help if the router's own host route is
   indirect, has no floor, and falls back on a discard.
