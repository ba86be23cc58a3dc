# Notes

## Rules that must always hold
1. A lookup uses the longest prefix that has a usable route.
2. A prefix's winner is the best of its usable routes, and it only lacks one if none is usable. A
   route never wins if its hops loop, end at a dead interface, or use a prefix that's shorter than the
   floor of the route that looked it up.
3. A prefix has an entry exactly when it has a winner. The entry discards exactly when the winner's
   hops end at a discard route, and it has that route's kind.
4. Applying the reported changes to the old forwarding table gives exactly the new one. Only entries
   that really changed are reported, each of them once.
5. Entries with an interface and no gateway come first, then those with a gateway, and then those
   that discard, across both address families. That's the order of the list of all entries, and of a
   batch's changes, whose removals come last. So when the daemon comes to a change, it already has all
   of the new table's entries in the earlier groups.
6. The same routes and interfaces give the same forwarding table, however they arrived.
7. A batch that's refused changes nothing.
8. A limit does nothing but refuse adds. No add raises a source's count above its limit, and a batch
   with no bad prefix or floor is accepted if each of its adds is within the limit. Setting or lifting
   one never takes a route away, or changes an entry.
9. Every call ends, and no routes can make one crash the daemon. A daemon that does just what
   README.md says never corrupts its memory, or reads any that's been freed.
10. Memory is bounded by the largest table that was held at one time, counting its limits, however
    long routes come and go.
11. A route that's been withdrawn doesn't go on slowing later batches. One later batch may pay for it,
    once.

## Other rules
- A floor is only compared with what the lookup finds. So a longer prefix whose routes are all
  unusable doesn't meet it, and one that discards does.
- A route with a bad floor gets its batch refused, even if a later update replaces or withdraws it.
  So does an add that's over its source's limit, even if a later update withdraws it or raises the
  limit.
- A limit lasts even while its source has no routes. Lifting a limit that isn't there does nothing.
- A source that's above its limit can't withdraw a route and add it back, even in one batch, since
  that add gives it a new route.
- When routes are usable alone but loop together, a fixed search decides, whatever their preferences
  and whichever was installed, since rule 6 matters more. Say that A's next hop is in B, B's is in A,
  and a default route covers both. The one that's found usable first wins, and the other counts as
  looping. The search goes outward from the interfaces and discards, and takes lower prefixes first.
  It then tries the routes that looped again, farthest from one of those first. If that meets a floor,
  and so undoes more loops, lower prefixes go first again. So a new route can displace an installed
  one that it loops with. Even a backup route that never wins can swap the two, by letting the search
  reach one sooner.
- A route is judged as if it were installed. So 10.0.0.0/8 via 10.0.0.1 loops, even beside a default
  route, unless a longer usable prefix holds 10.0.0.1.
- An IPv4-mapped IPv6 address is an IPv6 address, and matches no IPv4 prefix.
- No address, interface, source or preference has a special meaning, not even 0.
