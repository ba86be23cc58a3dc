# Notes

## Open questions about the spec
None.

## Rules that must always hold
1. A lookup uses the longest prefix that has a usable route.
2. A route whose hops loop, or end at a dead interface, never wins.
3. No usable route loses to a worse one, and no prefix that has a usable route goes without an entry.
4. Applying the reported changes to the old forwarding table gives exactly the new one.
5. Only entries that really changed are reported, each of them once.
6. The same routes and interfaces give the same forwarding table, however they arrived.
7. A batch that's refused changes nothing.
8. A prefix has a winner exactly when it has an entry.
9. A batch's removals come after its other changes.
10. Every call ends, and no routes can make one crash the daemon.
11. Memory is bounded by the largest table that was held at one time, however long routes come and go.
12. When the daemon comes to a change whose new entry has a gateway, it already has every entry with
    an interface and no gateway that the new forwarding table has, of either address family.
13. When it comes to a change whose new entry discards, it already has every entry of the new table
    that forwards.
14. The list of all entries has those with an interface and no gateway, then those with a gateway,
    and then those that discard.
15. No entry's hops use a prefix that's shorter than the floor of the route that looked it up.
16. An entry discards exactly when its winner's hops end at a discard route, and it has that route's
    kind.
17. No add ever raises a source's count above its limit.
18. A batch with no bad prefix or floor is accepted if each of its adds is within the limit.
19. Setting or lifting a limit never takes a route away, or changes an entry.
20. A daemon that does just what README.md says never corrupts its memory, or reads any that's been
    freed.
21. A route that's been withdrawn doesn't go on slowing later batches.

## Other rules
- The lowest preference wins, as with administrative distance.
- A next hop is looked up like any other address, so it may fall back on a shorter prefix. When a
  gateway's own subnet goes down, its indirect routes move to an aggregate or the default route, if
  there is one and their floors allow it. If that one discards, so do they, even if they have a worse
  route that forwards.
- A floor is only compared with what the lookup finds. So a longer prefix whose routes are all
  unusable doesn't meet it, and one that discards does.
- A route with a bad floor gets its batch refused, even if a later update replaces or withdraws it.
- So does an add that's over its source's limit, even if a later update withdraws it or raises the
  limit. The limits that a refused batch sets or lifts are dropped with the rest of it.
- A limit lasts until it's lifted or replaced, even while its source has no routes. Until then it's
  part of the table, for rule 11. Lifting a limit that isn't there does nothing.
- A source that's above its limit can replace a route, but can't withdraw it and add it back, even in
  one batch, since that add gives it a new route.
- There's no limit on the depth of hops, or on the number of next hops, so a peer can build one of
  the slow shapes that README.md lists.
- When routes are usable alone but loop together, a fixed search decides, whatever their preferences
  and whichever was installed, since rule 6 matters more. Say that A's next hop is in B, B's is in A,
  and a default route covers both. The one that's found usable first wins, and the other counts as
  looping. The search goes outward from the interfaces and discards, and takes lower prefixes first.
  It then tries the routes that looped again, farthest from one of those first. If that meets a floor,
  and so undoes more loops, lower prefixes go first again. So a new route can displace an installed
  one that it loops with. Even a backup route that never wins can swap the two, by letting the search
  reach one sooner.
- A route is judged as if it were installed. So 10.0.0.0/8 via 10.0.0.1 loops, even beside a default
  route, unless a longer usable prefix holds 10.0.0.1.
- An IPv4-mapped IPv6 address is an IPv6 address, and matches no IPv4 prefix.
- No address, interface, source or preference has a special meaning, not even 0.
