# Notes

## Open questions about the spec
- **May a next hop fall back on a shorter prefix, even the default route?** Here it may, since a next
  hop is looked up like any other address. So when a gateway's own subnet goes down, its routes move
  to the default route, if there is one. Some routers forbid that.
- **Which route wins when either of two is usable, but together they loop?** Say that A's next hop is
  in B, B's is in A, and a default route covers both. Here the one that's found usable first wins,
  and the other counts as looping. The search goes outward from the interfaces, and takes lower
  prefixes first. It then tries the routes that looped again, farthest from an interface first. So
  the order in which the routes arrived plays no part. The price is that a new route can displace an
  installed one that it loops with, whatever their preferences. Even a backup route that never wins
  can swap the two, by letting the search reach one sooner. The alternative is to keep the installed
  one, which gives up rule 6.
- **Should an entry be reported before the entries whose gateways it holds?** Here only removals are
  ordered, so 1.0.0.0/8 by gateway 2.0.0.1 may come before 2.0.0.0/8. A daemon whose kernel refuses a
  gateway that it can't reach yet has to install the entries with no gateway first.
- **Should there be a limit on the depth of hops, or on the next hops that a peer may use?** Here
  there's none, so a peer can build one of the slow shapes that README.md lists. A limit would refuse
  or ignore routes that the spec calls usable.
- **Is a low preference or a high one better?** Here the lowest wins, as with administrative distance.

## Rules that must always hold
1. A lookup uses the longest prefix that has a usable route.
2. A route whose hops loop, or end at a dead interface, never wins.
3. No usable route loses to a worse one, and no prefix that has a usable route goes without an entry.
4. Applying the reported changes to the old forwarding table gives exactly the new one.
5. Only entries that really changed are reported, each of them once.
6. The same routes and interfaces give the same forwarding table, however they arrived.
7. A batch that's refused changes nothing.
8. A prefix has a winner exactly when it has an entry.
9. A batch's removals come after its other changes.
10. Every call ends, and no routes can make one crash the daemon.
11. Memory is bounded by the largest table that was held at one time, however long routes come and go.

## Other rules
- A route is judged as if it were installed. So 10.0.0.0/8 via 10.0.0.1 loops, even beside a default
  route, unless a longer usable prefix holds 10.0.0.1.
- An IPv4-mapped IPv6 address is an IPv6 address, and matches no IPv4 prefix.
- No address, interface, source or preference has a special meaning, not even 0.
