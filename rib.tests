import ./core/notation { dev, drop, entry, exit_of, ip, net, reject, route_for, via }

fn add(prefix: Str, hop: Hop, source: Source = 1, preference: u32 = 1) -> Update {
  :add(route_for(prefix, hop, source, preference))
}

fn withdraw(prefix: Str, source: Source = 1) -> Update {
  :withdraw(RouteKey { prefix: net(prefix), source })
}

fn limit(source: Source, max_routes: u32) -> Update { :set_limit(Limit { source, max_routes }) }

// Interfaces 1 to 3 start out up.
fn table_of(updates: [Update]) -> Table {
  var table = Table.new()
  _ = table.apply([:interface_up(1), :interface_up(2), :interface_up(3)])
  _ = table.apply(updates)
  table
}

fn Table.exit_for(self, address: Str) -> Exit? { @lookup(ip(address))?.exit }

// No order is promised within a group, so this takes each group's changes in any order.
fn are_in_groups(changes: [Change], groups: [List<Change>]) -> Bool {
  var start = 0
  for group in groups {
    found = changes.slice(start, start + group.size) else return false
    if not group.all(change => found.has(change)) { return false }
    start += group.size
  }

  start == changes.size
}

// Winners and interfaces.

test "the lowest preference wins, and then the lowest source" {
  var table = table_of([
    add("10.0.0.0/8", dev(1), source: 1, preference: 4_294_967_295),
    add("10.0.0.0/8", dev(3), source: 3, preference: 0),
    add("10.0.0.0/8", dev(2), source: 2, preference: 0),
  ])

  expect table.entries() == [entry("10.0.0.0/8", dev(2))]
  expect table.apply([withdraw("10.0.0.0/8", 2)]) == [:replace(entry("10.0.0.0/8", dev(3)))]
  expect table.apply([withdraw("10.0.0.0/8", 3)]) == [:replace(entry("10.0.0.0/8", dev(1)))]
  expect table.apply([withdraw("10.0.0.0/8", 1)]) == [:remove(net("10.0.0.0/8"))]
}

test "a source's new route replaces its old one, even if it's worse" {
  var table = table_of([add("::/0", dev(1), preference: 1)])
  worse = dev(2, "fe80::1")
  expect table.apply([add("::/0", worse, preference: 2)]) == [:replace(entry("::/0", worse))]
  expect table.apply([withdraw("::/0")]) == [:remove(net("::/0"))]
}

test "a route waits for its interface to come up" {
  var table = Table.new()
  expect table.apply([add("10.0.0.0/8", dev(1))]) == []
  expect table.apply([:interface_up(1)]) == [:add(entry("10.0.0.0/8", dev(1)))]
}

test "a dead interface gives way to a worse route, and then to a shorter prefix" {
  var table = table_of([
    add("10.1.0.0/16", dev(1)),
    add("10.1.0.0/16", dev(2), source: 2, preference: 20),
    add("10.0.0.0/8", dev(3), preference: 0),
  ])

  for interface in [u32(1), 2, 3] {
    expect table.exit_for("10.1.2.3") == exit_of(dev(interface))
    _ = table.apply([:interface_down(interface)])
  }

  expect table.exit_for("10.1.2.3") is none
}

// Only real changes are reported.

test "a batch that leaves forwarding as it was reports nothing" {
  route = add("10.0.0.0/8", dev(1))
  batches: List<List<Update>> = [
    [],
    [route],
    [withdraw("10.0.0.0/8"), route],
    [:interface_down(1), :interface_up(1)],
    [withdraw("10.0.0.0/8", 2), withdraw("11.0.0.0/8")],
    [add("11.0.0.0/8", dev(1)), withdraw("11.0.0.0/8")],
    [add("10.0.0.0/8", dev(2), source: 2, preference: 20)],
    [add("10.0.0.0/8", dev(1), source: 2, preference: 0)],
  ]

  for batch in batches {
    var table = table_of([route])
    expect table.apply(batch) == []
  }
}

test "a next hop that moves to another prefix with the same exit changes no other entry" {
  var table = table_of([add("1.0.0.0/8", via("2.0.0.1")), add("2.0.0.0/8", dev(1))])
  expect table.apply([add("2.0.0.0/24", dev(1))]) == [:add(entry("2.0.0.0/24", dev(1)))]
}

test "the winner can change while its forwarding entry stays" {
  prefix = net("1.0.0.0/8")
  var table =
    table_of([add("2.0.0.0/8", dev(1)), add("1.0.0.0/8", dev(1, "2.0.0.1"), preference: 10)])
  expect table.winner(prefix)?.source == 1 and table.winner(net("1.0.0.0/9")) is none

  expect table.apply([add("1.0.0.0/8", via("2.0.0.1"), source: 2, preference: 5)]) == []
  expect table.winner(prefix) == Route { prefix, source: 2, preference: 5, hop: via("2.0.0.1") }

  _ = table.apply([:interface_down(1)])
  expect table.winner(prefix) is none
}

// Indirect hops.

test "an indirect route waits for its next hop, and follows it" {
  var table = table_of([add("1.0.0.0/8", via("2.0.0.1")), add("2.0.0.0/8", via("3.0.0.1"))])
  expect table.entries() == []

  _ = table.apply([add("3.0.0.0/8", dev(1))])
  expect table.exit_for("1.1.1.1") == exit_of(dev(1, "3.0.0.1"))

  _ = table.apply([add("3.0.0.0/24", dev(2, "fe80::1"))])
  expect table.exit_for("1.1.1.1") == exit_of(dev(2, "fe80::1"))

  _ = table.apply([:interface_down(2)])
  expect table.exit_for("1.1.1.1") == exit_of(dev(1, "3.0.0.1"))

  expect table.apply([:interface_down(1)]).size == 3 and table.entries() == []
}

test "a prefix that loses its last next hop, and gets one again, passes its changes on" {
  (subnet, between, last) = ("192.0.2.0/24", "16.0.0.0/24", "203.0.113.0/24")
  var table = table_of([])
  first = [add(subnet, dev(1)), add(between, via("192.0.2.1")), add(last, via("16.0.0.1"))]
  expect are_in_groups(table.apply(first), [
    [:add(entry(subnet, dev(1)))],
    [:add(entry(between, dev(1, "192.0.2.1"))), :add(entry(last, dev(1, "192.0.2.1")))],
  ])

  expect table.apply([withdraw(last)]) == [:remove(net(last))]
  expect table.apply([add(subnet, dev(2))])
    == [:replace(entry(subnet, dev(2))), :replace(entry(between, dev(2, "192.0.2.1")))]
  expect table.apply([add(last, via("16.0.0.1"))]) == [:add(entry(last, dev(2, "192.0.2.1")))]
  expect are_in_groups(table.apply([add(subnet, dev(1))]), [
    [:replace(entry(subnet, dev(1)))],
    [:replace(entry(between, dev(1, "192.0.2.1"))), :replace(entry(last, dev(1, "192.0.2.1")))],
  ])
}

test "a peer's host route captures another source's next hop, despite its preference and floor" {
  var table = Table.new()
  changes = table.apply([
    :interface_up(1),
    :interface_up(2),
    add("192.0.2.0/24", dev(1)),
    add("198.51.100.0/24", dev(2)),
    add("0.0.0.0/0", via("192.0.2.1", floor: 24)),
  ])

  expect are_in_groups(changes, [
    [:add(entry("192.0.2.0/24", dev(1))), :add(entry("198.51.100.0/24", dev(2)))],
    [:add(entry("0.0.0.0/0", dev(1, "192.0.2.1")))],
  ])

  peer = dev(2, "198.51.100.9")
  host_route = add("192.0.2.1/32", via("198.51.100.9"), source: 2, preference: 250)
  expect are_in_groups(table.apply([host_route]), [
    [:add(entry("192.0.2.1/32", peer)), :replace(entry("0.0.0.0/0", peer))],
  ])
}

test "a link-local next hop moves to another link, unless its hop is direct" {
  var table = Table.new()
  changes = table.apply([
    :interface_up(1),
    :interface_up(2),
    add("fe80::/64", dev(1)),
    add("fe80::/64", dev(2), source: 2),
    add("2001:db8:1::/48", via("fe80::2")),
    add("2001:db8:2::/48", dev(1, "fe80::2")),
  ])

  router = dev(1, "fe80::2")
  expect are_in_groups(changes, [
    [:add(entry("fe80::/64", dev(1)))],
    [:add(entry("2001:db8:1::/48", router)), :add(entry("2001:db8:2::/48", router))],
  ])

  expect table.apply([:interface_down(1)]) == [
    :replace(entry("fe80::/64", dev(2))),
    :replace(entry("2001:db8:1::/48", dev(2, "fe80::2"))),
    :remove(net("2001:db8:2::/48")),
  ]
}

test "an IPv4-mapped next hop is only looked up among IPv6 prefixes" {
  var table = Table.new()
  changes = table.apply([
    :interface_up(1),
    add("10.0.0.0/8", dev(1)),
    add("203.0.113.0/24", via("::ffff:10.0.0.1", floor: 104)),
  ])

  expect changes == [:add(entry("10.0.0.0/8", dev(1)))]
  expect table.apply([add("::ffff:10.0.0.0/104", dev(1))]) == [
    :add(entry("::ffff:10.0.0.0/104", dev(1))),
    :add(entry("203.0.113.0/24", dev(1, "::ffff:10.0.0.1"))),
  ]
}

test "a backup follows its next hop while it loses, and passes that on when it wins" {
  var table = Table.new()
  changes = table.apply([
    :interface_up(1),
    :interface_up(2),
    add("192.0.2.0/24", dev(2)),
    add("10.0.0.0/8", dev(1)),
    add("10.0.0.0/8", via("192.0.2.1"), source: 2, preference: 2),
    add("203.0.113.0/24", via("10.0.0.1")),
  ])

  expect are_in_groups(changes, [
    [:add(entry("192.0.2.0/24", dev(2))), :add(entry("10.0.0.0/8", dev(1)))],
    [:add(entry("203.0.113.0/24", dev(1, "10.0.0.1")))],
  ])

  expect table.apply([add("192.0.2.0/24", reject)]) == [:replace(entry("192.0.2.0/24", reject))]
  expect are_in_groups(table.apply([:interface_down(1)]), [
    [:replace(entry("10.0.0.0/8", reject)), :replace(entry("203.0.113.0/24", reject))],
  ])
}

// Loops.

test "routes don't keep each other alive once their way out is gone" {
  var table = table_of([
    add("1.0.0.0/8", via("2.0.0.1")),
    add("2.0.0.0/8", via("1.0.0.1")),
    add("1.0.0.1/32", dev(1)),
  ])

  expect table.entries().size == 3
  _ = table.apply([each(withdraw("1.0.0.1/32"), :interface_down(1))])
  expect table.entries() == []
}

test "a peer that announces its own address doesn't displace the route to it" {
  var table = table_of([add("1.0.0.0/24", dev(1)), add("9.0.0.0/8", via("1.0.0.1"))])
  expect table.apply([add("1.0.0.1/32", via("1.0.0.1"))]) == []
  expect table.apply([add("1.0.0.0/24", via("1.0.0.1"), source: 2, preference: 0)]) == []
}

test "a default route can be indirect, but can't lead through itself" {
  var table = table_of([add("::/0", via("2001:db8::1")), add("2001:db8::/64", dev(1))])
  expect table.exit_for("ffff::1") == exit_of(dev(1, "2001:db8::1"))
  _ = table.apply([:interface_down(1)])
  expect table.entries() == []
}

test "a new route that loops with an installed one can take its place" {
  uplink = dev(1, "9.9.9.9")
  var table = table_of([add("0.0.0.0/0", uplink), add("2.0.0.0/8", via("1.0.0.1"))])
  expect table.apply([add("1.0.0.0/8", via("2.0.0.1"))])
    == [:add(entry("1.0.0.0/8", uplink)), :remove(net("2.0.0.0/8"))]
}

test "a route wins once the route that it looped with is withdrawn" {
  uplink = dev(1, "9.9.9.9")
  var table = table_of([
    add("0.0.0.0/0", uplink),
    add("1.0.0.0/8", via("2.0.0.1")),
    add("2.0.0.0/8", via("1.0.0.1")),
  ])

  expect table.apply([withdraw("1.0.0.0/8")])
    == [:add(entry("2.0.0.0/8", uplink)), :remove(net("1.0.0.0/8"))]
}

test "a route that loses to a direct backup can still decide a loop" {
  (subnet, host) = ("10.4.0.0/16", "10.0.0.1/32")
  var table = table_of([
    add("10.2.0.0/16", dev(2)),
    add("10.1.0.0/16", via("10.4.0.2")),
    add(host, via("10.1.0.1")),
    add(host, via("10.2.0.2"), source: 2),
    add(subnet, via("10.0.0.1")),
    add(subnet, dev(1), source: 2),
  ])

  expect table.winner(net(subnet))?.source == 2 and table.winner(net(host))?.source == 1
  _ = table.apply([add(subnet, via("10.2.0.2"), source: 3)])
  expect table.winner(net(subnet))?.source == 1 and table.winner(net(host))?.source == 2
}

test "a backup that never wins can swap two routes that loop together" {
  var table = Table.new()
  uplink = dev(1, "192.0.2.1")
  changes = table.apply([
    :interface_up(1),
    add("0.0.0.0/0", uplink),
    add("10.0.0.0/8", via("40.0.0.1")),
    add("40.0.0.0/8", via("10.0.0.1")),
  ])

  expect are_in_groups(changes, [
    [:add(entry("0.0.0.0/0", uplink)), :add(entry("10.0.0.0/8", uplink))],
  ])

  expect table.apply([add("40.0.0.0/8", dev(1), source: 2, preference: 250)])
    == [:add(entry("40.0.0.0/8", uplink)), :remove(net("10.0.0.0/8"))]
  expect table.winner(net("40.0.0.0/8")) == route_for("40.0.0.0/8", via("10.0.0.1"))
}

test "a discard wins while a better route loops, with no interface up" {
  var table = Table.new()
  changes = table.apply([
    add("10.0.0.0/8", via("172.16.0.1")),
    add("10.0.0.0/8", drop, source: 250, preference: 250),
    add("172.16.0.0/12", via("10.0.0.1")),
  ])

  expect are_in_groups(changes, [
    [:add(entry("10.0.0.0/8", drop)), :add(entry("172.16.0.0/12", drop))],
  ])

  expect table.winner(net("10.0.0.0/8"))?.source == 250

  router = dev(0, "172.16.0.1")
  expect are_in_groups(table.apply([:interface_up(0), add("172.16.0.1/32", dev(0))]), [
    [:add(entry("172.16.0.1/32", dev(0)))],
    [:replace(entry("10.0.0.0/8", router)), :replace(entry("172.16.0.0/12", router))],
  ])
}

// Discards.

test "an aggregate is added after the prefixes under it, and takes their traffic when they go" {
  var table = Table.new()
  changes = table.apply([
    :interface_up(1),
    add("10.0.0.0/8", reject),
    add("10.1.0.0/16", via("192.0.2.1")),
    add("192.0.2.0/24", dev(1)),
  ])

  entries = [
    entry("192.0.2.0/24", dev(1)),
    entry("10.1.0.0/16", dev(1, "192.0.2.1")),
    entry("10.0.0.0/8", reject),
  ]

  expect changes == entries.map(added => Change.add(added)) and table.entries() == entries
  expect table.lookup(ip("10.2.0.1")) == entry("10.0.0.0/8", reject)
  expect table.lookup(ip("11.0.0.1")) is none

  expect are_in_groups(table.apply([:interface_down(1)]), [
    [:remove(net("192.0.2.0/24")), :remove(net("10.1.0.0/16"))],
  ])

  expect table.lookup(ip("10.1.0.1")) == entry("10.0.0.0/8", reject)
}

test "a route that leads to a discard beats a worse one that forwards, and only its kind counts" {
  var table = Table.new()
  changes = table.apply([
    :interface_up(1),
    add("192.0.2.1/32", drop),
    add("192.0.2.2/32", drop),
    add("2001:db8::/32", via("192.0.2.1")),
    add("2001:db8::/32", dev(1), source: 2, preference: 2),
  ])

  expect are_in_groups(changes, [
    [
      :add(entry("192.0.2.1/32", drop)),
      :add(entry("192.0.2.2/32", drop)),
      :add(entry("2001:db8::/32", drop)),
    ],
  ])

  expect table.apply([add("2001:db8::/32", via("192.0.2.2"))]) == []
  expect are_in_groups(table.apply([add("192.0.2.2/32", reject)]), [
    [:replace(entry("192.0.2.2/32", reject)), :replace(entry("2001:db8::/32", reject))],
  ])
}

test "a direct route's gateway isn't looked up, even if a discard holds it" {
  var table = table_of([add("10.0.0.0/8", dev(1, "192.0.2.1"))])
  expect table.apply([add("192.0.2.1/32", drop)]) == [:add(entry("192.0.2.1/32", drop))]
}

// Floors.

test "a floor sends a dead router's traffic to its backup, and not to the default route" {
  (uplink, backup) = (dev(1, "192.0.2.1"), dev(2, "198.51.100.7"))
  var table = table_of([
    add("0.0.0.0/0", uplink),
    add("10.0.0.1/32", dev(1, "192.0.2.7")),
    add("10.0.0.2/32", backup),
    add("203.0.113.0/24", via("10.0.0.1", floor: 32)),
    add("203.0.113.0/24", via("10.0.0.2", floor: 32), source: 2, preference: 2),
    add("198.18.0.0/15", via("10.0.0.1")),
  ])

  expect are_in_groups(table.apply([withdraw("10.0.0.1/32")]), [
    [:replace(entry("203.0.113.0/24", backup)), :replace(entry("198.18.0.0/15", uplink))],
    [:remove(net("10.0.0.1/32"))],
  ])

  // A /24 is only long enough once the floor is 24.
  nearer = dev(1, "192.0.2.9")
  expect are_in_groups(table.apply([add("10.0.0.0/24", nearer)]), [
    [:add(entry("10.0.0.0/24", nearer)), :replace(entry("198.18.0.0/15", nearer))],
  ])

  expect table.apply([add("203.0.113.0/24", via("10.0.0.1", floor: 25))]) == []
  expect table.apply([add("203.0.113.0/24", via("10.0.0.1", floor: 24))])
    == [:replace(entry("203.0.113.0/24", nearer))]

  prefix = net("203.0.113.0/24")
  expect table.winner(prefix)
    == Route { prefix, source: 1, preference: 1, hop: via("10.0.0.1", floor: 24) }
}

test "a floor keeps a route from following its next hop into an aggregate" {
  backup = dev(2, "198.51.100.7")
  var table = table_of([
    add("10.0.0.0/8", drop),
    add("10.0.0.1/32", dev(1)),
    add("203.0.113.0/24", via("10.0.0.1", floor: 9)),
    add("203.0.113.0/24", backup, source: 2, preference: 2),
    add("198.18.0.0/15", via("10.0.0.1")),
  ])

  expect table.apply([:interface_down(1)]) == [
    :replace(entry("203.0.113.0/24", backup)),
    :replace(entry("198.18.0.0/15", drop)),
    :remove(net("10.0.0.1/32")),
  ]
}

test "a route still falls into an aggregate until the route to its router has a floor too" {
  var table = Table.new()
  changes = table.apply([
    :interface_up(1),
    :interface_up(2),
    add("10.0.0.0/8", drop),
    add("10.1.0.0/24", dev(1)),
    add("10.0.0.1/32", via("10.1.0.1")),
    add("203.0.113.0/24", via("10.0.0.1", floor: 32)),
    add("203.0.113.0/24", dev(2), source: 2, preference: 2),
  ])

  router = dev(1, "10.1.0.1")
  expect are_in_groups(changes, [
    [:add(entry("10.1.0.0/24", dev(1)))],
    [:add(entry("10.0.0.1/32", router)), :add(entry("203.0.113.0/24", router))],
    [:add(entry("10.0.0.0/8", drop))],
  ])

  expect are_in_groups(table.apply([:interface_down(1)]), [
    [:replace(entry("10.0.0.1/32", drop)), :replace(entry("203.0.113.0/24", drop))],
    [:remove(net("10.1.0.0/24"))],
  ])

  expect table.apply([add("10.0.0.1/32", via("10.1.0.1", floor: 9))])
    == [:replace(entry("203.0.113.0/24", dev(2))), :remove(net("10.0.0.1/32"))]
}

test "a floor binds only its own route's lookup, in the next hop's family" {
  var table = Table.new()
  uplink = dev(1, "fe80::1")
  changes = table.apply([
    :interface_up(1),
    add("::/0", uplink),
    add("2001:db8::1/128", via("2001:db8:1::1")),
    add("203.0.113.0/24", via("2001:db8::1", floor: 128)),
  ])

  prefixes = ["::/0", "2001:db8::1/128", "203.0.113.0/24"]
  expect are_in_groups(changes, [prefixes.map(prefix => Change.add(entry(prefix, uplink)))])
  expect are_in_groups(table.apply([add("2001:db8::1/128", via("2001:db8:1::1", floor: 1))]), [
    [:remove(net("2001:db8::1/128")), :remove(net("203.0.113.0/24"))],
  ])
}

test "a floor is met or missed when only the length of what its next hop finds changes" {
  uplink = dev(1, "192.0.2.1")
  var table = table_of([
    add("0.0.0.0/0", uplink),
    add("1.0.0.0/8", via("10.0.0.1")),
    add("2.0.0.0/8", via("10.0.0.1", floor: 24)),
    add("3.0.0.0/8", via("10.0.0.1", floor: 25)),
  ])

  expect are_in_groups(table.apply([add("10.0.0.0/24", uplink)]), [
    [:add(entry("10.0.0.0/24", uplink)), :add(entry("2.0.0.0/8", uplink))],
  ])

  expect are_in_groups(table.apply([withdraw("10.0.0.0/24")]), [
    [:remove(net("10.0.0.0/24")), :remove(net("2.0.0.0/8"))],
  ])
}

// The order of changes.

test "a link's prefix is added before an indirect route that leads to it" {
  var table = Table.new()
  batch = [:interface_up(7), add("0.0.0.0/0", via("192.0.2.1")), add("192.0.2.0/24", dev(7))]
  expect table.apply(batch)
    == [:add(entry("192.0.2.0/24", dev(7))), :add(entry("0.0.0.0/0", dev(7, "192.0.2.1")))]
}

test "a link's prefix is added first when its interface comes back" {
  router = dev(7, "192.0.2.1")
  var table = table_of([
    :interface_up(7),
    add("10.0.0.1/32", router),
    add("203.0.113.0/24", via("10.0.0.1")),
    add("192.0.2.0/24", dev(7)),
  ])

  expect are_in_groups(table.apply([:interface_down(7)]), [
    [:remove(net("10.0.0.1/32")), :remove(net("203.0.113.0/24")), :remove(net("192.0.2.0/24"))],
  ])

  expect are_in_groups(table.apply([:interface_up(7)]), [
    [:add(entry("192.0.2.0/24", dev(7)))],
    [:add(entry("10.0.0.1/32", router)), :add(entry("203.0.113.0/24", router))],
  ])

  expect table.entries().size == 3 and table.entries()[0] == entry("192.0.2.0/24", dev(7))
}

test "a link's prefix is added before a thousand host routes that came earlier" {
  router = dev(7, "192.0.2.1")
  hosts = List.filled_by(1000, n => "10.0.{n / 256}.{n % 256}/32")
  var table = table_of(hosts.map(host => add(host, router)))
  _ = table.apply([:interface_up(7)])
  _ = table.apply([add("192.0.2.0/24", dev(7))])
  _ = table.apply([:interface_down(7)])
  expect are_in_groups(table.apply([:interface_up(7)]), [
    [:add(entry("192.0.2.0/24", dev(7)))],
    hosts.map(host => Change.add(entry(host, router))),
  ])
}

test "replacements are ordered along with adds, and removals still come last" {
  var table = table_of([add("0.0.0.0/0", dev(1, "192.0.2.1")), add("192.0.2.0/24", dev(1))])

  moved = dev(2, "192.0.2.1")
  expect table.apply([add("0.0.0.0/0", moved), add("192.0.2.0/24", dev(2))])
    == [:replace(entry("192.0.2.0/24", dev(2))), :replace(entry("0.0.0.0/0", moved))]

  changes = table.apply([
    withdraw("192.0.2.0/24"),
    add("0.0.0.0/0", via("198.51.100.1")),
    add("198.51.100.0/24", dev(2)),
  ])

  expect changes == [
    :add(entry("198.51.100.0/24", dev(2))),
    :replace(entry("0.0.0.0/0", dev(2, "198.51.100.1"))),
    :remove(net("192.0.2.0/24")),
  ]
}

test "only the new entry counts for a replacement's place" {
  var table = table_of([add("10.0.0.0/8", dev(1)), add("10.1.0.0/16", dev(1, "192.0.2.1"))])

  router = dev(1, "10.1.0.1")
  expect table.apply([add("10.0.0.0/8", router), add("10.1.0.0/16", dev(1))])
    == [:replace(entry("10.1.0.0/16", dev(1))), :replace(entry("10.0.0.0/8", router))]
  expect table.entries() == [entry("10.1.0.0/16", dev(1)), entry("10.0.0.0/8", router)]
}

test "the order spans both address families" {
  var table = Table.new()
  changes = table.apply([
    :interface_up(3),
    add("203.0.113.0/24", via("2001:db8::1")),
    add("10.0.0.0/8", dev(3, "fe80::2")),
    add("2001:db8::/64", dev(3)),
  ])

  expect are_in_groups(changes, [
    [:add(entry("2001:db8::/64", dev(3)))],
    [
      :add(entry("203.0.113.0/24", dev(3, "2001:db8::1"))),
      :add(entry("10.0.0.0/8", dev(3, "fe80::2"))),
    ],
  ])
}

// Limits.

test "a limit counts both families, binds one source, and lets it replace or swap a route" {
  var table = Table.new()
  changes = table.apply([
    :interface_up(1),
    limit(1, 2),
    add("10.0.0.0/8", dev(1)),
    add("2001:db8::/32", dev(1)),
  ])

  expect are_in_groups(changes, [
    [:add(entry("10.0.0.0/8", dev(1))), :add(entry("2001:db8::/32", dev(1)))],
  ])

  expect table.apply([add("192.0.2.0/24", dev(1))]) fails BadUpdate {
    index: 0,
    reason: :over_limit,
  }

  expect table.apply([add("192.0.2.0/24", dev(1), source: 2, preference: 2)])
    == [:add(entry("192.0.2.0/24", dev(1)))]

  expect table.apply([add("10.0.0.0/8", drop)]) == [:replace(entry("10.0.0.0/8", drop))]
  expect table.apply([withdraw("2001:db8::/32"), add("198.18.0.0/15", dev(1))])
    == [:add(entry("198.18.0.0/15", dev(1))), :remove(net("2001:db8::/32"))]

  // A withdrawal that finds nothing makes no room.
  (extra, bad) = (add("203.0.113.0/24", dev(1)), add("203.0.113.1/24", dev(1)))
  expect table.apply([withdraw("172.16.0.0/12"), extra]) fails BadUpdate {
    index: 1,
    reason: :over_limit,
  }

  // The first bad update gives the reason, which is its prefix if it's over the limit too.
  expect table.apply([bad]) fails BadUpdate { index: 0, reason: :malformed }
  expect table.apply([extra, bad]) fails BadUpdate { index: 0, reason: :over_limit }
}

test "routes that lose or aren't usable count toward a limit" {
  var table = Table.new()
  changes = table.apply([
    limit(2, 2),
    add("10.0.0.0/8", drop),
    add("10.0.0.0/8", reject, source: 2, preference: 2),
    add("172.16.0.0/12", dev(1), source: 2, preference: 2),
  ])

  expect changes == [:add(entry("10.0.0.0/8", drop))]
  expect table.apply([add("192.0.2.0/24", drop, source: 2, preference: 2)]) fails BadUpdate {
    index: 0,
    reason: :over_limit,
  }
}

test "a limit below the count takes no route away, and binds until it's lifted" {
  var table = Table.new()
  changes = table.apply([add("10.0.0.0/8", drop), add("11.0.0.0/8", drop), limit(1, 1)])
  expect are_in_groups(changes, [
    [:add(entry("10.0.0.0/8", drop)), :add(entry("11.0.0.0/8", drop))],
  ])

  expect table.apply([add("11.0.0.0/8", reject)]) == [:replace(entry("11.0.0.0/8", reject))]
  expect table.apply([withdraw("10.0.0.0/8")]) == [:remove(net("10.0.0.0/8"))]
  expect table.apply([add("12.0.0.0/8", drop)]) fails BadUpdate { index: 0, reason: :over_limit }
  expect table.apply([:lift_limit(1), add("12.0.0.0/8", drop)]) == [:add(entry("12.0.0.0/8", drop))]
}

test "a limit of 0 allows no routes, until a later limit replaces it" {
  var table = Table.new()
  route = add("0.0.0.0/0", drop, source: 0, preference: 0)
  expect table.apply([limit(0, 0)]) == []
  expect table.apply([route]) fails BadUpdate { index: 0, reason: :over_limit }

  raised = limit(0, each(1, 4_294_967_295))
  expect table.apply([raised, route, add("0.0.0.0/0", reject, source: 0, preference: 0)])
    == [:add(entry("0.0.0.0/0", reject))]
}

test "a limit counts its batch's earlier adds, and no later update excuses an add that's over it" {
  var table = Table.new()
  later = each(withdraw("10.0.0.0/8"), withdraw("11.0.0.0/8"), limit(1, 2), :lift_limit(1))
  expect table.apply([
    add("10.0.0.0/8", drop),
    limit(1, 1),
    add("11.0.0.0/8", drop),
    later,
  ]) fails BadUpdate { index: 2, reason: :over_limit }
}

test "a source that's above its limit can't take back a route that it withdrew" {
  route = add("10.0.0.0/8", drop)
  var table = table_of([route, limit(1, 0)])
  expect table.apply([withdraw("10.0.0.0/8"), route]) fails BadUpdate {
    index: 1,
    reason: :over_limit,
  }

  // The limit outlasts the source's last route.
  expect table.apply([withdraw("10.0.0.0/8")]) == [:remove(net("10.0.0.0/8"))]
  expect table.apply([route]) fails BadUpdate { index: 0, reason: :over_limit }
}

// Refusals.

test "a batch with a bad prefix is refused whole" {
  var table = table_of([])
  bad = each(add("10.0.0.1/8", dev(1)), add("::/129", dev(1)), withdraw("10.0.0.0/33"))
  expect table.apply([add("11.0.0.0/8", dev(1)), bad, bad]) fails BadUpdate {
    index: 1,
    reason: :malformed,
  }

  expect table.apply([]) == [] and table.entries() == []
}

test "a batch with a bad floor is refused whole, at its first bad floor or prefix" {
  var table = Table.new()
  start = [:interface_up(1), add("10.0.0.0/8", drop)]
  bad_floor = each(
    add("2001:db8::/32", via("10.0.0.1", floor: 33)),
    add("11.0.0.0/8", via("::1", floor: 129)),
  )

  bad_prefix = add("10.0.0.1/8", dev(1))
  rest = each([bad_floor, bad_prefix], [bad_prefix, bad_floor], [bad_floor, withdraw("11.0.0.0/8")])
  expect table.apply(start[..] + rest[..]) fails BadUpdate { index: 2, reason: :malformed }
  expect table.apply([]) == [] and table.entries() == []
}

test "a refused batch leaves every limit and count as it was" {
  var table = table_of([limit(1, 1), limit(3, 0)])
  bad = each(add("10.0.0.1/8", drop), add("10.0.0.0/8", drop, source: 3, preference: 3))
  expect table.apply([add("10.0.0.0/8", drop), :lift_limit(1), limit(2, 0), bad]) fails BadUpdate {
    index: 3,
    ..,
  }

  expect table.apply([add("11.0.0.0/8", drop), add("11.0.0.0/8", drop, source: 2, preference: 2)])
    == [:add(entry("11.0.0.0/8", drop))]
  expect table.apply([add("10.0.0.0/8", drop)]) fails BadUpdate { index: 0, reason: :over_limit }
}

test "a refused batch also drops its interface changes, and other sources' routes" {
  var table = Table.new()
  expect table.apply([:interface_up(1), limit(2, 0), add("192.0.2.0/24", dev(1))])
    == [:add(entry("192.0.2.0/24", dev(1)))]

  batch = [:interface_down(1), add("10.0.0.0/8", drop), add("11.0.0.0/8", drop, source: 2)]
  expect table.apply(batch) fails BadUpdate { index: 2, reason: :over_limit }
  expect table.exit_for("192.0.2.9") == exit_of(dev(1)) and table.exit_for("10.0.0.1") is none
  expect table.apply([:interface_down(1)]) == [:remove(net("192.0.2.0/24"))]
}
