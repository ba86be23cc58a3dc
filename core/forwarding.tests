import ./notation { dev, entry, exit_of, ip, net }

fn Forwarding.set(edit self, wanted: [(Str, Interface?)]) -> List<Change> {
  @update(Map.of(wanted, ((prefix, number)) => {
    (net(prefix), number.map(interface => exit_of(dev(interface))))
  }))
}

test "only differences are reported, and removals come last" {
  var table = Forwarding.new()
  _ = table.set([("1.0.0.0/8", 1), ("2.0.0.0/8", 2), ("3.0.0.0/8", 3)])
  changes = table.set([
    ("1.0.0.0/8", none),
    ("2.0.0.0/8", 2),
    ("3.0.0.0/8", 9),
    ("4.0.0.0/8", 4),
    ("5.0.0.0/8", none),
  ])

  expect changes == [
    :replace(entry("3.0.0.0/8", dev(9))),
    :add(entry("4.0.0.0/8", dev(4))),
    :remove(net("1.0.0.0/8")),
  ]
}

test "a lookup finds the longest prefix of the address's family" {
  var table = Forwarding.new()
  _ = table.set([("0.0.0.0/0", 1), ("10.0.0.0/8", 2), ("10.0.0.1/32", 3), ("::1/128", 4)])
  expect table.lookup(ip("11.0.0.0")) == entry("0.0.0.0/0", dev(1))
  expect table.lookup(ip("10.0.0.0")) == entry("10.0.0.0/8", dev(2))
  expect table.lookup(ip("10.0.0.1")) == entry("10.0.0.1/32", dev(3))
  expect table.lookup(ip("::1")) == entry("::1/128", dev(4))
  expect table.lookup(ip("::2")) is none
}

test "a discard comes after the entries that forward, and before removals" {
  var table = Forwarding.new()
  _ = table.set([("1.0.0.0/8", 1), ("2.0.0.0/8", 2)])
  aggregate = entry("2.0.0.0/8", :discard(each(Discard.all)))
  remote = entry("2.1.0.0/16", dev(2, "2.2.0.1"))
  link = entry("2.2.0.0/16", dev(2))
  var wanted = Map<Prefix, Exit?>()
  wanted[net("1.0.0.0/8")] = none
  for new in [aggregate, remote, link] { wanted[new.prefix] = new.exit }

  expect table.update(wanted)
    == [:add(link), :add(remote), :replace(aggregate), :remove(net("1.0.0.0/8"))]
  expect table.lookup(ip("2.3.0.1")) == aggregate
}
