import random
import ./notation { dev, exit_of, net, via }
import ./prefixes { Address }
import ./region { Matches }

// Each prefix has its hops, best first.
fn region_of(prefixes: [(Prefix, List<Hop>)]) -> Region {
  var region = Region {}
  longest_first = prefixes.map(((prefix, _)) => prefix).sorted_by(prefix => -Int(prefix.length))
  for (prefix, hops) in prefixes {
    for rank, hop in hops {
      route = Route { prefix, source: u32(rank), preference: 0, hop }
      region.routes.get_or_insert(prefix, []).push(route)
      target = hop.target() else continue
      matches = longest_first.filter(other => other.holds(target))
      region.matches[target] = Matches { prefixes: matches, min_length: 0 }
    }
  }

  region
}

fn winners(prefixes: [(Str, List<Hop>)]) -> List<Winner?> {
  resolved = resolve(region_of(prefixes.map(((text, hops)) => (net(text), hops)))).winners
  prefixes.map(((text, _)) => resolved[net(text)])
}

fn interfaces(prefixes: [(Str, List<Hop>)]) -> List<u32?> {
  winners(prefixes).map(winner => {
    :forward(egress) = (try winner).exit else panic("no route here discards")
    egress.interface
  })
}

test "a chain's gateway is its last target" {
  found = winners([
    ("1.0.0.0/8", [via("9.9.9.9"), via("2.0.0.1")]),
    ("2.0.0.0/8", [via("3.0.0.1")]),
    ("3.0.0.0/8", [dev(1)]),
  ])

  exit = exit_of(dev(1, "3.0.0.1"))
  expect found[0] == Winner { source: 1, exit } and found[1] == Winner { source: 0, exit }
}

test "a loop with no way out has no winners" {
  expect interfaces([("1.0.0.0/8", [via("2.0.0.1")]), ("2.0.0.0/8", [via("1.0.0.1")])])
    == [none, none]
}

test "a worse hop wins where the better one would close a loop" {
  expect interfaces([("1.0.0.0/8", [via("2.0.0.1"), dev(1)]), ("2.0.0.0/8", [via("1.0.0.1")])])
    == [1, 1]
}

test "a hop into its own prefix needs a longer prefix, and a shorter one won't do" {
  expect interfaces([("1.0.0.0/8", [via("1.0.0.1")]), ("1.0.0.0/24", [dev(1)])]) == [1, 1]
  expect interfaces([("1.0.0.0/8", [via("1.0.0.1")]), ("0.0.0.0/0", [dev(1)])]) == [none, 1]
}

test "a hop passes over a longer prefix that has no winner" {
  expect interfaces([
    ("1.0.0.0/8", [via("2.0.0.1")]),
    ("2.0.0.0/24", [via("9.9.9.9")]),
    ("2.0.0.0/8", [dev(1)]),
  ]) == [1, none, 1]
}

test "of two hops that only loop together, the lower prefix's wins, in either order" {
  low: (Str, List<Hop>) = ("1.0.0.0/8", [via("2.0.0.1")])
  high: (Str, List<Hop>) = ("2.0.0.0/8", [via("1.0.0.1")])
  expect interfaces([low, high, ("0.0.0.0/0", [dev(1)])]) == [1, none, 1]
  expect interfaces([high, low, ("0.0.0.0/0", [dev(1)])]) == [none, 1, 1]
}

test "a hop that looped is tried again after a distant move" {
  // 1/8's first hop comes back to it by way of 2/8, until 1.0.0.1/32 gets its winner.
  expect interfaces([
    ("1.0.0.0/8", [via("2.0.0.1"), dev(1)]),
    ("2.0.0.0/8", [via("1.0.0.1")]),
    ("1.0.0.1/32", [via("3.0.0.1")]),
    ("3.0.0.0/8", [via("4.0.0.1")]),
    ("4.0.0.0/8", [via("5.0.0.1")]),
    ("5.0.0.0/8", [dev(2)]),
  ]) == [2, 2, 2, 2, 2, 2]
}

fn draw_address(edit rng: random.Rng) -> Address { :v4([10, 0, 0, u8(rng.below(64))]) }

// Prefixes that nest among 64 addresses, with so few ways out that most hops are in some loop.
fn draw_region(edit rng: random.Rng, has_floors: Bool) -> Region {
  var prefixes = Map<Prefix, List<Hop>>()
  for _ in 0..2 + rng.below(200) {
    prefix = draw_address(edit rng).prefix(u8(26 + rng.below(7)))
    floor = if has_floors and rng.below(2) == 0 { u8(26 + rng.below(7)) } else { 0 }
    hop = Hop.indirect(NextHop { address: draw_address(edit rng), floor })
    prefixes.get_or_insert(prefix, []).push(hop)
  }

  for _ in 0..=rng.below(3) { prefixes.value_at(rng.below(prefixes.size)).push(dev(1)) }
  region_of(prefixes.map((prefix, hops) => (prefix, hops)))
}

// A sweep visits every prefix, so if their number could grow with a region, its time would be
// quadratic.
test "two sweeps settle any region that has no floors" (seed: u64) {
  var rng = random.new(seed)
  for _ in 0..10 {
    graph = Graph.new(draw_region(edit rng, has_floors: false))
    var search = Search.new(graph)
    for _ in 0..2 { _ = search.sweep(graph) }
    expect search.sweep(graph).is_empty()
  }
}

test "with floors, they do once the second has been followed up" (seed: u64) {
  var rng = random.new(seed)
  for _ in 0..10 {
    graph = Graph.new(draw_region(edit rng, has_floors: true))
    var search = Search.new(graph)
    _ = search.sweep(graph)
    search.follow_up(graph, search.sweep(graph))
    expect search.sweep(graph).is_empty()
  }
}

// Random regions seldom need that. Here each /24 loops by way of a chain of hosts, until the host
// inside it has a winner, and that host's floor isn't met until the /24 before has one.
test "following up undoes a row of loops that floors hold shut, however long each is" {
  hosts = each(1..5)
  var prefixes: List<(Prefix, List<Hop>)> = [(net("10.0.0.0/8"), [dev(1)])]
  for n in 1..8 {
    for host in 1..hosts {
      prefixes.push((net("10.{n}.0.{host}/32"), [via("10.{n}.0.{host + 1}")]))
    }

    prefixes.push((net("10.{n}.0.{hosts}/32"), [via("10.{n}.1.1")]))
    prefixes.push((net("10.{n}.1.0/24"), [via("10.{n}.0.1")]))
    prefixes.push(
      (net("10.{n}.1.1/32"), [via("10.{n - 1}.1.2", floor: if n == 1 { 0 } else { 24 })])
    )
  }

  graph = Graph.new(region_of(prefixes))
  var search = Search.new(graph)
  _ = search.sweep(graph)
  moved = search.sweep(graph)
  expect search.choices.has(none)

  search.follow_up(graph, moved)
  expect not search.choices.has(none)
}
