// A batch's time goes by how much of the table it visits, so these tests count that.

import random
import ./notation { dev, drop, net, reject, route_for, via }

fn draw_address(edit rng: random.Rng) -> Address { :v4([10, 0, 0, u8(rng.below(32))]) }

// Routes nest among 32 addresses. Interfaces 0 and 1 come and go, and 2 is always down.
fn draw_route(edit rng: random.Rng) -> Route {
  prefix = draw_address(edit rng).prefix(u8(27 + rng.below(6)))
  hop: Hop = match rng.below(8) {
    0 | 1 => dev(u32(rng.below(3)))
    2 => drop
    3 => :indirect(NextHop { address: draw_address(edit rng), floor: u8(27 + rng.below(6)) })
    else => :indirect(NextHop { address: draw_address(edit rng), floor: 0 })
  }

  Route { prefix, source: u32(rng.below(3)), preference: u32(rng.below(3)), hop }
}

// Returns a selector that has had many batches, and the routes that it's left with.
fn draw_history(edit rng: random.Rng) -> (Selector, List<Route>) {
  var selector = Selector.new(), routes = List<Route>()
  for _ in 0..60 {
    if routes.size > rng.below(30) {
      selector.withdraw(routes.swap_remove(rng.below(routes.size)).key())
    } else if rng.below(6) == 0 {
      selector.set_interfaces(Map.of_pairs([(Interface(rng.below(2)), rng.below(3) > 0)]))
    } else {
      added = draw_route(edit rng)
      routes.retain(route => route.key() != added.key())
      routes.push(added)
      selector.add(added)
    }

    if rng.below(3) > 0 { _ = selector.settle() }
  }

  _ = selector.settle()
  (selector, routes)
}

fn selector_of(routes: [Route], live: Set<Interface>) -> Selector {
  var selector = Selector.new()
  for route in routes { selector.add(route) }
  selector.set_interfaces(Map.of(live.keys(), interface => (interface, true)))
  _ = selector.settle()
  selector
}

// Edits a prefix in a way that changes no winner, and returns the prefixes that are visited.
fn Selector.touch(edit self, prefix: Prefix, preference: u32) -> Set<Prefix> {
  @add(Route { prefix, source: 3, preference, hop: dev(2) })
  Set.of(@settle().keys())
}

test "only one batch pays for a table's history, and the next visits what a new table's does" (
  seed: u64,
) {
  var rng = random.new(seed)
  (used, routes) = draw_history(edit rng)
  for route in routes {
    var aged = copy used, fresh = selector_of(routes, used.live_interfaces)
    _ = aged.touch(route.prefix, 0)
    expect aged.touch(route.prefix, 1) == fresh.touch(route.prefix, 1)
  }
}

// While the withdrawn route was there, a path could go through any of the subnet's indirect routes.
test "a prefix with many next hops isn't paid for once by each of them" {
  subnet = "16.0.0.0/8"
  routers = List.filled_by(5, n => "10.0.0.{n}")
  var routes = List<Route>()
  for n, router in routers {
    routes.push(route_for("{router}/32", drop))
    routes.push(route_for(subnet, via(router), source: u32(10 + n)))
  }

  // It's either the only route that looks in the subnet, or the only one that beats its discard.
  user = route_for("64.0.0.0/8", via("16.0.0.1"))
  withdrawn = each(user, route_for(subnet, via("10.0.0.0"), source: 0))
  if withdrawn != user { routes.extend([user, route_for(subnet, drop, source: 1)]) }

  var selector = selector_of(routes + [withdrawn], Set())
  selector.withdraw(withdrawn.key())
  _ = selector.settle()

  var visits = 0
  for router in routers {
    visits += Int(selector.touch(net("{router}/32"), 9).has(net(subnet)))
  }

  expect visits <= 1
}

// Makes the same edit as `touch`, and returns the part of the table that would be resolved.
fn Selector.region_for(self, prefix: Prefix) -> Region {
  var edited = copy self
  edited.add(Route { prefix, source: 3, preference: 0, hop: dev(2) })
  var affected = copy edited.edited
  edited.plan(edit affected).region
}

test "routes that lose to a best route with no lookup add nothing to any batch" (seed: u64) {
  var rng = random.new(seed)
  (history, routes) = draw_history(edit rng)
  var plain = copy history
  prefix = draw_address(edit rng).prefix(u8(rng.below(33)))
  hop = each(dev(3), reject)
  plain.set_interfaces(Map.of_pairs([(Interface(3), true)]))
  plain.add(Route { prefix, source: 0, preference: 0, hop })
  _ = plain.settle()

  var crowded = copy plain
  for source in u32(4)..8 {
    elsewhere = NextHop { address: :v4([200, 0, 0, u8(source)]), floor: u8(rng.below(33)) }
    loser: Hop = if rng.below(4) == 0 { dev(3) } else { :indirect(elsewhere) }
    crowded.add(Route { prefix, source, preference: u32(rng.below(3)), hop: loser })
  }

  _ = crowded.settle()

  for route in routes {
    expect crowded.region_for(route.prefix) == plain.region_for(route.prefix)
  }
}
