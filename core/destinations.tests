import ./notation { net }

fn dropping(prefix: Str, source: Source, preference: u32 = 1) -> Route {
  Route { prefix: net(prefix), source, preference, hop: :discard(:drop) }
}

test "a source's count only moves when it gains or loses a route" {
  var destinations = Destinations.new()
  routes = [dropping("10.0.0.0/8", 1), dropping("::/0", 1), dropping("::/0", 2)]
  for route in routes { _ = destinations.put(route) }
  _ = destinations.put(dropping("::/0", 1, preference: each(1, 2)))
  _ = destinations.remove(dropping(each("10.0.0.0/8", "11.0.0.0/8"), 2).key())
  expect (destinations.count(1), destinations.count(2), destinations.count(3)) == (2, 1, 0)

  for route in routes {
    expect destinations.has(route.key())
    _ = destinations.remove(route.key())
    expect not destinations.has(route.key())
  }

  expect destinations.counts.is_empty()
}
