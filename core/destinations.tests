import ./notation { drop, route_for }

test "a source's count only moves when it gains or loses a route" {
  var destinations = Destinations.new()
  routes = [
    route_for("10.0.0.0/8", drop),
    route_for("::/0", drop),
    route_for("::/0", drop, source: 2),
  ]
  for route in routes { _ = destinations.put(route) }
  _ = destinations.put(route_for("::/0", drop, preference: each(1, 2)))
  _ = destinations.remove(route_for(each("10.0.0.0/8", "11.0.0.0/8"), drop, source: 2).key())
  expect (destinations.count(1), destinations.count(2), destinations.count(3)) == (2, 1, 0)

  for route in routes {
    expect destinations.has(route.key())
    _ = destinations.remove(route.key())
    expect not destinations.has(route.key())
  }

  expect destinations.counts.is_empty()
}
