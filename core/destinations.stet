// The routes that the daemon has given, by prefix, with the source of each prefix's winner, and how
// many routes each source has.

import ./prefixes { Prefix }
import ./routes { Candidates, Route, RouteKey, Source, is_ranked }
import ./rules { Routes, count_after_add, count_after_withdrawal, count_for, holds }

pub type Destinations {
  // A prefix with no routes is left out.
  by_prefix: Map<Prefix, Destination>,

  // So is a source with none.
  counts: Map<Source, Size>,
  pub readonly routes: ProofOnly<Routes>,
}
  claim every key, route in @routes { route.key() == key }
  claim every key: RouteKey {
    @routes.get(key)
      == if @by_prefix.get(key.prefix) is some(destination) {
        destination.candidates.get(key.source)
      } else {
        none
      }
  }

  claim every source: Source { (@counts.get(source) else 0) == count_for(@routes, source) }

type Destination { candidates: Candidates = Candidates.new(), winner: Source? = none }

pub fn Destinations.new() -> Destinations {
  claim result.routes.is_empty() and every prefix: Prefix { result.winner(prefix) is none }

  Destinations { by_prefix: Map(), counts: Map(), routes: proof_only(SpecMap<RouteKey, Route>()) }
}

// Adds a route, and returns the one that it replaces.
pub fn Destinations.put(edit self, route: Route) -> Route? {
  claim never panics
  claim terminates
  claim result == (old @routes).get(route.key())
  claim identical(@routes, (old @routes).with_entry(route.key(), route))
  claim every prefix: Prefix { @winner(prefix) == (old self).winner(prefix) }

  proof count_fits(self, route.source)
  proof count_after_add(@routes, route)
  @routes = proof_only(@routes.with_entry(route.key(), route))
  replaced = @by_prefix.get_or_insert(route.prefix, Destination {}).candidates.put(route)
  if replaced is none { @counts.get_or_insert(route.source, 0) += 1 }
  replaced
}

pub fn Destinations.remove(edit self, key: RouteKey) -> Route? {
  claim never panics
  claim terminates
  claim result == (old @routes).get(key)
  claim identical(@routes, (old @routes).without(key))
  claim every prefix: Prefix {
    (prefix == key.prefix and result is not none) or @winner(prefix) == (old self).winner(prefix)
  }

  proof count_after_withdrawal(@routes, key)
  @routes = proof_only(@routes.without(key))
  edit destination = try @by_prefix.get(key.prefix)
  route = try destination.candidates.remove(key.source)
  if destination.candidates.ranked.is_empty() { @by_prefix.swap_remove(key.prefix) }
  @counts[key.source] -= 1
  if @counts[key.source] == 0 { @counts.swap_remove(key.source) }
  route
}

pub fn Destinations.has(self, key: RouteKey) -> Bool {
  claim never panics
  claim terminates
  claim result == @routes.has(key)

  @ranked(key.prefix).any(route => route.source == key.source)
}

pub fn Destinations.count(self, source: Source) -> Size {
  claim result == count_for(@routes, source)

  @counts.get(source) else 0
}

// Returns a prefix's routes, best first.
pub fn Destinations.ranked(self, prefix: Prefix) -> [Route] {
  claim never panics
  claim is_ranked(result)
  claim every route in result { route.prefix == prefix and holds(@routes, route) }
  claim every _, route in @routes { route.prefix != prefix or result.has(route) }

  destination = @by_prefix.get(prefix) else return []
  prove every route in destination.candidates.ranked {
    @routes.get(RouteKey { prefix, source: route.source }) == route
  }

  destination.candidates.ranked
}

pub fn Destinations.winner(self, prefix: Prefix) -> Source? { (try @by_prefix.get(prefix)).winner }

pub fn Destinations.set_winner(edit self, prefix: Prefix, winner: Source?) {
  proved require if winner is some(source) { @routes.has(RouteKey { prefix, source }) }
  claim never panics
  claim terminates
  claim identical(@routes, old @routes)
  claim every other: Prefix {
    @winner(other) == if other == prefix { winner } else { (old self).winner(other) }
  }

  if edit @by_prefix.get(prefix) is some(destination) { destination.winner = winner }
}

// A source has at most one route for each prefix, so its count can't overflow.
proof fn count_fits(destinations: Destinations, source: Source) {
  claim count_for(destinations.routes, source) <= destinations.by_prefix.size

  own = destinations.routes.keys().filter(key => key.source == source)
  pigeonhole(own, key => key.prefix, destinations.by_prefix.keys())
}
