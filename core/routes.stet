// Routes, and how those for one prefix are ranked.

import ./forwarding { Discard, Egress, Exit }
import ./prefixes { Address, Prefix }

// The daemon's number for whatever announced a route, such as a protocol or a peer.
pub type Source = u32

// An address to look up. The route isn't usable if that finds a prefix that's shorter than `floor`,
// so 0 allows any, and 1 forbids the default route.
pub data NextHop { address: Address, floor: u8 }

// A `direct` hop names the interface to leave by. An `indirect` one is an address to look up. A
// `discard` needs no interface, and so is always usable.
pub type Hop = direct(Egress) | indirect(NextHop) | discard(Discard)

// Of a prefix's usable routes, the lowest preference wins, and then the lowest source.
pub data Route { prefix: Prefix, source: Source, preference: u32, hop: Hop }

// A source has at most one route for each prefix, so this tells a route from all the others.
pub data RouteKey { prefix: Prefix, source: Source }

// The length of the prefix that a next hop's lookup finds, and where the hop leads from there.
pub data Landing { length: u8, exit: Exit }

// Returns where a next hop leads, for a route that has this floor.
pub fn exit_within(landing: Landing?, floor: u8) -> Exit? {
  found = try landing
  if found.length >= floor { found.exit } else { none }
}

// A *target* is the address that an indirect hop looks up. Routes with different floors share one.
pub fn Hop.target(self) -> Address? {
  :indirect(next_hop) = self else return none
  next_hop.address
}

pub fn Route.key(self) -> RouteKey {
  claim result.prefix == @prefix and result.source == @source

  RouteKey { prefix: @prefix, source: @source }
}

pub fn Route.beats(self, other: Route) -> Bool {
  claim if @preference != other.preference { result == (@preference < other.preference) }
  claim if @preference == other.preference { result == (@source < other.source) }

  (@preference, @source) < (other.preference, other.source)
}

// The best comes first, and no source has two.
pub spec fn is_ranked(routes: [Route]) -> Bool {
  every j in 0..routes.size {
    every i in 0..j {
      routes[i].beats(routes[j]) and routes[i].source != routes[j].source
    }
  }
}

// The routes that compete for one prefix.
pub type Candidates { pub readonly ranked: List<Route> }
  claim is_ranked(@ranked)

pub fn Candidates.new() -> Candidates { Candidates { ranked: [] } }

pub spec fn Candidates.get(self, source: Source) -> Route? {
  opaque

  claim if result is some(route) { route.source == source and @ranked.has(route) }
  claim every route in @ranked { route.source != source or result == route }

  @ranked[try @ranked.find_where(route => route.source == source)]
}

// Adds a route, and returns the one from the same source that it replaces.
pub fn Candidates.put(edit self, route: Route) -> Route? {
  claim @ranked.has(route)
  claim every other in old @ranked { other.source == route.source or @ranked.has(other) }
  claim every other in @ranked { other == route or (old @ranked).has(other) }
  claim result == (old self).get(route.source)
  claim every source: Source {
    @get(source) == if source == route.source { route } else { (old self).get(source) }
  }

  replaced = @remove(route.source)
  @ranked.insert(@ranked.find_where(other => route.beats(other)) else @ranked.size, route)
  replaced
}

// Removes and returns the source's route, if it has one.
pub fn Candidates.remove(edit self, source: Source) -> Route? {
  claim every other in old @ranked { other.source == source or @ranked.has(other) }
  claim every other in @ranked { other.source != source and (old @ranked).has(other) }
  claim result == (old self).get(source)
  claim every other: Source {
    @get(other) == if other == source { none } else { (old self).get(other) }
  }

  removed = @ranked.remove(try @ranked.find_where(route => route.source == source))

  // Or each prefix would keep room for the most routes that it ever had.
  @ranked.shrink_to_fit()
  removed
}
