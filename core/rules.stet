// What it means for a route to be usable, and to win. None of this is built into the library: it's
// what the claims of the other modules are about, so it's meant to be read beside SPEC.md.

part proofs/rules

import ./forwarding { Egress, Exit, Interface }
import ./prefixes { Address, Prefix }
import ./routes { Hop, Landing, NextHop, Route, RouteKey, Source, exit_within }

// The routes that the daemon has added, and hasn't since replaced or withdrawn.
pub type Routes = SpecMap<RouteKey, Route>

pub spec fn holds(routes: Routes, route: Route) -> Bool { routes.get(route.key()) == route }

// A source's count is all of its routes, whether they win, lose or aren't usable.
pub spec fn count_for(routes: Routes, source: Source) -> Int {
  opaque

  claim result >= 0

  routes.keys().count(key => key.source == source)
}

// An add is within its source's limit if it replaces a route, or the source has room for one more.
pub spec fn is_within_limit(routes: Routes, added: Route, limit: u32?) -> Bool {
  max_routes = limit else return true
  routes.has(added.key()) or count_for(routes, added.source) < max_routes
}

// The route that won each prefix that has a winner.
pub type Winners = SpecMap<Prefix, Route>

// The longest prefix that holds the address and has a winner. A route is judged as if it were
// installed, so its `own` prefix counts as having one.
pub spec fn found(winners: Winners, own: Prefix?, address: Address) -> Prefix? {
  opaque

  claim if result is some(prefix) {
    prefix.covers(address) and (own == prefix or winners.has(prefix))
  }

  claim every other: Prefix {
    if other.covers(address) and (own == other or winners.has(other)) {
      result is some(prefix) and other.length <= prefix.length
    }
  }

  found_within(winners, own, address, address.width())
}

spec fn found_within(winners: Winners, own: Prefix?, address: Address, length: u8) -> Prefix? {
  require length <= address.width()
  decreases length
  claim if result is some(prefix) {
    prefix.covers(address) and (own == prefix or winners.has(prefix))
  }

  claim every other: Prefix {
    if other.covers(address) and other.length <= length and (own == other or winners.has(other)) {
      result is some(prefix) and other.length <= prefix.length
    }
  }

  prefix = address.cover(length)
  if own == prefix or winners.has(prefix) { return prefix }
  if length == 0 { none } else { found_within(winners, own, address, length - 1) }
}

// A target that's on the interface's own link becomes the gateway. A discard stays as it is.
pub spec fn onward(target: Address, exit: Exit) -> Exit {
  :forward(egress) = exit else return exit
  :forward(Egress { interface: egress.interface, gateway: egress.gateway else target })
}

// Follows a hop through the winners to a direct one or a discard. That's none if a lookup finds
// nothing, finds a prefix that's shorter than its own hop's floor, comes back to the `own` prefix,
// or would be one more than `lookups`.
pub spec fn follow(winners: Winners, own: Prefix?, hop: Hop, lookups: Int) -> Exit? {
  decreases max(lookups, 0)

  match hop {
    :direct(egress) => :forward(egress)
    :discard(kind) => :discard(kind)
    :indirect(NextHop { address, floor }) => {
      next = try found(winners, own, address)
      if next.length < floor or own == next or lookups <= 0 { return none }
      onward(address, try follow(winners, own, winners[next].hop, lookups - 1))
    }
  }
}

// Where a hop leads, or none if it loops or leads nowhere. A path with more lookups than there are
// winners has passed one of them twice.
pub spec fn outcome(winners: Winners, own: Prefix?, hop: Hop) -> Exit? {
  opaque
  follow(winners, own, hop, winners.size())
}

// What the routes that have this target share, whatever their floors.
pub spec fn landing(winners: Winners, target: Address) -> Landing? {
  opaque
  length = (try found(winners, none, target)).length
  Landing { length, exit: try outcome(winners, none, any_way_to(target)) }
}

pub spec fn any_way_to(address: Address) -> Hop { :indirect(NextHop { address, floor: 0 }) }

pub spec fn is_dead(live: Set<Interface>, hop: Hop) -> Bool {
  hop is :direct(egress) and not live.has(egress.interface)
}

// The exit that a route would give its prefix, or none if it isn't usable. The winners that its
// hops go through have to be usable too, so it's their own rule that keeps dead interfaces out.
pub spec fn exit_by(live: Set<Interface>, winners: Winners, route: Route) -> Exit? {
  if is_dead(live, route.hop) { none } else { outcome(winners, route.prefix, route.hop) }
}

// The prefix's winner is the best of its usable routes, and it has none only if none is usable.
pub spec fn has_best(
  routes: Routes,
  live: Set<Interface>,
  winners: Winners,
  prefix: Prefix,
) -> Bool {
  (if winners.get(prefix) is some(best) {
    best.prefix == prefix and holds(routes, best) and exit_by(live, winners, best) is not none
  })
    and every _, route in routes {
      if route.prefix == prefix and exit_by(live, winners, route) is not none {
        winners.get(prefix) is some(best) and not route.beats(best)
      }
    }
}

// What the forwarding table should have for a prefix.
pub spec fn exit_for(winners: Winners, prefix: Prefix) -> Exit? {
  outcome(winners, prefix, (try winners.get(prefix)).hop)
}
