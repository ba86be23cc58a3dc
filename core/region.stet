// The part of the table that a batch has to resolve, and what it means for that to be solved.
// selection.stet gathers a region, and resolution.stet solves it.

import ./forwarding { Egress, Exit }
import ./prefixes { Address, Prefix }
import ./routes { Landing, Route, Source, is_ranked }
import ./rules { Winners, any_way_to, found, landing, one_hop, outcome, own_prefix_can_be_left_out }

// A part of the table that depends on nothing outside it.
pub data Region {
  // Each prefix's routes, best first, without the direct ones whose interface is down. If the best
  // is terminal, the rest may be left out too.
  routes: Map<Prefix, List<Route>> = Map(),
  matches: Map<Address, Matches> = Map(),
}

// The prefixes that a lookup of a target could find, longest first. It can't get below
// `min_length`, since the prefix of that length has a terminal route, and so always has a winner.
pub data Matches { prefixes: List<Prefix>, min_length: u8 }

pub data Winner { source: Source, exit: Exit }

pub data Solution { winners: Map<Prefix, Winner?>, routes: ProofOnly<Winners> }

pub spec fn Region.is_closed(self) -> Bool {
  (every prefix, routes in @routes {
    is_ranked(routes) and every route in routes {
      route.prefix == prefix and if route.hop.target() is some(target) { @matches.has(target) }
    }
  }) and every target, matches in @matches { @are_all_matches(target, matches) }
}

pub spec fn Region.are_all_matches(self, target: Address, matches: Matches) -> Bool {
  is_longest_first(matches.prefixes)
    and (every prefix: Prefix {
      matches.prefixes.has(prefix)
        == (prefix.covers(target) and prefix.length >= matches.min_length and @routes.has(prefix))
    })
    and matches.min_length <= target.width()
    and (matches.min_length == 0 or @has_terminal_route(target.cover(matches.min_length)))
}

pub spec fn is_longest_first(prefixes: [Prefix]) -> Bool {
  every j in 0..prefixes.size {
    every i in 0..j { prefixes[i].length > prefixes[j].length }
  }
}

// Lookups that pass over the same prefix go on to the same one.
pub spec fn Region.falls_back_alike(self) -> Bool {
  every _, a in @matches {
    every _, b in @matches { go_on_alike(a.prefixes, b.prefixes) }
  }
}

pub spec fn go_on_alike<T: Equal + Copy>(a: [T], b: [T]) -> Bool {
  every i in 0..a.size {
    every j in 0..b.size { a[i] != b[j] or a.get(i + 1) == b.get(j + 1) }
  }
}

// A *terminal* route is a discard, or a direct one on a live interface. It's always usable, though
// a better route may beat it.
pub spec fn Region.has_terminal_route(self, prefix: Prefix) -> Bool {
  @routes.get(prefix) is some(routes) and any route in routes { route.hop is not :indirect(_) }
}

// Each prefix's winner leads out, by the exit that's given for it, and no better route would.
pub spec fn Region.is_solved_by(self, solution: Solution) -> Bool {
  winners = solution.routes
  @is_anchored(winners)
    and (every prefix: Prefix { solution.winners.has(prefix) == @routes.has(prefix) })
    and (every prefix, _ in @routes { @has_no_better_route(winners, prefix) })
    and every prefix, winner in solution.winners { describes(winner, winners, prefix) }
}

// The winners are the region's own routes, and each prefix that has a terminal route has one.
pub spec fn Region.is_anchored(self, winners: Winners) -> Bool {
  (every prefix, route in winners { @routes.get(prefix) is some(routes) and routes.has(route) })
    and every prefix: Prefix {
      if @has_terminal_route(prefix) { winners.has(prefix) }
    }
}

pub spec fn Region.has_no_better_route(self, winners: Winners, prefix: Prefix) -> Bool {
  @routes.get(prefix) is some(routes) and every route in routes {
    if outcome(winners, prefix, route.hop) is not none {
      winners.get(prefix) is some(best) and not route.beats(best)
    }
  }
}

pub spec fn describes(winner: Winner?, winners: Winners, prefix: Prefix) -> Bool {
  given = winner else return not winners.has(prefix)
  winners.get(prefix) is some(route)
    and route.source == given.source
    and outcome(winners, prefix, route.hop) == given.exit
}

// Returns what a lookup of one of the region's targets finds.
pub fn Region.landing_of(self, target: Address, solution: Solution) -> Landing? {
  proved require @is_closed() and @is_solved_by(solution) and @matches.has(target)
  claim never panics
  claim terminates
  claim result == landing(solution.routes, target) by { unfold landing(solution.routes, target) }

  proof one_hop(solution.routes, none, any_way_to(target))
  for at, prefix in @matches[target].prefixes {
    invariant every i in 0..at { not solution.routes.has(@matches[target].prefixes[i]) }

    winner = solution.winners[prefix] else continue
    proof finds_first_match(self, solution.routes, none, target, at)
    proof own_prefix_can_be_left_out(solution.routes, prefix)
    return Landing { length: prefix.length, exit: toward(target, winner.exit) }
  }

  proof finds_first_match(self, solution.routes, none, target, @matches[target].prefixes.size)
  none
}

// Returns the exit of a hop to `target`, whose lookup found `exit`. A target that's on the
// interface's own link becomes the gateway.
pub fn toward(target: Address, exit: Exit) -> Exit {
  :forward(egress) = exit else return exit
  :forward(Egress { ..egress, gateway: egress.gateway else target })
}

// `at` is the position of the first match that has a winner, or else the number of matches.
pub proof fn finds_first_match(
  region: Region,
  winners: Winners,
  own: Prefix?,
  target: Address,
  at: Int,
) {
  spec prefixes = region.matches[target].prefixes

  require region.is_closed(), region.is_anchored(winners), region.matches.has(target)
  require if own is some(prefix) { region.routes.has(prefix) }
  require 0 <= at <= prefixes.size
  require every i in 0..at { own != prefixes[i] and not winners.has(prefixes[i]) }
  require at == prefixes.size or own == prefixes[at] or winners.has(prefixes[at])

  claim found(winners, own, target) == prefixes.get(at)
}
