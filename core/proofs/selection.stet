// What a Selector knows between batches, and why resolving only a part of the table is enough.

part of selection

spec fn Selector.is_valid_but_for(self, edited: Set<Prefix>) -> Bool {
  @is_indexed()
    and (every prefix: Prefix { edited.has(prefix) or @has_right_winner(prefix) })
    and (every address: Address {
      if @hops.is_resolved(address) { @knows(address) }
    })
    and every _, route in @routes() { edited.has(route.prefix) or @tracks(route) }
}

// Each route is among its hop's users, and a target has no other users.
spec fn Selector.is_indexed(self) -> Bool {
  (every key, route in @routes() { @hops.has_user(route.hop, key) }) and every next_hop: NextHop {
    every key: RouteKey {
      if @hops.has_target_user(next_hop, key) { @routes().get(key)?.hop == :indirect(next_hop) }
    }
  }
}

spec fn Selector.has_right_winner(self, prefix: Prefix) -> Bool {
  has_best(@routes(), @live_interfaces, @winners, prefix)
    and @destinations.winner(prefix) == @winners.get(prefix)?.source
}

spec fn Selector.knows(self, address: Address) -> Bool {
  @hops.targets.get(address) is some(state)
    and state.landing == landing(@winners, address)
    and has_min_length(@winners, address, state.min_length)
}

// An indirect route is a relay, unless another is sure to win, or no path can reach its prefix, and
// so it leads where its target does.
spec fn Selector.tracks(self, route: Route) -> Bool {
  :indirect(NextHop { address, floor }) = route.hop else return true
  @hops.is_resolved(address)
    and (@hops.has_relay(address, route.key())
      or @sure_winner(route.prefix) is not none
      or (@is_unseen(route.prefix)
        and outcome(@winners, route.prefix, route.hop)
          == exit_within(@hops.targets[address].landing, floor)))
}

// A prefix's best route that isn't on a dead interface, if that's terminal.
spec fn Selector.sure_winner(self, prefix: Prefix) -> Route? {
  opaque

  claim if result is some(best) { best.prefix == prefix and @is_sure_to_win(best) }
  claim every _, route in @routes() {
    if route.prefix == prefix and @is_sure_to_win(route) { result == route }
  }

  best = try @destinations.ranked(prefix).first_where(route => not @is_dead(route.hop))
  if best.hop is :indirect(_) { none } else { best }
}

spec fn Selector.is_sure_to_win(self, best: Route) -> Bool {
  holds(@routes(), best)
    and best.hop is not :indirect(_)
    and not is_dead(@live_interfaces, best.hop)
    and every _, route in @routes() {
      route.prefix != best.prefix or is_dead(@live_interfaces, route.hop) or not route.beats(best)
    }
}

spec fn Selector.is_unseen(self, prefix: Prefix) -> Bool {
  every address: Address {
    if @hops.is_resolved(address) { not @hops.sees(address, prefix) }
  }
}

spec fn is_subset(some_of: Set<Prefix>, all: Set<Prefix>) -> Bool {
  every prefix in some_of { all.has(prefix) }
}

// A set has only grown, and a list has gained just the prefixes that it did.
spec fn gain_alike(
  before: Set<Prefix>,
  after: Set<Prefix>,
  list_before: [Prefix],
  list_after: [Prefix],
) -> Bool {
  is_subset(before, after) and every prefix: Prefix {
    list_after.has(prefix)
      == (list_before.has(prefix) or (after.has(prefix) and not before.has(prefix)))
  }
}

// Edits.

// The prefix has the same routes on both sides, and the same ones are dead.
proof fn sure_winner_stays(before: Selector, after: Selector, prefix: Prefix) {
  require every key: RouteKey {
    if key.prefix == prefix {
      after.routes().get(key) == before.routes().get(key)
        and if before.routes().get(key) is some(route) {
          is_dead(after.live_interfaces, route.hop) == is_dead(before.live_interfaces, route.hop)
        }
    }
  }

  claim before.sure_winner(prefix) is none or after.sure_winner(prefix) is not none

  if before.sure_winner(prefix) is some(best) { prove after.is_sure_to_win(best) }
}

proof fn same_routes_stay_valid(before: Selector, after: Selector) {
  require before.is_valid(),
    identical(after, Selector { ..before, destinations: after.destinations })
  require every key: RouteKey { after.routes().get(key) == before.routes().get(key) }
  require every prefix: Prefix {
    after.destinations.winner(prefix) == before.destinations.winner(prefix)
  }

  claim after.is_valid()

  prove every prefix: Prefix { after.edited.has(prefix) or after.has_right_winner(prefix) } by {
    if not after.edited.has(prefix) { prove before.has_right_winner(prefix) }
  }

  prove every _, route in after.routes() {
    after.edited.has(route.prefix) or after.tracks(route)
  } by {
    sure_winner_stays(before, after, route.prefix)
  }
}

proof fn edit_stays_valid(before: Selector, after: Selector, key: RouteKey) {
  require before.is_valid(), after.hops.only_edits(before.hops, key)
  require identical(after.live_interfaces, before.live_interfaces),
    identical(after.winners, before.winners)
  require is_subset(before.edited, after.edited), after.edited.has(key.prefix)
  require every other: RouteKey {
    other == key or after.routes().get(other) == before.routes().get(other)
  }

  require every prefix: Prefix {
    prefix == key.prefix or after.destinations.winner(prefix) == before.destinations.winner(prefix)
  }

  require if after.routes().get(key) is some(route) { after.hops.has_user(route.hop, key) }
  require every next_hop: NextHop {
    if after.hops.has_target_user(next_hop, key) {
      after.routes().get(key)?.hop == :indirect(next_hop)
    }
  }

  claim after.is_valid()

  prove after.is_indexed()
  prove every prefix: Prefix { after.edited.has(prefix) or after.has_right_winner(prefix) } by {
    if not after.edited.has(prefix) { prove before.has_right_winner(prefix) }
  }

  prove every other, route in after.routes() {
    after.edited.has(route.prefix) or after.tracks(route)
  } by {
    if not after.edited.has(route.prefix) {
      sure_winner_stays(before, after, route.prefix)
      prove before.routes().get(other) == route
      prove before.tracks(route) and before.hops.has_user(route.hop, other)
    }
  }
}

proof fn interface_change_stays_valid(before: Selector, after: Selector, interface: Interface) {
  require before.is_valid()
  require identical(after, Selector {
    ..before,
    live_interfaces: after.live_interfaces,
    edited: after.edited,
  })

  require every other: Interface {
    other == interface or after.live_interfaces.has(other) == before.live_interfaces.has(other)
  }

  require is_subset(before.edited, after.edited)
  require every key: RouteKey {
    if before.hops.has_interface_user(interface, key) { after.edited.has(key.prefix) }
  }

  claim after.is_valid()

  prove every prefix: Prefix { after.edited.has(prefix) or after.has_right_winner(prefix) } by {
    if not after.edited.has(prefix) { prove before.has_right_winner(prefix) }
  }

  prove every _, route in after.routes() {
    after.edited.has(route.prefix) or after.tracks(route)
  } by {
    if not after.edited.has(route.prefix) { sure_winner_stays(before, after, route.prefix) }
  }
}

// Planning.

spec fn Selector.is_plan(self, plan: Plan, affected: Set<Prefix>) -> Bool {
  @has_relays_of(plan.stale, affected)
    and (every prefix in affected { @has_targets_of(prefix, plan.stale) })
    and (every address in plan.stale { plan.region.matches.has(address) })
    and @is_part(plan.region, [])
    and plan.region.is_closed()
    and plan.region.is_solved_by(plan.solution)
    and @keeps_other_winners(plan.solution, affected)
}

// The stale targets include the new ones, and the relays of the rest are affected.
spec fn Selector.has_relays_of(self, stale: Set<Address>, affected: Set<Prefix>) -> Bool {
  (every address in @hops.new_targets { stale.has(address) }) and every address in stale {
    @hops.targets.get(address) is some(state)
      and (@hops.new_targets.has(address)
        or every key in state.relays.keys { affected.has(key.prefix) })
  }
}

spec fn Selector.has_targets_of(self, prefix: Prefix, stale: Set<Address>) -> Bool {
  every address: Address {
    if @hops.sees(address, prefix) { stale.has(address) }
  }
}

spec fn Selector.keeps_other_winners(self, solution: Solution, affected: Set<Prefix>) -> Bool {
  every prefix, winner in solution.winners {
    affected.has(prefix) or winner?.source == @destinations.winner(prefix)
  }
}

spec fn Selector.has_routes(self, prefix: Prefix) -> Bool {
  opaque

  claim result == any _, route in @routes() { route.prefix == prefix }
  claim result == not @destinations.ranked(prefix).is_empty()

  @destinations.ranked(prefix).first() is not none
}

// They're all the routes that aren't on a dead interface, or just the one that's sure to win.
spec fn Selector.are_contenders(self, prefix: Prefix, contenders: [Route]) -> Bool {
  is_ranked(contenders)
    and (every route in contenders {
      route.prefix == prefix
        and holds(@routes(), route)
        and not is_dead(@live_interfaces, route.hop)
    })
    and if @sure_winner(prefix) is some(best) {
      contenders == [best]
    } else {
      every _, route in @routes() {
        route.prefix != prefix or is_dead(@live_interfaces, route.hop) or contenders.has(route)
      }
    }
}

spec fn Selector.are_matches(self, address: Address, matches: Matches) -> Bool {
  is_longest_first(matches.prefixes)
    and @are_matches_from(address, matches.prefixes, matches.min_length)
    and matches.min_length <= address.width()
    and (matches.min_length == 0 or @has_terminal_route(address.cover(matches.min_length)))
    and every prefix in matches.prefixes {
      prefix.length == matches.min_length or not @has_terminal_route(prefix)
    }
}

spec fn Selector.has_terminal_route(self, prefix: Prefix) -> Bool {
  any _, route in @routes() {
    route.prefix == prefix
      and route.hop is not :indirect(_)
      and not is_dead(@live_interfaces, route.hop)
  }
}

spec fn Selector.are_matches_from(self, address: Address, prefixes: [Prefix], length: Int) -> Bool {
  every prefix: Prefix {
    prefixes.has(prefix)
      == (prefix.covers(address) and prefix.length >= length and @has_routes(prefix))
  }
}

// The region is a copy of a part of the table, which lacks only the `pending` targets.
spec fn Selector.is_part(self, region: Region, pending: [Address]) -> Bool {
  (every address in pending { @hops.targets.has(address) })
    and (every address, matches in region.matches {
      @hops.targets.has(address)
        and @are_matches(address, matches)
        and every prefix in matches.prefixes { region.routes.has(prefix) }
    })
    and every prefix, routes in region.routes {
      @are_contenders(prefix, routes) and @has_routes(prefix) and every route in routes {
        if route.hop.target() is some(address) {
          region.matches.has(address) or pending.has(address)
        }
      }
    }
}

spec fn Selector.has_gathered(
  self,
  routes_before: Map<Prefix, List<Route>>,
  pending_before: [Address],
  routes: Map<Prefix, List<Route>>,
  pending: [Address],
  prefixes: [Prefix],
) -> Bool {
  (every prefix in prefixes { routes.has(prefix) })
    and (every prefix, contenders in routes_before { routes.get(prefix) == contenders })
    and (every address in pending_before { pending.has(address) })
    and (every address in pending { pending_before.has(address) or @hops.targets.has(address) })
    and every prefix, contenders in routes {
      routes_before.has(prefix)
        or (prefixes.has(prefix)
          and @are_contenders(prefix, contenders)
          and every route in contenders {
            if route.hop.target() is some(address) { pending.has(address) }
          })
    }
}

proof fn whole_part_is_closed(selector: Selector, region: Region) {
  require selector.is_part(region, [])
  claim region.is_closed()

  prove every address, matches in region.matches { region.are_all_matches(address, matches) } by {
    if matches.min_length != 0 {
      prove matches.prefixes.has(address.cover(matches.min_length))
      prove region.has_terminal_route(address.cover(matches.min_length))
    }
  }
}

proof fn whole_part_falls_back_alike(selector: Selector, region: Region) {
  require every address, matches in region.matches { selector.are_matches(address, matches) }
  claim region.falls_back_alike()

  prove every a, ours in region.matches {
    every b, theirs in region.matches { go_on_alike(ours.prefixes, theirs.prefixes) }
  } by {
    prove every i in 0..ours.prefixes.size {
      every j in 0..theirs.prefixes.size {
        if ours.prefixes[i] == theirs.prefixes[j] {
          ours.prefixes.get(i + 1) == theirs.prefixes.get(j + 1)
        }
      }
    } by {
      next_match_is_shared(selector, a, ours, i, b, theirs)
      next_match_is_shared(selector, b, theirs, j, a, ours)
    }
  }
}

// If the other lookup stopped short of it, that would be at a terminal route, which stops this one
// too.
proof fn next_match_is_shared(
  selector: Selector,
  address: Address,
  matches: Matches,
  at: Int,
  other: Address,
  others: Matches,
) {
  require selector.are_matches(address, matches), selector.are_matches(other, others)
  require 0 <= at < matches.prefixes.size, others.prefixes.has(matches.prefixes[at])
  claim if matches.prefixes.get(at + 1) is some(next) { others.prefixes.has(next) }

  if matches.prefixes.get(at + 1) is some(next) {
    shared = matches.prefixes[at]

    // The next match holds the other address too, and the prefix that stops its lookup holds this
    // one.
    shorter_covers_too(shared, next, address, other)
    shorter_covers_too(shared, other.cover(others.min_length), other, address)
  }
}

proof fn fits_among_targets(hops: Hops, addresses: [Address]) {
  require every address in addresses { hops.targets.has(address) }
  require every j in 0..addresses.size {
    every i in 0..j { addresses[i] != addresses[j] }
  }

  claim addresses.size <= hops.targets.size

  pigeonhole_in_range(
    addresses,
    address => hops.targets.position(address) else 0,
    0,
    hops.targets.size,
  )
}

spec fn Selector.unaffected_count(self, affected: Set<Prefix>) -> Int {
  @routes().keys().count(key => not affected.has(key.prefix))
}

proof fn fewer_are_unaffected(
  selector: Selector,
  before: Set<Prefix>,
  after: Set<Prefix>,
  added: Prefix,
) {
  require is_subset(before, after),
    after.has(added),
    not before.has(added),
    selector.has_routes(added)
  claim selector.unaffected_count(after) < selector.unaffected_count(before)
}

// Carrying out a plan.

spec fn is_recorded(
  before: Hops,
  after: Hops,
  plan: Plan,
  affected: Set<Prefix>,
  address: Address,
) -> Bool {
  after.is_resolved(address)
    and before.targets.has(address)
    and plan.region.matches.has(address)
    and after.targets[address].landing == landing(plan.solution.routes, address)
    and after.targets[address].min_length == plan.region.matches[address].min_length
    and every floor: u8 {
      exit_within(after.targets[address].landing, floor)
          == exit_within(before.targets[address].landing, floor)
        or every key: RouteKey {
          if before.has_target_user(NextHop { address, floor }, key) { affected.has(key.prefix) }
        }
    }
}

spec fn is_left_alone(before: Hops, after: Hops, address: Address) -> Bool {
  after.knows_the_same(before, address)
    and after.new_targets.has(address) == before.new_targets.has(address)
}

spec fn only_adds_users(hops: Hops, plan: Plan, before: Set<Prefix>, after: Set<Prefix>) -> Bool {
  is_subset(before, after)
    and every prefix in after { before.has(prefix) or uses_stale(hops, plan, prefix) }
}

spec fn uses_stale(hops: Hops, plan: Plan, prefix: Prefix) -> Bool {
  any address in plan.stale {
    any floor: u8 {
      any key: RouteKey {
        hops.has_target_user(NextHop { address, floor }, key) and key.prefix == prefix
      }
    }
  }
}

proof fn same_users_use_the_same(before: Hops, after: Hops, plan: Plan) {
  require after.has_same_users(before)
  claim every prefix: Prefix {
    if uses_stale(after, plan, prefix) { uses_stale(before, plan, prefix) }
  }
}

spec fn keeps_relays(before: Hops, after: Hops) -> Bool {
  every address: Address {
    every key: RouteKey {
      if before.has_relay(address, key) { after.has_relay(address, key) }
    }
  }
}

spec fn keeps_relays_but_for(before: Hops, after: Hops, prefixes: Set<Prefix>) -> Bool {
  every address: Address {
    every key: RouteKey {
      if before.has_relay(address, key) and not prefixes.has(key.prefix) {
        after.has_relay(address, key)
      }
    }
  }
}

spec fn only_removes_relays(before: Hops, after: Hops, prefixes: [Prefix]) -> Bool {
  after.has_same_users(before)
    and (every address: Address {
      every key: RouteKey {
        if before.has_relay(address, key) and not prefixes.has(key.prefix) {
          after.has_relay(address, key)
        }
      }
    })
    and every address, _ in after.targets { is_left_alone(before, after, address) }
}

spec fn only_adds_relays(before: Hops, after: Hops) -> Bool {
  after.has_same_users(before)
    and keeps_relays(before, after)
    and every address, _ in after.targets { is_left_alone(before, after, address) }
}

spec fn are_relays(hops: Hops, routes: [Route]) -> Bool {
  every route in routes {
    if route.hop.target() is some(address) { hops.has_relay(address, route.key()) }
  }
}

spec fn known_exit(live: Set<Interface>, hops: Hops, hop: Hop) -> Exit? {
  match hop {
    :direct(egress) => if live.has(egress.interface) { :forward(egress) } else { none }
    :indirect(NextHop { address, floor }) =>
      exit_within((try hops.targets.get(address)).landing, floor)
    :discard(kind) => :discard(kind)
  }
}

spec fn is_first_with_exit(
  routes: Routes,
  live: Set<Interface>,
  hops: Hops,
  prefix: Prefix,
  winner: Route?,
  exit: Exit?,
) -> Bool {
  (if winner is some(best) {
    best.prefix == prefix
      and holds(routes, best)
      and exit is not none
      and exit == known_exit(live, hops, best.hop)
  } else {
    exit is none
  })
    and every _, route in routes {
      if route.prefix == prefix and known_exit(live, hops, route.hop) is not none {
        winner is some(best) and not route.beats(best)
      }
    }
}

spec fn is_choice(
  routes: Routes,
  live: Set<Interface>,
  hops: Hops,
  plan: Plan,
  prefix: Prefix,
  winner: Route?,
  exit: Exit?,
) -> Bool {
  opaque
  if not plan.region.routes.has(prefix) {
    return is_first_with_exit(routes, live, hops, prefix, winner, exit)
  }

  winner == plan.solution.routes.get(prefix) and exit == exit_for(plan.solution.routes, prefix)
}

// A prefix that's given an exit gets the plan's winner, and any other keeps its own.
spec fn Selector.has_chosen(
  self,
  before: Selector,
  plan: Plan,
  exits: Map<Prefix, Exit?>,
  prefix: Prefix,
) -> Bool {
  if exits.get(prefix) is some(exit) {
    @destinations.winner(prefix) == @winners.get(prefix)?.source
      and is_choice(@routes(), @live_interfaces, @hops, plan, prefix, @winners.get(prefix), exit)
  } else {
    @destinations.winner(prefix) == before.destinations.winner(prefix)
      and @winners.get(prefix) == before.winners.get(prefix)
  }
}
