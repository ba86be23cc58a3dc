// Holds the routes and the interfaces' states, and works out which exits an edit may have changed.
//
// In a real table, a million routes share a few thousand targets (see `Hop.target`), and few
// prefixes hold one. Only those prefixes can be in a loop, so only they go through resolution. Any
// other takes its best route whose hop has an exit, and is left alone until it's edited or one of
// those exits changes.
//
// A *relay* is an indirect route that a target's path may go through. An edit spreads from a prefix
// to the targets in it, from those to their relays' prefixes, and so on. A target's other users
// are only visited if their exits change, and the edit goes no further from them.

part proofs/selection, proofs/settling

import sorted
import ./destinations { Destinations }
import ./forwarding { Exit, Interface }
import ./hops { Hops }
import ./prefixes { Address, Prefix, shorter_covers_too }
import ./region { Matches, Region, Solution, Winner, describes, go_on_alike, is_longest_first }
import ./resolution { resolve }
import ./routes { Hop, Landing, NextHop, Route, RouteKey, exit_within, is_ranked }
import ./rules {
  Routes, Winners, exit_by, exit_for, has_best, holds, is_dead, has_min_length, landing, outcome,
}
import ./users { Users }

pub type Selector {
  pub readonly destinations: Destinations,
  pub readonly live_interfaces: Set<Interface>,
  hops: Hops,

  // The prefixes whose routes, or whose direct routes' interfaces, changed since `settle` last ran.
  edited: Set<Prefix>,

  // The winners as they were when `settle` last ran.
  pub readonly winners: ProofOnly<Winners>,
}

pub spec fn Selector.routes(self) -> Routes { @destinations.routes }

// Every prefix that hasn't been edited has the right winner.
pub spec fn Selector.is_valid(self) -> Bool { @is_valid_but_for(@edited) }

pub spec fn Selector.is_settled(self) -> Bool { @is_valid() and @edited.is_empty() }

pub fn Selector.new() -> Selector {
  claim never panics
  claim result.is_settled() and result.routes().is_empty() and result.live_interfaces.is_empty()
  claim result.winners.is_empty()

  Selector {
    destinations: Destinations.new(),
    live_interfaces: Set(),
    hops: Hops.new(),
    edited: Set(),
    winners: proof_only(SpecMap<Prefix, Route>()),
  }
}

pub fn Selector.add(edit self, route: Route) {
  proved require @is_valid()
  claim never panics except [sorted.SortedMap.count_one_more]
  claim terminates
  claim @is_valid() and identical(@routes(), (old self).routes().with_entry(route.key(), route))
  claim identical(@live_interfaces, old @live_interfaces) and identical(@winners, old @winners)

  replaced = @destinations.put(route)
  if replaced == route {
    proof same_routes_stay_valid(old self, self)
    return
  }

  if replaced is some(previous) { @hops.remove_user(previous) }
  @hops.add_user(route)
  @edited.add(route.prefix)
  proof edit_stays_valid(old self, self, route.key())
}

pub fn Selector.withdraw(edit self, key: RouteKey) {
  proved require @is_valid()
  claim never panics
  claim terminates
  claim @is_valid() and identical(@routes(), (old self).routes().without(key))
  claim identical(@live_interfaces, old @live_interfaces) and identical(@winners, old @winners)

  route = @destinations.remove(key) else {
    proof same_routes_stay_valid(old self, self)
    return
  }

  @hops.remove_user(route)
  @edited.add(key.prefix)
  proof edit_stays_valid(old self, self, key)
}

// `states` says whether each of those interfaces is live. Each that changes costs as much as it has
// routes, so a batch gives just its last word on each.
pub fn Selector.set_interfaces(edit self, states: Map<Interface, Bool>) {
  proved require @is_valid()
  claim never panics
  claim terminates
  claim @is_valid()
    and identical(@routes(), (old self).routes())
    and identical(@winners, old @winners)
  claim every interface: Interface {
    @live_interfaces.has(interface)
      == (states.get(interface) else (old @live_interfaces).has(interface))
  }

  for interface, is_live in states {
    invariant @is_valid()
    invariant every other: Interface {
      is_done = states.has(other) and not _rest.has(other)
      @live_interfaces.has(other)
        == if is_done { states[other] } else { (old @live_interfaces).has(other) }
    }

    if @live_interfaces.has(interface) == is_live { continue }
    spec before = self
    if is_live { @live_interfaces.add(interface) } else { @live_interfaces.swap_remove(interface) }
    if @hops.interface_users.get(interface) is some(users) {
      add_prefixes(edit @edited, users.keys)
    }

    proof interface_change_stays_valid(before, self, interface)
  }
}

// Gives every prefix its best usable route, and returns the exit of each one that may have changed.
pub fn Selector.settle(edit self) -> Map<Prefix, Exit?> {
  proved require @is_valid()
  claim never panics
  claim terminates
  claim @is_settled()
  claim identical(@routes(), (old self).routes())
    and identical(@live_interfaces, old @live_interfaces)
  claim every prefix: Prefix {
    exit_for(@winners, prefix)
      == if result.has(prefix) { result[prefix] } else { exit_for(old @winners, prefix) }
  }

  var affected = replace(edit @edited, Set())
  spec before = self
  plan = @plan(edit affected)
  spec planned = affected
  prove every prefix, route in plan.solution.routes {
    route.prefix == prefix and holds(@routes(), route)
  }

  forget_relays(edit @hops, @destinations, plan.reached)
  spec trimmed = @hops
  prove keeps_relays_but_for(before.hops, trimmed, planned)
  record_targets(edit @hops, plan, edit affected)
  proof same_users_use_the_same(before.hops, trimmed, plan)
  record_relays(edit @hops, plan.region)
  spec recorded = affected
  for prefix, _ in plan.solution.winners {
    invariant every other: Prefix {
      affected.has(other)
        == (recorded.has(other) or (plan.region.routes.has(other) and not _rest.has(other)))
    }

    affected.add(prefix)
  }

  exits = @choose_winners(affected, plan)
  proof settles(Settling { before, planned, plan, affected, after: self, exits })
  exits
}

pub fn Selector.winner(self, prefix: Prefix) -> Route? {
  proved require @is_settled()
  claim never panics
  claim terminates
  claim result == @winners.get(prefix)

  source = try @destinations.winner(prefix)
  @destinations.ranked(prefix).first_where(route => route.source == source)
}

type Plan {
  // The targets whose paths may have changed.
  stale: Set<Address>,

  // The prefixes that the edits spread to, which weren't edited themselves.
  reached: List<Prefix>,

  // The part of the table that the stale targets depend on, and its winners.
  region: Region,
  solution: Solution,
}

// `affected` starts as the edited prefixes, and gains those that the edits spread to.
fn Selector.plan(self, edit affected: Set<Prefix>) -> Plan {
  proved require @is_valid_but_for(affected)
  claim never panics
  claim terminates
  claim @is_plan(result, affected) and gain_alike(old affected, affected, [], result.reached)

  // A plain copy would take as long as the most new targets that any batch has had.
  var stale = Set.of(@hops.new_targets.keys())
  var reached = List<Prefix>()
  loop {
    invariant @has_relays_of(stale, affected) and gain_alike(old affected, affected, [], reached)
    decreases @unaffected_count(affected)

    spec start = affected
    @spread(edit affected, edit stale, edit reached)
    region = @gather_region(stale.keys())
    solution = resolve(region)

    // `spread` doesn't find a prefix that has just got its first target, which may put it in a
    // loop. Other targets rely on the winners that it didn't find, so if one changes, it spreads
    // too.
    displaced = @displaced(solution, affected)
    if displaced.is_empty() { return Plan { stale, reached, region, solution } }

    prove region.routes.has(displaced[0]) and not start.has(displaced[0])
    affected.extend(displaced)
    reached.extend(displaced)
    proof fewer_are_unaffected(self, start, affected, displaced[0])
  }
}

// Adds each target whose path could go through an affected prefix, and its relays' prefixes.
// The prefixes that it adds become `reached` too.
fn Selector.spread(
  self,
  edit affected: Set<Prefix>,
  edit stale: Set<Address>,
  edit reached: List<Prefix>,
) {
  proved require @has_relays_of(stale, affected)
  claim never panics
  claim terminates
  claim @has_relays_of(stale, affected) and gain_alike(old affected, affected, old reached, reached)
  claim every prefix in affected { @has_targets_of(prefix, stale) }

  var pending = affected.keys()
  while pending.pop() is some(prefix) {
    invariant @has_relays_of(stale, affected)
      and gain_alike(old affected, affected, old reached, reached)
    invariant every other in affected { pending.has(other) or @has_targets_of(other, stale) }
    decreases (@hops.targets.size - stale.size, pending.size)

    spec stale_before = stale
    spec pending_before = pending
    addresses = @hops.targets_within(prefix)
    for at, address in addresses {
      invariant @has_relays_of(stale, affected)
        and gain_alike(old affected, affected, old reached, reached)
      invariant every other in affected {
        other == prefix or pending.has(other) or @has_targets_of(other, stale)
      }

      invariant every i in 0..at {
        stale.has(addresses[i]) or not @hops.sees(addresses[i], prefix)
      }

      invariant stale.size > stale_before.size
        or (stale.size == stale_before.size and pending.size == pending_before.size)

      state = @hops.targets[address]
      if prefix.length < state.min_length or not stale.add(address) { continue }
      queue_prefixes(edit affected, edit pending, edit reached, state.relays.keys)
    }

    proof fits_among_targets(@hops, stale.keys())
  }
}

fn add_prefixes(edit prefixes: Set<Prefix>, keys: Set<RouteKey>) {
  claim never panics
  claim terminates
  claim is_subset(old prefixes, prefixes) and every key in keys { prefixes.has(key.prefix) }
  claim every prefix in prefixes {
    (old prefixes).has(prefix) or any key in keys { key.prefix == prefix }
  }

  for key in keys { prefixes.add(key.prefix) }
}

// The prefixes that are new to the set become `pending` and `reached` too.
fn queue_prefixes(
  edit prefixes: Set<Prefix>,
  edit pending: List<Prefix>,
  edit reached: List<Prefix>,
  keys: Set<RouteKey>,
) {
  claim never panics
  claim terminates
  claim is_subset(old prefixes, prefixes) and every key in keys { prefixes.has(key.prefix) }
  claim every prefix in old pending { pending.has(prefix) }
  claim every prefix in prefixes { (old prefixes).has(prefix) or pending.has(prefix) }
  claim gain_alike(old prefixes, prefixes, old reached, reached)

  for key in keys {
    if not prefixes.add(key.prefix) { continue }
    pending.push(key.prefix)
    reached.push(key.prefix)
  }
}

// Returns the region of these targets and all that they depend on.
fn Selector.gather_region(self, take pending: List<Address>) -> Region {
  proved require @is_indexed() and every address in pending { @hops.targets.has(address) }
  claim never panics
  claim terminates
  claim result.is_closed()
    and result.falls_back_alike()
    and @is_part(result, [])
    and every address in pending { result.matches.has(address) }

  var region = Region {}
  while pending.pop() is some(address) {
    invariant @is_part(region, pending)
    invariant every start in old pending { region.matches.has(start) or pending.has(start) }
    decreases (@hops.targets.size - region.matches.size, pending.size)

    if region.matches.has(address) { continue }
    matches = @possible_matches(address)
    @gather_routes(edit region.routes, edit pending, matches.prefixes)
    region.matches[address] = matches
    proof fits_among_targets(@hops, region.matches.keys())
  }

  proof whole_part_is_closed(self, region)
  proof whole_part_falls_back_alike(self, region)
  region
}

// Adds the routes of the prefixes that are new to a region, and makes their targets `pending`.
fn Selector.gather_routes(
  self,
  edit routes: Map<Prefix, List<Route>>,
  edit pending: List<Address>,
  prefixes: [Prefix],
) {
  spec routes_before = old routes
  spec pending_before = old pending

  proved require @is_indexed()
  claim never panics
  claim terminates
  claim @has_gathered(routes_before, pending_before, routes, pending, prefixes)

  for at, prefix in prefixes {
    invariant @has_gathered(routes_before, pending_before, routes, pending, prefixes[..at])

    if routes.has(prefix) { continue }
    contenders = @contenders(prefix)
    queue_targets(edit pending, contenders)
    routes[prefix] = contenders
  }
}

// Returns the routes of a prefix that can make a difference to a search, best first.
fn Selector.contenders(self, prefix: Prefix) -> List<Route> {
  claim never panics
  claim terminates
  claim @are_contenders(prefix, result)

  // A best route that's terminal is a *sure winner*, which wins in the search's first round, and
  // for good. Behind any other, even a route that can never win decides when the better ones are
  // tried, and so may decide a loop.
  ranked = @destinations.ranked(prefix)
  best = ranked.first_where(route => not @is_dead(route.hop)) else return []
  if best.hop is not :indirect(_) { return [best] }
  ranked.filter(route => not @is_dead(route.hop))
}

fn queue_targets(edit pending: List<Address>, routes: [Route]) {
  claim never panics
  claim terminates
  claim every address in old pending { pending.has(address) }
  claim every route in routes {
    if route.hop.target() is some(address) { pending.has(address) }
  }

  claim every address in pending {
    (old pending).has(address) or any route in routes { route.hop.target() == address }
  }

  for route in routes {
    if route.hop.target() is some(address) { pending.push(address) }
  }
}

fn Selector.possible_matches(self, address: Address) -> Matches {
  claim never panics
  claim terminates
  claim @are_matches(address, result)

  var prefixes = List<Prefix>()
  for length in reverse 0..address.width() + 1 {
    invariant is_longest_first(prefixes) and @are_matches_from(address, prefixes, length)
    invariant every prefix in prefixes { not @has_terminal_route(prefix) }

    prefix = address.prefix(length)
    prove prefix == address.cover(length) by { unfold address.cover(length) }
    routes = @destinations.ranked(prefix)
    if routes.is_empty() { continue }
    prefixes.push(prefix)
    if routes.any(route => route.hop is not :indirect(_) and not @is_dead(route.hop)) {
      return Matches { prefixes, min_length: length }
    }
  }

  Matches { prefixes, min_length: 0 }
}

fn Selector.is_dead(self, hop: Hop) -> Bool {
  hop is :direct(egress) and not @live_interfaces.has(egress.interface)
}

// Returns the prefixes that the solution gives a new winner, though they seemed unaffected.
fn Selector.displaced(self, solution: Solution, affected: Set<Prefix>) -> List<Prefix> {
  claim never panics
  claim terminates
  claim every prefix in result { solution.winners.has(prefix) and not affected.has(prefix) }
  claim if result.is_empty() { @keeps_other_winners(solution, affected) }

  var displaced = List<Prefix>()
  for prefix, winner in solution.winners {
    if not affected.has(prefix) and winner?.source != @destinations.winner(prefix) {
      displaced.push(prefix)
    }
  }

  displaced
}

// Forgets the relays of the prefixes that a batch spread to. `record_relays` then lists again those
// that a path can still go through. If the rest stayed, later batches would keep spreading to them,
// on behalf of a route that's gone.
//
// Edited prefixes are spared, so that loads and one-route batches don't pay for this. A needless
// relay in one only costs time, and goes with the first batch that spreads to it.
fn forget_relays(edit hops: Hops, destinations: Destinations, reached: [Prefix]) {
  proved require every _, route in destinations.routes {
    if route.hop.target() is some(address) { hops.targets.has(address) }
  }

  claim never panics
  claim terminates
  claim only_removes_relays(old hops, hops, reached)

  for prefix in reverse reached {
    invariant only_removes_relays(old hops, hops, reached)

    for route in destinations.ranked(prefix) {
      if route.hop.target() is some(address) { hops.remove_relay(address, route.key()) }
    }
  }
}

// Records each stale target's landing, and adds the prefixes of the users whose exits that changes.
fn record_targets(edit hops: Hops, plan: Plan, edit affected: Set<Prefix>) {
  spec hops_before = old hops
  spec affected_before = old affected

  proved require plan.region.is_closed() and plan.region.is_solved_by(plan.solution)
  proved require every address in plan.stale {
    hops_before.targets.has(address) and plan.region.matches.has(address)
  }

  claim never panics
  claim terminates
  claim hops.has_same_users(hops_before) and keeps_relays(hops_before, hops)
  claim every address, _ in hops.targets {
    if plan.stale.has(address) {
      is_recorded(hops_before, hops, plan, affected, address)
    } else {
      is_left_alone(hops_before, hops, address)
    }
  }

  claim only_adds_users(hops_before, plan, affected_before, affected)

  for address in plan.stale {
    invariant hops.has_same_users(hops_before) and keeps_relays(hops_before, hops)
    invariant every other, _ in hops.targets {
      if plan.stale.has(other) and not _rest.has(other) {
        is_recorded(hops_before, hops, plan, affected, other)
      } else {
        is_left_alone(hops_before, hops, other)
      }
    }

    invariant only_adds_users(hops_before, plan, affected_before, affected)

    found = plan.region.landing_of(address, plan.solution)
    previous = hops.record(address, found, plan.region.matches[address].min_length)
    add_changed_users(edit affected, hops.targets[address].users, previous, found)
  }
}

fn add_changed_users(edit prefixes: Set<Prefix>, users: Users, was: Landing?, now: Landing?) {
  claim never panics
  claim terminates
  claim is_subset(old prefixes, prefixes)
  claim every floor: u8 {
    every key: RouteKey {
      if users.has(floor, key) and exit_within(was, floor) != exit_within(now, floor) {
        prefixes.has(key.prefix)
      }
    }
  }

  claim every prefix in prefixes {
    (old prefixes).has(prefix) or any floor: u8 {
      any key: RouteKey { users.has(floor, key) and key.prefix == prefix }
    }
  }

  for floor, routes in users.by_floor {
    if exit_within(was, floor) != exit_within(now, floor) {
      add_prefixes(edit prefixes, routes.keys)
    }
  }
}

// Records what a region's targets depend on, for `spread`.
fn record_relays(edit hops: Hops, region: Region) {
  proved require region.is_closed()
    and every address, _ in region.matches { hops.targets.has(address) }
  claim never panics
  claim terminates
  claim only_adds_relays(old hops, hops)
  claim every _, routes in region.routes { are_relays(hops, routes) }

  for _, routes in region.routes {
    invariant only_adds_relays(old hops, hops)

    spec start = hops
    for at, route in routes {
      invariant only_adds_relays(old hops, hops)
        and keeps_relays(start, hops)
        and are_relays(hops, routes[..at])

      if route.hop.target() is some(address) { hops.add_relay(address, route.key()) }
    }
  }
}

// Returns the exit of each of those prefixes.
fn Selector.choose_winners(edit self, affected: Set<Prefix>, plan: Plan) -> Map<Prefix, Exit?> {
  proved require @is_indexed() and plan.region.is_solved_by(plan.solution)
  proved require every prefix, route in plan.solution.routes {
    route.prefix == prefix and holds(@routes(), route)
  }

  claim never panics
  claim terminates
  claim identical(@routes(), (old self).routes()) and identical(@hops, old @hops)
  claim identical(@live_interfaces, old @live_interfaces) and identical(@edited, old @edited)
  claim every prefix: Prefix { result.has(prefix) == affected.has(prefix) }
  claim every prefix: Prefix { @has_chosen(old self, plan, result, prefix) }

  var exits = Map<Prefix, Exit?>()
  for prefix in affected {
    invariant identical(@routes(), (old self).routes())
    invariant every other: Prefix {
      exits.has(other) == (affected.has(other) and not _rest.has(other))
    }

    invariant every other: Prefix { @has_chosen(old self, plan, exits, other) }

    solved = plan.solution.winners
    winner = if solved.has(prefix) { solved[prefix] } else { @first_with_exit(prefix) }
    spec route = if winner is some(best) {
      @routes().get(RouteKey { prefix, source: best.source })
    } else {
      none
    }

    prove (route is none) == (winner is none)
      and is_choice(@routes(), @live_interfaces, @hops, plan, prefix, route, winner?.exit)
    @destinations.set_winner(prefix, winner?.source)
    @winners = proof_only(
      if route is some(best) { @winners.with_entry(prefix, best) } else { @winners.without(prefix) }
    )
    exits[prefix] = winner?.exit
  }

  exits
}

// Chooses for a prefix outside the region. This doesn't look for loops, and needn't. Either no
// target's lookup could find the prefix, so no path comes back to it, or it has a sure winner,
// which comes before all of its indirect routes.
fn Selector.first_with_exit(self, prefix: Prefix) -> Winner? {
  spec route = if result is some(best) {
    @routes().get(RouteKey { prefix, source: best.source })
  } else {
    none
  }

  proved require @is_indexed()
  claim never panics
  claim terminates
  claim (route is none) == (result is none)
  claim is_first_with_exit(@routes(), @live_interfaces, @hops, prefix, route, result?.exit)

  for candidate in @destinations.ranked(prefix) {
    if @exit_of(candidate.hop) is some(exit) { return Winner { source: candidate.source, exit } }
  }

  none
}

fn Selector.exit_of(self, hop: Hop) -> Exit? {
  match hop {
    :direct(egress) => if @live_interfaces.has(egress.interface) { :forward(egress) } else { none }
    :indirect(NextHop { address, floor }) => exit_within(@hops.targets[address].landing, floor)
    :discard(kind) => :discard(kind)
  }
}
