// Holds the routes and the interfaces' states, and works out which exits an edit may have changed.
//
// A *target* is an indirect hop's address. In a real table, a million routes share a few thousand
// targets, and few prefixes hold one. Only those prefixes can be in a loop, so only they go through
// resolution. Any other takes its best route whose hop has an exit, and is left alone until it's
// edited or one of those exits changes.

import ./destinations { Destinations }
import ./forwarding { Exit, Interface }
import ./hops { Hops }
import ./prefixes { Address, Prefix }
import ./resolution { Matches, Region, Winner }
import ./routes { Hop, Route, RouteKey }

pub type Selector {
  destinations: Destinations = Destinations.new(),
  live_interfaces: Set<Interface> = Set(),
  hops: Hops = Hops.new(),

  // The prefixes whose routes, or whose direct routes' interfaces, changed since `settle` last ran.
  edited: Set<Prefix> = Set(),
}

pub fn Selector.new() -> Selector { Selector {} }

pub fn Selector.add(edit self, route: Route) {
  replaced = @destinations.put(route)
  if replaced == route { return }
  if replaced is some(previous) { @hops.unlink(previous) }
  @hops.link(route)
  @edited.add(route.prefix)
}

pub fn Selector.withdraw(edit self, key: RouteKey) {
  route = @destinations.remove(key) else return
  @hops.unlink(route)
  @edited.add(key.prefix)
}

pub fn Selector.set_interface(edit self, interface: Interface, is_live: Bool) {
  if @live_interfaces.has(interface) == is_live { return }
  if is_live { @live_interfaces.add(interface) } else { @live_interfaces.swap_remove(interface) }
  users = @hops.interface_users.get(interface) else return
  for user in users { @edited.add(user.prefix) }
}

// Returns the exit of every prefix that the edits since the last call may have affected.
pub fn Selector.settle(edit self) -> Map<Prefix, Exit?> {
  var affected = replace(edit @edited, Set()), stale = copy @hops.new_targets
  @spread(edit affected, edit stale)

  region = @gather_region(stale.keys())
  solution = region.resolve()
  winners = solution.winners
  for address, matches in region.matches {
    if not @hops.record(address, region.exit_of(address, solution), matches.min_length) { continue }
    for user in @hops.targets[address].users { affected.add(user.prefix) }
  }

  // `spread` doesn't find a prefix that has just got its first target, which may put it in a loop.
  for prefix, _ in winners { affected.add(prefix) }

  var exits = Map<Prefix, Exit?>()
  for prefix in affected {
    winner = if winners.has(prefix) { winners[prefix] } else { @first_with_exit(prefix) }
    @destinations.set_winner(prefix, winner?.source)
    exits[prefix] = winner?.exit
  }

  exits
}

// This is only up to date after `settle`.
pub fn Selector.winner(self, prefix: Prefix) -> Route? {
  source = try @destinations.winner(prefix)
  @destinations.ranked(prefix).first_where(route => route.source == source)
}

// Adds each target whose path could go through an affected prefix, and its relays' prefixes.
fn Selector.spread(self, edit affected: Set<Prefix>, edit stale: Set<Address>) {
  var pending = affected.keys()
  while pending.pop() is some(prefix) {
    for address in @hops.targets_within(prefix) {
      target = @hops.targets[address]
      if prefix.length < target.min_length or not stale.add(address) { continue }
      for relay in target.relays {
        if affected.add(relay.prefix) { pending.push(relay.prefix) }
      }
    }
  }
}

// Returns the region of these targets and all that they depend on, and records those dependencies
// for `spread`.
fn Selector.gather_region(edit self, take pending: List<Address>) -> Region {
  var region = Region {}
  while pending.pop() is some(address) {
    if region.matches.has(address) { continue }
    (matches, min_length) = @possible_matches(address)

    for prefix in matches {
      if region.routes.has(prefix) { continue }
      contenders = @destinations.ranked(prefix)
        .filter(route => { route.hop is :indirect(_) or @is_direct_and_live(route.hop) })

      for route in contenders {
        :indirect(next) = route.hop else continue
        @hops.add_relay(next, route.key())
        pending.push(next)
      }

      region.routes[prefix] = contenders
    }

    region.matches[address] = Matches { prefixes: matches, min_length }
  }

  region
}

// Returns the prefixes that a lookup of the address could find, longest first, and the least length
// that it could get down to.
fn Selector.possible_matches(self, address: Address) -> (List<Prefix>, u8) {
  var matches = List<Prefix>()
  for length in reverse 0..address.width() + 1 {
    prefix = address.prefix(length)
    routes = @destinations.ranked(prefix)
    if routes.is_empty() { continue }
    matches.push(prefix)
    if routes.any(route => @is_direct_and_live(route.hop)) { return (matches, length) }
  }

  (matches, 0)
}

fn Selector.is_direct_and_live(self, hop: Hop) -> Bool {
  hop is :direct(exit) and @live_interfaces.has(exit.interface)
}

// This doesn't look for loops, so it's only for a prefix that no target's lookup could find.
fn Selector.first_with_exit(self, prefix: Prefix) -> Winner? {
  for route in @destinations.ranked(prefix) {
    if @exit_of(route.hop) is some(exit) { return Winner { source: route.source, exit } }
  }

  none
}

fn Selector.exit_of(self, hop: Hop) -> Exit? {
  match hop {
    :direct(exit) => if @live_interfaces.has(exit.interface) { exit } else { none }
    :indirect(address) => @hops.targets[address].exit
  }
}
