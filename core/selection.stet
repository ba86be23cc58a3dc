// Holds the routes and the interfaces' states, and works out which exits an edit may have changed.

import ./forwarding { Exit, Interface }
import ./prefixes { Prefix }
import ./routes { Candidates, Hop, Route, RouteKey }

pub type Selector {
  // A prefix with no routes is left out.
  candidates: Map<Prefix, Candidates> = Map(),
  live_interfaces: Set<Interface> = Set(),

  // The direct routes that name each interface, whether or not they win.
  interface_users: Map<Interface, Set<RouteKey>> = Map(),

  // The prefixes whose routes, or whose direct routes' interfaces, changed since `settle` last ran.
  edited: Set<Prefix> = Set(),
}

pub fn Selector.new() -> Selector { Selector {} }

pub fn Selector.add(edit self, route: Route) {
  replaced = @candidates.get_or_insert(route.prefix, Candidates.new()).put(route)
  if replaced == route { return }
  if replaced is some(previous) { @unlink(previous) }
  @link(route)
  @edited.add(route.prefix)
}

pub fn Selector.withdraw(edit self, key: RouteKey) {
  edit candidates = @candidates.get(key.prefix) else return
  route = candidates.remove(key.source) else return
  if candidates.ranked.is_empty() { @candidates.swap_remove(key.prefix) }
  @unlink(route)
  @edited.add(key.prefix)
}

pub fn Selector.set_interface(edit self, interface: Interface, is_live: Bool) {
  if @live_interfaces.has(interface) == is_live { return }
  if is_live { @live_interfaces.add(interface) } else { @live_interfaces.swap_remove(interface) }
  users = @interface_users.get(interface) else return
  for user in users { @edited.add(user.prefix) }
}

// Returns the exit of every prefix that the edits since the last call may have affected.
pub fn Selector.settle(edit self) -> Map<Prefix, Exit?> {
  var exits = Map<Prefix, Exit?>()
  for prefix in replace(edit @edited, Set()) { exits[prefix] = @best_exit(prefix) }
  exits
}

fn Selector.best_exit(self, prefix: Prefix) -> Exit? {
  for route in (try @candidates.get(prefix)).ranked {
    if @exit_of(route.hop) is some(exit) { return exit }
  }

  none
}

fn Selector.exit_of(self, hop: Hop) -> Exit? {
  match hop {
    :direct(exit) => if @live_interfaces.has(exit.interface) { exit } else { none }
  }
}

// Lists a route among the users of its hop.
fn Selector.link(edit self, route: Route) {
  match route.hop {
    :direct(exit) => @interface_users.get_or_insert(exit.interface, Set()).add(route.key())
  }
}

// Undoes `link`, and forgets a hop that has no users left.
fn Selector.unlink(edit self, route: Route) {
  match route.hop {
    :direct(exit) => {
      edit users = @interface_users[exit.interface]
      users.swap_remove(route.key())
      if users.is_empty() { @interface_users.swap_remove(exit.interface) }
    }
  }
}
