// Which routes use each next hop, and what's known about the indirect ones.

import sorted
import ./address_set { AddressSet }
import ./forwarding { Interface }
import ./key_set { KeySet }
import ./prefixes { Address, Prefix }
import ./routes { Hop, Landing, NextHop, Route, RouteKey }
import ./users { Users }

pub type Hops {
  // The direct routes that name each interface, whether or not they win.
  pub readonly interface_users: Map<Interface, KeySet>,

  // The targets in use.
  pub readonly targets: Map<Address, TargetState>,
  addresses: AddressSet,

  // The targets that have come into use, and haven't been resolved since.
  pub readonly new_targets: Set<Address>,
}
  claim every address: Address { @addresses.has(address) == @targets.has(address) }
  claim every address in @new_targets { @targets.has(address) }

// What's known about a target, and who uses it.
pub data TargetState {
  landing: Landing? = none,

  // The routes that have this target, whether or not they win.
  users: Users = Users.new(),

  // The users that another target's path may go through. A change to this target's path has to be
  // passed on to the targets in their prefixes. One that no path needs any more may stay for a
  // while, which only costs time.
  relays: KeySet = KeySet.new(),

  // A prefix that's shorter than this can't affect the target, since the one of this length has a
  // discard route or a direct one on a live interface, and so always has a winner.
  min_length: u8 = 0,
}

// A discard depends on nothing, so its routes needn't be listed.
pub spec fn Hops.has_user(self, hop: Hop, key: RouteKey) -> Bool {
  match hop {
    :direct(egress) => @has_interface_user(egress.interface, key)
    :indirect(next_hop) => @has_target_user(next_hop, key)
    :discard(_) => true
  }
}

pub spec fn Hops.has_interface_user(self, interface: Interface, key: RouteKey) -> Bool {
  opaque
  @interface_users.get(interface) is some(users) and users.keys.has(key)
}

pub spec fn Hops.has_target_user(self, next_hop: NextHop, key: RouteKey) -> Bool {
  @targets.get(next_hop.address) is some(state) and state.users.has(next_hop.floor, key)
}

pub spec fn Hops.has_relay(self, address: Address, key: RouteKey) -> Bool {
  @targets.get(address) is some(state) and state.relays.keys.has(key)
}

pub spec fn Hops.is_resolved(self, address: Address) -> Bool {
  @targets.has(address) and not @new_targets.has(address)
}

// A change to this prefix could change what a lookup of the target finds.
pub spec fn Hops.sees(self, address: Address, prefix: Prefix) -> Bool {
  prefix.covers(address)
    and @targets.get(address) is some(state)
    and prefix.length >= state.min_length
}

pub spec fn Hops.knows_the_same(self, before: Hops, address: Address) -> Bool {
  @targets.get(address) is some(now)
    and before.targets.get(address) is some(was)
    and now.landing == was.landing
    and now.min_length == was.min_length
}

// Nothing has changed that matters to any route but this one.
pub spec fn Hops.only_edits(self, before: Hops, edited: RouteKey) -> Bool {
  (every interface: Interface {
    every key: RouteKey {
      if key != edited and before.has_interface_user(interface, key) {
        @has_interface_user(interface, key)
      }
    }
  })
    and (every address: Address {
      if @is_resolved(address) {
        before.is_resolved(address) and @knows_the_same(before, address)
      }
    })
    and every next_hop: NextHop {
      every key: RouteKey {
        address = next_hop.address
        if key != edited {
          @has_target_user(next_hop, key) == before.has_target_user(next_hop, key)
            and if before.has_target_user(next_hop, key) and before.is_resolved(address) {
              @is_resolved(address) and @has_relay(address, key) == before.has_relay(address, key)
            }
        }
      }
    }
}

pub fn Hops.new() -> Hops {
  claim result.targets.is_empty()

  Hops { interface_users: Map(), targets: Map(), addresses: AddressSet.new(), new_targets: Set() }
}

// Lists a route among the users of its hop.
pub fn Hops.add_user(edit self, route: Route) {
  claim never panics except [sorted.SortedMap.count_one_more]
  claim terminates
  claim @only_edits(old self, route.key()) and @has_user(route.hop, route.key())
  claim every next_hop: NextHop {
    route.hop == :indirect(next_hop)
      or @has_target_user(next_hop, route.key())
        == (old self).has_target_user(next_hop, route.key())
  }

  match route.hop {
    :direct(egress) =>
      @interface_users.get_or_insert(egress.interface, KeySet.new()).add(route.key())
    :indirect(NextHop { address, floor }) => {
      edit state = @targets.get_or_insert(address, TargetState {})
      if state.users.by_floor.is_empty() {
        @addresses.add(address)
        @new_targets.add(address)
      }

      state.users.add(floor, route.key())
    }
    :discard(_) => {}
  }
}

// Undoes `add_user`, and forgets a hop that has no users left.
pub fn Hops.remove_user(edit self, route: Route) {
  proved require @has_user(route.hop, route.key())
  claim never panics
  claim terminates
  claim @only_edits(old self, route.key())
  claim every next_hop: NextHop {
    @has_target_user(next_hop, route.key())
      == (route.hop != :indirect(next_hop) and (old self).has_target_user(next_hop, route.key()))
  }

  match route.hop {
    :direct(egress) => {
      edit users = @interface_users[egress.interface]
      users.remove(route.key())
      if users.keys.is_empty() { @interface_users.swap_remove(egress.interface) }
    }
    :indirect(NextHop { address, floor }) => {
      edit state = @targets[address]
      state.users.remove(floor, route.key())
      state.relays.remove(route.key())
      if state.users.by_floor.is_empty() {
        @targets.swap_remove(address)
        @addresses.remove(address)
        @new_targets.swap_remove(address)
      }
    }
    :discard(_) => {}
  }
}

pub fn Hops.targets_within(self, prefix: Prefix) -> List<Address> {
  claim never panics
  claim terminates
  claim every address in result { @targets.has(address) }
  claim every address, _ in @targets {
    if prefix.covers(address) { result.has(address) }
  }

  @addresses.within(prefix)
}

pub spec fn Hops.has_same_users(self, before: Hops) -> Bool {
  identical(@interface_users, before.interface_users)
    and (every address: Address { @targets.has(address) == before.targets.has(address) })
    and every next_hop: NextHop {
      every key: RouteKey {
        @has_target_user(next_hop, key) == before.has_target_user(next_hop, key)
      }
    }
}

pub fn Hops.add_relay(edit self, address: Address, relay: RouteKey) {
  proved require @targets.has(address)
  claim never panics
  claim terminates
  claim @has_same_users(old self) and identical(@new_targets, old @new_targets)
  claim every other, _ in @targets { @knows_the_same(old self, other) }
  claim @has_relay(address, relay)
  claim every other: Address {
    every key: RouteKey {
      if (old self).has_relay(other, key) { @has_relay(other, key) }
    }
  }

  @targets[address].relays.add(relay)
}

pub fn Hops.remove_relay(edit self, address: Address, relay: RouteKey) {
  proved require @targets.has(address)
  claim never panics
  claim terminates
  claim @has_same_users(old self) and identical(@new_targets, old @new_targets)
  claim every other, _ in @targets { @knows_the_same(old self, other) }
  claim every other: Address {
    every key: RouteKey {
      if key != relay and (old self).has_relay(other, key) { @has_relay(other, key) }
    }
  }

  @targets[address].relays.remove(relay)
}

// Records what resolving a target found, and returns what it found before.
pub fn Hops.record(edit self, address: Address, landing: Landing?, min_length: u8) -> Landing? {
  proved require @targets.has(address)
  claim never panics
  claim terminates
  claim @has_same_users(old self) and result == (old @targets)[address].landing
  claim @targets[address].landing == landing and @targets[address].min_length == min_length
  claim every other, _ in @targets { other == address or @knows_the_same(old self, other) }
  claim every other: Address {
    @new_targets.has(other) == (other != address and (old @new_targets).has(other))
  }

  claim every other: Address {
    every key: RouteKey { @has_relay(other, key) == (old self).has_relay(other, key) }
  }

  @new_targets.swap_remove(address)
  edit state = @targets[address]
  state.min_length = min_length
  replace(edit state.landing, landing)
}
