// What must never happen to a packet. These are said in terms of `winner` and `lookup`, and not of
// the definitions in core/rules.stet, so that a mistake in those would show up here.

import ./core/rules { found, never_ends, one_hop, own_prefix_can_be_left_out, stays_live }
import ./rib { Address, Discard, Prefix, Route, Table }

// No packet is sent to an interface that's down.
pub proof fn never_forwards_to_a_dead_interface(table: Table, address: Address) {
  claim if table.lookup(address)?.exit is some(:forward(egress)) {
    table.live_interfaces().has(egress.interface)
  }

  if table.lookup(address) is some(entry) {
    stays_live(
      table.live_interfaces(),
      table.winners(),
      entry.prefix,
      table.winners()[entry.prefix].hop,
    )
  }
}

// No group of winners has only next hops that are looked up within the group, as a loop would.
pub proof fn winners_never_loop(table: Table, group: [Prefix]) {
  require every prefix in group {
    table.winner(prefix)?.hop is some(:indirect(next_hop))
      and table.lookup(next_hop.address) is some(entry)
      and group.has(entry.prefix)
  }

  claim group.is_empty()

  if group.first() is some(first) {
    prove every prefix in group {
      table.winners().get(prefix)?.hop is some(:indirect(next_hop))
        and found(table.winners(), none, next_hop.address) is some(next)
        and group.has(next)
    }

    never_ends(table.winners(), group, first)
    own_prefix_can_be_left_out(table.winners(), first)
  }
}

// An entry is never out of date. It leaves the way that a packet for its winner's next hop would.
pub proof fn entries_follow_their_hops(table: Table, prefix: Prefix) {
  claim if table.winner(prefix) is some(winner) {
    table.exits().get(prefix) is some(exit) and match winner.hop {
      :direct(egress) => exit == :forward(egress)
      :discard(kind) => exit == :discard(kind)
      :indirect(next_hop) => table.lookup(next_hop.address) is some(next) and match next.exit {
        :forward(ahead) => exit is :forward(egress)
          and egress.interface == ahead.interface
          and egress.gateway == (ahead.gateway else next_hop.address)
        :discard(kind) => exit == :discard(kind)
      }
    }
  }

  if table.winner(prefix) is some(winner) {
    own_prefix_can_be_left_out(table.winners(), prefix)
    one_hop(table.winners(), none, winner.hop)
  }
}

// No winner's next hop is found in a prefix that's shorter than its floor. Each step of an entry's
// path is made by a winner, so this covers them all.
pub proof fn floors_are_never_broken(table: Table, prefix: Prefix) {
  claim if table.winner(prefix)?.hop is some(:indirect(next_hop)) {
    table.lookup(next_hop.address) is some(next) and next.prefix.length >= next_hop.floor
  }

  if table.winner(prefix) is some(winner) {
    own_prefix_can_be_left_out(table.winners(), prefix)
    one_hop(table.winners(), none, winner.hop)
  }
}

// An entry discards exactly when its winner's hops end at a discard route, and has that route's
// kind. `path` has the entry's prefix, and then each that a lookup finds on the way.
pub proof fn only_discard_routes_discard(table: Table, path: [Prefix], kind: Discard) {
  spec end = table.winner(path[path.size - 1])?.hop

  require not path.is_empty(), end is some(:direct(_) | :discard(_))
  require every at in 1..path.size {
    table.winner(path[at - 1])?.hop is some(:indirect(next_hop))
      and table.lookup(next_hop.address)?.prefix == path[at]
  }

  decreases path.size

  claim (table.exits().get(path[0]) == :discard(kind)) == (end == :discard(kind))

  entries_follow_their_hops(table, path[0])
  if path.size > 1 { only_discard_routes_discard(table, path[1..], kind) }
}

// A packet never lacks an entry, nor is given to a shorter prefix, while a route for it has a plain
// way out: a live interface, a discard, or a next hop on a longer prefix whose winner is one of
// those.
pub proof fn a_way_out_is_never_missed(table: Table, route: Route, address: Address) {
  require table.routes().get(route.key()) == route, route.prefix.holds(address)
  require match route.hop {
    :direct(egress) => table.live_interfaces().has(egress.interface)
    :discard(_) => true
    :indirect(next_hop) => table.lookup(next_hop.address) is some(next)
      and table.winner(next.prefix)?.hop is some(:direct(_) | :discard(_))
      and (next.prefix.length > route.prefix.length or not route.prefix.holds(next_hop.address))
      and next.prefix.length >= next_hop.floor
  }

  claim table.lookup(address) is some(entry) and entry.prefix.length >= route.prefix.length
  claim table.winner(route.prefix) is some(winner) and winner.preference <= route.preference

  one_hop(table.winners(), route.prefix, route.hop)

  prove rules.exit_by(table.live_interfaces(), table.winners(), route) is not none
}
