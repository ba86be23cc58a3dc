// A route table (a RIB, or routing information base) for a routing daemon in C. The daemon hands it
// batches of updates, and gets back the forwarding entries to add, replace or remove.

pub module

import sorted
import ./core/forwarding {
  Forwarding, are_all_real, are_forwards_first, are_forwards_ready, are_links_first,
  are_links_ready, are_removals_last, forwards, is_link, is_longest_match, replayed,
}
import ./core/limits { Limits }
import ./core/prefixes
import ./core/refusals { first_bad_update, keeps_limits, limits_are_kept, objection }
import ./core/routes
import ./core/rules { Routes, Winners, count_for, exit_by, exit_for, has_best }
import ./core/selection { Selector }
import ./core/updates { is_live_after, leaves_limit, limit_after, route_after, routes_after }

pub type Address = prefixes.Address
pub type Prefix = prefixes.Prefix
pub type Interface = forwarding.Interface
pub type Egress = forwarding.Egress
pub type Discard = forwarding.Discard
pub type Exit = forwarding.Exit
pub type Entry = forwarding.Entry
pub type Change = forwarding.Change
pub type Source = routes.Source
pub type NextHop = routes.NextHop
pub type Hop = routes.Hop
pub type Route = routes.Route
pub type RouteKey = routes.RouteKey
pub type Limit = limits.Limit
pub type Update = updates.Update
pub type Reason = refusals.Reason
pub type BadUpdate = refusals.BadUpdate

pub type Table { selector: Selector, forwarding: Forwarding, limits: Limits }
  claim @selector.is_settled()

  // Each prefix's winner is the best of its usable routes. core/rules.stet says what's usable.
  claim every prefix: Prefix { has_best(@routes(), @live_interfaces(), @winners(), prefix) }

  // The forwarding table has an entry for each winner, which is where its hops lead, and no other.
  claim every prefix: Prefix { @exits().get(prefix) == exit_for(@winners(), prefix) }
  claim every _, route in @routes() { route.prefix.is_well_formed() }

pub spec fn Table.routes(self) -> Routes { @selector.routes() }
pub spec fn Table.live_interfaces(self) -> Set<Interface> { @selector.live_interfaces }
pub spec fn Table.winners(self) -> Winners { @selector.winners }
pub spec fn Table.exits(self) -> Map<Prefix, Exit> { @forwarding.exits }
pub spec fn Table.limit(self, source: Source) -> u32? { @limits.get(source) }

// Returns a table with no routes or limits, and with every interface down.
export fn Table.new() -> Table {
  claim never panics
  claim terminates
  claim result.routes().is_empty() and result.live_interfaces().is_empty()
  claim result.forwarding.exits.is_empty() and result.limits.is_empty()

  Table { selector: Selector.new(), forwarding: Forwarding.new(), limits: Limits() }
}

// Makes the updates in order, and returns the difference between the forwarding tables before and
// after the whole batch. New entries with an interface and no gateway come first, then those with a
// gateway, then those that discard, and then removals.
export fn Table.apply(edit self, batch: [Update]) -> List<Change> fails BadUpdate {
  // The exception is std's count of the next hops, which would overflow at 2^48 of them.
  claim never panics except [sorted.SortedMap.count_one_more]
  claim terminates

  // Each route, each interface and each limit is as the batch last left it.
  claim if succeeds {
    every key: RouteKey {
      @routes().get(key) == route_after(batch, key, (old self).routes().get(key))
    }
  }

  claim if succeeds {
    every interface: Interface {
      @live_interfaces().has(interface)
        == is_live_after(batch, interface, (old self).live_interfaces().has(interface))
    }
  }

  claim if succeeds {
    every source: Source {
      @limit(source) == limit_after(batch, source, (old self).limit(source))
    }
  }

  // No update raises a source's count above the limit that it has at that point.
  claim if succeeds {
    identical(@routes(), routes_after(batch, (old self).routes()))
      and every at in 0..batch.size { keeps_limits((old self).routes(), old @limits, batch, at) }
  }

  // So a source never grows past its limit, whatever it sends, unless the batch sets or lifts that.
  claim every source: Source {
    if (old self).limit(source) is some(limit) and leaves_limit(batch, source) {
      count_for(@routes(), source) <= max(Int(limit), count_for((old self).routes(), source))
    }
  }

  // Applying the changes to the old forwarding table gives exactly the new one.
  claim if succeeds {
    every prefix: Prefix {
      replayed(old @forwarding.exits, result, prefix) == @forwarding.exits.get(prefix)
    }
  }

  // Only entries that really changed are reported, each of them once.
  claim if succeeds { are_all_real(old @forwarding.exits, result) }

  claim if succeeds {
    are_links_first(result) and are_forwards_first(result) and are_removals_last(result)
  }

  // When the daemon comes to an entry with a gateway, it already has all of the new table's entries
  // that have an interface and no gateway.
  claim if succeeds {
    are_links_ready(old @forwarding.exits, result, @forwarding.exits)
  }

  // When it comes to an entry that discards, it already has all of those that forward.
  claim if succeeds {
    are_forwards_ready(old @forwarding.exits, result, @forwarding.exits)
  }

  // A batch is only refused for a bad prefix or floor, or an add that's over its limit. It's told
  // of the first, and changes nothing.
  claim fails == any at in 0..batch.size {
    objection((old self).routes(), old @limits, batch, at) is not none
  }

  claim if fails BadUpdate { index, reason } {
    index < batch.size
      and objection((old self).routes(), old @limits, batch, index) == reason
      and every earlier in 0..index {
        objection((old self).routes(), old @limits, batch, earlier) is none
      }
  }

  claim if fails { identical(self, old self) }

  if first_bad_update(@selector.destinations, @limits, batch) is some(bad) { fail bad }
  proof limits_are_kept(@routes(), @limits, batch)

  var states = Map<Interface, Bool>()
  for at, update in batch {
    invariant @selector.is_valid() and identical(@selector.winners, (old self).winners())
    invariant every _, route in @selector.routes() { route.prefix.is_well_formed() }
    invariant identical(@selector.routes(), routes_after(batch[..at], (old self).routes()))
    invariant every interface: Interface {
      (states.get(interface) else @selector.live_interfaces.has(interface))
        == is_live_after(batch[..at], interface, (old self).live_interfaces().has(interface))
    }

    invariant every source: Source {
      @limits.get(source) == limit_after(batch[..at], source, (old self).limit(source))
    }

    match update {
      :add(route) => @selector.add(route)
      :withdraw(key) => @selector.withdraw(key)
      :interface_up(interface) => states[interface] = true
      :interface_down(interface) => states[interface] = false
      :set_limit(limit) => @limits[limit.source] = limit.max_routes
      :lift_limit(source) => _ = @limits.swap_remove(source)
    }
  }

  @selector.set_interfaces(states)
  @forwarding.update(@selector.settle())
}

// Returns the forwarding entry with the longest prefix that holds the address.
export fn Table.lookup(self, address: Address) -> Entry? {
  claim never panics
  claim terminates
  claim is_longest_match(@forwarding.exits, address, result)

  // That prefix has a usable route, and no longer one that holds the address does.
  claim if result is some(entry) {
    any _, route in @routes() {
      route.prefix == entry.prefix and exit_by(@live_interfaces(), @winners(), route) == entry.exit
    }
  }

  claim every _, route in @routes() {
    if route.prefix.holds(address) and exit_by(@live_interfaces(), @winners(), route) is not none {
      result is some(entry) and route.prefix.length <= entry.prefix.length
    }
  }

  @forwarding.lookup(address)
}

// Returns the route that won exactly this prefix, or none if it has no usable route.
export fn Table.winner(self, prefix: Prefix) -> Route? {
  claim never panics
  claim terminates
  claim result == @winners().get(prefix)

  // A prefix has a winner exactly when it has an entry.
  claim (result is not none) == @forwarding.exits.has(prefix)

  @selector.winner(prefix)
}

// Returns the whole forwarding table. Entries with an interface and no gateway come first, then
// those with a gateway, and then those that discard.
export fn Table.entries(self) -> List<Entry> {
  claim never panics
  claim terminates
  claim result.size == @forwarding.exits.size
  claim every entry in result { @forwarding.exits.get(entry.prefix) == entry.exit }
  claim every prefix, exit in @forwarding.exits { result.has(Entry { prefix, exit }) }
  claim every j in 0..result.size {
    every i in 0..j {
      (is_link(result[i].exit) or not is_link(result[j].exit))
        and (forwards(result[i].exit) or not forwards(result[j].exit))
    }
  }

  @forwarding.entries()
}
