// A route table (a RIB, or routing information base) for a routing daemon in C. The daemon hands it
// batches of updates, and gets back the forwarding entries to add, replace or remove.

pub module

import ./core/forwarding { Forwarding, are_all_real, are_removals_last, is_longest_match, replayed }
import ./core/prefixes
import ./core/routes
import ./core/selection { Selector }

pub type Address = prefixes.Address
pub type Prefix = prefixes.Prefix
pub type Interface = forwarding.Interface
pub type Exit = forwarding.Exit
pub type Entry = forwarding.Entry
pub type Change = forwarding.Change
pub type Source = routes.Source
pub type Hop = routes.Hop
pub type Route = routes.Route
pub type RouteKey = routes.RouteKey

// `add` replaces any route that has the same prefix and source, and withdrawing a route that isn't
// there does nothing. An interface is down until it's reported up.
pub type Update =
  | add(Route)
  | withdraw(RouteKey)
  | interface_up(Interface)
  | interface_down(Interface)

// The update at `index` has a prefix that's longer than its address, or has a bit set past its
// length.
pub data BadPrefix { index: Size }

pub type Table { selector: Selector, forwarding: Forwarding }
  claim @selector.is_settled()

// Returns a table with no routes, and with every interface down.
export fn Table.new() -> Table {
  claim result.forwarding.exits.is_empty()

  Table { selector: Selector.new(), forwarding: Forwarding.new() }
}

// Makes the updates in order, and returns the difference between the forwarding tables before and
// after the whole batch. Removals come last.
export fn Table.apply(edit self, batch: [Update]) -> List<Change> fails BadPrefix {
  // Applying the changes to the old forwarding table gives exactly the new one.
  claim if succeeds {
    every prefix: Prefix {
      replayed(old @forwarding.exits, result, prefix) == @forwarding.exits.get(prefix)
    }
  }

  // Only entries that really changed are reported, each of them once.
  claim if succeeds { are_all_real(old @forwarding.exits, result) }

  claim if succeeds { are_removals_last(result) }

  // A batch is only refused for a bad prefix. It's told of the first, and changes nothing.
  claim fails == any update in batch { not is_well_formed(update) }
  claim if fails BadPrefix { index } {
    index < batch.size
      and not is_well_formed(batch[index])
      and every earlier in 0..index { is_well_formed(batch[earlier]) }
  }

  claim if fails { identical(self, old self) }

  if batch.find_where(has_bad_prefix) is some(index) { fail BadPrefix { index } }

  for update in batch {
    invariant @selector.is_valid()

    match update {
      :add(route) => @selector.add(route)
      :withdraw(key) => @selector.withdraw(key)
      :interface_up(interface) => @selector.set_interface(interface, is_live: true)
      :interface_down(interface) => @selector.set_interface(interface, is_live: false)
    }
  }

  @forwarding.update(@selector.settle())
}

// Returns the forwarding entry with the longest prefix that holds the address.
export fn Table.lookup(self, address: Address) -> Entry? {
  claim is_longest_match(@forwarding.exits, address, result)

  @forwarding.lookup(address)
}

// Returns the route that won exactly this prefix, or none if it has no usable route.
export fn Table.winner(self, prefix: Prefix) -> Route? { @selector.winner(prefix) }

// Returns the whole forwarding table, in no particular order.
export fn Table.entries(self) -> List<Entry> {
  claim result.size == @forwarding.exits.size
  claim every entry in result { @forwarding.exits.get(entry.prefix) == entry.exit }
  claim every prefix, exit in @forwarding.exits { result.has(Entry { prefix, exit }) }

  @forwarding.exits.map((prefix, exit) => Entry { prefix, exit })
}

spec fn is_well_formed(update: Update) -> Bool {
  match update {
    :add(route) => route.prefix.is_well_formed()
    :withdraw(key) => key.prefix.is_well_formed()
    :interface_up(_) | :interface_down(_) => true
  }
}

fn has_bad_prefix(update: Update) -> Bool {
  claim result == not is_well_formed(update)

  match update {
    :add(route) => not route.prefix.is_valid()
    :withdraw(key) => not key.prefix.is_valid()
    :interface_up(_) | :interface_down(_) => false
  }
}
