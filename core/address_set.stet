// A set of addresses that can list those in a prefix.

import sorted { SortedMap }
import ./prefixes { Address, Prefix, SortKey, are_adjacent, keys_tell_addresses_apart }

// The addresses are sorted, so those in a prefix are next to each other.
pub type AddressSet { by_key: SortedMap<SortKey, Address> }
  claim @by_key.is_valid()
  claim every entry in @by_key.entries() { entry.key == entry.value.sort_key() }

pub spec fn AddressSet.has(self, address: Address) -> Bool {
  opaque
  @by_key.has(address.sort_key())
}

pub fn AddressSet.new() -> AddressSet {
  claim every address: Address { not result.has(address) }

  AddressSet { by_key: SortedMap.new() }
}

pub fn AddressSet.add(edit self, address: Address) {
  // std's count of the entries could overflow, but only at 2^48 of them.
  claim never panics except [sorted.SortedMap.count_one_more]
  claim terminates
  claim every other: Address { @has(other) == (other == address or (old self).has(other)) }

  _ = @by_key.put(address.sort_key(), address)
}

pub fn AddressSet.remove(edit self, address: Address) {
  claim never panics
  claim terminates
  claim every other: Address { @has(other) == (other != address and (old self).has(other)) }

  _ = @by_key.remove(address.sort_key())
}

pub fn AddressSet.within(self, prefix: Prefix) -> List<Address> {
  claim never panics
  claim terminates
  claim every address in result { @has(address) }
  claim every address: Address {
    if @has(address) and prefix.covers(address) { result.has(address) }
  }

  onward = @by_key.iter().at_least(prefix.first.sort_key())
  spec entries = onward.entries()
  prove every address: Address {
    if @has(address) and prefix.covers(address) {
      any entry in entries { entry.value == address }
    }
  } by {
    are_adjacent(prefix, prefix.first, address)
    prove every entry in entries { entry.key != address.sort_key() or entry.value == address } by {
      keys_tell_addresses_apart(entry.value, address)
    }
  }

  var held = List<Address>()
  for entry in onward {
    invariant _rest.is_valid() and not _rest.is_reversed() and held.size <= entries.size
    invariant identical(_rest.entries(), entries[held.size..])
    invariant every i in 0..held.size { held[i] == entries[i].value }

    if not prefix.holds(entry.value) {
      prove every i in held.size..entries.size { not prefix.covers(entries[i].value) } by {
        are_adjacent(prefix, entry.value, entries[i].value)
      }

      break
    }

    held.push(entry.value)
  }

  held
}
