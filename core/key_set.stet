// A set of routes' keys that gives memory back as it empties. A plain Set never does, so each hop
// would keep room for the most routes that it ever had.

import ./routes { RouteKey }

pub type KeySet {
  pub readonly keys: Set<RouteKey> = Set(),

  // The most keys that it has had since it last shrank.
  peak: Size = 0,
}

pub fn KeySet.new() -> KeySet {
  claim result.keys.is_empty()

  KeySet {}
}

pub fn KeySet.add(edit self, key: RouteKey) {
  claim never panics
  claim terminates
  claim every other: RouteKey { @keys.has(other) == (other == key or (old @keys).has(other)) }

  @keys.add(key)
  @peak = max(@peak, @keys.size)
}

pub fn KeySet.remove(edit self, key: RouteKey) {
  claim never panics
  claim terminates
  claim every other: RouteKey {
    @keys.has(other) == (other != key and (old @keys).has(other))
  }

  @keys.swap_remove(key)

  // Shrinking takes as long as there are keys left, so it waits until more than that have gone.
  if @keys.size < @peak / 4 {
    @keys.shrink_to_fit()
    @peak = @keys.size
  }
}
