// The routes that share a next hop's address, by their floors. When its lookup finds a prefix of
// another length, that only matters to the floors in between, and the rest needn't be visited.

import ./key_set { KeySet }
import ./routes { RouteKey }

pub type Users {
  // A floor with no routes is left out.
  pub readonly by_floor: Map<u8, KeySet> = Map(),
}

pub spec fn Users.has(self, floor: u8, key: RouteKey) -> Bool {
  @by_floor.get(floor) is some(users) and users.keys.has(key)
}

pub fn Users.new() -> Users {
  claim result.by_floor.is_empty()

  Users {}
}

pub fn Users.add(edit self, floor: u8, key: RouteKey) {
  claim never panics
  claim terminates
  claim every other_floor: u8 {
    every other: RouteKey {
      @has(other_floor, other)
        == ((other_floor == floor and other == key) or (old self).has(other_floor, other))
    }
  }

  @by_floor.get_or_insert(floor, KeySet.new()).add(key)
}

pub fn Users.remove(edit self, floor: u8, key: RouteKey) {
  proved require @has(floor, key)
  claim never panics
  claim terminates
  claim every other_floor: u8 {
    every other: RouteKey {
      @has(other_floor, other)
        == ((other_floor != floor or other != key) and (old self).has(other_floor, other))
    }
  }

  edit users = @by_floor[floor]
  users.remove(key)
  if users.keys.is_empty() {
    @by_floor.swap_remove(floor)

    // Or each next hop would keep room for the most floors that it ever had.
    @by_floor.shrink_to_fit()
  }
}
