// Lemmas about following hops.

part of rules

// The limit in `outcome` is never what stops a path that would end.
pub proof fn limit_is_enough(winners: Winners, own: Prefix?, hop: Hop, lookups: Int) {
  require follow(winners, own, hop, lookups) is not none
  decreases max(lookups, 0)
  claim outcome(winners, own, hop) == follow(winners, own, hop, lookups)

  if lookups <= winners.size() {
    more_lookups_agree(winners, own, hop, lookups, winners.size())
  } else if follow(winners, own, hop, lookups - 1) is none {
    needs_as_many_winners(winners, own, hop, lookups, winners)
  } else {
    limit_is_enough(winners, own, hop, lookups - 1)
    more_lookups_agree(winners, own, hop, lookups - 1, lookups)
  }
}

proof fn more_lookups_agree(winners: Winners, own: Prefix?, hop: Hop, few: Int, many: Int) {
  require few <= many
  decreases max(few, 0)
  claim if follow(winners, own, hop, few) is some(exit) { follow(winners, own, hop, many) == exit }

  if few > 0
      and hop is :indirect(next_hop)
      and found(winners, own, next_hop.address) is some(next)
      and own != next {
    more_lookups_agree(winners, own, winners[next].hop, few - 1, many - 1)
  }
}

// Each lookup on a path finds a winner that's nearer the end, so none is found twice.
proof fn needs_as_many_winners(
  winners: Winners,
  own: Prefix?,
  hop: Hop,
  lookups: Int,
  nearer: Winners,
) {
  require follow(winners, own, hop, lookups) is not none
  require lookups <= 0 or follow(winners, own, hop, lookups - 1) is none
  require every prefix, route in winners {
    if lookups > 0 and follow(winners, own, route.hop, lookups - 1) is not none {
      nearer.has(prefix)
    }
  }

  decreases max(lookups, 0)
  claim lookups <= nearer.size()

  if lookups > 0
      and hop is :indirect(next_hop)
      and found(winners, own, next_hop.address) is some(next) {
    prove every prefix, route in winners {
      if lookups > 1 and follow(winners, own, route.hop, lookups - 2) is not none {
        nearer.without(next).has(prefix)
      }
    } by {
      more_lookups_agree(winners, own, route.hop, lookups - 2, lookups - 1)
    }

    needs_as_many_winners(winners, own, winners[next].hop, lookups - 1, nearer.without(next))
  }
}

// A hop leads where the winner that it finds does, if its floor allows that.
pub proof fn one_hop(winners: Winners, own: Prefix?, hop: Hop) {
  claim if hop is :direct(egress) { outcome(winners, own, hop) == :forward(egress) }
  claim if hop is :discard(kind) { outcome(winners, own, hop) == :discard(kind) }
  claim if hop is :indirect(next_hop) {
    outcome(winners, own, hop)
      == if found(winners, own, next_hop.address) is some(next)
          and next.length >= next_hop.floor
          and own != next
          and outcome(winners, own, winners[next].hop) is some(exit) {
            some(onward(next_hop.address, exit))
          } else {
            none
          }
  }

  if hop is :indirect(next_hop)
      and found(winners, own, next_hop.address) is some(next)
      and own != next {
    if next.length >= next_hop.floor and outcome(winners, own, winners[next].hop) is not none {
      limit_is_enough(winners, own, hop, winners.size() + 1)
    }
  }
}

// A floor only decides whether its hop leads anywhere, and never where.
pub proof fn lands(winners: Winners, next_hop: NextHop) {
  claim outcome(winners, none, :indirect(next_hop))
    == exit_within(landing(winners, next_hop.address), next_hop.floor)
}

// A winner's path that ends can't come back to its own prefix on the way.
pub proof fn never_comes_back(winners: Winners, own: Prefix) {
  require winners.has(own), outcome(winners, none, winners[own].hop) is not none
  claim outcome(winners, own, winners[own].hop) == outcome(winners, none, winners[own].hop)

  own_path_agrees(winners, own, winners.size())
}

// Nor does a winner's path that ends depend on which prefix is its own.
pub proof fn own_prefix_can_be_left_out(winners: Winners, own: Prefix) {
  require winners.has(own), outcome(winners, own, winners[own].hop) is not none
  claim outcome(winners, none, winners[own].hop) == outcome(winners, own, winners[own].hop)

  ending_path_agrees(winners, own, winners[own].hop, winners.size())
}

proof fn ending_path_agrees(winners: Winners, own: Prefix, hop: Hop, lookups: Int) {
  require winners.has(own), follow(winners, own, hop, lookups) is not none
  decreases max(lookups, 0)
  claim follow(winners, none, hop, lookups) == follow(winners, own, hop, lookups)

  if hop is :indirect(next_hop) and found(winners, own, next_hop.address) is some(next) {
    ending_path_agrees(winners, own, winners[next].hop, lookups - 1)
  }
}

proof fn own_path_agrees(winners: Winners, own: Prefix, lookups: Int) {
  require winners.has(own), follow(winners, none, winners[own].hop, lookups) is not none
  decreases max(lookups, 0)
  claim follow(winners, own, winners[own].hop, lookups)
    == follow(winners, none, winners[own].hop, lookups)

  hop = winners[own].hop
  if lookups > 0 and follow(winners, none, hop, lookups - 1) is not none {
    own_path_agrees(winners, own, lookups - 1)
    more_lookups_agree(winners, own, hop, lookups - 1, lookups)
    more_lookups_agree(winners, none, hop, lookups - 1, lookups)
  } else {
    shorter_path_agrees(winners, own, hop, lookups)
  }
}

// A path that's no longer than the winner's own is too short to go through it.
proof fn shorter_path_agrees(winners: Winners, own: Prefix, hop: Hop, lookups: Int) {
  require winners.has(own), follow(winners, none, hop, lookups) is not none
  require lookups <= 0 or follow(winners, none, winners[own].hop, lookups - 1) is none
  decreases max(lookups, 0)
  claim follow(winners, own, hop, lookups) == follow(winners, none, hop, lookups)

  if hop is :indirect(next_hop) and found(winners, none, next_hop.address) is some(next) {
    more_lookups_agree(winners, none, winners[own].hop, lookups - 2, lookups - 1)
    shorter_path_agrees(winners, own, winners[next].hop, lookups - 1)
  }
}

// Each of these targets finds the same route on both sides, and its hop stays among them.
pub spec fn look_alike(
  a: Winners,
  own_a: Prefix?,
  b: Winners,
  own_b: Prefix?,
  targets: SpecSet<Address>,
) -> Bool {
  every target: Address {
    if targets.has(target) { finds_alike(a, own_a, b, own_b, targets, target) }
  }
}

pub spec fn finds_alike(
  a: Winners,
  own_a: Prefix?,
  b: Winners,
  own_b: Prefix?,
  targets: SpecSet<Address>,
  target: Address,
) -> Bool {
  found(a, own_a, target) == found(b, own_b, target)
    and if found(a, own_a, target) is some(next) {
      (own_a == next) == (own_b == next)
        and if own_a != next { a[next] == b[next] and stays_in(targets, a[next].hop) }
    }
}

pub spec fn stays_in(targets: SpecSet<Address>, hop: Hop) -> Bool {
  if hop is :indirect(next_hop) { targets.has(next_hop.address) }
}

// A path depends on nothing but what its own lookups find.
pub proof fn paths_agree(
  a: Winners,
  own_a: Prefix?,
  b: Winners,
  own_b: Prefix?,
  targets: SpecSet<Address>,
  hop: Hop,
) {
  require look_alike(a, own_a, b, own_b, targets), stays_in(targets, hop)
  claim outcome(a, own_a, hop) == outcome(b, own_b, hop)

  lookups = a.size() + b.size()
  limited_paths_agree(a, own_a, b, own_b, targets, hop, lookups)
  unfold outcome(a, own_a, hop)
  more_lookups_agree(a, own_a, hop, a.size(), lookups)
  more_lookups_agree(b, own_b, hop, b.size(), lookups)
  if follow(a, own_a, hop, lookups) is not none { limit_is_enough(b, own_b, hop, lookups) }
}

pub proof fn landings_agree(a: Winners, b: Winners, targets: SpecSet<Address>, target: Address) {
  require look_alike(a, none, b, none, targets), targets.has(target)
  claim landing(a, target) == landing(b, target)

  paths_agree(a, none, b, none, targets, any_way_to(target))
}

proof fn limited_paths_agree(
  a: Winners,
  own_a: Prefix?,
  b: Winners,
  own_b: Prefix?,
  targets: SpecSet<Address>,
  hop: Hop,
  lookups: Int,
) {
  require look_alike(a, own_a, b, own_b, targets), stays_in(targets, hop)
  decreases max(lookups, 0)
  claim follow(a, own_a, hop, lookups) == follow(b, own_b, hop, lookups)

  if lookups > 0
      and hop is :indirect(next_hop)
      and found(a, own_a, next_hop.address) is some(next)
      and own_a != next {
    limited_paths_agree(a, own_a, b, own_b, targets, a[next].hop, lookups - 1)
  }
}

// No lookup of the address gets below this length.
pub spec fn has_min_length(winners: Winners, address: Address, length: u8) -> Bool {
  length <= address.width() and (length == 0 or winners.has(address.cover(length)))
}

pub proof fn lookups_agree(
  a: Winners,
  own_a: Prefix?,
  b: Winners,
  own_b: Prefix?,
  address: Address,
  min_length: u8,
) {
  require has_min_length(a, address, min_length)
  require every prefix: Prefix {
    if prefix.covers(address) and prefix.length >= min_length {
      a.get(prefix) == b.get(prefix) and (own_a == prefix) == (own_b == prefix)
    }
  }

  claim found(a, own_a, address) == found(b, own_b, address)
  claim if found(a, own_a, address) is some(prefix) { prefix.length >= min_length }
}

// A lookup that can't reach a prefix is the same whether or not that prefix is installed.
pub proof fn own_is_not_found(
  winners: Winners,
  own: Prefix,
  targets: SpecSet<Address>,
  address: Address,
  min_length: u8,
) {
  require has_min_length(winners, address, min_length),
    not (own.covers(address) and own.length >= min_length)
  require every _, route in winners { stays_in(targets, route.hop) }
  claim finds_alike(winners, none, winners, own, targets, address)

  // The two lookups only differ at `own`, which neither reaches.
  lookups_agree(winners, none, winners, own, address, min_length)
}

// If no winner's own interface is down, nor is the one at the end of any path.
pub proof fn stays_live(live: Set<Interface>, winners: Winners, own: Prefix?, hop: Hop) {
  require not is_dead(live, hop), every _, route in winners { not is_dead(live, route.hop) }
  claim if outcome(winners, own, hop) is some(:forward(egress)) { live.has(egress.interface) }

  limited_path_stays_live(live, winners, own, hop, winners.size())
}

proof fn limited_path_stays_live(
  live: Set<Interface>,
  winners: Winners,
  own: Prefix?,
  hop: Hop,
  lookups: Int,
) {
  require not is_dead(live, hop), every _, route in winners { not is_dead(live, route.hop) }
  decreases max(lookups, 0)
  claim if follow(winners, own, hop, lookups) is some(:forward(egress)) {
    live.has(egress.interface)
  }

  if lookups > 0
      and hop is :indirect(next_hop)
      and found(winners, own, next_hop.address) is some(next)
      and own != next {
    limited_path_stays_live(live, winners, own, winners[next].hop, lookups - 1)
  }
}

pub spec fn is_trap(winners: Winners, group: [Prefix]) -> Bool {
  every prefix in group {
    winners.get(prefix)?.hop is some(:indirect(next_hop))
      and found(winners, none, next_hop.address) is some(next)
      and group.has(next)
  }
}

pub proof fn never_ends(winners: Winners, group: [Prefix], start: Prefix) {
  require is_trap(winners, group), group.has(start)
  claim outcome(winners, none, winners[start].hop) is none

  limited_path_never_ends(winners, group, start, winners.size())
}

proof fn limited_path_never_ends(winners: Winners, group: [Prefix], start: Prefix, lookups: Int) {
  require is_trap(winners, group), group.has(start)
  decreases max(lookups, 0)
  claim follow(winners, none, winners[start].hop, lookups) is none

  if lookups > 0
      and winners[start].hop is :indirect(next_hop)
      and found(winners, none, next_hop.address) is some(next) {
    limited_path_never_ends(winners, group, next, lookups - 1)
  }
}

pub proof fn count_after_add(routes: Routes, added: Route) {
  claim every source: Source {
    count_for(routes.with_entry(added.key(), added), source)
      == count_for(routes, source) + Int(source == added.source and not routes.has(added.key()))
  }
}

pub proof fn count_after_withdrawal(routes: Routes, key: RouteKey) {
  claim every source: Source {
    count_for(routes.without(key), source)
      == count_for(routes, source) - Int(source == key.source and routes.has(key))
  }
}
