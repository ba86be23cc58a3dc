// The forwarding table, and the changes that keep a copy of it up to date.

part proofs/forwarding

import ./prefixes { Address, Prefix }

// The daemon's number for an interface, such as its ifindex.
pub type Interface = u32

// Where a packet is sent. With no gateway, its destination is on the interface's own link.
pub data Egress { interface: Interface, gateway: Address? }

// `drop` is silent, and `reject` has the kernel tell the sender.
pub type Discard = drop | reject

// What becomes of a packet.
pub type Exit = forward(Egress) | discard(Discard)

pub data Entry { prefix: Prefix, exit: Exit }

pub type Change = add(Entry) | replace(Entry) | remove(Prefix)

pub spec fn Change.prefix(self) -> Prefix {
  match self {
    :add(entry) | :replace(entry) => entry.prefix
    :remove(prefix) => prefix
  }
}

// The exit that the change leaves its prefix with.
pub spec fn Change.exit(self) -> Exit? {
  match self {
    :add(entry) | :replace(entry) => entry.exit
    :remove(_) => none
  }
}

// What a prefix's exit becomes when a caller applies the changes, in order, to its copy of `exits`.
pub spec fn replayed(exits: Map<Prefix, Exit>, changes: [Change], prefix: Prefix) -> Exit? {
  last = changes.last() else return exits.get(prefix)
  if last.prefix() != prefix { return replayed(exits, changes[..changes.size - 1], prefix) }
  last.exit()
}

// Each change makes a difference to `exits`, of the kind that it says, and no prefix has two.
pub spec fn are_all_real(exits: Map<Prefix, Exit>, changes: [Change]) -> Bool {
  (every change in changes { is_real(exits, change) }) and every j in 0..changes.size {
    every i in 0..j { changes[i].prefix() != changes[j].prefix() }
  }
}

pub spec fn is_real(exits: Map<Prefix, Exit>, change: Change) -> Bool {
  match change {
    :add(entry) => not exits.has(entry.prefix)
    :replace(entry) => exits.has(entry.prefix) and exits.get(entry.prefix) != entry.exit
    :remove(prefix) => exits.has(prefix)
  }
}

// A link's own entry is one that has an interface and no gateway.
pub spec fn is_link(exit: Exit?) -> Bool { exit is some(:forward(Egress { gateway: none, .. })) }

pub spec fn forwards(exit: Exit?) -> Bool { exit is some(:forward(_)) }

pub spec fn are_links_first(changes: [Change]) -> Bool {
  every j in 0..changes.size {
    every i in 0..j { is_link(changes[i].exit()) or not is_link(changes[j].exit()) }
  }
}

pub spec fn are_forwards_first(changes: [Change]) -> Bool {
  every j in 0..changes.size {
    every i in 0..j {
      forwards(changes[i].exit()) or not forwards(changes[j].exit())
    }
  }
}

pub spec fn are_removals_last(changes: [Change]) -> Bool {
  every j in 0..changes.size {
    every i in 0..j { changes[i] is not :remove(_) or changes[j] is :remove(_) }
  }
}

// A caller that applies the changes to its copy of `before` has each of `after`'s links, by the
// time that it comes to any change whose new entry has a gateway.
pub spec fn are_links_ready(
  before: Map<Prefix, Exit>,
  changes: [Change],
  after: Map<Prefix, Exit>,
) -> Bool {
  every at, change in changes {
    every prefix, exit in after {
      if forwards(change.exit()) and not is_link(change.exit()) and is_link(exit) {
        replayed(before, changes[..at], prefix) == exit
      }
    }
  }
}

// And it has each of `after`'s entries that forward, by the time that it comes to any that
// discards.
pub spec fn are_forwards_ready(
  before: Map<Prefix, Exit>,
  changes: [Change],
  after: Map<Prefix, Exit>,
) -> Bool {
  every at, change in changes {
    every prefix, exit in after {
      if change.exit() is some(:discard(_)) and forwards(exit) {
        replayed(before, changes[..at], prefix) == exit
      }
    }
  }
}

// `found` is the entry with the longest prefix that holds the address, or none if no prefix does.
pub spec fn is_longest_match(exits: Map<Prefix, Exit>, address: Address, found: Entry?) -> Bool {
  (if found is some(entry) {
    entry.prefix.holds(address) and exits.get(entry.prefix) == entry.exit
  })
    and every length: u8 {
      if length <= address.width() and exits.has(address.prefix(length)) {
        found is some(longest) and length <= longest.prefix.length
      }
    }
}

pub type Forwarding { pub readonly exits: Map<Prefix, Exit> }

pub fn Forwarding.new() -> Forwarding {
  claim result.exits.is_empty()

  Forwarding { exits: Map() }
}

// Changes are reported in groups, by the exit that they leave their prefix with. Links come first,
// since a kernel may refuse a gateway that it can't reach yet. Discards wait for all that forward,
// or an aggregate would swallow the traffic of the prefixes under it. Removals come last, so that
// traffic that moves to another prefix is never without an entry.
type Group = links | gateways | discards | removals

spec fn is_before(a: Group, b: Group) -> Bool { Int(a) < Int(b) }

table group_of(exit: Exit?) -> Group {
  some(:forward(Egress { gateway: none, .. })) => :links
  some(:forward(_))                            => :gateways
  some(:discard(_))                            => :discards
  none                                         => :removals
}

// Gives each prefix in `wanted` its exit, or no entry if that's none, and returns what changed.
pub fn Forwarding.update(edit self, wanted: Map<Prefix, Exit?>) -> List<Change> {
  claim every prefix: Prefix {
    @exits.get(prefix) == if wanted.has(prefix) { wanted[prefix] } else { (old @exits).get(prefix) }
  }

  claim every prefix: Prefix { replayed(old @exits, result, prefix) == @exits.get(prefix) }
  claim are_all_real(old @exits, result)
  claim are_links_first(result) and are_forwards_first(result) and are_removals_last(result)
  claim are_links_ready(old @exits, result, @exits)
  claim are_forwards_ready(old @exits, result, @exits)

  var changes = List<Change>()
  for done, group in Group.all {
    invariant every other: Prefix {
      is_done = wanted.has(other) and Int(group_of(wanted[other])) < done
      @exits.get(other) == if is_done { wanted[other] } else { (old @exits).get(other) }
    }

    invariant every change in changes {
      wanted.get(change.prefix()) == some(change.exit()) and Int(group_of(change.exit())) < done
    }

    invariant are_all_real(old @exits, changes)
    invariant are_links_first(changes)
      and are_forwards_first(changes)
      and are_removals_last(changes)

    for prefix, wanted_exit in wanted {
      invariant every other: Prefix {
        is_done = wanted.has(other)
          and Int(group_of(wanted[other])) < if _rest.has(other) { done } else { done + 1 }
        @exits.get(other) == if is_done { wanted[other] } else { (old @exits).get(other) }
      }

      invariant every change in changes {
        wanted.get(change.prefix()) == some(change.exit())
          and Int(group_of(change.exit()))
            < if _rest.has(change.prefix()) { done } else { done + 1 }
      }

      invariant are_all_real(old @exits, changes)
      invariant are_links_first(changes)
        and are_forwards_first(changes)
        and are_removals_last(changes)

      if group_of(wanted_exit) != group { continue }
      if wanted_exit is some(exit) {
        match @exits.put(prefix, exit) {
          none => changes.push(:add(Entry { prefix, exit }))
          some(previous) => if previous != exit { changes.push(:replace(Entry { prefix, exit })) }
        }
      } else if @exits.swap_remove(prefix) is not none {
        changes.push(:remove(prefix))
      }
    }
  }

  proof links_are_ready(old @exits, changes, @exits)
  proof forwards_are_ready(old @exits, changes, @exits)
  changes
}

pub fn Forwarding.lookup(self, address: Address) -> Entry? {
  claim is_longest_match(@exits, address, result)

  for length in reverse 0..address.width() + 1 {
    prefix = address.prefix(length)
    if @exits.get(prefix) is some(exit) { return Entry { prefix, exit } }
  }

  none
}

// Returns every entry, in the order of their groups.
pub fn Forwarding.entries(self) -> List<Entry> {
  claim never panics
  claim terminates
  claim result.size == @exits.size
  claim every entry in result { @exits.get(entry.prefix) == entry.exit }
  claim every prefix, exit in @exits { result.has(Entry { prefix, exit }) }
  claim every j in 0..result.size {
    every i in 0..j {
      not is_before(group_of(result[j].exit), group_of(result[i].exit))
    }
  }

  var entries = @exits.map((prefix, exit) => Entry { prefix, exit })
  links_end = move_group(edit entries, :links, start: 0)
  _ = move_group(edit entries, :gateways, start: links_end)
  entries
}

// Moves a group's entries to just after the `start` entries of earlier groups, and returns where
// they end.
fn move_group(edit entries: [Entry], group: Group, start: Size) -> Size {
  proved require start <= entries.size
  proved require every i, entry in entries { is_before(group_of(entry.exit), group) == (i < start) }
  claim never panics
  claim terminates
  claim is_permutation(entries, old entries) and start <= result <= entries.size
  claim every i in 0..start { entries[i] == (old entries)[i] }
  claim every i in start..entries.size {
    if i < result {
      group_of(entries[i].exit) == group
    } else {
      is_before(group, group_of(entries[i].exit))
    }
  }

  var end = start
  for at in start..entries.size {
    // Swaps neither lose an entry nor repeat one.
    invariant is_permutation(entries, old entries) and start <= end <= at

    // Of the entries seen so far, the group's are just those before `end`.
    invariant every i in start..at { (group_of(entries[i].exit) == group) == (i < end) }

    if group_of(entries[at].exit) == group {
      entries.swap(end, at)
      end += 1
    }
  }

  end
}
