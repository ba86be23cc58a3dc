// Lemmas about the order of changes.

part of forwarding

// A prefix that ends up as a link can only have become one among the first changes.
proof fn links_are_ready(before: Map<Prefix, Exit>, changes: [Change], after: Map<Prefix, Exit>) {
  require are_links_first(changes)
  require every prefix: Prefix { replayed(before, changes, prefix) == after.get(prefix) }
  claim are_links_ready(before, changes, after)
}

proof fn forwards_are_ready(
  before: Map<Prefix, Exit>,
  changes: [Change],
  after: Map<Prefix, Exit>,
) {
  require are_forwards_first(changes)
  require every prefix: Prefix { replayed(before, changes, prefix) == after.get(prefix) }
  claim are_forwards_ready(before, changes, after)
}
