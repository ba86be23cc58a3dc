// Lemmas about the order of changes.

part of forwarding

proof fn links_are_ready(before: Map<Prefix, Exit>, changes: [Change], after: Map<Prefix, Exit>) {
  require are_links_first(changes)
  require every prefix: Prefix { replayed(before, changes, prefix) == after.get(prefix) }
  claim are_links_ready(before, changes, after)

  prove every at, change in changes {
    every prefix, exit in after {
      is_link(change.exit()) or not is_link(exit) or replayed(before, changes[..at], prefix) == exit
    }
  } by {
    link_came_earlier(before, changes, at, prefix)
  }
}

// A prefix that ends up as a link was one already, if none of the changes from `at` on makes one.
proof fn link_came_earlier(exits: Map<Prefix, Exit>, changes: [Change], at: Int, prefix: Prefix) {
  require 0 <= at <= changes.size
  claim if is_link(replayed(exits, changes, prefix))
      and every i in at..changes.size { not is_link(changes[i].exit()) } {
    replayed(exits, changes[..at], prefix) == replayed(exits, changes, prefix)
  }

  if at < changes.size {
    link_came_earlier(exits, changes[..changes.size - 1], at, prefix)
  }
}
