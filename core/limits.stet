// Limits on how many routes a source may have. A refused batch has to change nothing, so its adds
// are counted in a dry run, before the table is touched.

import ./destinations { Destinations }
import ./routes { RouteKey, Source }

// A source that has `max_routes` or more gets no new ones, but may replace those that it has.
pub data Limit { source: Source, max_routes: u32 }

// Each source's `max_routes`. A source with no limit is left out.
pub type Limits = Map<Source, u32>

type Quota { limit: u32?, count: Int }

// What a batch's updates so far would have done to the sources that are watched. The others cost it
// no memory, and no lookup in the table.
pub type DryRun {
  quotas: Map<Source, Quota> = Map(),

  // For each of their routes that the batch has added or withdrawn, whether it would be there.
  is_held: Map<RouteKey, Bool> = Map(),
}

pub fn DryRun.new() -> DryRun { DryRun {} }

// A source has to be watched before its first update, if it has a limit at any of its adds.
pub fn DryRun.watch(edit self, source: Source, limits: Limits, destinations: Destinations) {
  if @quotas.has(source) { return }
  @quotas[source] = Quota { limit: limits.get(source), count: destinations.count(source) }
}

// Returns whether the add is within its source's limit.
pub fn DryRun.add(edit self, key: RouteKey, destinations: Destinations) -> Bool {
  edit quota = @quotas.get(key.source) else return true
  was_held = @is_held.put(key, true) else destinations.has(key)
  if was_held { return true }
  quota.count += 1
  limit = quota.limit else return true
  quota.count <= limit
}

pub fn DryRun.withdraw(edit self, key: RouteKey, destinations: Destinations) {
  edit quota = @quotas.get(key.source) else return
  was_held = @is_held.put(key, false) else destinations.has(key)
  if was_held { quota.count -= 1 }
}

pub fn DryRun.set_limit(edit self, source: Source, limit: u32?) {
  if edit @quotas.get(source) is some(quota) { quota.limit = limit }
}
