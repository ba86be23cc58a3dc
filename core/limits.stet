// Limits on how many routes a source may have. A refused batch has to change nothing, so its adds
// are counted in a dry run, before the table is touched.

import ./destinations { Destinations }
import ./routes { Route, RouteKey, Source }
import ./rules { Routes, count_after_add, count_after_withdrawal, count_for, is_within_limit }

// A source that has `max_routes` or more gets no new ones, but may replace those that it has.
pub data Limit { source: Source, max_routes: u32 }

// Each source's `max_routes`. A source with no limit is left out.
pub type Limits = Map<Source, u32>

type Quota { limit: u32?, count: Int }

// What a batch's updates so far would have done to the sources that are watched. The others cost it
// no memory, and no lookup in the table.
pub type DryRun {
  quotas: Map<Source, Quota> = Map(),

  // For each of their routes that the batch has added or withdrawn, whether it would be there.
  is_held: Map<RouteKey, Bool> = Map(),

  // The routes that the table has, and those that it would have by now.
  pub readonly start: ProofOnly<Routes>,
  pub readonly routes: ProofOnly<Routes>,
}
  claim every source, quota in @quotas { quota.count == count_for(@routes, source) }
  claim every key: RouteKey {
    if @quotas.has(key.source) {
      (@is_held.get(key) else @start.has(key)) == @routes.has(key)
    } else {
      not @is_held.has(key)
    }
  }

pub spec fn DryRun.watches(self, source: Source) -> Bool { @quotas.has(source) }
pub spec fn DryRun.limit(self, source: Source) -> u32? { (try @quotas.get(source)).limit }

pub spec fn DryRun.has_same_limits(self, other: DryRun) -> Bool {
  every source: Source {
    @watches(source) == other.watches(source) and @limit(source) == other.limit(source)
  }
}

pub fn DryRun.new(destinations: Destinations) -> DryRun {
  claim identical(result.start, destinations.routes) and identical(result.routes, result.start)
  claim every source: Source { not result.watches(source) }

  DryRun { start: proof_only(destinations.routes), routes: proof_only(destinations.routes) }
}

// A source has to be watched before the first update, if it has a limit at any of its adds.
pub fn DryRun.watch(edit self, source: Source, limits: Limits, destinations: Destinations) {
  proved require identical(@start, destinations.routes) and identical(@routes, @start)
  claim never panics
  claim terminates
  claim identical(@start, old @start) and identical(@routes, old @routes)
  claim every other: Source {
    if other == source and not (old self).watches(source) {
      @watches(other) and @limit(other) == limits.get(other)
    } else {
      @watches(other) == (old self).watches(other) and @limit(other) == (old self).limit(other)
    }
  }

  if @quotas.has(source) { return }
  @quotas[source] = Quota { limit: limits.get(source), count: destinations.count(source) }
}

// Returns whether the add is within its source's limit.
pub fn DryRun.add(edit self, route: Route, destinations: Destinations) -> Bool {
  proved require identical(@start, destinations.routes)
  proved require count_for(@routes, route.source) < Int.max_value()
  claim never panics
  claim terminates
  claim identical(@routes, (old @routes).with_entry(route.key(), route))
  claim identical(@start, old @start) and @has_same_limits(old self)
  claim result == is_within_limit(old @routes, route, @limit(route.source))

  key = route.key()
  proof count_after_add(@routes, route)
  @routes = proof_only(@routes.with_entry(key, route))
  edit quota = @quotas.get(key.source) else return true
  was_held = @is_held.put(key, true) else destinations.has(key)
  if was_held { return true }
  quota.count += 1
  limit = quota.limit else return true
  quota.count <= limit
}

pub fn DryRun.withdraw(edit self, key: RouteKey, destinations: Destinations) {
  proved require identical(@start, destinations.routes)
  claim never panics
  claim terminates
  claim identical(@routes, (old @routes).without(key))
  claim identical(@start, old @start) and @has_same_limits(old self)

  proof count_after_withdrawal(@routes, key)
  @routes = proof_only(@routes.without(key))
  edit quota = @quotas.get(key.source) else return
  was_held = @is_held.put(key, false) else destinations.has(key)
  if was_held { quota.count -= 1 }
}

pub fn DryRun.set_limit(edit self, source: Source, limit: u32?) {
  claim never panics
  claim terminates
  claim identical(@start, old @start) and identical(@routes, old @routes)
  claim every other: Source {
    @watches(other) == (old self).watches(other)
      and @limit(other)
        == if other == source and @watches(source) { limit } else { (old self).limit(other) }
  }

  if edit @quotas.get(source) is some(quota) { quota.limit = limit }
}
