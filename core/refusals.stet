// Decides whether a batch is refused, before the table is touched.

part proofs/refusals

import ./destinations { Destinations }
import ./limits { DryRun, Limits }
import ./routes { Source }
import ./rules { Routes, count_after_add, count_after_withdrawal, count_for, is_within_limit }
import ./updates { Update, is_malformed, is_well_formed, leaves_limit, limit_after, routes_after }

// A `malformed` update has a prefix that's longer than its address, or has a bit set past its
// length. Or it has a floor that's longer than its next hop's address. Any other is `over_limit` if
// it would give a new route to a source that already has as many as its limit, or more.
pub type Reason = malformed | over_limit

// The first update that a batch is refused for.
pub data BadUpdate { index: Size, reason: Reason }

// What's wrong with one of a batch's updates, once those before it have been made. `held` and
// `limits` are as they were before the batch.
pub spec fn objection(held: Routes, limits: Limits, batch: [Update], at: Int) -> Reason? {
  require 0 <= at < batch.size

  if not is_well_formed(batch[at]) { return :malformed }
  :add(route) = batch[at] else return none
  limit = limit_after(batch[..at], route.source, limits.get(route.source))
  if is_within_limit(routes_after(batch[..at], held), route, limit) { none } else { :over_limit }
}

// If this update raises a source's count, the new count is within any limit that the source has.
pub spec fn keeps_limits(held: Routes, limits: Limits, batch: [Update], at: Int) -> Bool {
  require 0 <= at < batch.size

  every source: Source {
    before = count_for(routes_after(batch[..at], held), source)
    after = count_for(routes_after(batch[..at + 1], held), source)
    if limit_after(batch[..at], source, limits.get(source)) is some(limit) {
      after <= before or after <= limit
    }
  }
}

pub fn first_bad_update(destinations: Destinations, limits: Limits, batch: [Update]) -> BadUpdate? {
  spec held = destinations.routes

  claim never panics
  claim terminates
  claim if result is some(bad) {
    bad.index < batch.size and objection(held, limits, batch, bad.index) == bad.reason
  }

  claim every at in 0..(result?.index else batch.size) {
    objection(held, limits, batch, at) is none
  }

  var dry_run = start_dry_run(destinations, limits, batch)
  for index, update in batch {
    // The loop stops at the first objection.
    invariant every earlier in 0..index { objection(held, limits, batch, earlier) is none }
    invariant identical(dry_run.routes, routes_after(batch[..index], held))
    invariant is_watched(limits, batch, dry_run)
    invariant every source: Source {
      limit = limit_after(batch[..index], source, limits.get(source))
      if dry_run.watches(source) {
        dry_run.limit(source) == limit
      } else {
        limit is none or limits.has(source)
      }
    }

    if is_malformed(update) { return BadUpdate { index, reason: :malformed } }
    match update {
      :add(route) => {
        proof count_rises_slowly(batch[..index], held, route.source)
        is_allowed = dry_run.add(route, destinations)
        if not is_allowed { return BadUpdate { index, reason: :over_limit } }
      }
      :withdraw(key) => dry_run.withdraw(key, destinations)
      :set_limit(limit) => dry_run.set_limit(limit.source, limit.max_routes)
      :lift_limit(source) => dry_run.set_limit(source, none)
      :interface_up(_) | :interface_down(_) => {}
    }
  }

  none
}

// Watches each source that a limit could bind in this batch.
fn start_dry_run(destinations: Destinations, limits: Limits, batch: [Update]) -> DryRun {
  claim never panics
  claim terminates
  claim identical(result.start, destinations.routes)
    and identical(result.routes, destinations.routes)
  claim is_watched(limits, batch, result)
  claim every source: Source {
    not result.watches(source) or result.limit(source) == limits.get(source)
  }

  var dry_run = DryRun.new(destinations)
  for update in batch {
    source = match update {
      :add(route) if limits.has(route.source) => route.source
      :set_limit(limit) => limit.source
      else => continue
    }

    dry_run.watch(source, limits, destinations)
  }

  dry_run
}
