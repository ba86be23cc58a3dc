// Why a batch that isn't refused keeps each source within its limit.

part of refusals

spec fn is_watched(limits: Limits, batch: [Update], dry_run: DryRun) -> Bool {
  every update in batch {
    match update {
      :add(route) => dry_run.watches(route.source) or not limits.has(route.source)
      :set_limit(limit) => dry_run.watches(limit.source)
      else => true
    }
  }
}

proof fn count_rises_slowly(batch: [Update], before: Routes, source: Source) {
  claim count_for(routes_after(batch, before), source) <= count_for(before, source) + batch.size

  if batch.last() is some(last) {
    earlier = batch[..batch.size - 1]
    count_rises_slowly(earlier, before, source)
    if last is :add(route) { count_after_add(routes_after(earlier, before), route) }
    if last is :withdraw(key) { count_after_withdrawal(routes_after(earlier, before), key) }
  }
}

pub proof fn limits_are_kept(held: Routes, limits: Limits, batch: [Update]) {
  require every at in 0..batch.size { objection(held, limits, batch, at) is none }

  claim every at in 0..batch.size { keeps_limits(held, limits, batch, at) }
  claim every source: Source {
    if limits.get(source) is some(limit) and leaves_limit(batch, source) {
      count_for(routes_after(batch, held), source) <= max(Int(limit), count_for(held, source))
    }
  } by {
    stays_within(held, limits, batch, source, batch.size)
  }

  prove every at in 0..batch.size { keeps_limits(held, limits, batch, at) } by {
    update_keeps_limits(held, limits, batch, at)
  }
}

proof fn update_keeps_limits(held: Routes, limits: Limits, batch: [Update], at: Int) {
  require 0 <= at < batch.size, objection(held, limits, batch, at) is none

  claim keeps_limits(held, limits, batch, at)

  before = routes_after(batch[..at], held)
  if batch[at] is :add(route) { count_after_add(before, route) }
  if batch[at] is :withdraw(key) { count_after_withdrawal(before, key) }
}

proof fn stays_within(held: Routes, limits: Limits, batch: [Update], source: Source, end: Int) {
  require 0 <= end <= batch.size,
    every at in 0..batch.size { keeps_limits(held, limits, batch, at) }
  decreases end

  claim if limits.get(source) is some(limit) and leaves_limit(batch, source) {
    limit_after(batch[..end], source, limits.get(source)) == limit
      and count_for(routes_after(batch[..end], held), source)
        <= max(Int(limit), count_for(held, source))
  }

  if end > 0 {
    stays_within(held, limits, batch, source, end - 1)
    prove keeps_limits(held, limits, batch, end - 1)
  }
}
