// The updates that a daemon sends, and what a batch of them means. The spec functions aren't built
// into the library: they're what the claims of `Table.apply` are about.

import ./forwarding { Interface }
import ./limits { Limit }
import ./routes { Route, RouteKey, Source }
import ./rules { Routes }

// `add` replaces any route that has the same prefix and source, and withdrawing a route that isn't
// there does nothing. An interface is down until it's reported up. A source has no limit until one
// is set, and that binds only the adds after it.
pub type Update =
  | add(Route)
  | withdraw(RouteKey)
  | interface_up(Interface)
  | interface_down(Interface)
  | set_limit(Limit)
  | lift_limit(Source)

pub spec fn is_well_formed(update: Update) -> Bool {
  match update {
    :add(route) => route.prefix.is_well_formed()
      and if route.hop is :indirect(next_hop) {
        next_hop.floor <= if next_hop.address is :v4(_) { 32 } else { 128 }
      }
    :withdraw(key) => key.prefix.is_well_formed()
    :interface_up(_) | :interface_down(_) | :set_limit(_) | :lift_limit(_) => true
  }
}

pub fn is_malformed(update: Update) -> Bool {
  claim result == not is_well_formed(update)

  match update {
    :add(route) => not route.prefix.is_valid()
      or (route.hop is :indirect(next_hop) and next_hop.floor > next_hop.address.width())
    :withdraw(key) => not key.prefix.is_valid()
    :interface_up(_) | :interface_down(_) | :set_limit(_) | :lift_limit(_) => false
  }
}

// The route that a prefix and source have after a batch, if they had `before`.
pub spec fn route_after(batch: [Update], key: RouteKey, before: Route?) -> Route? {
  last = batch.last() else return before
  match last {
    :add(route) if route.prefix == key.prefix and route.source == key.source => route
    :withdraw(withdrawn) if withdrawn == key => none
    else => route_after(batch[..batch.size - 1], key, before)
  }
}

pub spec fn is_live_after(batch: [Update], interface: Interface, was_live: Bool) -> Bool {
  last = batch.last() else return was_live
  if last == :interface_up(interface) { return true }
  if last == :interface_down(interface) { return false }
  is_live_after(batch[..batch.size - 1], interface, was_live)
}

pub spec fn limit_after(batch: [Update], source: Source, before: u32?) -> u32? {
  last = batch.last() else return before
  match last {
    :set_limit(limit) if limit.source == source => limit.max_routes
    :lift_limit(lifted) if lifted == source => none
    else => limit_after(batch[..batch.size - 1], source, before)
  }
}

// All the routes after a batch, so that they can be counted.
pub spec fn routes_after(batch: [Update], before: Routes) -> Routes {
  claim every key: RouteKey { result.get(key) == route_after(batch, key, before.get(key)) }

  last = batch.last() else return before
  earlier = routes_after(batch[..batch.size - 1], before)
  match last {
    :add(route) => earlier.with_entry(route.key(), route)
    :withdraw(key) => earlier.without(key)
    else => earlier
  }
}

pub spec fn leaves_limit(batch: [Update], source: Source) -> Bool {
  every update in batch {
    update != :lift_limit(source) and if update is :set_limit(limit) { limit.source != source }
  }
}
