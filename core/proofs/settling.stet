// Why `settle` leaves every prefix with the right winner, though it looks at only some of them.
//
// The targets that aren't stale are *clean*. Their paths only reach prefixes that keep their
// winners, so they stay as they were. The stale ones' paths stay in the region, and so go as the
// solution says. No path reaches any other prefix that's affected, so none of those is in a loop.
// A prefix that has a sure winner gets it whichever of those it is, whatever its other routes do.

part of selection

// One call of `settle`. The `planned` prefixes are those that were affected before any exit
// changed.
spec data Settling {
  before: Selector,
  planned: Set<Prefix>,
  plan: Plan,
  affected: Set<Prefix>,
  after: Selector,
  exits: Map<Prefix, Exit?>,
}

spec fn Settling.is_faithful(self) -> Bool {
  (was, now) = (@before.hops, @after.hops)
  @before.is_valid_but_for(@planned)
    and @before.is_plan(@plan, @planned)
    and identical(@after.routes(), @before.routes())
    and identical(@after.live_interfaces, @before.live_interfaces)
    and @after.edited.is_empty()
    and now.has_same_users(was)
    and keeps_relays_but_for(was, now, @planned)
    and (every _, routes in @plan.region.routes { are_relays(now, routes) })
    and (every address, _ in now.targets {
      if @plan.stale.has(address) {
        is_recorded(was, now, @plan, @affected, address)
      } else {
        is_left_alone(was, now, address)
      }
    })
    and is_subset(@planned, @affected)
    and (every prefix, _ in @plan.region.routes { @affected.has(prefix) })
    and (every prefix in @affected {
      @planned.has(prefix) or @plan.region.routes.has(prefix) or uses_stale(was, @plan, prefix)
    })
    and (every prefix: Prefix { @exits.has(prefix) == @affected.has(prefix) })
    and every prefix: Prefix { @after.has_chosen(@before, @plan, @exits, prefix) }
}

spec fn Settling.is_clean(self, address: Address) -> Bool {
  @before.hops.targets.has(address) and not @plan.stale.has(address)
}

proof fn settles(step: Settling) {
  require step.is_faithful()
  claim step.after.is_settled()
  claim every prefix: Prefix {
    exit_for(step.after.winners, prefix)
      == if step.exits.has(prefix) {
        step.exits[prefix]
      } else {
        exit_for(step.before.winners, prefix)
      }
  }

  prove step.after.is_indexed()
  prove every prefix: Prefix { step.after.has_right_winner(prefix) } by {
    winner_is_right(step, prefix)
  }

  prove every address: Address {
    if step.after.hops.is_resolved(address) { step.after.knows(address) }
  } by {
    target_is_known(step, address)
  }

  prove every _, route in step.after.routes() { step.after.tracks(route) } by {
    route_is_tracked(step, route)
  }
}

// What `has_chosen` comes to for one prefix.
proof fn new_winner(step: Settling, prefix: Prefix) {
  spec before = step.before
  spec after = step.after
  spec plan = step.plan
  spec winner = after.winners.get(prefix)

  require step.is_faithful()

  claim after.destinations.winner(prefix) == winner?.source
  claim if winner is some(best) {
    best.prefix == prefix
      and holds(before.routes(), best)
      and not is_dead(before.live_interfaces, best.hop)
  }

  claim if plan.region.routes.has(prefix) {
    winner == plan.solution.routes.get(prefix)
      and step.exits.get(prefix) == some(exit_for(plan.solution.routes, prefix))
  } else if step.exits.get(prefix) is some(exit) {
    is_first_with_exit(before.routes(), before.live_interfaces, after.hops, prefix, winner, exit)
  } else {
    winner == before.winners.get(prefix) and before.has_right_winner(prefix)
  }

  prove after.has_chosen(before, plan, step.exits, prefix)
  if step.exits.get(prefix) is some(exit) {
    unfold is_choice(after.routes(), after.live_interfaces, after.hops, plan, prefix, winner, exit)
  } else {
    prove before.has_right_winner(prefix)
  }
}

proof fn sure_winner_wins(step: Settling, prefix: Prefix, best: Route) {
  spec before = step.before
  spec plan = step.plan

  require step.is_faithful(), before.sure_winner(prefix) == best

  claim step.after.winners.get(prefix) == best
  claim step.planned.has(prefix) or before.winners.get(prefix) == best

  new_winner(step, prefix)
  rules.one_hop(before.winners, prefix, best.hop)
  rules.one_hop(plan.solution.routes, prefix, best.hop)
  if not step.planned.has(prefix) { prove before.has_right_winner(prefix) }
  if plan.region.routes.get(prefix) is some(routes) {
    prove before.are_contenders(prefix, routes)
    prove plan.region.has_terminal_route(prefix)
  }
}

// A prefix that a clean target sees keeps its winner, and has only clean targets, unless that
// winner is sure.
proof fn seen_by_clean(step: Settling, address: Address, prefix: Prefix) {
  spec before = step.before
  spec plan = step.plan

  require step.is_faithful(), step.is_clean(address), before.hops.sees(address, prefix)

  claim not step.planned.has(prefix)
  claim step.after.winners.get(prefix) == before.winners.get(prefix)
  claim if before.sure_winner(prefix) is some(best) {
    before.winners.get(prefix) == best
  } else {
    (plan.region.routes.has(prefix) or not step.affected.has(prefix))
      and every key, route in before.routes() {
        if route.prefix == prefix and route.hop.target() is some(next) {
          step.is_clean(next) and before.hops.has_relay(next, key)
        }
      }
  }

  prove not step.planned.has(prefix)
  if before.sure_winner(prefix) is some(best) {
    sure_winner_wins(step, prefix, best)
    return
  }

  prove before.hops.is_resolved(address) and not before.is_unseen(prefix)
  prove every key, route in before.routes() {
    if route.prefix == prefix and route.hop.target() is some(next) {
      step.is_clean(next) and before.hops.has_relay(next, key)
    }
  } by {
    prove before.tracks(route)
  }

  prove not uses_stale(before.hops, plan, prefix)
  prove before.has_right_winner(prefix)
  new_winner(step, prefix)
  if plan.region.routes.has(prefix) {
    prove describes(plan.solution.winners[prefix], plan.solution.routes, prefix)
    prove step.after.winners.get(prefix)?.source == before.winners.get(prefix)?.source
  }
}

// A prefix that a target of the region sees has the solution's winner.
proof fn seen_by_region(step: Settling, address: Address, prefix: Prefix) {
  spec region = step.plan.region

  require step.is_faithful(), region.matches.has(address)
  require prefix.covers(address), prefix.length >= region.matches[address].min_length

  claim region.routes.has(prefix) or not step.before.has_routes(prefix)
  claim step.after.winners.get(prefix) == step.plan.solution.routes.get(prefix)

  prove step.before.are_matches(address, region.matches[address])
  if step.before.has_routes(prefix) { prove region.matches[address].prefixes.has(prefix) }
  new_winner(step, prefix)
}

proof fn clean_paths_stay(step: Settling, own: Prefix?, start: NextHop) {
  spec was = step.before.winners
  spec now = step.after.winners

  require step.is_faithful(), step.is_clean(start.address)

  claim outcome(now, own, :indirect(start)) == outcome(was, own, :indirect(start))
  claim if own is none { landing(now, start.address) == landing(was, start.address) }

  clean =
    SpecSet.of(step.before.hops.targets.keys()).filter(address => not step.plan.stale.has(address))
  prove every address: Address { clean.has(address) == step.is_clean(address) }
  prove every address: Address {
    if clean.has(address) { rules.finds_alike(was, own, now, own, clean, address) }
  } by {
    min_length = step.before.hops.targets[address].min_length
    prove every prefix: Prefix {
      if prefix.covers(address) and prefix.length >= min_length {
        was.get(prefix) == now.get(prefix)
      }
    } by {
      seen_by_clean(step, address, prefix)
    }

    rules.lookups_agree(was, own, now, own, address, min_length)
    if rules.found(was, own, address) is some(next) {
      seen_by_clean(step, address, next)
      new_winner(step, next)
    }
  }

  rules.paths_agree(was, own, now, own, clean, :indirect(start))
  if own is none { rules.landings_agree(was, now, clean, start.address) }
}

proof fn region_paths_hold(step: Settling, own: Prefix?, hop: Hop) {
  spec region = step.plan.region
  spec solved = step.plan.solution.routes
  spec now = step.after.winners

  require step.is_faithful(), if hop.target() is some(start) { region.matches.has(start) }

  claim outcome(now, own, hop) == outcome(solved, own, hop)
  claim if own is none and hop.target() is some(start) {
    landing(now, start) == landing(solved, start)
  }

  targets = SpecSet.of(region.matches.keys())
  prove every address: Address {
    if targets.has(address) { rules.finds_alike(solved, own, now, own, targets, address) }
  } by {
    min_length = region.matches[address].min_length
    prove every prefix: Prefix {
      if prefix.covers(address) and prefix.length >= min_length {
        solved.get(prefix) == now.get(prefix)
      }
    } by {
      seen_by_region(step, address, prefix)
    }

    rules.lookups_agree(solved, own, now, own, address, min_length)
    if rules.found(solved, own, address) is some(next) and solved.get(next) is some(route) {
      prove region.routes[next].has(route)
      prove if route.hop.target() is some(further) { region.matches.has(further) }
    }
  }

  rules.paths_agree(solved, own, now, own, targets, hop)
  if own is none and hop.target() is some(start) {
    rules.landings_agree(solved, now, targets, start)
  }
}

proof fn target_is_known(step: Settling, address: Address) {
  require step.is_faithful(), step.after.hops.targets.has(address)
  claim step.after.hops.is_resolved(address) and step.after.knows(address)

  min_length = step.after.hops.targets[address].min_length
  if step.plan.stale.has(address) {
    prove is_recorded(step.before.hops, step.after.hops, step.plan, step.affected, address)
    prove step.plan.region.are_all_matches(address, step.plan.region.matches[address])
    region_paths_hold(step, none, rules.any_way_to(address))
    seen_by_region(step, address, address.cover(min_length))
  } else {
    prove is_left_alone(step.before.hops, step.after.hops, address)
    clean_paths_stay(step, none, NextHop { address, floor: 0 })
    seen_by_clean(step, address, address.cover(min_length))
  }
}

// A prefix outside the region, which has this route, can only be seen by clean targets.
proof fn only_clean_see(step: Settling, route: Route) {
  require step.is_faithful(),
    holds(step.before.routes(), route),
    not step.plan.region.routes.has(route.prefix)
  require step.before.sure_winner(route.prefix) is none
  claim step.after.is_unseen(route.prefix)
    or (not step.affected.has(route.prefix)
      and if route.hop.target() is some(next) {
        step.is_clean(next) and step.before.hops.has_relay(next, route.key())
      })

  prove every address: Address {
    if step.after.hops.sees(address, route.prefix) {
      not step.affected.has(route.prefix)
        and if route.hop.target() is some(next) {
          step.is_clean(next) and step.before.hops.has_relay(next, route.key())
        }
    }
  } by {
    if step.plan.stale.has(address) {
      seen_by_region(step, address, route.prefix)
    } else {
      seen_by_clean(step, address, route.prefix)
    }
  }
}

// A route of a prefix that no target sees leads where its target does.
proof fn unseen_has_no_loop(step: Settling, own: Prefix, start: NextHop) {
  spec hops = step.after.hops
  spec now = step.after.winners

  require step.is_faithful(), step.after.is_unseen(own), hops.targets.has(start.address)

  claim outcome(now, own, :indirect(start))
    == exit_within(hops.targets[start.address].landing, start.floor)

  targets = SpecSet.of(hops.targets.keys())
  prove every prefix, route in now { rules.stays_in(targets, route.hop) } by {
    new_winner(step, prefix)
    prove step.before.hops.has_user(route.hop, route.key())
  }

  prove every address: Address {
    if targets.has(address) { rules.finds_alike(now, none, now, own, targets, address) }
  } by {
    // No lookup gets below its min_length, ...
    target_is_known(step, address)

    // ... and `own` is below that or elsewhere, so installing it changes no lookup.
    rules.own_is_not_found(now, own, targets, address, hops.targets[address].min_length)
  }

  rules.paths_agree(now, none, now, own, targets, :indirect(start))
  target_is_known(step, start.address)
  rules.lands(now, start)
}

proof fn route_is_tracked(step: Settling, route: Route) {
  require step.is_faithful(), holds(step.before.routes(), route)
  claim step.after.tracks(route)

  if route.hop is :indirect(next_hop) {
    address = next_hop.address
    prove step.before.hops.has_user(route.hop, route.key())
    target_is_known(step, address)
    if step.before.sure_winner(route.prefix) is not none {
      sure_winner_stays(step.before, step.after, route.prefix)
    } else if step.plan.region.routes.get(route.prefix) is some(routes) {
      prove routes.has(route) and are_relays(step.after.hops, routes)
    } else {
      only_clean_see(step, route)
      if step.after.is_unseen(route.prefix) { unseen_has_no_loop(step, route.prefix, next_hop) }
    }
  }
}

// Each route leads where its prefix's winner was chosen to expect.
proof fn route_is_judged_rightly(step: Settling, route: Route) {
  spec before = step.before
  spec live = step.before.live_interfaces

  require step.is_faithful(), holds(before.routes(), route)
  require route.hop is not :indirect(_) or before.sure_winner(route.prefix) is none

  claim exit_by(live, step.after.winners, route)
    == if step.plan.region.routes.has(route.prefix) {
      exit_by(live, step.plan.solution.routes, route)
    } else if step.affected.has(route.prefix) {
      known_exit(live, step.after.hops, route.hop)
    } else {
      exit_by(live, before.winners, route)
    }

  if route.hop is :indirect(next_hop) {
    address = next_hop.address
    prove before.hops.has_target_user(next_hop, route.key())
    if step.plan.region.routes.get(route.prefix) is some(routes) {
      prove routes.has(route)
      region_paths_hold(step, route.prefix, route.hop)
    } else if step.affected.has(route.prefix) or not step.is_clean(address) {
      only_clean_see(step, route)
      unseen_has_no_loop(step, route.prefix, next_hop)
      if not step.affected.has(route.prefix) {
        prove before.tracks(route) and not before.hops.has_relay(address, route.key())
      }
    } else {
      clean_paths_stay(step, route.prefix, next_hop)
    }
  }
}

proof fn winner_is_right(step: Settling, prefix: Prefix) {
  spec live = step.before.live_interfaces
  spec now = step.after.winners

  require step.is_faithful()

  claim step.after.has_right_winner(prefix)
  claim exit_for(now, prefix)
    == if step.exits.has(prefix) {
      step.exits[prefix]
    } else {
      exit_for(step.before.winners, prefix)
    }

  new_winner(step, prefix)
  if step.before.sure_winner(prefix) is some(best) { sure_winner_wins(step, prefix, best) }
  if step.plan.region.routes.has(prefix) {
    prove describes(step.plan.solution.winners[prefix], step.plan.solution.routes, prefix)
  }

  if now.get(prefix) is some(best) { route_is_judged_rightly(step, best) }
  prove every _, route in step.before.routes() {
    if route.prefix == prefix and exit_by(live, now, route) is not none {
      now.get(prefix) is some(best) and not route.beats(best)
    }
  } by {
    if step.before.sure_winner(prefix) is none {
      route_is_judged_rightly(step, route)
      if step.plan.region.routes.get(prefix) is some(routes) { prove routes.has(route) }
    }
  }
}
