// Holds the table to the spec's words after every batch. The model is slow and plain, and calls
// none of the library's logic.

import random
import rib {
  Address, BadUpdate, Change, Discard, Egress, Entry, Exit, Hop, Interface, Limit, NextHop, Prefix,
  Reason, Route, RouteKey, Source, Table, Update,
}

// What the daemon has said, and its own copy of the forwarding table.
type Daemon {
  table: Table = Table.new(),
  routes: List<Route> = [],
  live: Set<Interface> = Set(),
  limits: Map<Source, u32> = Map(),
  kernel: Map<Prefix, Exit> = Map(),
}

fn holds(prefix: Prefix, address: Address) -> Bool {
  match (prefix.first, address) {
    (:v4(a), :v4(b)) => start_alike(a, b, prefix.length)
    (:v6(a), :v6(b)) => start_alike(a, b, prefix.length)
    else => false
  }
}

fn start_alike(a: [u8], b: [u8], bits: Int) -> Bool {
  (whole, rest) = (bits / 8, bits % 8)
  a[..whole] == b[..whole] and (rest == 0 or (a[whole] >> (8 - rest)) == (b[whole] >> (8 - rest)))
}

fn longest(winners: [Route], address: Address) -> Route? {
  winners.filter(route => holds(route.prefix, address)).max_by(route => route.prefix.length)
}

// Follows a route's hops through the winners. More hops than there are winners means a loop.
fn Daemon.follow(self, winners: [Route], route: Route) -> Exit? {
  var hop = route.hop, last_address: Address? = none
  for _ in 0..=winners.size {
    match hop {
      :direct(Egress { interface, gateway }) => {
        if not @live.has(interface) { return none }
        return :forward(Egress { interface, gateway: gateway else last_address })
      }
      :discard(kind) => return :discard(kind)
      :indirect(NextHop { address, floor }) => {
        next = try longest(winners, address)
        if next.prefix.length < floor { return none }
        last_address = address
        hop = next.hop
      }
    }
  }

  none
}

fn Daemon.note(edit self, update: Update) {
  match update {
    :add(added) => {
      @routes.retain(route => route.prefix != added.prefix or route.source != added.source)
      @routes.push(added)
    }
    :withdraw(key) =>
      @routes.retain(route => route.prefix != key.prefix or route.source != key.source)
    :interface_up(interface) => _ = @live.add(interface)
    :interface_down(interface) => _ = @live.swap_remove(interface)
    :set_limit(limit) => @limits[limit.source] = limit.max_routes
    :lift_limit(source) => _ = @limits.swap_remove(source)
  }
}

fn Daemon.send(edit self, batch: [Update]) {
  for update in batch { @note(update) }

  changes = @table.apply(batch)
  expect changes.map(group).is_sorted()
  entries = @table.entries()
  for change in changes {
    earlier = entries.filter(entry => entry_group(entry) < group(change))
    expect earlier.all(entry => @kernel.get(entry.prefix) == entry.exit)
    @install(change)
  }
}

// A batch's changes come in four groups.
fn group(change: Change) -> Int {
  match change {
    :add(entry) | :replace(entry) => entry_group(entry)
    :remove(_) => 4
  }
}

fn entry_group(entry: Entry) -> Int {
  match entry.exit {
    :forward(egress) => if egress.gateway is none { 1 } else { 2 }
    :discard(_) => 3
  }
}

fn Daemon.install(edit self, change: Change) {
  match change {
    :add(entry) | :replace(entry) => {
      before = @kernel.put(entry.prefix, entry.exit)
      expect (before is none) == (change is :add(_)) and before != entry.exit
    }
    :remove(prefix) => expect @kernel.swap_remove(prefix) is not none
  }
}

fn Daemon.check_rules(self, probes: [Address]) {
  expect Map.of(@table.entries(), entry => (entry.prefix, entry.exit)) == @kernel
  expect @table.entries().map(entry_group).is_sorted()

  // Each entry is where its winner's hops lead.
  winners = @kernel.keys().map(prefix => @table.winner(prefix) else panic("an entry has no winner"))
  for winner in winners {
    expect @routes.has(winner) and @follow(winners, winner) == @kernel[winner.prefix]
  }

  // Any other route is worse than its prefix's winner, or wouldn't work in the winner's place.
  for route in @routes {
    winner = winners.first_where(other => other.prefix == route.prefix)
    expect @table.winner(route.prefix) == winner
    if winner is some(best) and (best.preference, best.source) <= (route.preference, route.source) {
      continue
    }

    expect @follow(winners.filter(other => other.prefix != route.prefix) + [route], route) is none
  }

  for address in probes {
    expected = longest(winners, address)
      .map(route => Entry { prefix: route.prefix, exit: @kernel[route.prefix] })
    expect @table.lookup(address) == expected
  }
}

// A daemon that starts afresh, and learns the same routes in another order, gets the same table.
fn Daemon.check_restart(self, edit rng: random.Rng) {
  var batch = List<Update>(), restarted = Daemon {}
  for route in @routes { batch.push(:add(route)) }
  for interface in @live { batch.push(:interface_up(interface)) }
  rng.shuffle(edit batch)
  restarted.send(batch)

  expect restarted.kernel == @kernel
  for route in @routes {
    expect restarted.table.winner(route.prefix) == @table.winner(route.prefix)
  }
}

// The rules allow more than one table where routes loop only together. This is the search that
// NOTES.md says picks one, run on the whole table at once, with no memory of any batch.
fn Daemon.search(self) -> List<Route> {
  prefixes = Set.of(@routes.map(route => route.prefix)).keys().sorted_by(sort_order)
  reach = @reach(prefixes)
  var winners = List<Route>()
  _ = @improve_each(edit winners, reach, prefixes, prefixes)
  loop {
    farthest_first = prefixes.sorted_by(prefix => -distance(prefixes, winners, prefix))
    var moved = @improve_each(edit winners, reach, prefixes, farthest_first)
    if moved.is_empty() { return winners }
    while not moved.is_empty() {
      rerouted = prefixes.filter(prefix => comes_to(winners, prefix, moved))
      moved = @improve_each(edit winners, reach, prefixes, @waiting_on(rerouted, reach, prefixes))
    }
  }
}

// Tries these prefixes, and then those that wait on the ones that moved. Returns all that moved.
fn Daemon.improve_each(
  self,
  edit winners: List<Route>,
  reach: Reach,
  prefixes: [Prefix],
  round: [Prefix],
) -> List<Prefix> {
  var moved = List<Prefix>()
  for prefix in round {
    if @improve(edit winners, reach, prefix) { moved.push(prefix) }
  }

  if moved.is_empty() { return [] }
  moved + @improve_each(edit winners, reach, prefixes, @waiting_on(moved, reach, prefixes))
}

fn Daemon.waiting_on(self, changed: [Prefix], reach: Reach, prefixes: [Prefix]) -> List<Prefix> {
  waiting = @routes.filter(route => {
    route.hop is :indirect(next_hop) and reach[next_hop.address].any(prefix => changed.has(prefix))
  })

  prefixes.filter(prefix => waiting.any(route => route.prefix == prefix))
}

// Whether the way out from `start` passes one of the `marked` prefixes.
fn comes_to(winners: [Route], start: Prefix, marked: [Prefix]) -> Bool {
  if marked.has(start) { return true }
  winners.first_where(winner => winner.prefix == start)?.hop is some(:indirect(next_hop))
    and longest(winners, next_hop.address) is some(next)
    and comes_to(winners, next.prefix, marked)
}

// Counts the prefixes on the way out, with those that a lookup passes over for lack of
// a winner. It's 0 if there's no way out.
fn distance(prefixes: [Prefix], winners: [Route], start: Prefix) -> Int {
  var prefix = start
  for count in 1..=prefixes.size {
    next = match winners.first_where(winner => winner.prefix == prefix)?.hop {
      some(:direct(_) | :discard(_)) => return count
      some(:indirect(next_hop)) => prefixes.filter(other => holds(other, next_hop.address))
      none => prefixes.filter(other => other.length < prefix.length and holds(other, prefix.first))
    }

    prefix = next.max_by(other => other.length) else break
  }

  0
}

fn sort_order(prefix: Prefix) -> (Int, List<u8>, u8) {
  match prefix.first {
    :v4(bytes) => (4, copy bytes[..], prefix.length)
    :v6(bytes) => (6, copy bytes[..], prefix.length)
  }
}

// For each next hop, the prefixes that hold it, down to the longest with a route that ends there.
type Reach = Map<Address, List<Prefix>>

fn Daemon.reach(self, prefixes: [Prefix]) -> Reach {
  attached = @routes.filter(route => @is_way_out(route.hop))
  var reach = Reach()
  for route in @routes {
    :indirect(NextHop { address: target, .. }) = route.hop else continue
    min_length = longest(attached, target)?.prefix.length else 0
    reach[target] = prefixes.filter(prefix => holds(prefix, target) and prefix.length >= min_length)
  }

  reach
}

// Gives a prefix its best route that leads out, and returns whether that's a change.
fn Daemon.improve(self, edit winners: List<Route>, reach: Reach, prefix: Prefix) -> Bool {
  others = winners.filter(route => route.prefix != prefix)
  usable =
    @routes.filter(route => route.prefix == prefix and @leads_out(others + [route], reach, route))
  best = usable.min_by(route => (route.preference, route.source)) else return false
  if winners.has(best) { return false }
  winners = others + [best]
  true
}

fn Daemon.leads_out(self, winners: [Route], reach: Reach, route: Route) -> Bool {
  var hop = route.hop
  while hop is :indirect(next_hop) {
    found = winners.filter(winner => reach[next_hop.address].has(winner.prefix))
    next = found.max_by(winner => winner.prefix.length) else return false
    if next == route or next.prefix.length < next_hop.floor { return false }
    hop = next.hop
  }

  @is_way_out(hop)
}

fn Daemon.is_way_out(self, hop: Hop) -> Bool {
  hop is :discard(_) or (hop is :direct(egress) and @live.has(egress.interface))
}

fn Daemon.check_search(self) {
  winners = @search()
  expect winners.size == @kernel.size
  for winner in winners { expect @table.winner(winner.prefix) == winner }
}

// `probes` are the addresses to look up.
fn Daemon.send_and_check(edit self, batch: [Update], probes: [Address], edit rng: random.Rng) {
  @send(batch)
  @check_rules(probes)
  @check_restart(edit rng)
  @check_search()
}

// A few addresses and prefixes around them, so that routes often nest, compete and loop.
data World { addresses: List<Address>, prefixes: List<Prefix> }

// Host routes and those just short of them, packed so tightly that most hops are in several.
fn World.crowded(edit rng: random.Rng) -> World {
  var world = World { addresses: [], prefixes: [] }
  for _ in 0..2 + rng.below(9) {
    // Only the last four bits vary.
    number = u8(rng.below(16))
    is_v6 = rng.below(4) == 0
    world.addresses.push(address_ending(number, is_v6))

    host_bits = rng.below(4)
    first = address_ending((number >> host_bits) << host_bits, is_v6)
    world.prefixes.push(Prefix { first, length: u8((if is_v6 { 128 } else { 32 }) - host_bits) })
    if rng.below(6) == 0 {
      world.prefixes.push(Prefix { first: address_ending(0, is_v6), length: 0 })
    }
  }

  world
}

fn address_ending(last: u8, is_v6: Bool) -> Address {
  if not is_v6 { return :v4([0, 0, 0, last]) }
  var bytes = [u8(0); 16]
  bytes[15] = last
  :v6(bytes)
}

// Addresses that may differ in any bit, under prefixes of any length. Each branches off an earlier
// one, since addresses that were drawn separately would only share the shortest prefixes.
fn World.branching(edit rng: random.Rng) -> World {
  var world = World { addresses: [], prefixes: [] }
  families: List<Address> = [:v4([0; 4]), :v6([0; 16])]
  var stems = families.map(zero => with_tail(zero, 0, :random, edit rng))
  for _ in 0..2 + rng.below(9) {
    stem = stems[rng.below(stems.size)]
    width = if stem is :v4(_) { 32 } else { 128 }
    fork = rng.below(width + 1)
    address = with_tail(stem, fork, Tail.all[rng.below(3)], edit rng)
    stems.push(address)
    world.addresses.push(address)

    // One prefix has the address at its edge, or just outside it. The other has any length.
    for length in [(fork + rng.below(3) - 1).clamp(0, width), rng.below(width + 1)] {
      first = with_tail(address, length, :zeros, edit rng)
      world.prefixes.push(Prefix { first, length: u8(length) })
    }
  }

  world
}

type Tail = zeros | ones | random

// Keeps an address's first `kept` bits, and replaces the rest.
fn with_tail(address: Address, kept: Int, tail: Tail, edit rng: random.Rng) -> Address {
  var changed = address
  match edit changed {
    :v4(bytes) => fill_tail(edit bytes, kept, tail, edit rng)
    :v6(bytes) => fill_tail(edit bytes, kept, tail, edit rng)
  }

  changed
}

fn fill_tail(edit bytes: [u8], kept: Int, tail: Tail, edit rng: random.Rng) {
  for bit in kept..8 * bytes.size {
    mask = u8(0x80) >> (bit % 8)
    is_set = tail == :ones or (tail == :random and rng.below(2) == 0)
    bytes[bit / 8] = if is_set { bytes[bit / 8] | mask } else { bytes[bit / 8] & ~mask }
  }
}

fn World.draw_update(self, edit rng: random.Rng) -> Update {
  prefix = @prefixes[rng.below(@prefixes.size)]
  address = @addresses[rng.below(@addresses.size)]
  (source, preference, interface) = (u32(rng.below(3)), u32(rng.below(3)), u32(rng.below(3)))
  hop: Hop = match rng.below(20) {
    0 | 1 => return :interface_up(interface)
    2 => return :interface_down(interface)
    3..=5 => return :withdraw(RouteKey { prefix, source })
    6 | 7 => :direct(Egress { interface, gateway: none })
    8 => :direct(Egress { interface, gateway: address })
    9 => :discard(Discard.all[rng.below(2)])
    10..=12 => :indirect(NextHop { address, floor: @draw_floor(address, edit rng) })
    else => :indirect(NextHop { address, floor: 0 })
  }

  :add(Route { prefix, source, preference, hop })
}

// One of the prefixes that hold the address just meets the floor, or just misses it.
fn World.draw_floor(self, address: Address, edit rng: random.Rng) -> u8 {
  holders = @prefixes.filter(prefix => holds(prefix, address))
  length = rng.choice(holders)?.length else 0
  min(length + u8(rng.below(2)), if address is :v4(_) { 32 } else { 128 })
}

// Returns the daemon as it is after the last batch.
fn World.run(self, edit rng: random.Rng) -> Daemon {
  var daemon = Daemon {}
  probes = @addresses + @prefixes.map(prefix => prefix.first)
  for _ in 0..40 {
    var batch = List<Update>()
    for _ in 0..=rng.below(4) { batch.push(@draw_update(edit rng)) }
    daemon.send_and_check(batch, probes, edit rng)
  }

  daemon
}

test "the rules hold after every batch, among crowded host routes" (seed: u64) {
  var rng = random.new(seed)
  _ = World.crowded(edit rng).run(edit rng)
}

test "the rules hold after every batch, with any address and any length" (seed: u64) {
  var rng = random.new(seed)
  _ = World.branching(edit rng).run(edit rng)
}

// The test above would pass, and show little, if its hops seldom found a prefix.
test "branching worlds have winners whose hops go through prefixes of every size" {
  var rng = random.new(1), seen = Set<(Bool, Int)>()
  for _ in 0..40 {
    daemon = World.branching(edit rng).run(edit rng)
    winners = daemon.kernel.keys().filter_map(prefix => daemon.table.winner(prefix))
    for winner in winners {
      :indirect(NextHop { address, .. }) = winner.hop else continue
      found = longest(winners, address) else panic("a winner's hop leads somewhere")
      is_v6 = address is :v6(_)
      seen.add((is_v6, Int(found.prefix.length) / if is_v6 { 16 } else { 8 }))
    }
  }

  for bytes in 0..4 { expect seen.has((false, bytes)) }
  for groups in 0..8 { expect seen.has((true, groups)) }
}

// One of 32 subnets gets a route by way of its own group of four, or now and then of another group.
fn draw_tangle(edit rng: random.Rng) -> Update {
  subnet = u8(rng.below(32))
  next = if rng.below(4) == 0 { u8(rng.below(32)) } else { subnet ^ u8(1 + rng.below(3)) }
  prefix = Prefix { first: :v4([10, subnet, 0, 0]), length: 16 }
  source = u32(rng.below(2))
  if rng.below(4) == 0 { return :withdraw(RouteKey { prefix, source }) }
  :add(Route { prefix, source, preference: 1, hop: by_way_of(next, 1) })
}

// The small worlds seldom have routes that loop only together, and so don't try the search's order.
// Here most do. 10/8 is their way out, and it only becomes usable after the first round.
test "a large tangle of loops is broken in the same places, whatever its history" (seed: u64) {
  var rng = random.new(seed), daemon = Daemon {}
  covering = Prefix { first: :v4([10, 0, 0, 0]), length: 8 }
  uplink = Prefix { first: :v4([11, 0, 0, 0]), length: 8 }
  egress = Egress { interface: 1, gateway: none }
  router = NextHop { address: :v4([11, 0, 0, 1]), floor: 0 }
  daemon.send([
    :interface_up(1),
    :add(Route { prefix: covering, source: 0, preference: 1, hop: :indirect(router) }),
    :add(Route { prefix: uplink, source: 0, preference: 1, hop: :direct(egress) }),
  ])

  for size in [50, 1, 1, 1, 1, 2, 2, 10] {
    daemon.send_and_check(List.filled_by(size, _ => draw_tangle(edit rng)), [], edit rng)
  }
}

// Two subnets each have a backup route, and a best route that comes back to them, until a host
// route turns it toward the other. Then only one of the two can have its best route.
fn draw_rivals(edit rng: random.Rng) -> List<Update> {
  var subnets = List.filled_by(9, subnet => u8(subnet)), batch: List<Update> = [:interface_up(1)]
  rng.shuffle(edit subnets)
  link: Hop = :direct(Egress { interface: 1, gateway: none })
  batch.push(route_to(subnets[8], link))
  for side in [0, 4] {
    (own, relay, near, far) =
      (subnets[side], subnets[side + 1], subnets[side + 2], subnets[side + 3])
    batch.extend([
      route_to(own, if rng.below(2) == 0 { link } else { by_way_of(subnets[8], 1) }, source: 1),
      route_to(own, by_way_of(relay, 1)),
      route_to(relay, by_way_of(own, 0)),
      route_to(own, by_way_of(near, 1), length: 32),
      route_to(near, by_way_of(far, 1)),
      route_to(far, by_way_of(subnets[4 - side], 1)),
    ])
  }

  rng.shuffle(edit batch)
  batch
}

fn route_to(subnet: u8, hop: Hop, source: u32 = 0, length: u8 = 16) -> Update {
  prefix = Prefix { first: :v4([10, subnet, 0, 0]), length }
  :add(Route { prefix, source, preference: 1, hop })
}

fn by_way_of(subnet: u8, host: u8, floor: u8 = 0) -> Hop {
  :indirect(NextHop { address: :v4([10, subnet, 0, host]), floor })
}

fn check_each_arrival(updates: [Update], edit rng: random.Rng) {
  var daemon = Daemon {}
  for update in updates { daemon.send_and_check([update], [], edit rng) }
}

// No other world is likely to have two moves that exclude each other in the second sweep.
test "the same rival wins once both are free of their loops, whatever its history" (seed: u64) {
  var rng = random.new(seed)
  check_each_arrival(draw_rivals(edit rng), edit rng)
}

// These rivals are freed later still. Each host route has a floor that only `near` meets, and that
// is in a loop of its own until the second sweep.
fn draw_late_rivals(edit rng: random.Rng) -> List<Update> {
  var subnets = List.filled_by(8, subnet => u8(subnet))
  rng.shuffle(edit subnets)
  link: Hop = :direct(Egress { interface: 1, gateway: none })
  var batch: List<Update> = [:interface_up(1), route_to(0, link, length: 8)]

  // The backups go through this chain, which takes the first sweep several rounds.
  for subnet in u8(8)..11 {
    batch.push(route_to(subnet, by_way_of(subnet + 1, 1, floor: 16)))
  }

  batch.push(route_to(11, if rng.below(2) == 0 { link } else { :discard(:drop) }))
  for side in [0, 4] {
    // Of two subnets that loop together, the lower one wins at first.
    (relay, own) = (min(subnets[side], subnets[side + 1]), max(subnets[side], subnets[side + 1]))
    (far, near) =
      (min(subnets[side + 2], subnets[side + 3]), max(subnets[side + 2], subnets[side + 3]))
    rival = max(subnets[4 - side], subnets[5 - side])
    batch.extend([
      route_to(own, by_way_of(8, 1, floor: 16), source: 1),
      route_to(own, by_way_of(relay, 1)),
      route_to(relay, by_way_of(own, 0)),
      route_to(own, by_way_of(near, 1, floor: 16), length: 32),
      route_to(near, by_way_of(far, 1)),
      route_to(far, by_way_of(near, 0)),
      route_to(near, by_way_of(rival, 1, floor: 16), length: 32),
    ])
  }

  rng.shuffle(edit batch)
  batch
}

test "the same rival wins once floors free them both, whatever its history" (seed: u64) {
  var rng = random.new(seed)
  check_each_arrival(draw_late_rivals(edit rng), edit rng)
}

// The only update with a bad prefix that's drawn. It's often over its source's limit too.
const malformed = route_to(1, :discard(:drop), length: 8)

fn Daemon.refusal(self, batch: [Update]) -> BadUpdate? {
  var trial = Daemon { routes: @routes, limits: @limits }
  for index, update in batch {
    if update == malformed { return BadUpdate { index, reason: :malformed } }
    if update is :add(added) and trial.limits.get(added.source) is some(limit) {
      own = trial.routes.filter(route => route.source == added.source)
      if own.size >= limit and own.all(route => route.prefix != added.prefix) {
        return BadUpdate { index, reason: :over_limit }
      }
    }

    trial.note(update)
  }

  none
}

fn World.draw_limited_update(self, edit rng: random.Rng) -> Update {
  source = u32(rng.below(3))
  match rng.below(30) {
    0 => malformed
    1 => :lift_limit(source)
    2..=5 => :set_limit(Limit { source, max_routes: u32(rng.below(5)) })
    6..=10 => :withdraw(RouteKey { prefix: @prefixes[rng.below(@prefixes.size)], source })
    else => @draw_update(edit rng)
  }
}

// Returns the reason for each batch's refusal, or none if it was accepted.
fn World.run_with_limits(self, edit rng: random.Rng) -> List<Reason?> {
  var daemon = Daemon {}, outcomes = List<Reason?>()
  for _ in 0..60 {
    size = 1 + rng.below(10)
    batch = List.filled_by(size, _ => @draw_limited_update(edit rng))
    refusal = daemon.refusal(batch)
    outcomes.push(refusal?.reason)
    if refusal is none {
      daemon.send(batch)
    } else {
      expect offer(edit daemon.table, batch) == refusal
    }

    daemon.check_rules(@addresses)

    // The new daemon sets no limits, so this also shows that they change no entry.
    daemon.check_restart(edit rng)
  }

  outcomes
}

fn offer(edit table: Table, batch: [Update]) -> BadUpdate? {
  _ = table.apply(batch) catch refusal { return refusal }
  none
}

test "a batch is refused just where a plain count of its sources' routes says" (seed: u64) {
  var rng = random.new(seed)
  _ = World.crowded(edit rng).run_with_limits(edit rng)
}

// The test above would pass, and show little, if nearly all of its batches ended the same way.
test "worlds with limits often accept a batch, and often refuse one for each reason" {
  var rng = random.new(1), outcomes = List<Reason?>()
  for _ in 0..20 {
    outcomes += World.crowded(edit rng).run_with_limits(edit rng)
  }

  kinds: List<Reason?> = [none, :malformed, :over_limit]
  for kind in kinds {
    expect outcomes.count(outcome => outcome == kind) > outcomes.size / 10
  }
}
