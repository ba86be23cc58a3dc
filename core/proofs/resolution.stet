// Why a Search's moves run out, and leave each prefix with its best usable route.

part of resolution

spec fn Search.is_valid(self, graph: Graph) -> Bool {
  graph.has_winners(@choices, @winners) and graph.has_paths(@choices, @paths.shape(), none)
}

// Every move lowers this.
spec fn room_to_improve(choices: [Size?]) -> Int {
  claim result >= 0

  choices.sum(choice => choice else Size.max_items())
}

spec fn Search.has_moved(self, before: Search, graph: Graph, moved: [Size]) -> Bool {
  (every node in moved { node < graph.nodes.size })
    and if moved.is_empty() {
      room_to_improve(@choices) == room_to_improve(before.choices)
    } else {
      room_to_improve(@choices) < room_to_improve(before.choices)
    }
}

// Before any move, each edge goes to a shorter prefix, or from a target to a prefix.
proof fn lookups_make_no_cycle(
  graph: Graph,
  choices: [Size?],
  shape: Shape,
  vertex: Int,
  above: Int,
) {
  spec count = graph.nodes.size + graph.targets.size

  require choices.size == graph.nodes.size, every choice in choices { choice is none }
  require 0 <= vertex < count, graph.parent(choices, vertex, none) == above
  require shape.parents.size == count,
    every other in 0..count {
      shape.parents[other] is none or shape.parents[other] == graph.parent(choices, other, none)
    }

  claim 0 <= above < count and shape.cut(vertex).root(above) != vertex

  ranks = range_list(0, count).map(other => {
    if graph.nodes.get(other) is some(node) { Int(node.prefix.length) } else { 256 }
  })

  forest.stays_above(shape, ranks, above, vertex)
}

// A target's path passes over its matches that have no winner, and comes to the first that has.
proof fn path_comes_to_match(
  graph: Graph,
  choices: [Size?],
  shape: Shape,
  assumed: Size?,
  target: Size,
) {
  spec matches = graph.targets[target].matches
  spec vertex = graph.nodes.size + target

  require target < graph.targets.size, choices.size == graph.nodes.size
  require graph.has_paths(choices, shape, assumed)

  claim if first_chosen(matches, choices, assumed) is some(node) {
    shape.root(vertex) == shape.root(node) and shape.depths[node] < shape.depths[vertex]
  }

  if matches.find_where(node => is_chosen(node, choices, assumed)) is some(at) {
    path_passes_over(graph, choices, shape, assumed, target, at)
  }
}

proof fn path_passes_over(
  graph: Graph,
  choices: [Size?],
  shape: Shape,
  assumed: Size?,
  target: Size,
  at: Int,
) {
  spec matches = graph.targets[target].matches
  spec vertex = graph.nodes.size + target

  require target < graph.targets.size, choices.size == graph.nodes.size
  require graph.has_paths(choices, shape, assumed)
  require 0 <= at < matches.size, every i in 0..at { not is_chosen(matches[i], choices, assumed) }
  decreases at

  claim shape.root(vertex) == shape.root(matches[at])
    and shape.depths[matches[at]] < shape.depths[vertex]

  if at > 0 {
    path_passes_over(graph, choices, shape, assumed, target, at - 1)
  }
}

// A detached node's new choice leaves the paths as they are, until it's attached again.
proof fn choosing_keeps_paths(graph: Graph, search: Search, node: Size, choice: Size) {
  spec choices = search.choices.with_item_at(node, choice)

  require node < graph.nodes.size, choice < graph.nodes[node].hops.size
  require graph.has_winners(search.choices, search.winners)
  require graph.has_paths(search.choices, search.paths.shape(), node)
  require graph.can_follow(search.choices, graph.nodes[node].hops[choice])

  claim graph.has_winners(
    choices,
    search.winners.with_entry(graph.nodes[node].prefix, graph.route(node, choice)),
  )
  claim every vertex in 0..search.paths.shape().parents.size {
    vertex == node or search.paths.shape().parents[vertex] == graph.parent(choices, vertex, none)
  }
}

// A target leads where the hop of the node that it finds does, if that's long enough for the
// floor.
proof fn one_graph_hop(graph: Graph, search: Search, assumed: Size?, target: Size, floor: u8) {
  spec address = graph.targets[target].address
  spec own = graph.own(assumed)
  spec hop = Hop.indirect(NextHop { address, floor })
  spec exit = outcome(search.winners, own, hop)
  spec next = first_chosen(graph.targets[target].matches, search.choices, assumed)
  spec is_met = graph.finds_a_winner(search.choices, target, floor)

  require target < graph.targets.size, assumed is none or (assumed else 0) < graph.nodes.size
  require graph.has_winners(search.choices, search.winners),
    graph.region.is_anchored(search.winners)

  claim if next is none or next == assumed or not is_met { exit is none }
  claim if is_met
      and next is some(node)
      and next != assumed
      and search.choices[node] is some(choice) {
    match graph.nodes[node].hops[choice] {
      :out(last) => exit == onward(address, last)
      :target(further, _) =>
        exit == outcome(search.winners, own, any_way_to(graph.targets[further].address))
    }
  }

  matches = graph.targets[target].matches
  at = matches.find_where(node => is_chosen(node, search.choices, assumed)) else matches.size
  finds_first_match(graph.region, search.winners, own, address, at)
  prove found(search.winners, own, address) == graph.own(next)
  one_hop(search.winners, own, hop)
  if next is some(node) and search.choices[node] is some(choice) {
    one_hop(search.winners, own, graph.route(node, choice).hop)
    if graph.nodes[node].hops[choice] is :target(further, further_floor) {
      floor_stays_met(graph, search, own, further, further_floor)
      one_hop(search.winners, own, any_way_to(graph.targets[further].address))
    }
  }
}

// A lookup finds nothing shorter than a match that has a winner, whichever prefix is its own.
proof fn floor_stays_met(graph: Graph, search: Search, own: Prefix?, target: Size, floor: u8) {
  spec address = graph.targets[target].address

  require graph.has_winners(search.choices, search.winners)
  require graph.finds_a_winner(search.choices, target, floor)

  claim found(search.winners, own, address) is some(prefix) and prefix.length >= floor
}

// A chosen hop's floor is met, so it leads where its target does.
proof fn choice_leads_on(graph: Graph, search: Search, node: Size, choice: Size) {
  spec winners = search.winners

  require graph.has_winners(search.choices, winners)
  require node < graph.nodes.size, search.choices[node] == choice

  claim outcome(winners, none, graph.route(node, choice).hop)
    == match graph.nodes[node].hops[choice] {
      :out(exit) => some(exit)
      :target(target, _) => graph.exit(winners, target)
    }

  if graph.nodes[node].hops[choice] is :target(target, floor) {
    floor_stays_met(graph, search, none, target, floor)
  }
}

// A path that ends at the detached node leads nowhere, and nor does one that misses its floor.
proof fn root_tells_outcome(graph: Graph, search: Search, node: Size, target: Size, floor: u8) {
  spec hop = Hop.indirect(NextHop { address: graph.targets[target].address, floor })
  spec shape = search.paths.shape()

  require node < graph.nodes.size, target < graph.targets.size
  require graph.has_winners(search.choices, search.winners),
    graph.region.is_anchored(search.winners)
  require graph.has_paths(search.choices, shape, node)
  require not graph.avoids(shape, node, :target(target, floor))
    or not graph.finds_a_winner(search.choices, target, floor)
  decreases shape.depths[graph.nodes.size + target]

  claim outcome(search.winners, graph.nodes[node].prefix, hop) is none

  one_graph_hop(graph, search, node, target, floor)
  if first_chosen(graph.targets[target].matches, search.choices, node) is some(next)
      and next != node
      and graph.finds_a_winner(search.choices, target, floor) {
    path_comes_to_match(graph, search.choices, shape, node, target)
    if search.choices[next] is some(choice)
        and graph.nodes[next].hops[choice] is :target(further, _) {
      root_tells_outcome(graph, search, node, further, 0)
    }
  }
}

proof fn stuck_is_best(graph: Graph, search: Search) {
  require search.is_valid(graph)
  require every node in 0..graph.nodes.size { graph.is_stuck(search.winners, node) }
  claim graph.region.is_anchored(search.winners)
  claim every prefix, _ in graph.region.routes {
    graph.region.has_no_better_route(search.winners, prefix)
  }
}
