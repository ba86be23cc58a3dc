// How a Graph and a Search stand for a Region and its winners.

part of resolution

spec fn are_nodes_of(region: Region, nodes: [Node]) -> Bool {
  (every node in nodes { is_node_of(region, node) })
    and (every j in 0..nodes.size {
      every i in 0..j { nodes[i].prefix != nodes[j].prefix }
    })
    and (every prefix, _ in region.routes {
      any node in nodes { node.prefix == prefix }
    })
    and nodes.size == region.routes.size
}

spec fn is_node_of(region: Region, node: Node) -> Bool {
  region.routes.get(node.prefix) is some(routes)
    and node.links.size == routes.size
    and every i in 0..routes.size {
      match node.links[i] {
        :out(:forward(egress)) => routes[i].hop == :direct(egress)
        :out(:discard(kind)) => routes[i].hop == :discard(kind)
        :target(target, floor) => target < region.matches.size
          and routes[i].hop
            == :indirect(NextHop { address: region.matches.entry_list()[target].key, floor })
      }
    }
}

spec fn are_positions_of(region: Region, nodes: [Node], positions: Map<Prefix, Size>) -> Bool {
  every prefix, _ in region.routes {
    positions.get(prefix) is some(at) and at < nodes.size and nodes[at].prefix == prefix
  }
}

spec fn are_targets_of(region: Region, nodes: [Node], targets: [Target]) -> Bool {
  targets.size == region.matches.size and every at, target in targets {
    entry = region.matches.entry_list()[at]
    target.address == entry.key
      and target.matches.size == entry.value.prefixes.size
      and every i, node in target.matches {
        node < nodes.size and nodes[node].prefix == entry.value.prefixes[i]
      }
  }
}

spec fn are_in_range(nodes: [Node], targets: [Target]) -> Bool {
  (every node in nodes {
    every link in node.links {
      if link is :target(target, _) { target < targets.size }
    }
  })
    and every target in targets {
      every node in target.matches { node < nodes.size }
    }
}

spec fn are_lists_of(lists: [List<Size>], count: Int, limit: Int) -> Bool {
  lists.size == count and every list in lists {
    every item in list { item < limit }
  }
}

spec fn are_all_held(held: [List<Size>], targets: [Target]) -> Bool {
  every at, target in targets {
    every node in target.matches {
      node < held.size and any each in held[node] { each == at }
    }
  }
}

spec fn Graph.route(self, node: Int, choice: Int) -> Route {
  require 0 <= node < @nodes.size, 0 <= choice < @nodes[node].links.size

  @region.routes[@nodes[node].prefix][choice]
}

spec fn Graph.own(self, assumed: Size?) -> Prefix? { (try @nodes.get(try assumed)).prefix }

spec fn Graph.exit(self, winners: Winners, target: Int) -> Exit? {
  outcome(winners, none, any_way_to((try @targets.get(target)).address))
}

spec fn Graph.are_exits(self, winners: Winners, known: [Exit?]) -> Bool {
  known.size == @targets.size
    and every target, exit in known { exit is none or exit == @exit(winners, target) }
}

spec fn first_chosen(matches: [Size], choices: [Size?], assumed: Size?) -> Size? {
  claim if result is some(node) { matches.has(node) and is_chosen(node, choices, assumed) }

  matches[try matches.find_where(node => is_chosen(node, choices, assumed))]
}

spec fn is_chosen(node: Size, choices: [Size?], assumed: Size?) -> Bool {
  node == assumed or choices.get(node) is some(some(_))
}

spec fn Graph.finds_a_winner(self, choices: [Size?], target: Int, floor: u8) -> Bool {
  0 <= target < @targets.size and any node in @targets[target].matches {
    is_chosen(node, choices, none) and @nodes[node].prefix.length >= floor
  }
}

spec fn Graph.can_follow(self, choices: [Size?], link: Link) -> Bool {
  if link is :target(target, floor) { @finds_a_winner(choices, target, floor) }
}

// Each choice is of a link, whose lookup finds a node that has a choice too, and meets the floor.
spec fn Graph.are_choices(self, choices: [Size?]) -> Bool {
  choices.size == @nodes.size and every node in 0..@nodes.size {
    if choices[node] is some(choice) {
      choice < @nodes[node].links.size and @can_follow(choices, @nodes[node].links[choice])
    }
  }
}

spec fn Graph.has_winners(self, choices: [Size?], winners: Winners) -> Bool {
  @are_choices(choices)
    and (every prefix, route in winners {
      @region.routes.get(prefix) is some(routes) and routes.has(route)
    })
    and every node in 0..@nodes.size {
      if choices[node] is some(choice) {
        winners.get(@nodes[node].prefix) == @route(node, choice)
      } else {
        not winners.has(@nodes[node].prefix)
      }
    }
}

// A vertex's parent, where the `assumed` node is a root that lookups can find.
spec fn Graph.parent(self, choices: [Size?], vertex: Int, assumed: Size?) -> Int? {
  if vertex >= @nodes.size {
    return try first_chosen((try @targets.get(vertex - @nodes.size)).matches, choices, assumed)
  }

  if assumed == vertex { return none }
  :target(target, _) =
    try (try @nodes.get(vertex)).links.get(try try choices.get(vertex)) else return none
  @nodes.size + target
}

spec fn Graph.has_paths(self, choices: [Size?], shape: Shape, assumed: Size?) -> Bool {
  shape.parents.size == @nodes.size + @targets.size and every vertex in 0..shape.parents.size {
    shape.parents[vertex] == @parent(choices, vertex, assumed)
  }
}

spec fn only_adds_edges_to(node: Int, before: Shape, after: Shape) -> Bool {
  after.parents.size == before.parents.size and every vertex in 0..after.parents.size {
    if after.parents[vertex] is some(parent) { parent == node or before.parents[vertex] == parent }
  }
}

spec fn Search.is_valid(self, graph: Graph) -> Bool {
  graph.has_winners(@choices, @winners) and graph.has_paths(@choices, @paths.shape(), none)
}

spec fn Graph.leads_out(self, shape: Shape, node: Int, link: Link) -> Bool {
  :target(target, _) = link else return true
  vertex = @nodes.size + target
  vertex < shape.parents.size and shape.root(vertex) != node and shape.root(vertex) < @nodes.size
}

// A Graph's lookups are only the real ones once every sure route's prefix has a winner.
spec fn Graph.is_dead_end(self, winners: Winners, route: Route) -> Bool {
  route.hop is :indirect(_)
    and if @region.is_anchored(winners) { outcome(winners, route.prefix, route.hop) is none }
}

spec fn Graph.is_stuck(self, winners: Winners, node: Int) -> Bool {
  @nodes.get(node) is some(Node { prefix, .. }) and every route in @region.routes[prefix] {
    (winners.get(prefix) is some(best) and not route.beats(best)) or @is_dead_end(winners, route)
  }
}

// Every move lowers this.
spec fn room_to_improve(choices: [Size?]) -> Int {
  claim result >= 0

  choices.sum(choice => choice else Size.max_items())
}

spec fn Search.has_moved(self, before: Search, graph: Graph, moved: [Size]) -> Bool {
  (every node in moved { node < graph.nodes.size })
    and if moved.is_empty() {
      room_to_improve(@choices) == room_to_improve(before.choices)
    } else {
      room_to_improve(@choices) < room_to_improve(before.choices)
    }
}

// `at` is the position of the first match that has a winner, or else the number of matches.
proof fn finds_first_match(
  region: Region,
  winners: Winners,
  own: Prefix?,
  target: Address,
  at: Int,
) {
  spec prefixes = region.matches[target].prefixes

  require region.is_closed(), region.is_anchored(winners), region.matches.has(target)
  require if own is some(prefix) { region.routes.has(prefix) }
  require 0 <= at <= prefixes.size
  require every i in 0..at { own != prefixes[i] and not winners.has(prefixes[i]) }
  require at == prefixes.size or own == prefixes[at] or winners.has(prefixes[at])

  claim found(winners, own, target) == prefixes.get(at)
}

proof fn assuming_adds_one_match(graph: Graph, choices: [Size?], node: Size) {
  require node < graph.nodes.size, choices.size == graph.nodes.size
  claim every at, target in graph.targets {
    assumed = first_chosen(target.matches, choices, node)
    assumed == first_chosen(target.matches, choices, none)
      or (assumed == node and choices[node] is none and any each in graph.held[node] { each == at })
  }
}

// A detached node's new choice leaves the paths as they are, until it's attached again.
proof fn choosing_keeps_paths(graph: Graph, search: Search, node: Size, choice: Size) {
  spec choices = search.choices.with_item_at(node, choice)

  require node < graph.nodes.size, choice < graph.nodes[node].links.size
  require graph.has_winners(search.choices, search.winners)
  require graph.has_paths(search.choices, search.paths.shape(), node)
  require graph.leads_out(search.paths.shape(), node, graph.nodes[node].links[choice])
  require graph.can_follow(search.choices, graph.nodes[node].links[choice])

  claim graph.has_winners(
    choices,
    search.winners.with_entry(graph.nodes[node].prefix, graph.route(node, choice)),
  )
  claim every vertex in 0..search.paths.shape().parents.size {
    vertex == node or search.paths.shape().parents[vertex] == graph.parent(choices, vertex, none)
  }
}

// A target leads where the link of the node that it finds does, if that's long enough for the
// floor.
proof fn one_link(graph: Graph, search: Search, assumed: Size?, target: Size, floor: u8) {
  spec address = graph.targets[target].address
  spec own = graph.own(assumed)
  spec hop = Hop.indirect(NextHop { address, floor })
  spec exit = outcome(search.winners, own, hop)
  spec next = first_chosen(graph.targets[target].matches, search.choices, assumed)
  spec is_met = graph.finds_a_winner(search.choices, target, floor)

  require target < graph.targets.size, assumed is none or (assumed else 0) < graph.nodes.size
  require graph.has_winners(search.choices, search.winners),
    graph.region.is_anchored(search.winners)

  claim if next is none or next == assumed or not is_met { exit is none }
  claim if is_met
      and next is some(node)
      and next != assumed
      and search.choices[node] is some(choice) {
    match graph.nodes[node].links[choice] {
      :out(last) => exit == onward(address, last)
      :target(further, _) =>
        exit == outcome(search.winners, own, any_way_to(graph.targets[further].address))
    }
  }

  matches = graph.targets[target].matches
  at = matches.find_where(node => is_chosen(node, search.choices, assumed)) else matches.size
  finds_first_match(graph.region, search.winners, own, address, at)
  prove found(search.winners, own, address) == graph.own(next)
  one_hop(search.winners, own, hop)
  if next is some(node) and search.choices[node] is some(choice) {
    one_hop(search.winners, own, graph.route(node, choice).hop)
    if graph.nodes[node].links[choice] is :target(further, further_floor) {
      floor_stays_met(graph, search, own, further, further_floor)
      one_hop(search.winners, own, any_way_to(graph.targets[further].address))
    }
  }
}

// A lookup finds nothing shorter than a match that has a winner, whichever prefix is its own.
proof fn floor_stays_met(graph: Graph, search: Search, own: Prefix?, target: Size, floor: u8) {
  spec address = graph.targets[target].address

  require graph.has_winners(search.choices, search.winners)
  require graph.finds_a_winner(search.choices, target, floor)

  claim found(search.winners, own, address) is some(prefix) and prefix.length >= floor
}

// A path that doesn't end at another node leads nowhere, and nor does one that misses its floor.
proof fn root_tells_outcome(graph: Graph, search: Search, node: Size, target: Size, floor: u8) {
  spec hop = Hop.indirect(NextHop { address: graph.targets[target].address, floor })
  spec shape = search.paths.shape()

  require node < graph.nodes.size, target < graph.targets.size
  require graph.has_winners(search.choices, search.winners),
    graph.region.is_anchored(search.winners)
  require graph.has_paths(search.choices, shape, node)
  require not graph.leads_out(shape, node, :target(target, floor))
    or not graph.finds_a_winner(search.choices, target, floor)
  decreases shape.depths[graph.nodes.size + target]

  claim outcome(search.winners, graph.nodes[node].prefix, hop) is none

  one_link(graph, search, node, target, floor)
  if first_chosen(graph.targets[target].matches, search.choices, node) is some(next)
      and next != node
      and graph.finds_a_winner(search.choices, target, floor) {
    prove shape.root(graph.nodes.size + target) == shape.root(next)
    if search.choices[next] is some(choice)
        and graph.nodes[next].links[choice] is :target(further, _) {
      root_tells_outcome(graph, search, node, further, 0)
    }
  }
}

proof fn stuck_is_best(graph: Graph, search: Search) {
  require search.is_valid(graph)
  require every node in 0..graph.nodes.size { graph.is_stuck(search.winners, node) }
  claim graph.region.is_anchored(search.winners)
  claim every prefix, _ in graph.region.routes {
    graph.region.has_no_better_route(search.winners, prefix)
  }
}
