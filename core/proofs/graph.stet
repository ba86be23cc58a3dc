// How a Graph stands for a Region, and a search's choices for its winners.

part of graph

spec fn are_nodes_of(region: Region, nodes: [Node]) -> Bool {
  (every node in nodes { is_node_of(region, node) })
    and (every j in 0..nodes.size {
      every i in 0..j { nodes[i].prefix != nodes[j].prefix }
    })
    and (every prefix, _ in region.routes {
      any node in nodes { node.prefix == prefix }
    })
    and nodes.size == region.routes.size
}

spec fn is_node_of(region: Region, node: Node) -> Bool {
  region.routes.get(node.prefix) is some(routes)
    and node.hops.size == routes.size
    and every i in 0..routes.size {
      match node.hops[i] {
        :out(:forward(egress)) => routes[i].hop == :direct(egress)
        :out(:discard(kind)) => routes[i].hop == :discard(kind)
        :target(target, floor) => target < region.matches.size
          and routes[i].hop
            == :indirect(NextHop { address: region.matches.entry_list()[target].key, floor })
      }
    }
}

spec fn are_positions_of(region: Region, nodes: [Node], positions: Map<Prefix, Size>) -> Bool {
  every prefix, _ in region.routes {
    positions.get(prefix) is some(at) and at < nodes.size and nodes[at].prefix == prefix
  }
}

spec fn are_targets_of(region: Region, nodes: [Node], targets: [GraphTarget]) -> Bool {
  targets.size == region.matches.size and every at, target in targets {
    entry = region.matches.entry_list()[at]
    target.address == entry.key
      and target.matches.size == entry.value.prefixes.size
      and every i, node in target.matches {
        node < nodes.size and nodes[node].prefix == entry.value.prefixes[i]
      }
  }
}

spec fn are_in_range(nodes: [Node], targets: [GraphTarget]) -> Bool {
  (every node in nodes {
    every hop in node.hops {
      if hop is :target(target, _) { target < targets.size }
    }
  })
    and every target in targets {
      every node in target.matches { node < nodes.size }
    }
}

pub spec fn are_lists_of(lists: [List<Size>], count: Int, limit: Int) -> Bool {
  lists.size == count and every list in lists {
    every item in list { item < limit }
  }
}

// Each target's matches get shorter, and those that share one share all that follow it.
spec fn are_chains(nodes: [Node], targets: [GraphTarget]) -> Bool {
  every a in targets {
    (every b in targets { go_on_alike(a.matches, b.matches) }) and every i in 1..a.matches.size {
      nodes[a.matches[i]].prefix.length < nodes[a.matches[i - 1]].prefix.length
    }
  }
}

spec fn are_shorter(nodes: [Node], fallbacks: [Size?]) -> Bool {
  fallbacks.size == nodes.size and every node in 0..nodes.size {
    if fallbacks[node] is some(next) {
      next < nodes.size and nodes[next].prefix.length < nodes[node].prefix.length
    }
  }
}

spec fn are_fallbacks_of(targets: [GraphTarget], fallbacks: [Size?]) -> Bool {
  every target in targets {
    every at, node in target.matches {
      node < fallbacks.size and fallbacks[node] == target.matches.get(at + 1)
    }
  }
}

pub spec fn Graph.route(self, node: Int, choice: Int) -> Route {
  require 0 <= node < @nodes.size, 0 <= choice < @nodes[node].hops.size

  @region.routes[@nodes[node].prefix][choice]
}

pub spec fn Graph.own(self, assumed: Size?) -> Prefix? { (try @nodes.get(try assumed)).prefix }

pub spec fn Graph.exit(self, winners: Winners, target: Int) -> Exit? {
  outcome(winners, none, any_way_to((try @targets.get(target)).address))
}

pub spec fn Graph.are_exits(self, winners: Winners, known: [Exit?]) -> Bool {
  known.size == @targets.size
    and every target, exit in known { exit is none or exit == @exit(winners, target) }
}

pub spec fn first_chosen(matches: [Size], choices: [Size?], assumed: Size?) -> Size? {
  claim if result is some(node) { matches.has(node) and is_chosen(node, choices, assumed) }

  matches[try matches.find_where(node => is_chosen(node, choices, assumed))]
}

pub spec fn is_chosen(node: Size, choices: [Size?], assumed: Size?) -> Bool {
  node == assumed or choices.get(node) is some(some(_))
}

pub spec fn Graph.finds_a_winner(self, choices: [Size?], target: Int, floor: u8) -> Bool {
  0 <= target < @targets.size and any node in @targets[target].matches {
    is_chosen(node, choices, none) and @nodes[node].prefix.length >= floor
  }
}

pub spec fn Graph.can_follow(self, choices: [Size?], hop: GraphHop) -> Bool {
  if hop is :target(target, floor) { @finds_a_winner(choices, target, floor) }
}

// Each choice is of a hop, whose lookup finds a node that has a choice too, and meets the floor.
pub spec fn Graph.are_choices(self, choices: [Size?]) -> Bool {
  choices.size == @nodes.size and every node in 0..@nodes.size {
    if choices[node] is some(choice) {
      choice < @nodes[node].hops.size and @can_follow(choices, @nodes[node].hops[choice])
    }
  }
}

pub spec fn Graph.has_winners(self, choices: [Size?], winners: Winners) -> Bool {
  @are_choices(choices)
    and (every prefix, route in winners {
      @region.routes.get(prefix) is some(routes) and routes.has(route)
    })
    and every node in 0..@nodes.size {
      if choices[node] is some(choice) {
        winners.get(@nodes[node].prefix) == @route(node, choice)
      } else {
        not winners.has(@nodes[node].prefix)
      }
    }
}

// A vertex's parent, where the `assumed` node is a root.
pub spec fn Graph.parent(self, choices: [Size?], vertex: Int, assumed: Size?) -> Int? {
  if vertex >= @nodes.size {
    return try (try @targets.get(vertex - @nodes.size)).matches.first()
  }

  if assumed == vertex { return none }
  choice = (try choices.get(vertex)) else return try try @fallbacks.get(vertex)
  :target(target, _) = try (try @nodes.get(vertex)).hops.get(choice) else return none
  @nodes.size + target
}

pub spec fn Graph.has_paths(self, choices: [Size?], shape: Shape, assumed: Size?) -> Bool {
  shape.parents.size == @nodes.size + @targets.size and every vertex in 0..shape.parents.size {
    shape.parents[vertex] == @parent(choices, vertex, assumed)
  }
}

pub spec fn Graph.avoids(self, shape: Shape, node: Int, hop: GraphHop) -> Bool {
  :target(target, _) = hop else return true
  vertex = @nodes.size + target
  vertex < shape.parents.size and shape.root(vertex) != node
}

// A Graph's lookups are only the real ones once every terminal route's prefix has a winner.
pub spec fn Graph.is_dead_end(self, winners: Winners, route: Route) -> Bool {
  route.hop is :indirect(_)
    and if @region.is_anchored(winners) { outcome(winners, route.prefix, route.hop) is none }
}

pub spec fn Graph.is_stuck(self, winners: Winners, node: Int) -> Bool {
  @nodes.get(node) is some(Node { prefix, .. }) and every route in @region.routes[prefix] {
    (winners.get(prefix) is some(best) and not route.beats(best)) or @is_dead_end(winners, route)
  }
}

proof fn matches_are_chains(region: Region, nodes: [Node], targets: [GraphTarget]) {
  require region.is_closed(), region.falls_back_alike()
  require are_nodes_of(region, nodes), are_targets_of(region, nodes, targets)
  claim are_chains(nodes, targets)
}
