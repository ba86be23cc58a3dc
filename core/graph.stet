// A region with positions in place of its prefixes and targets, which is the form that the search
// works on. A graph never changes. The search's `choices` give the position of each node's chosen
// hop, or none while it has no winner.

part proofs/graph

import ./forest { Shape }
import ./forwarding { Exit }
import ./prefixes { Address, Prefix }
import ./region { Region, go_on_alike }
import ./routes { Hop, NextHop, Route }
import ./rules { Winners, any_way_to, outcome }

pub type Graph {
  pub readonly nodes: List<Node>,
  pub readonly targets: List<GraphTarget>,

  // For each node, the one that a lookup tries next if it has no winner.
  pub readonly fallbacks: List<Size?>,

  // For each node, the nodes that have a hop to a target that it matches.
  pub readonly dependents: List<List<Size>>,
  pub readonly region: ProofOnly<Region>,
}
  claim @region.is_closed()
  claim are_nodes_of(@region, @nodes) and are_targets_of(@region, @nodes, @targets)
  claim are_in_range(@nodes, @targets)
  claim are_shorter(@nodes, @fallbacks) and are_fallbacks_of(@targets, @fallbacks)
  claim are_lists_of(@dependents, @nodes.size, @nodes.size)

// A route's hop. One to a target has the target's position, and the route's floor.
pub type GraphHop = out(Exit) | target(Size, u8)

// A prefix, with its routes' hops, best first.
pub data Node { prefix: Prefix, hops: List<GraphHop> }

// Its matches are the nodes that its lookup could find, longest first.
pub data GraphTarget { address: Address, matches: List<Size> }

pub fn Graph.new(region: Region) -> Graph {
  proved require region.is_closed() and region.falls_back_alike()
  claim never panics
  claim terminates
  claim identical(result.region, region)

  (nodes, positions) = nodes_of(region)
  targets = targets_of(region, proof_only(nodes), positions)
  proof matches_are_chains(region, nodes, targets)
  Graph {
    fallbacks: fallbacks_of(nodes, targets),
    dependents: dependents_of(nodes, targets),
    nodes,
    targets,
    region: proof_only(region),
  }
}

// Also returns each prefix's position among them.
fn nodes_of(region: Region) -> (List<Node>, Map<Prefix, Size>) {
  proved require region.is_closed()
  claim never panics
  claim terminates
  claim are_nodes_of(region, result.0) and are_positions_of(region, result.0, result.1)

  // Where two moves exclude each other, the first one stands. So the nodes are sorted, or the order
  // in which the routes arrived would decide.
  prefixes = region.routes.keys().sorted_by(prefix => (prefix.first.sort_key(), prefix.length))
  prove every prefix: Prefix { prefixes.has(prefix) == region.routes.has(prefix) }
  prove every j in 0..prefixes.size {
    every i in 0..j { prefixes[i] != prefixes[j] }
  }

  var nodes = List<Node>(), positions = Map<Prefix, Size>()
  for position, prefix in prefixes {
    invariant nodes.size == position and positions.size <= position
    invariant every i in 0..position {
      nodes[i].prefix == prefixes[i]
        and is_node_of(region, nodes[i])
        and positions.get(prefixes[i]) == i
    }

    positions[prefix] = position
    nodes.push(Node {
      prefix,
      hops: region.routes[prefix].map(route => graph_hop(region, route.hop)),
    })
  }

  (nodes, positions)
}

fn graph_hop(region: Region, hop: Hop) -> GraphHop {
  match hop {
    :direct(egress) => :out(:forward(egress))
    :discard(kind) => :out(:discard(kind))
    :indirect(NextHop { address, floor }) =>
      :target(region.matches.position(address) else panic("a region has its targets"), floor)
  }
}

fn targets_of(
  region: Region,
  _nodes: ProofOnly<List<Node>>,
  positions: Map<Prefix, Size>,
) -> List<GraphTarget> {
  proved require region.is_closed() and are_positions_of(region, _nodes, positions)
  claim never panics
  claim terminates
  claim are_targets_of(region, _nodes, result)

  region.matches.map((address, matches) => {
    GraphTarget { address, matches: matches.prefixes.map(prefix => positions[prefix]) }
  })
}

fn fallbacks_of(nodes: [Node], targets: [GraphTarget]) -> List<Size?> {
  proved require are_in_range(nodes, targets) and are_chains(nodes, targets)
  claim never panics
  claim terminates
  claim are_shorter(nodes, result) and are_fallbacks_of(targets, result)

  var fallbacks = List<Size?>.filled(nodes.size, none)
  for target in targets {
    for at, node in target.matches { fallbacks[node] = target.matches.get(at + 1) }
  }

  fallbacks
}

fn dependents_of(nodes: [Node], targets: [GraphTarget]) -> List<List<Size>> {
  proved require are_in_range(nodes, targets)
  claim never panics
  claim terminates
  claim are_lists_of(result, nodes.size, nodes.size)

  var dependents = List<List<Size>>.filled(nodes.size, [])
  for position, node in nodes {
    for hop in node.hops {
      :target(target, _) = hop else continue
      for matched in targets[target].matches { dependents[matched].push(position) }
    }
  }

  dependents
}

// A path's *vertices* are numbered with the nodes first, and then the targets.
pub fn Graph.vertex_of(self, target: Size) -> Size { @nodes.size + target }

// Returns a path's next step. From a target that's its longest match, whether or not that has a
// winner. From a node it's the target that it chose, or its fallback if it has no winner.
pub fn Graph.next_vertex(self, choices: [Size?], vertex: Size) -> Size? {
  proved require @are_choices(choices) and vertex < @nodes.size + @targets.size
  claim never panics
  claim result == @parent(choices, vertex, none)

  if vertex >= @nodes.size { return @targets[vertex - @nodes.size].matches.first() }
  choice = choices[vertex] else return @fallbacks[vertex]
  :target(target, _) = @nodes[vertex].hops[choice] else return none
  @vertex_of(target)
}

// Returns the next node on a node's path, which is two steps away if a target comes between.
pub fn Graph.next_node(self, choices: [Size?], node: Size) -> Size? {
  proved require @are_choices(choices) and node < @nodes.size
  claim never panics
  claim terminates
  claim if result is some(next) { next < @nodes.size }

  vertex = try @next_vertex(choices, node)
  if vertex < @nodes.size { vertex } else { @next_vertex(choices, vertex) }
}

// Returns the target's longest match that has a winner.
pub fn Graph.lookup(self, choices: [Size?], target: Size) -> Size? {
  proved require choices.size == @nodes.size and target < @targets.size
  claim never panics
  claim result == first_chosen(@targets[target].matches, choices, none)

  @targets[target].matches.first_where(node => choices[node] is not none)
}

// Returns whether the target's lookup finds a prefix that's at least this long.
pub fn Graph.meets_floor(self, choices: [Size?], target: Size, floor: u8) -> Bool {
  proved require choices.size == @nodes.size and target < @targets.size
  claim never panics
  claim result == @finds_a_winner(choices, target, floor)

  @targets[target].matches.any(
    node => choices[node] is not none and @nodes[node].prefix.length >= floor
  )
}
