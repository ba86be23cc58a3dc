// Chooses the winners among prefixes whose next hops are looked up in one another.
//
// The rule is circular. A hop goes through the longest prefix that has a winner, and whether a
// prefix has one depends on its hops. So every prefix starts with no winner, and moves to a better
// hop whenever that hop, once it was chosen, would lead out, to an interface or a discard.
// - No move breaks another winner. That one's path either stays as it was or now reaches the prefix
//   that moved, and from there it leads out. So there's never a loop. And no prefix loses its
//   winner, so a floor that's been met stays met.
// - Every move is to a better hop, so the moves run out, and then no usable hop has been passed
//   over.
// - That takes two sweeps. The first gets every prefix some way out, if it has one. The second
//   starts farthest from the ways out, so a hop that loops in its turn will loop for good: the
//   prefixes on that loop have all had theirs.
// - Floors spoil that, since a prefix that gets its first winner in the second sweep can meet one,
//   and so free a hop whose turn is over. So that sweep's moves are followed up, where they changed
//   a path.

part proofs/resolution

import ./forest { Forest, Shape }
import ./forwarding { Exit }
import ./graph { Graph, GraphHop, are_lists_of, first_chosen, is_chosen }
import ./prefixes { Prefix }
import ./region { Region, Solution, Winner, describes, finds_first_match, toward }
import ./routes { Hop, NextHop, Route }
import ./rules { Winners, any_way_to, found, never_comes_back, one_hop, onward, outcome }

// Returns the winner of each prefix in the region. A prefix gets the same one in any region that
// has it, which is what lets a batch resolve only a part of the table. That much is only tested.
pub fn resolve(region: Region) -> Solution {
  proved require region.is_closed() and region.falls_back_alike()
  claim never panics
  claim terminates
  claim region.is_solved_by(result)

  graph = Graph.new(region)
  var search = Search.new(graph)
  _ = search.sweep(graph)

  // The proof relies on a last sweep that finds no move. That the third is one is only tested.
  loop {
    decreases room_to_improve(search.choices)

    moved = search.sweep(graph)
    if moved.is_empty() { return search.solution(graph, region) }
    search.follow_up(graph, moved)
  }
}

// The choices made so far.
type Search {
  // The position of each node's chosen hop.
  choices: List<Size?>,

  // Each vertex's parent is its `next_vertex`. So a move changes one edge, however many targets the
  // node holds. Walking those paths a hop at a time would take n * n steps for a chain of n routes.
  paths: Forest,
  winners: ProofOnly<Winners>,
}

fn Search.new(graph: Graph) -> Search {
  claim never panics
  claim terminates
  claim result.is_valid(graph)

  count = graph.nodes.size + graph.targets.size
  choices = List<Size?>.filled(graph.nodes.size, none)
  var paths = Forest.new(count)
  for vertex in 0..count {
    invariant every other in 0..count {
      paths.shape().parents[other]
        == if other < vertex { graph.parent(choices, other, none) } else { none }
    }

    parent = graph.next_vertex(choices, vertex)
    proof if parent is some(above) {
      lookups_make_no_cycle(graph, choices, paths.shape(), vertex, above)
    }

    paths.set_parent(vertex, parent)
  }

  Search { choices, paths, winners: proof_only(SpecMap<Prefix, Route>()) }
}

// Offers a move to every node, and returns those that moved. The first sweep may not be enough,
// since a move can also undo a loop that held back a node many hops away.
fn Search.sweep(edit self, graph: Graph) -> List<Size> {
  proved require @is_valid(graph)
  claim never panics
  claim terminates
  claim @is_valid(graph) and @has_moved(old self, graph, result)
  claim if result.is_empty() {
    every node in 0..graph.nodes.size { graph.is_stuck(@winners, node) }
  }

  @improve_each(graph, @farthest_first(graph))
}

// Offers a move to the nodes whose loops these moves may have undone, and so on until none moves.
// Floors can make each such move wait for the one before, so a whole sweep for each would be too
// slow.
fn Search.follow_up(edit self, graph: Graph, take moved: List<Size>) {
  proved require @is_valid(graph) and every node in moved { node < graph.nodes.size }
  claim never panics
  claim terminates
  claim @is_valid(graph) and room_to_improve(@choices) <= room_to_improve(old @choices)

  while not moved.is_empty() {
    decreases (room_to_improve(@choices), moved.size)

    moved = @improve_each(graph, @dependents_through(graph, moved))
  }
}

// Offers a move to each of these nodes, and then to the dependents of those that move, until none
// does. Returns those that moved.
fn Search.improve_each(edit self, graph: Graph, take round: List<Size>) -> List<Size> {
  proved require @is_valid(graph) and every node in round { node < graph.nodes.size }
  claim never panics
  claim terminates
  claim @is_valid(graph) and @has_moved(old self, graph, result)
  claim if result.is_empty() {
    every node in old round { graph.is_stuck(@winners, node) }
  }

  var moved = List<Size>()
  while not round.is_empty() {
    invariant @is_valid(graph) and every node in round { node < graph.nodes.size }
    invariant @has_moved(old self, graph, moved)
    invariant if moved.is_empty() {
      every node in old round { round.has(node) or graph.is_stuck(@winners, node) }
    }

    decreases (room_to_improve(@choices), round.size)

    spec room = room_to_improve(@choices)
    var next = List<Size>()
    for at, node in round {
      invariant @is_valid(graph) and every other in next { other < graph.nodes.size }
      invariant room_to_improve(@choices) < room
        or (room_to_improve(@choices) == room and next.is_empty())
      invariant if moved.is_empty() {
        every other in old round { round[at..].has(other) or graph.is_stuck(@winners, other) }
      }

      if not @improve(graph, node) { continue }
      moved.push(node)
      next.extend(graph.dependents[node])
    }

    next.sort()
    next.dedup()
    round = next
  }

  moved
}

// Returns the nodes that have a hop to one of these, or to a node whose path comes to one, in
// order.
fn Search.dependents_through(self, graph: Graph, moved: [Size]) -> List<Size> {
  proved require graph.are_choices(@choices) and every node in moved { node < graph.nodes.size }
  claim never panics
  claim terminates
  claim every node in result { node < graph.nodes.size }

  var seen = Set.of(moved), pending = seen.keys(), waiting = List<Size>()
  for _ in 0..graph.nodes.size {
    invariant every node in pending { node < graph.nodes.size }
    invariant every node in waiting { node < graph.nodes.size }

    node = pending.pop() else break
    waiting.extend(graph.dependents[node])
    for dependent in graph.dependents[node] {
      if @choices[dependent] is not none
          and @chosen_hop(graph, dependent) is :target(target, _)
          and graph.lookup(@choices, target) == node
          and seen.add(dependent) {
        pending.push(dependent)
      }
    }
  }

  waiting.sort()
  waiting.dedup()
  waiting
}

// Returns every node, each before all those that its path comes to. Those with no way out are last,
// and ties go to the lower prefix.
fn Search.farthest_first(self, graph: Graph) -> List<Size> {
  proved require graph.are_choices(@choices)
  claim never panics
  claim terminates
  claim every node in result { node < graph.nodes.size }
  claim every node in 0..graph.nodes.size { result.has(node) }

  var layer = List<Size>(), behind = List<List<Size>>.filled(graph.nodes.size, [])
  for node in 0..graph.nodes.size {
    invariant are_lists_of(behind, graph.nodes.size, graph.nodes.size)
    invariant every other in layer { other < graph.nodes.size }

    if @choices[node] is not none and @chosen_hop(graph, node) is :out(_) { layer.push(node) }
    if graph.next_node(@choices, node) is some(ahead) { behind[ahead].push(node) }
  }

  var distances = List<Size>.filled(graph.nodes.size, 0)
  for distance in 1..graph.nodes.size + 1 {
    invariant distances.size == graph.nodes.size and every node in layer { node < graph.nodes.size }

    for node in layer { distances[node] = distance }
    layer = layer.flat_map(node => behind[node])
  }

  ranked = List.filled_by(graph.nodes.size, node => (-distances[node], Size(node)))
  ranked.sorted().map(((_, node)) => node)
}

// Moves a node to its best hop that leads out, and returns false if it was there already.
fn Search.improve(edit self, graph: Graph, node: Size) -> Bool {
  proved require @is_valid(graph) and node < graph.nodes.size
  claim never panics
  claim terminates
  claim @is_valid(graph)
  claim if result { room_to_improve(@choices) < room_to_improve(old @choices) }
  claim if not result {
    @choices == old @choices
      and identical(@winners, old @winners)
      and graph.is_stuck(@winners, node)
  }

  previous = @choices[node]
  if previous == 0 { return false }

  // Hops are tried as if the node had a winner, and every path that reached it ended there.
  spec before = @paths.shape()
  @paths.set_parent(node, none)
  better = @first_way_out(graph, node)
  if better is some(choice) {
    proof choosing_keeps_paths(graph, self, node, choice)
    @choices[node] = choice
    @winners = proof_only(@winners.with_entry(graph.nodes[node].prefix, graph.route(node, choice)))
  }

  if graph.next_vertex(@choices, node) is some(parent) {
    proof if better is none {
      forest.stays_above(@paths.shape(), before.depths, parent, node)
    }

    @paths.set_parent(node, parent)
  }

  better is not none
}

// Returns the first hop that leads out, of those that are better than a detached node's choice.
fn Search.first_way_out(edit self, graph: Graph, node: Size) -> Size? {
  spec hops = graph.nodes[node].hops

  proved require node < graph.nodes.size and graph.has_winners(@choices, @winners)
  proved require graph.has_paths(@choices, @paths.shape(), node)
  claim never panics
  claim terminates
  claim @choices == old @choices
    and identical(@winners, old @winners)
    and @paths.shape() == (old @paths).shape()
  claim if result is none { graph.is_stuck(@winners, node) }
  claim if result is some(choice) {
    choice < (@choices[node] else hops.size)
      and graph.avoids(@paths.shape(), node, hops[choice])
      and graph.can_follow(@choices, hops[choice])
  }

  for better in 0..(@choices[node] else graph.nodes[node].hops.size) {
    invariant every i in 0..better { graph.is_dead_end(@winners, graph.route(node, i)) }

    :target(target, floor) = graph.nodes[node].hops[better] else return better

    // A path that ends at `node` is a loop. Any other leads out if its first lookup finds a winner.
    end = @paths.root(graph.vertex_of(target))
    if end != node and graph.meets_floor(@choices, target, floor) { return better }

    proof if graph.region.is_anchored(@winners) {
      root_tells_outcome(graph, self, node, target, floor)
    }
  }

  none
}

fn Search.chosen_hop(self, graph: Graph, node: Size) -> GraphHop {
  graph.nodes[node].hops[@choices[node] else panic("a lookup only finds a node with a winner")]
}

fn Search.solution(self, graph: Graph, region: Region) -> Solution {
  proved require @is_valid(graph) and identical(graph.region, region)
  proved require every node in 0..graph.nodes.size { graph.is_stuck(@winners, node) }
  claim never panics
  claim terminates
  claim region.is_solved_by(result)

  proof stuck_is_best(graph, self)
  var winners = Map<Prefix, Winner?>(), known = List<Exit?>.filled(graph.targets.size, none)
  for position, node in graph.nodes {
    invariant every i in 0..position { winners.has(graph.nodes[i].prefix) }
    invariant every prefix, winner in winners {
      region.routes.has(prefix) and describes(winner, @winners, prefix)
    }

    winners[node.prefix] = @winner(graph, region, position, edit known)
  }

  Solution { winners, routes: @winners }
}

fn Search.winner(self, graph: Graph, region: Region, node: Size, edit known: [Exit?]) -> Winner? {
  proved require @is_valid(graph)
    and identical(graph.region, region)
    and region.is_anchored(@winners)
  proved require node < graph.nodes.size and graph.are_exits(@winners, known)
  claim never panics
  claim terminates
  claim graph.are_exits(@winners, known) and describes(result, @winners, graph.nodes[node].prefix)

  prefix = graph.nodes[node].prefix
  choice = try @choices[node]
  exit = match graph.nodes[node].hops[choice] {
    :out(direct) => direct
    :target(target, _) => @follow(graph, target, edit known)
  }

  proof choice_leads_on(graph, self, node, choice)
  proof never_comes_back(@winners, prefix)
  Winner { source: region.routes[prefix][choice].source, exit }
}

// Returns the exit of a target that a winner uses, and records it for every target on the way.
fn Search.follow(self, graph: Graph, start: Size, edit known: [Exit?]) -> Exit {
  proved require @is_valid(graph) and graph.region.is_anchored(@winners)
  proved require graph.are_exits(@winners, known) and graph.finds_a_winner(@choices, start, 0)
  claim never panics
  claim terminates
  claim graph.are_exits(@winners, known) and graph.exit(@winners, start) == result

  var path = List<Size>(), target = start
  loop {
    invariant graph.are_exits(@winners, known) and graph.finds_a_winner(@choices, target, 0)

    // The last target on a path gives the gateway, so every target on it has the same exit.
    invariant graph.exit(@winners, start) == graph.exit(@winners, target)
    invariant every passed in path {
      passed < graph.targets.size and graph.exit(@winners, passed) == graph.exit(@winners, target)
    }

    decreases (
      @paths.shape().depths[graph.nodes.size + target],
      if known[target] is none { 1 } else { 0 },
    )

    if known[target] is some(exit) {
      for passed in path { known[passed] = exit }

      return exit
    }

    node = graph.lookup(@choices, target) else panic("a winner's hops lead out")
    proof one_graph_hop(graph, self, none, target, 0)
    proof path_comes_to_match(graph, @choices, @paths.shape(), none, target)
    match @chosen_hop(graph, node) {
      :out(exit) => known[target] = toward(graph.targets[target].address, exit)
      :target(next, _) => {
        path.push(target)
        target = next
      }
    }
  }
}
