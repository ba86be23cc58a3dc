// Chooses the winners among prefixes whose next hops are looked up in one another.
//
// The rule is circular. A hop goes through the longest prefix that has a winner, and whether a
// prefix has one depends on its hops. So every prefix starts with no winner, and moves to a better
// hop whenever that hop, once it was chosen, would lead to an interface.
// - No move breaks another winner. That one's path either stays as it was or now reaches the prefix
//   that moved, and from there it leads out. So there's never a loop.
// - Every move is to a better hop, so the moves run out, and then no usable hop has been passed
//   over.

import ./forest { Forest }
import ./forwarding { Exit }
import ./prefixes { Address, Prefix }
import ./routes { Hop, Route, Source }

// A part of the table that depends on nothing outside it. A *target* is an indirect hop's address.
pub data Region {
  // Each prefix's routes, best first, without the direct ones whose interface is down.
  routes: Map<Prefix, List<Route>> = Map(),

  // The prefixes that a lookup of each target could find, longest first.
  matches: Map<Address, List<Prefix>> = Map(),
}

pub data Winner { source: Source, exit: Exit }

// Returns the winner of each prefix in the region. A prefix gets the same one in any region that
// has it, which is what lets a batch resolve only a part of the table.
pub fn Region.resolve(self) -> Map<Prefix, Winner?> {
  var graph = Graph.new(self)
  while graph.improve_all() {}
  graph.winners(self)
}

// Returns the exit of a hop to `target`, whose lookup found `exit`. A target that's on the
// interface's own link becomes the gateway.
pub fn toward(target: Address, exit: Exit) -> Exit {
  Exit { ..exit, gateway: exit.gateway else target }
}

// A Region with positions in place of its prefixes and targets, and the choices made so far.
type Graph {
  nodes: List<Node>,
  targets: List<Target>,

  // This has a vertex for each node, and then one for each target. A node's parent is the target
  // that it chose, and a target's is the node that its lookup finds. Walking those paths a hop at a
  // time would take n * n steps for a chain of n routes.
  paths: Forest,
}

type Link = out(Exit) | target(Size)

type Node {
  prefix: Prefix,
  links: List<Link>,
  choice: Size? = none,

  // The targets that this prefix matches, and the nodes that have a link to one of those.
  held: List<Size> = [],
  dependents: List<Size> = [],
}

type Target { address: Address, matches: List<Size> }

fn Graph.new(region: Region) -> Graph {
  // Where two moves exclude each other, the first one stands. So the nodes are sorted, or the order
  // in which the routes arrived would decide.
  prefixes = region.routes.keys().sorted_by(prefix => (prefix.first.sort_key(), prefix.length))
  var nodes = List<Node>(), positions = Map<Prefix, Size>()
  for position, prefix in prefixes {
    positions[prefix] = position
    links = region.routes[prefix].map(route => region.link_for(route.hop))
    nodes.push(Node { prefix, links })
  }

  targets = region.matches.map((address, matches) => {
    Target { address, matches: matches.map(prefix => positions[prefix]) }
  })

  for position, target in targets {
    for found in target.matches { nodes[found].held.push(position) }
  }

  for node in 0..nodes.size {
    for link in copy nodes[node].links {
      :target(target) = link else continue
      for found in targets[target].matches { nodes[found].dependents.push(node) }
    }
  }

  Graph { nodes, targets, paths: Forest.new(prefixes.size + region.matches.size) }
}

fn Region.link_for(self, hop: Hop) -> Link {
  match hop {
    :direct(exit) => :out(exit)
    :indirect(target) => :target(@matches.position(target) else panic("a region has its targets"))
  }
}

// Offers a move to every node, and then to the dependents of those that move, until none does.
// Returns whether any moved. One call may not be enough, since a move can also undo a loop that
// held back a node many hops away.
fn Graph.improve_all(edit self) -> Bool {
  var round = List.filled_by(@nodes.size, node => Size(node)), has_moved = false
  while not round.is_empty() {
    var next = List<Size>()
    for node in round {
      if not @improve(node) { continue }
      has_moved = true
      next.extend(@nodes[node].dependents)
    }

    next.sort()
    next.dedup()
    round = next
  }

  has_moved
}

// Moves a node to its best link that leads out, and returns false if it was there already.
fn Graph.improve(edit self, node: Size) -> Bool {
  previous = @nodes[node].choice
  better_count = previous else @nodes[node].links.size
  if better_count == 0 { return false }

  // Links are tried as if the node had a winner, and every path that reached it ended there.
  @paths.set_parent(node, none)
  if previous is none { @look_up_held(node, assumed: node) }

  var choice = previous
  for better in 0..better_count {
    if @leads_out(node, @nodes[node].links[better]) {
      choice = better
      break
    }
  }

  @nodes[node].choice = choice
  if choice is none {
    @look_up_held(node)
  } else if @chosen_link(node) is :target(target) {
    @paths.set_parent(node, @vertex_of(target))
  }

  choice != previous
}

// A path that ends at `node` is a loop, and one that ends at a target is a lookup that found
// nothing.
fn Graph.leads_out(edit self, node: Size, link: Link) -> Bool {
  :target(target) = link else return true
  end = @paths.root(@vertex_of(target))
  end != node and end < @nodes.size
}

// Brings the paths of the targets in a node's prefix up to date.
fn Graph.look_up_held(edit self, node: Size, assumed: Size? = none) {
  for target in @nodes[node].held {
    @paths.set_parent(@vertex_of(target), @lookup(target, assumed))
  }
}

fn Graph.vertex_of(self, target: Size) -> Size { @nodes.size + target }

// Returns the target's longest match that has a winner, or is assumed to.
fn Graph.lookup(self, target: Size, assumed: Size? = none) -> Size? {
  @targets[target].matches.first_where(node => node == assumed or @nodes[node].choice is not none)
}

fn Graph.chosen_link(self, node: Size) -> Link {
  @nodes[node].links[@nodes[node].choice else panic("a lookup only finds a node with a winner")]
}

fn Graph.winners(self, region: Region) -> Map<Prefix, Winner?> {
  var winners = Map<Prefix, Winner?>(), known = List<Exit?>.filled(@targets.size, none)
  for node in @nodes {
    winners[node.prefix] = node.choice.map(choice => {
      exit = match node.links[choice] {
        :out(direct) => direct
        :target(target) => @follow(target, edit known)
      }

      Winner { source: region.routes[node.prefix][choice].source, exit }
    })
  }

  winners
}

// Returns the exit of a target that a winner uses, and records it for every target on the way.
fn Graph.follow(self, start: Size, edit known: [Exit?]) -> Exit {
  var path = List<Size>(), target = start
  loop {
    if known[target] is some(exit) {
      for passed in path { known[passed] = exit }
      return exit
    }

    match @chosen_link(@lookup(target) else panic("a winner's hops lead out")) {
      :out(exit) => known[target] = toward(@targets[target].address, exit)
      :target(next) => {
        path.push(target)
        target = next
      }
    }
  }
}
