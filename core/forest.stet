// A forest whose vertices can change parents. Finding a vertex's root takes amortized logarithmic
// time, however deep it is.
//
// This is Sleator and Tarjan's link-cut tree. Each tree is split into paths, and each path is kept
// as a splay tree, ordered from its end that's nearest the root.

part proofs/forest

// The forest as its users see it. The depths show that it has no cycle.
pub spec type Shape { pub readonly parents: List<Int?>, pub readonly depths: List<Int> }
  claim @depths.size == @parents.size
  claim every vertex in 0..@parents.size {
    @depths[vertex] >= 0
      and if @parents[vertex] is some(parent) {
        0 <= parent < @parents.size and @depths[parent] < @depths[vertex]
      }
  }

pub spec fn Shape.root(self, vertex: Int) -> Int {
  require 0 <= vertex < @parents.size
  decreases @depths[vertex]
  claim 0 <= result < @parents.size and @parents[result] is none

  if @parents[vertex] is some(parent) { @root(parent) } else { vertex }
}

pub spec fn Shape.cut(self, vertex: Int) -> Shape {
  require 0 <= vertex < @parents.size

  Shape { parents: @parents.with_item_at(vertex, none), depths: @depths }
}

// If ranks fall along every edge, no vertex is below one of higher rank.
pub proof fn stays_above(shape: Shape, ranks: [Int], upper: Int, lower: Int) {
  require ranks.size == shape.parents.size, 0 <= upper < ranks.size, 0 <= lower < ranks.size
  require every vertex in 0..ranks.size {
    if shape.parents[vertex] is some(parent) { ranks[parent] < ranks[vertex] }
  }

  require ranks[upper] < ranks[lower]
  decreases shape.depths[upper]
  claim shape.cut(lower).root(upper) != lower

  if shape.parents[upper] is some(parent) { stays_above(shape, ranks, parent, lower) }
}

pub type Forest { splays: Splays }
  claim @splays.is_valid()

pub spec fn Forest.shape(self) -> Shape { @splays.shape }

type Splays { vertices: List<Vertex>, shape: ProofOnly<Shape>, layout: ProofOnly<Layout> }

type Vertex {
  // Its children in the splay tree, by side.
  children: [Size?; 2] = [none, none],

  // Its parent in the splay tree. At the top of that, it's the vertex that the whole path hangs
  // from.
  up: Size? = none,
}

const rootward = 0
const leafward = 1

// Returns a forest in which every vertex is a root.
pub fn Forest.new(size: Size) -> Forest {
  claim result.shape().parents.size == size
  claim every vertex in 0..size { result.shape().parents[vertex] is none }

  vertices = List.filled(size, Vertex {})
  Forest {
    splays: Splays {
      vertices,
      shape: proof_only(all_roots(size)),
      layout: proof_only(all_apart(size)),
    },
  }
}

// Moves a vertex, with all that's below it. The new parent mustn't be among those.
pub fn Forest.set_parent(edit self, vertex: Size, parent: Size?) {
  proved require vertex < @shape().parents.size
  proved require if parent is some(new_parent) {
    new_parent < @shape().parents.size and @shape().cut(vertex).root(new_parent) != vertex
  }

  claim never panics
  claim terminates
  claim @shape().parents == (old self).shape().parents.with_item_at(vertex, parent)

  @splays.cut(vertex)
  if parent is some(new_parent) { @splays.link(vertex, new_parent) }
}

pub fn Forest.root(edit self, vertex: Size) -> Size {
  proved require vertex < @shape().parents.size
  claim never panics
  claim terminates
  claim result == @shape().root(vertex) and @shape() == (old self).shape()

  @splays.expose(vertex)
  var root = vertex
  while @splays.vertices[root].children[rootward] is some(above) {
    invariant root < @splays.vertices.size
      and @splays.layout.first[root] == @splays.layout.first[vertex]
    decreases @splays.layout.deepest - @splays.layout.levels[root]

    root = above
  }

  proof ends_are_related(@splays, vertex)
  @splays.splay(root)  // The bound on time depends on this.
  root
}

fn Splays.cut(edit self, vertex: Size) {
  proved require @is_valid() and vertex < @vertices.size
  claim never panics
  claim terminates
  claim @is_valid() and @shape == (old @shape).cut(vertex) and @vertices[vertex].up is none

  @expose(vertex)
  proof no_subtree_starts_at(self, vertex)
  if @vertices[vertex].children[rootward].take() is some(above) { @vertices[above].up = none }
  @shape = proof_only(@shape.cut(vertex))
  @layout = proof_only(Layout { ..@layout, first: @layout.first.with_item_at(vertex, vertex) })
}

fn Splays.link(edit self, vertex: Size, parent: Size) {
  proved require @is_valid() and vertex < @vertices.size and parent < @vertices.size
  proved require @vertices[vertex].up is none and @shape.parents[vertex] is none
  proved require @shape.root(parent) != vertex
  claim never panics
  claim terminates
  claim @is_valid() and @shape.parents == (old @shape).parents.with_item_at(vertex, parent)

  @expose(parent)
  proof no_subtree_starts_at(self, vertex)
  @vertices[vertex].up = parent
  @shape = proof_only(@shape.linked(vertex, parent))
  @layout = proof_only(@layout.lifted(parent, 0))
}

// Makes the way from the root to `vertex` into one path, with `vertex` at the top of its splay
// tree.
fn Splays.expose(edit self, vertex: Size) {
  proved require @is_valid() and vertex < @vertices.size
  claim never panics
  claim terminates
  claim @rearranges(old self, vertex) and @vertices[vertex].up is none

  @splay(vertex)
  @set_leafward(vertex, none)
  while @vertices[vertex].up is some(joint) {
    decreases @layout.levels[vertex]

    proof up_is_related(self, vertex)
    @splay(joint)
    @set_leafward(joint, vertex)
    @rotate(vertex)
  }
}

// Has a path go on from the top of its splay tree by another path that hangs there, or by none.
fn Splays.set_leafward(edit self, top: Size, child: Size?) {
  proved require @is_valid() and top < @vertices.size and @is_top(top)
  proved require if child is some(below) {
    below < @vertices.size and @is_top(below) and @vertices[below].up == top
  }

  claim never panics
  claim @rearranges(old self, top) and @is_top(top) and @layout.levels == (old @layout).levels
  claim if child is some(below) { @vertices[below].up == top and not @is_top(below) }

  @vertices[top].children[leafward] = child
  spec last = if child is some(below) { @layout.last[below] } else { Int(top) }
  @layout = proof_only(Layout { ..@layout, last: @layout.last.with_item_at(top, last) })
}

fn Splays.splay(edit self, vertex: Size) {
  proved require @is_valid() and vertex < @vertices.size
  claim never panics
  claim terminates
  claim @rearranges(old self, vertex) and @is_top(vertex) and @keeps_paths_on(old self, vertex)
  claim @layout.levels[vertex] <= (old @layout).levels[vertex]

  while @splay_parent(vertex) is some((parent, side)) {
    invariant @layout.levels[vertex] <= (old @layout).levels[vertex]
    decreases @layout.levels[vertex]

    proof up_is_related(self, vertex)
    if @splay_parent(parent) is some((_, parent_side)) {
      @rotate(if side == parent_side { parent } else { vertex })
    }

    @rotate(vertex)
  }
}

// Lifts a vertex above its parent in the splay tree.
fn Splays.rotate(edit self, vertex: Size) {
  spec before = old self
  spec lowered = before.vertices[vertex].up else 0

  proved require @is_valid() and vertex < @vertices.size and not @is_top(vertex)
  claim never panics
  claim @rearranges(before, vertex)
  claim @layout.levels[vertex] == before.layout.levels[lowered]
  claim @is_top(vertex) == before.is_top(lowered)
  claim every side in 0..2 {
    if before.vertices[lowered].children[side] == vertex {
      @vertices[vertex].children[side] == before.vertices[vertex].children[side]
    }
  }

  claim every other in 0..@vertices.size {
    if before.is_top(other) and other != lowered {
      @is_top(other) and @vertices[other].up == before.vertices[other].up
    }
  }

  (parent, side) = @splay_parent(vertex) else panic("the top of a splay tree isn't rotated")
  proof up_is_related(self, vertex)
  if @splay_parent(parent) is some((grandparent, parent_side)) {
    @vertices[grandparent].children[parent_side] = vertex
  }

  inner = replace(edit @vertices[vertex].children[1 - side], parent)
  @vertices[parent].children[side] = inner
  if inner is some(moved) { @vertices[moved].up = parent }
  @vertices[vertex].up = @vertices[parent].up
  @vertices[parent].up = vertex
  @layout = proof_only(@layout.rotated(vertex, parent, side, inner))
}

// Returns a vertex's parent in the splay tree, and which side of that it's on.
fn Splays.splay_parent(self, vertex: Size) -> (Size, Int)? {
  proved require @is_valid() and vertex < @vertices.size
  claim never panics
  claim (result is none) == @is_top(vertex)
  claim if result is some((parent, side)) {
    @vertices[vertex].up == parent
      and parent < @vertices.size
      and 0 <= side < 2
      and @vertices[parent].children[side] == vertex
  }

  up = try @vertices[vertex].up
  (up, try @vertices[up].children.find(vertex))
}
