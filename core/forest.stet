// A forest whose vertices can change parents. Finding a vertex's root takes amortized logarithmic
// time, however deep it is.
//
// This is Sleator and Tarjan's link-cut tree. Each tree is split into paths, and each path is kept
// as a splay tree, ordered from its end that's nearest the root.

pub type Forest { vertices: List<Vertex> }

type Vertex {
  // Its children in the splay tree, by side.
  children: [Size?; 2] = [none, none],

  // Its parent in the splay tree. At the top of that, it's the vertex that the whole path hangs
  // from.
  up: Size? = none,
}

const rootward = 0
const leafward = 1

// Returns a forest in which every vertex is a root.
pub fn Forest.new(size: Size) -> Forest { Forest { vertices: List.filled(size, Vertex {}) } }

// Moves a vertex, with all that's below it. The new parent mustn't be among those.
pub fn Forest.set_parent(edit self, vertex: Size, parent: Size?) {
  @expose(vertex)
  if @vertices[vertex].children[rootward].take() is some(above) { @vertices[above].up = none }
  if parent is some(new_parent) { @expose(new_parent) }
  @vertices[vertex].up = parent
}

pub fn Forest.root(edit self, vertex: Size) -> Size {
  @expose(vertex)
  var root = vertex
  while @vertices[root].children[rootward] is some(above) { root = above }
  @splay(root)  // The bound on time depends on this.
  root
}

// Makes the way from the root to `vertex` into one path, with `vertex` at the top of its splay
// tree.
fn Forest.expose(edit self, vertex: Size) {
  @splay(vertex)
  @vertices[vertex].children[leafward] = none
  while @vertices[vertex].up is some(joint) {
    @splay(joint)
    @vertices[joint].children[leafward] = vertex
    @rotate(vertex)
  }
}

fn Forest.splay(edit self, vertex: Size) {
  while @splay_parent(vertex) is some((parent, side)) {
    if @splay_parent(parent) is some((_, parent_side)) {
      @rotate(if side == parent_side { parent } else { vertex })
    }

    @rotate(vertex)
  }
}

// Lifts a vertex above its parent in the splay tree.
fn Forest.rotate(edit self, vertex: Size) {
  (parent, side) = @splay_parent(vertex) else panic("the top of a splay tree isn't rotated")
  if @splay_parent(parent) is some((grandparent, parent_side)) {
    @vertices[grandparent].children[parent_side] = vertex
  }

  inner = replace(edit @vertices[vertex].children[1 - side], parent)
  @vertices[parent].children[side] = inner
  if inner is some(moved) { @vertices[moved].up = parent }
  @vertices[vertex].up = @vertices[parent].up
  @vertices[parent].up = vertex
}

// Returns a vertex's parent in the splay tree, and which side of that it's on.
fn Forest.splay_parent(self, vertex: Size) -> (Size, Int)? {
  up = try @vertices[vertex].up
  (up, try @vertices[up].children.find(vertex))
}
