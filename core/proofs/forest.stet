// How the splay trees stand for the forest's Shape.

part of forest

spec data Layout {
  // The two ends of the stretch of path that each vertex's splay subtree holds.
  first: List<Int>,
  last: List<Int>,

  // Levels fall along each `up`, and so every walk up or down ends.
  levels: List<Int>,
  deepest: Int,
}

spec fn Splays.is_valid(self) -> Bool {
  @has_sizes()
    and (every vertex in 0..@vertices.size { @is_linked(vertex) })
    and every vertex in 0..@vertices.size { @is_in_order(vertex) }
}

spec fn Splays.has_sizes(self) -> Bool {
  size = @vertices.size
  @shape.parents.size == size
    and @layout.first.size == size
    and @layout.last.size == size
    and @layout.levels.size == size
}

spec fn Splays.is_linked(self, vertex: Int) -> Bool {
  require @has_sizes(), 0 <= vertex < @vertices.size

  size = @vertices.size
  here = @vertices[vertex]
  0 <= @layout.first[vertex] < size
    and 0 <= @layout.last[vertex] < size
    and 0 <= @layout.levels[vertex] <= @layout.deepest
    and (if here.up is some(up) { up < size and @layout.levels[up] < @layout.levels[vertex] })
    and (if here.children[rootward] is some(child) {
      child < size and @vertices[child].up == vertex and here.children[leafward] != child
    })
    and (if here.children[leafward] is some(child) {
      child < size and @vertices[child].up == vertex
    })
}

// Each vertex's parent in the forest comes just before it in its splay tree, or else is what that
// tree hangs from.
spec fn Splays.is_in_order(self, vertex: Int) -> Bool {
  require @has_sizes(), 0 <= vertex < @vertices.size, @is_linked(vertex)

  here = @vertices[vertex]
  (first, last) = (@layout.first, @layout.last)
  (if here.children[rootward] is some(child) {
    first[vertex] == first[child] and @shape.parents[vertex] == last[child]
  } else {
    first[vertex] == vertex
  })
    and last[vertex] == (if here.children[leafward] is some(child) { last[child] } else { vertex })
    and if here.up is some(up) {
      @vertices[up].children[rootward] == vertex or @shape.parents[first[vertex]] == up
    } else {
      @shape.parents[first[vertex]] is none
    }
}

spec fn Splays.is_top(self, vertex: Int) -> Bool {
  if @vertices.get(vertex) is some(here)
      and here.up is some(up)
      and @vertices.get(up) is some(above) {
    above.children[rootward] != vertex and above.children[leafward] != vertex
  }
}

// It's the same forest, and the trees that don't have `vertex` are topped as they were.
spec fn Splays.rearranges(self, before: Splays, vertex: Int) -> Bool {
  @is_valid()
    and @shape == before.shape
    and @vertices.size == before.vertices.size
    and 0 <= vertex < @vertices.size
    and every other in 0..@vertices.size {
      if before.vertices[other].up is none and @vertices[other].up is not none {
        @shape.root(other) == @shape.root(vertex)
      }
    }
}

// The paths that hung from `vertex` still do.
spec fn Splays.keeps_paths_on(self, before: Splays, vertex: Int) -> Bool {
  @vertices.size == before.vertices.size and every other in 0..@vertices.size {
    if before.is_top(other) and before.vertices[other].up == vertex {
      @is_top(other) and @vertices[other].up == vertex
    }
  }
}

spec fn all_roots(size: Size) -> Shape {
  Shape { parents: range_list(0, size).map(_ => none), depths: range_list(0, size) }
}

spec fn all_apart(size: Size) -> Layout {
  Layout {
    first: range_list(0, size),
    last: range_list(0, size),
    levels: range_list(0, size),
    deepest: size,
  }
}

spec fn Shape.linked(self, vertex: Int, parent: Int) -> Shape {
  opaque

  require 0 <= vertex < @parents.size, 0 <= parent < @parents.size
  require @parents[vertex] is none, @root(parent) != vertex
  claim result.parents == @parents.with_item_at(vertex, parent)

  depths = range_list(0, @parents.size).map(each => {
    @depths[each] + if @root(each) == vertex { @depths[parent] + 1 } else { 0 }
  })

  Shape { parents: @parents.with_item_at(vertex, parent), depths }
}

// Gives a vertex a level to itself, by moving down all the others from there on.
spec fn Layout.lifted(self, vertex: Int, level: Int) -> Layout {
  require 0 <= vertex < @levels.size

  levels = @levels.map(each => if each < level { each } else { each + 1 })
  Layout { ..self, levels: levels.with_item_at(vertex, level), deepest: @deepest + 1 }
}

spec fn Layout.rotated(self, vertex: Int, parent: Int, side: Int, inner: Size?) -> Layout {
  require @first.size == @levels.size, @last.size == @levels.size
  require 0 <= vertex < @levels.size, 0 <= parent < @levels.size, (inner else 0) < @levels.size

  first = if side == leafward {
    @first[parent]
  } else if inner is some(moved) {
    @first[moved]
  } else {
    parent
  }

  last = if side == rootward {
    @last[parent]
  } else if inner is some(moved) {
    @last[moved]
  } else {
    parent
  }

  Layout {
    ..@lifted(vertex, @levels[parent]),
    first: @first.with_item_at(vertex, @first[parent]).with_item_at(parent, first),
    last: @last.with_item_at(vertex, @last[parent]).with_item_at(parent, last),
  }
}

proof fn ends_are_related(splays: Splays, vertex: Int) {
  require splays.is_valid(), 0 <= vertex < splays.vertices.size
  decreases splays.layout.deepest - splays.layout.levels[vertex]
  claim splays.shape.root(splays.layout.first[vertex]) == splays.shape.root(vertex)
  claim splays.shape.root(splays.layout.last[vertex]) == splays.shape.root(vertex)
  claim splays.layout.first[vertex] == vertex
    or splays.vertices[splays.layout.first[vertex]].up is not none

  if splays.vertices[vertex].children[rootward] is some(child) { ends_are_related(splays, child) }
  if splays.vertices[vertex].children[leafward] is some(child) { ends_are_related(splays, child) }
}

proof fn up_is_related(splays: Splays, vertex: Int) {
  require splays.is_valid(), 0 <= vertex < splays.vertices.size
  claim if splays.vertices[vertex].up is some(up) {
    splays.shape.root(up) == splays.shape.root(vertex)
  }

  ends_are_related(splays, vertex)
}

proof fn no_subtree_starts_at(splays: Splays, top: Int) {
  require splays.is_valid(), 0 <= top < splays.vertices.size, splays.vertices[top].up is none
  claim every other in 0..splays.vertices.size {
    other == top or splays.layout.first[other] != top
  } by {
    ends_are_related(splays, other)
  }
}
