import random

fn path_to_root(parents: [Size?], vertex: Size) -> List<Size> {
  var path: List<Size> = [vertex]
  while parents[path[path.size - 1]] is some(parent) { path.push(parent) }
  path
}

test "roots agree with a plain list of parents" (seed: u64) {
  var rng = random.new(seed), forest = Forest.new(20), parents = List<Size?>.filled(20, none)
  for _ in 0..200 {
    (vertex, other, probe) = (rng.below(20), rng.below(20), rng.below(20))
    parents[vertex] = if path_to_root(parents, other).has(vertex) { none } else { other }
    forest.set_parent(vertex, parents[vertex])
    expect forest.root(probe) == path_to_root(parents, probe).last()
  }
}
