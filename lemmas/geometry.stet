// The terms and lemmas that only the proofs about geometry use.

part of geometry

proof fn multiples_stay_aligned(stride: Int, count: Int, alignment: Int) {
  require alignment > 0, stride >= 0, count > 0, stride % alignment == 0
  claim stride * count % alignment == 0
  claim stride * count % count == 0, stride * count / count == stride
}

spec fn Geometry.first_start(self, tree: Tree, id: Int) -> Int {
  require @extents.size == tree.nodes.size, 0 <= id < tree.nodes.size
  decreases id

  parent = tree.nodes[id].parent else return 0
  @extents[id].offset + @first_start(tree, parent)
}

spec fn Geometry.repeats_of(self, tree: Tree, id: Int) -> [Repeat] {
  require @extents.size == tree.nodes.size, 0 <= id < tree.nodes.size
  decreases id

  parent = tree.nodes[id].parent else return []
  :array(count) = tree.nodes[parent].kind else return @repeats_of(tree, parent)
  [Repeat { count, stride: @extents[parent].size / count }] + @repeats_of(tree, parent)
}

// How far an instance is from the first. The innermost array comes first.
spec fn shift_of(repeats: [Repeat], number: Int) -> Int {
  repeat = repeats.first() else return 0
  number % repeat.count * repeat.stride + shift_of(repeats[1..], number / repeat.count)
}

proof fn start_is_shifted(geometry: Geometry, tree: Tree, id: Int, number: Int) {
  require geometry.extents.size == tree.nodes.size, 0 <= id < tree.nodes.size
  decreases id
  claim geometry.start_of(tree, id, number)
    == geometry.first_start(tree, id) + shift_of(geometry.repeats_of(tree, id), number)

  if tree.nodes[id].parent is some(parent) {
    start_is_shifted(
      geometry,
      tree,
      parent,
      if tree.nodes[parent].kind is :array(count) { number / count } else { number },
    )
  }
}
