// The terms and lemmas that only the proofs about places use.

part of places

// Whether a node's data is all data of the record, if the node starts at `start`.
spec fn is_part_of_record(tree: Tree, geometry: Geometry, id: Int, start: Int) -> Bool {
  require geometry.lays_out(tree)

  0 <= id < tree.nodes.size
    and 0 <= start
    and start + geometry.extents[id].size <= geometry.extents[root].size
    and every offset: Int {
      if holds_data(tree, geometry, id, offset - start, []) {
        holds_data(tree, geometry, root, offset, [])
      }
    }
}

proof fn element_is_part(tree: Tree, geometry: Geometry, array: Int, index: Int) {
  require geometry.lays_out(tree), 0 <= array < tree.nodes.size
  require tree.nodes[array].kind is :array(count) and 0 <= index < count
  claim if tree.nodes[array].kind is :array(count) {
    size = geometry.extents[array].size
    start = index * (size / count)
    element = tree.nodes[array].children[0]
    0 <= start and start + geometry.extents[element].size <= size and every offset: Int {
      if holds_data(tree, geometry, element, offset, []) {
        holds_data(tree, geometry, array, start + offset, [])
      }
    }
  }
}

// Whether the pieces so far lie in the spans, and before the byte `done` of the span at `index`.
spec fn can_go_on(pieces: [Piece], spans: [Span], offset: Int, index: Int, done: Int) -> Bool {
  are_in_order(pieces)
    and 0 <= index <= spans.size
    and 0 <= done
    and (if pieces.is_empty() {
      index == 0 and done == 0
    } else {
      spans.size > 0 and pieces[0].in_record == offset + spans[0].offset
    })
    and every byte: Int {
      if is_in_piece(pieces, byte) { covers(spans, byte - offset) }
    }
    and if index < spans.size {
      done < spans[index].size and every piece in pieces {
        piece.in_record + piece.size <= offset + spans[index].offset + done
      }
    }
}
