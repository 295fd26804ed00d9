// Divides a record's bytes into those that some field uses, and the gaps, which become its guards.

import ./geometry { Geometry }
import ./tree { Tree }

pub data Span { offset: Int, size: Int }

pub fn Span.end(self) -> Int { @offset + @size }

// The bytes of a node that hold data, in order and from the node's start. In a union, those are the
// bytes that any member uses, so a change of member can't touch a gap.
// allow(may-not-terminate): Each call goes one level down the tree.
pub fn used_spans(tree: Tree, geometry: Geometry, id: Int) -> List<Span> {
  node = tree.nodes[id]
  size = geometry.extents[id].size
  var spans = List<Span>()
  match node.kind {
    :scalar(_) => spans.push(Span { offset: 0, size })
    :array(count) => {
      element = used_spans(tree, geometry, node.children[0])
      stride = size / count
      if element[0].size == stride { return [Span { offset: 0, size }] }
      for index in 0..count { add_shifted(edit spans, element, index * stride) }
    }
    :group(:union) => {
      members = node.children.flat_map(child => used_spans(tree, geometry, child))
      add_shifted(edit spans, members.sorted_by(span => span.offset), 0)
    }
    :group(_) => for child in node.children {
      add_shifted(edit spans, used_spans(tree, geometry, child), geometry.extents[child].offset)
    }
  }

  spans
}

// Appends spans that are in order of their offsets, and joins any that touch or overlap.
fn add_shifted(edit spans: List<Span>, more: [Span], shift: Int) {
  for span in more {
    offset = span.offset + shift
    if edit spans.last() is some(last) and offset <= last.end() {
      last.size = max(last.size, offset + span.size - last.offset)
    } else {
      spans.push(Span { offset, size: span.size })
    }
  }
}

// The gap after each used span. A record's first byte is always used, so there are no others.
pub fn gaps(used: [Span], record_size: Int) -> List<Span> {
  var found = List<Span>()
  for index, span in used {
    next = if index + 1 < used.size { used[index + 1].offset } else { record_size }
    if next > span.end() {
      found.push(Span { offset: span.end(), size: next - span.end() })
    }
  }

  found
}
