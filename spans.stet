// Divides a record's bytes into those that some field uses, and the gaps, which become its guards.

import ./geometry { Geometry }
import ./tree { Active, Tree, max_size }

pub data Span { offset: Int, size: Int }

pub fn Span.end(self) -> Int { @offset + @size }

pub spec fn covers(spans: [Span], offset: Int) -> Bool {
  any span in spans { span.offset <= offset < span.offset + span.size }
}

// Whether the spans are in order, and none is empty or touches another.
pub spec fn are_apart(spans: [Span]) -> Bool {
  every i in 0..spans.size {
    spans[i].size > 0 and every j in 0..i { spans[j].offset + spans[j].size < spans[i].offset }
  }
}

pub spec fn lie_within(spans: [Span], size: Int) -> Bool {
  every span in spans { 0 <= span.offset and span.offset + span.size <= size }
}

// Whether some scalar lies on the byte at `offset` from a node's start.
pub spec fn holds_data(
  tree: Tree,
  geometry: Geometry,
  id: Int,
  offset: Int,
  active: Active,
) -> Bool {
  require geometry.lays_out(tree), 0 <= id < tree.nodes.size
  decreases tree.nodes.size - id
  claim if result { 0 <= offset < geometry.extents[id].size } else { offset != 0 }

  node = tree.nodes[id]
  size = geometry.extents[id].size

  if node.kind is :group(:union) and tree.active_member(active, id) is some(member) {
    return holds_data(tree, geometry, member, offset, active)
  }

  // A node's first byte is that of its first child.
  prove if node.children.first() is some(first) {
    geometry.extents[first].offset == 0 and holds_data(tree, geometry, first, 0, active)
  }

  match node.kind {
    :scalar(_) => 0 <= offset < size
    :array(count) => 0 <= offset < size
      and holds_data(tree, geometry, node.children[0], offset % (size / count), active)
    :group(_) | :tagged(_) => any child in node.children {
      holds_data(tree, geometry, child, offset - geometry.extents[child].offset, active)
    }
  }
}

// The bytes of a node that hold data, in order and from the node's start. In a union with no active
// member, those are the bytes that any member uses, so a change of member can't touch a gap.
// allow(may-not-terminate): Each call goes one level down the tree.
internal fn used_spans(tree: Tree, geometry: Geometry, id: Int, active: Active = []) -> List<Span> {
  proved require geometry.lays_out(tree), 0 <= id < tree.nodes.size
  claim are_apart(result), lie_within(result, geometry.extents[id].size)
  claim every offset: Int {
    covers(result, offset) == holds_data(tree, geometry, id, offset, active)
  }

  node = tree.nodes[id]
  size = geometry.extents[id].size
  var spans = List<Span>()
  match node.kind {
    :scalar(_) => spans.push(Span { offset: 0, size })
    :array(count) =>
      return repeated(used_spans(tree, geometry, node.children[0], active), size / count, count)
    :group(:union) => {
      if tree.active_member(active, id) is some(member) {
        return used_spans(tree, geometry, member, active)
      }

      var members = List<Span>()
      for index, child in node.children {
        invariant every span in members { 0 <= span.offset < span.offset + span.size <= size }
        invariant every offset: Int {
          covers(members, offset) == any done in node.children[..index] {
            holds_data(tree, geometry, done, offset, active)
          }
        }

        members.append(used_spans(tree, geometry, child, active))
      }

      add_shifted(edit spans, members.sorted_by(span => span.offset), 0)
    }
    :group(_) | :tagged(_) => for index, child in node.children {
      spec last = geometry.extents[node.children[max(index - 1, 0)]]

      invariant are_apart(spans),
        lie_within(spans, if index == 0 { 0 } else { last.offset + last.size })
      invariant every offset: Int {
        covers(spans, offset) == any done in node.children[..index] {
          holds_data(tree, geometry, done, offset - geometry.extents[done].offset, active)
        }
      }

      extent = geometry.extents[child]
      add_shifted(edit spans, used_spans(tree, geometry, child, active), extent.offset)
    }
  }

  spans
}

// The spans of an array, given those of its first element.
fn repeated(element: [Span], stride: Int, count: Int) -> List<Span> {
  proved require are_apart(element),
    lie_within(element, stride),
    stride > 0,
    count > 0,
    stride * count <= max_size
  claim are_apart(result), lie_within(result, stride * count)
  claim every offset: Int {
    covers(result, offset) == (0 <= offset < stride * count and covers(element, offset % stride))
  }

  if element[0].size == stride { return [Span { offset: 0, size: stride * count }] }
  var spans = List<Span>()
  for index in 0..count { add_shifted(edit spans, element, index * stride) }

  spans
}

// Appends spans that are in order of their offsets, and joins any that touch or overlap.
fn add_shifted(edit spans: List<Span>, more: [Span], shift: Int) {
  proved require are_apart(spans), lie_within(spans, shift), shift >= 0
  proved require every span in more { span.offset >= 0 and span.size > 0 }
  proved require every i in 0..more.size {
    every j in 0..i { more[j].offset <= more[i].offset }
  }

  claim are_apart(spans)
  claim every size: Size {
    if lie_within(more, size) { lie_within(spans, shift + size) }
  }

  claim every offset: Int {
    covers(spans, offset) == (covers(old spans, offset) or covers(more, offset - shift))
  }

  for index, span in more {
    invariant every next in more[index..] {
      every done in spans { done.offset <= next.offset + shift }
    }

    offset = span.offset + shift
    if edit spans.last() is some(last) and offset <= last.end() {
      last.size = max(last.size, offset + span.size - last.offset)
    } else {
      spans.push(Span { offset, size: span.size })
    }
  }
}

// The bytes of a record that aren't in a used span.
internal fn gaps(used: [Span], record_size: Int) -> List<Span> {
  proved require are_apart(used), lie_within(used, record_size)
  claim are_apart(result), lie_within(result, record_size)
  claim every offset in 0..record_size { covers(result, offset) != covers(used, offset) }

  var found = List<Span>(), start = 0
  for index, span in used {
    invariant start == if index == 0 { 0 } else { used[index - 1].offset + used[index - 1].size }
    invariant are_apart(found), lie_within(found, start - 1)
    invariant every offset in 0..start { covers(found, offset) != covers(used, offset) }

    if start < span.offset {
      found.push(Span { offset: start, size: span.offset - start })
    }

    start = span.end()
  }

  if start < record_size {
    found.push(Span { offset: start, size: record_size - start })
  }

  found
}

pub proof fn first_difference_decides(a: [u8], b: [u8]) {
  require a.size == b.size
  claim every i in 0..a.size {
    if a[i] != b[i] and a[..i] == b[..i] { a.less(b) == (a[i] < b[i]) }
  }
}
