// Works out the region of a node that holds tagged unions.

import ./geometry { Geometry }
import ./regions { Choice, Region, Segment }
import ./spans
import ./tree { TaggedUnion, Tree }

// The region of the `size` bytes from a node's start.
internal fn region_of(
  tree: Tree,
  plain: Geometry,
  guarded: Geometry,
  id: Int,
  size: Int,
) -> Region {
  proved require plain.lays_out(tree), guarded.lays_out(tree), 0 <= id < tree.nodes.size
  claim result.size == size, result.plain_size == plain.extents[id].size

  Region.new(used_segments(tree, plain, guarded, id), size, plain.extents[id].size)
}

// A node's fields and outermost tagged unions, in order and from its start.
// allow(may-not-terminate): Each call goes down the tree.
fn used_segments(tree: Tree, plain: Geometry, guarded: Geometry, id: Int) -> List<Segment> {
  proved require plain.lays_out(tree), guarded.lays_out(tree), 0 <= id < tree.nodes.size

  node = tree.nodes[id]
  size = guarded.extents[id].size
  plain_size = plain.extents[id].size
  var segments = List<Segment>()
  match node.kind {
    :scalar(_) => segments.push(Segment { offset: 0, size, content: :field })
    // Nothing moves in a plain union, so the two layouts agree.
    :group(:union) => for span in spans.used_spans(tree, guarded, id) {
      segments.push(Segment {
        offset: span.offset,
        size: span.size,
        in_plain: span.offset,
        content: :field,
      })
    }
    :array(count) => {
      element = used_segments(tree, plain, guarded, node.children[0])
      if element[0].content is :field and element[0].size == size / count {
        return [Segment { offset: 0, size, content: :field }]
      }

      for index in 0..count {
        add_shifted(edit segments, element, index * (size / count), index * (plain_size / count))
      }
    }
    :tagged(union) => {
      choice = choice_of(tree, plain, guarded, union, size, plain_size)
      return [Segment { offset: 0, size, content: :union(Frozen.of(choice)) }]
    }
    :group(_) => for child in node.children {
      inner = used_segments(tree, plain, guarded, child)
      add_shifted(edit segments, inner, guarded.extents[child].offset, plain.extents[child].offset)
    }
  }

  segments
}

// `size` and `plain_size` are those of the whole union, with its tag.
// allow(may-not-terminate): Each call goes down the tree.
fn choice_of(
  tree: Tree,
  plain: Geometry,
  guarded: Geometry,
  union: TaggedUnion,
  size: Int,
  plain_size: Int,
) -> Choice {
  proved require plain.lays_out(tree), guarded.lays_out(tree), 0 <= union.body < tree.nodes.size

  // Each of its regions begins where the tag ends.
  shift = guarded.extents[union.body].offset - union.numbering.tag_size
  room = size - union.numbering.tag_size

  var members = List<Region>()
  for member in tree.members(union) {
    var used = List<Segment>()
    add_shifted(
      edit used,
      used_segments(tree, plain, guarded, member),
      shift,
      plain.extents[union.body].offset,
    )
    members.push(Region.new(used, room, plain_size))
  }

  overlaid = spans.used_spans(tree, guarded, union.body).map(span => {
    Segment { offset: shift + span.offset, size: span.size, content: :overlaid }
  })

  Choice { numbering: union.numbering, members, unknown: Region.new(overlaid, room, plain_size) }
}

// Appends segments, and joins fields that touch in both layouts.
fn add_shifted(edit segments: List<Segment>, more: [Segment], shift: Int, plain_shift: Int) {
  for segment in more {
    offset = segment.offset + shift
    in_plain = segment.in_plain + plain_shift
    if edit segments.last() is some(last)
        and last.content is :field
        and segment.content is :field
        and last.offset + last.size == offset
        and last.in_plain + last.size == in_plain {
      last.size += segment.size
    } else {
      segments.push(Segment { ..segment, offset, in_plain })
    }
  }
}
