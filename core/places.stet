// Reads and writes one field of a record, around any guards that are inside it.

import ./geometry { Geometry }
import ./spans { Span }
import ./tree { Tree, path_marks, root }

// A field, an element or a whole record. Its value is the `size` bytes that C would give it,
// whatever guards have been inserted in it.
pub type Place {
  // From the start of the record.
  pub readonly offset: Int,
  pub readonly size: Int,
  record_size: Int,
  pieces: List<Piece>,
}

// Bytes that are together both in the value and in the record.
data Piece { in_value: Int, in_record: Int, size: Int }

pub data TooLong { size: Int, room: Int }

TooLong is Shown {
  fn text(self) -> Text { "a value of {@size} bytes doesn't fit in a field of {@room}" }
}

pub fn find(tree: Tree, plain: Geometry, guarded: Geometry, path: Str) -> Place? {
  proved require plain.lays_out(tree), guarded.lays_out(tree)

  (id, offset) = try follow(tree, guarded, path)
  pieces = pair_up(spans.used_spans(tree, plain, id), spans.used_spans(tree, guarded, id), offset)
  Place { offset, size: plain.extents[id].size, record_size: guarded.record_size(tree), pieces }
}

// The node that a path such as "items[2].name" leads to, and the offset of that instance.
fn follow(tree: Tree, geometry: Geometry, path: Str) -> (Int, Int)? {
  var id = root, offset = 0, rest: Str = path
  while not rest.is_empty() {
    node = tree.nodes[id]
    if node.kind is :array(count) {
      (digits, after) = (try rest.strip_prefix("[")).cut(']')
      index = try digits.parse_digits(10)
      if index >= count { return none }
      offset += index * (geometry.extents[id].size / count)
      id = node.children[0]
      rest = try after
    } else {
      named = if id == root { rest } else { try rest.strip_prefix(".") }
      name = named[..named.find_in_or_end(path_marks)]
      id = try node.children.first_where(child => tree.nodes[child].name == name)
      offset += geometry.extents[id].offset
      rest = named[name.size..]
    }
  }

  (id, offset)
}

// Both layouts have the same data bytes in the same order, but their gaps fall in different places.
fn pair_up(plain: [Span], guarded: [Span], offset: Int) -> List<Piece> {
  var pieces = List<Piece>(), index = 0, done = 0
  for span in plain {
    var in_value = span.offset
    while in_value < span.end() {
      size = min(span.end() - in_value, guarded[index].size - done)
      pieces.push(Piece { in_value, in_record: offset + guarded[index].offset + done, size })
      in_value += size
      done += size
      if done == guarded[index].size { (index, done) = (index + 1, 0) }
    }
  }

  pieces
}

// Whether the place is exactly the `size` bytes at `offset`, so that it's safe to write them
// directly.
pub fn Place.is_contiguous(self) -> Bool { @pieces[0].size == @size }

// Sets this field of the record at `at`. A value that's short is followed by zeros, and one that's
// too long changes nothing. Whatever is in the value's own padding is ignored.
pub fn Place.write(self, edit memory: [u8], at: Int, value: [u8]) fails TooLong {
  require 0 <= at <= memory.size - @record_size
  claim fails == (value.size > @size)
  claim if fails { memory == old memory }

  if value.size > @size { fail TooLong { size: value.size, room: @size } }
  for piece in @pieces {
    given = value[min(piece.in_value, value.size)..min(piece.in_value + piece.size, value.size)]
    start = at + piece.in_record
    memory[start..start + given.size].copy_from(given)
    memory[start + given.size..start + piece.size].fill(0)
  }
}

// The value of this field of the record at `at`, with zeros for its padding.
pub fn Place.read(self, memory: [u8], at: Int) -> List<u8> {
  require 0 <= at <= memory.size - @record_size

  var value = List.filled(@size, u8(0))
  for piece in @pieces {
    start = at + piece.in_record
    value[piece.in_value..piece.in_value + piece.size].copy_from(memory[start..start + piece.size])
  }

  value
}
