import ./shapes { Shape, array, char, field, float64, int16, int32, packed, record, scalar, union }

// The offsets of a shape's own fields, and then its size.
fn offsets_and_size(shape: Shape) -> List<Int> {
  tree = Tree.new(shape)
  extents = Geometry.plain(tree).extents
  tree.nodes[0].children.map(child => extents[child].offset) + [extents[0].size]
}

test "fields are aligned, and the size is rounded up" {
  shape = record([field("a", array(char, 3)), field("b", float64), field("c", int16)])
  expect offsets_and_size(shape) == [0, 8, 16, 24]
}

test "a union is as large as its largest member, rounded up" {
  expect offsets_and_size(union([field("a", array(char, 5)), field("b", int32)])) == [0, 0, 8]
}

test "a packed record has no padding, and can start anywhere" {
  header = packed([field("kind", char), field("length", int32)])
  expect offsets_and_size(header) == [0, 1, 5]
  expect offsets_and_size(record([field("a", char), field("b", array(header, 2))])) == [0, 1, 11]
}

test "a field's own alignment moves it, and doesn't enlarge it" {
  shape = record([field("a", char), field("b", char).aligned(16), field("c", char)])
  expect offsets_and_size(shape) == [0, 16, 17, 32]
}

fn refusal(shape: Shape) -> Text {
  _ = offsets_and_size(shape) catch e { return "{e}" }
  "accepted"
}

test "a shape that C wouldn't accept is refused, with its path" {
  expect refusal(record([])) == "the record has no bytes"
  expect refusal(record([field("a", array(array(char, 0), 2))])) == "a[] has no bytes"
  expect refusal(record([field("a", scalar(:bytes, -1, 1))])) == "a has no bytes"
  expect refusal(record([field("a", union([field("b", char), field("b", char)]))]))
    == "a.b is declared twice"

  expect Tree.new(record([field(each("a.b", "a[0]"), char)])) fails BadShape { flaw: :bad_name, .. }

  expect Tree.new(record([field("", char)])) fails BadShape { path: "", flaw: :nameless_field }
}

test "an alignment has to be a power of two that divides the size" {
  alignment = each(-4, 0, 3)
  expect Tree.new(scalar(:number, 6, alignment)) fails BadShape { flaw: :bad_alignment, .. }
  expect Tree.new(scalar(:number, 6, 4)) fails BadShape { flaw: :bad_alignment, .. }
  expect Tree.new(record([field("a", char).aligned(alignment)])) fails BadShape {
    flaw: :bad_alignment,
    ..,
  }
}

test "a size that would overflow is refused" {
  huge = array(char, 1 << 56)
  shape = each(
    array(int32, Int.max_value()),
    scalar(:bytes, Int.max_value(), 1),
    record([field("a", huge), field("b", huge)]),
    record([field("a", char).aligned(1 << 62)]),
    record([field("a", char), field("b", char).aligned(1 << 62)]),
  )

  expect refusal(shape) == "the record is larger than memory can be"
}
