import ./shapes { Shape, array, char, field, float64, int16, int32, packed, record, union }

// The offsets of a shape's own fields, and then its size.
fn offsets_and_size(shape: Shape) -> List<Int> {
  tree = Tree.new(shape)
  extents = Geometry.plain(tree).extents
  tree.nodes[0].children.map(child => extents[child].offset) + [extents[0].size]
}

test "fields are aligned, and the size is rounded up" {
  shape = record([field("a", array(char, 3)), field("b", float64), field("c", int16)])
  expect offsets_and_size(shape) == [0, 8, 16, 24]
}

test "a union is as large as its largest member, rounded up" {
  expect offsets_and_size(union([field("a", array(char, 5)), field("b", int32)])) == [0, 0, 8]
}

test "a packed record has no padding, and can start anywhere" {
  header = packed([field("kind", char), field("length", int32)])
  expect offsets_and_size(header) == [0, 1, 5]
  expect offsets_and_size(record([field("a", char), field("b", array(header, 2))])) == [0, 1, 11]
}

test "a field's own alignment moves it, and doesn't enlarge it" {
  shape = record([field("a", char), field("b", char).aligned(16), field("c", char)])
  expect offsets_and_size(shape) == [0, 16, 17, 32]
}
