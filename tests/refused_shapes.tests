// The shapes that `plan` refuses, and what each refusal names.
import fieldguards { BadShape, plan }
import random { Rng }
import ../shapes {
  Field, Grouping, Shape, array, char, field, int32, int8, record, scalar, tagged_union, union,
}
import ./helpers { refusal_of }
import ./model { first_misnumbered, join, parts_of, random_number, random_shape }
import ./sample_shapes { nested, partly_numbered }

test "a shape that C wouldn't accept is refused, with its path" {
  expect refusal_of(record([])) == "the record has no bytes"
  expect refusal_of(record([field("a", array(array(char, 0), 2))])) == "a[] has no bytes"
  expect refusal_of(record([field("a", scalar(:bytes, -1, 1))])) == "a has no bytes"
  expect refusal_of(record([field("a", union([field("b", char), field("b", char)]))]))
    == "a.b is declared twice"

  expect plan(record([field(each("a.b", "a[0]"), char)]), 99) fails BadShape { flaw: :bad_name, .. }

  expect plan(record([field("", char)]), 99) fails BadShape { path: "", flaw: :nameless_field }
}

test "an alignment has to be a power of two that divides the size" {
  alignment = each(-4, 0, 3)
  expect plan(scalar(:number, 6, alignment), 99) fails BadShape { flaw: :bad_alignment, .. }
  expect plan(scalar(:number, 6, 4), 99) fails BadShape { flaw: :bad_alignment, .. }
  expect plan(record([field("a", char).aligned(alignment)]), 99) fails BadShape {
    flaw: :bad_alignment,
    ..,
  }
}

test "a size that would overflow is refused" {
  huge = array(char, 1 << 56)
  shape = each(
    array(int32, Int.max_value()),
    scalar(:bytes, Int.max_value(), 1),
    record([field("a", huge), field("b", huge)]),
    record([field("a", char).aligned(1 << 62)]),
    record([field("a", char), field("b", char).aligned(1 << 62)]),
  )

  expect refusal_of(shape) == "the record is larger than memory can be"
}

fn a_and_nameless() -> List<Field> { [field("a", int8), field("", int8)] }

test "an empty name is blamed on the record or the union that holds its field" {
  shape = each(
    record(a_and_nameless()),
    tagged_union(1, a_and_nameless()),
    record([field("", record([]))]),
  )

  expect refusal_of(shape) == "the record has a field whose name is empty"
  expect refusal_of(record([field("b", shape)])) == "b has a field whose name is empty"
  expect refusal_of(record([field("x", array(shape, 2))])) == "x[] has a field whose name is empty"
}

test "a name that has a path's marks is blamed on its own field" {
  expect refusal_of(record([field("b.c", int8)]))
    == "b.c has a name that's empty or contains one of . [ ]"
}

test "of a repeated name and an empty one, the earlier is refused" {
  expect refusal_of(record(["a", "a", ""].map(name => field(name, int8)))) == "a is declared twice"
  expect refusal_of(record(["a", "", "a"].map(name => field(name, int8))))
    == "the record has a field whose name is empty"
}

// A field with no name, which may have any other flaw too, or hold one.
fn nameless(edit rng: Rng) -> Field {
  shapes = [
    int8,
    record([]),
    array(int8, 0),
    array(int8, Int.max_value()),
    record([field("a", int8), field("a", int8)]),
    record([field("a", record(a_and_nameless()))]),
    tagged_union(3, [field("a", int8)]),
    tagged_union(1, [field("a", int8)]),
  ]

  Field {
    ..field("", shapes[rng.below(shapes.size)]),
    min_alignment: [1, 1, 3][rng.below(3)],
    number: if rng.below(3) == 0 { [-1, 0, 1 << 40][rng.below(3)] } else { none },
  }
}

// Gives a nameless field to the record or the union whose path is `holder`.
fn spoiled(shape: Shape, path: Str, holder: Str, edit rng: Rng) -> Shape {
  match shape {
    :scalar(_) => shape
    :array(element, count) => array(spoiled(element, "{path}[]", holder, edit rng), count)
    :group(grouping, fields) => :group(grouping, spoiled_fields(fields, path, holder, edit rng))
    :tagged(tag_size, members) => :tagged(tag_size, spoiled_fields(members, path, holder, edit rng))
  }
}

fn spoiled_fields(fields: [Field], path: Str, holder: Str, edit rng: Rng) -> List<Field> {
  var all = fields.map(each => {
    Field { ..each, shape: spoiled(each.shape, join(path, each.name), holder, edit rng) }
  })

  if path == holder { all.insert(rng.below(all.size + 1), nameless(edit rng)) }
  all
}

test "wherever a nameless field is, and whatever else is wrong with it, its holder is named" (
  seed: u64,
) {
  var rng = random.new(seed)
  shape = record([field("top", random_shape(edit rng, 4, with_tags: true))])
  holders = parts_of(shape).filter(each => each.shape is :group(_, _) | :tagged(_, _))
  holder = holders[rng.below(holders.size)].declared
  expect refusal_of(spoiled(shape, "", holder, edit rng))
    == "{if holder.is_empty() { "the record" } else { holder }} has a field whose name is empty"
}

fn char_members(count: Int) -> List<Field> {
  List.filled_by(count, number => field("m{number}", char))
}

test "a tagged union anywhere inside a plain one is refused" {
  expect refusal_of(union([field("u", nested())])) == "u is a tagged union inside a plain one"
  expect refusal_of(union([field("u", record([field("all", array(nested(), 2))]))]))
    == "u.all[] is a tagged union inside a plain one"
  expect refusal_of(tagged_union(1, [field("u", union(char_members(2)))])) == "accepted"
}

test "a tag has to be 1, 2 or 4 bytes, and large enough for its members" {
  expect refusal_of(tagged_union(1, char_members(256))) == "accepted"
  expect refusal_of(tagged_union(1, char_members(257)))
    == "the record has more members than its tag can name"
  expect refusal_of(tagged_union(2, char_members(257))) == "accepted"
  expect plan(tagged_union(each(-1, 0, 3, 8), char_members(2)), 99) fails BadShape {
    flaw: :bad_tag_size,
    ..,
  }
}

test "members are checked as fields are" {
  expect refusal_of(record([field("u", tagged_union(1, []))])) == "u has no bytes"
  expect refusal_of(record([field("u", tagged_union(1, char_members(1) + char_members(1)))]))
    == "u.m0 is declared twice"
}

test "a number that's negative, too large or repeated is refused, and its member is named" {
  expect refusal_of(partly_numbered(d: 6)) == "d has the same number as an earlier member"
  expect refusal_of(partly_numbered(d: 256)) == "d has a number that's too large for its tag"
  expect refusal_of(partly_numbered(d: -1)) == "d has a negative number"
  expect refusal_of(partly_numbered(d: 254)) == "accepted"
}

test "so is a number that follows from the member before" {
  expect refusal_of(partly_numbered(d: 4)) == "e has the same number as an earlier member"
  expect refusal_of(partly_numbered(d: 255)) == "e has a number that's too large for its tag"
}

fn numbered_member(name: Str, number: Int) -> Field { field(name, int8).numbered(number) }

test "a number may be the largest that its tag holds" {
  (tag_size, largest) = each((1, 0xff), (2, 0xffff), (4, 0xffff_ffff))
  expect refusal_of(tagged_union(tag_size, [
    numbered_member("a", largest),
    numbered_member("b", 0),
  ])) == "accepted"

  too_large = each(largest + 1, Int.max_value())
  shape = tagged_union(tag_size, [numbered_member("a", too_large), field("b", int8)])
  expect plan(shape, 99) fails BadShape { path: "a", flaw: :number_too_large }
}

test "the first bad member is named, and one comes before those inside it" {
  inner = tagged_union(1, [numbered_member("x", 1), numbered_member("y", 1)])
  (a, b, expected) = each((-1, -1, "u[].a"), (0, 0, "u[].b"), (0, 1, "u[].b.y"))
  outer = tagged_union(1, [
    numbered_member("a", a),
    field("b", inner).numbered(b),
    numbered_member("c", 999),
  ])
  expect refusal_of(record([field("u", array(outer, 2))])).starts_with("{expected} has")
}

test "a member is named even if there are more of them than the tag could number" {
  var members = List.filled_by(300, position => field("m{position}", int8))
  (position, number, expected) = each((0, 0, "m256"), (0, 9, "m247"), (7, 3, "m7"))
  members[position].number = number
  expect refusal_of(tagged_union(1, members)).starts_with("{expected} has")
}

test "each union has its own numbers" {
  inner = tagged_union(2, [numbered_member("x", 255), field("y", int8)])
  expect refusal_of(tagged_union(1, [
    field("a", inner).numbered(255),
    field("b", inner).numbered(0),
  ])) == "accepted"
}

test "a number on anything but a member of a tagged union is refused" {
  shape: Shape =
    :group(each(Grouping.all), [field("x", int8), numbered_member("y", each(0, 1, -1))])
  expect refusal_of(shape) == "y has a number, but isn't a member of a tagged union"
  expect plan(tagged_union(1, [field("a", shape)]), 99) fails BadShape {
    path: "a.y",
    flaw: :stray_number,
  }

  expect plan(record([field("u", partly_numbered()).numbered(1)]), 99) fails BadShape {
    path: "u",
    flaw: :stray_number,
  }
}

test "random numbers are refused just as the model says" (seed: u64) {
  var rng = random.new(seed)
  tag_size = each(1, 2, 4)
  members = List.filled_by(1 + rng.below(6), position => Field {
    name: "m{position}",
    shape: int8,
    number: random_number(tag_size, edit rng),
  })

  shape = tagged_union(tag_size, members)
  match first_misnumbered(tag_size, members) {
    some(position) => expect refusal_of(shape).starts_with("m{position} has")
    none => expect refusal_of(shape) == "accepted"
  }
}
