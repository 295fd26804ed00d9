import fieldguards { BadShape, plan }
import random
import ../shapes { Field, Grouping, Shape, array, field, int8, record, tagged_union }
import ./helpers { place_of, refusal_of }
import ./sample_shapes { partly_numbered }
import ./model { first_misnumbered, parts_of, random_number, random_shape, size_of, with_numbers }

test "a number that's negative, too large or repeated is refused, and its member is named" {
  expect refusal_of(partly_numbered(d: 6)) == "d has the same number as an earlier member"
  expect refusal_of(partly_numbered(d: 256)) == "d has a number that's too large for its tag"
  expect refusal_of(partly_numbered(d: -1)) == "d has a negative number"
  expect refusal_of(partly_numbered(d: 254)) == "accepted"
}

test "so is a number that follows from the member before" {
  expect refusal_of(partly_numbered(d: 4)) == "e has the same number as an earlier member"
  expect refusal_of(partly_numbered(d: 255)) == "e has a number that's too large for its tag"
}

fn member(name: Str, number: Int) -> Field { field(name, int8).numbered(number) }

test "a number may be the largest that its tag holds" {
  (tag_size, largest) = each((1, 0xff), (2, 0xffff), (4, 0xffff_ffff))
  expect refusal_of(tagged_union(tag_size, [member("a", largest), member("b", 0)])) == "accepted"

  too_large = each(largest + 1, Int.max_value())
  shape = tagged_union(tag_size, [member("a", too_large), field("b", int8)])
  expect plan(shape, 99) fails BadShape { path: "a", flaw: :number_too_large }
}

test "the first bad member is named, and one comes before those inside it" {
  inner = tagged_union(1, [member("x", 1), member("y", 1)])
  (a, b, expected) = each((-1, -1, "u[].a"), (0, 0, "u[].b"), (0, 1, "u[].b.y"))
  outer = tagged_union(1, [member("a", a), field("b", inner).numbered(b), member("c", 999)])
  expect refusal_of(record([field("u", array(outer, 2))])).starts_with("{expected} has")
}

test "a member is named even if there are more of them than the tag could number" {
  var members = List.filled_by(300, position => field("m{position}", int8))
  (position, number, expected) = each((0, 0, "m256"), (0, 9, "m247"), (7, 3, "m7"))
  members[position].number = number
  expect refusal_of(tagged_union(1, members)).starts_with("{expected} has")
}

test "each union has its own numbers" {
  inner = tagged_union(2, [member("x", 255), field("y", int8)])
  expect refusal_of(tagged_union(1, [
    field("a", inner).numbered(255),
    field("b", inner).numbered(0),
  ])) == "accepted"
}

test "a number on anything but a member of a tagged union is refused" {
  shape: Shape = :group(each(Grouping.all), [field("x", int8), member("y", each(0, 1, -1))])
  expect refusal_of(shape) == "y has a number, but isn't a member of a tagged union"
  expect plan(tagged_union(1, [field("a", shape)]), 99) fails BadShape {
    path: "a.y",
    flaw: :stray_number,
  }

  expect plan(record([field("u", partly_numbered()).numbered(1)]), 99) fails BadShape {
    path: "u",
    flaw: :stray_number,
  }
}

test "random numbers are refused just as the model says" (seed: u64) {
  var rng = random.new(seed)
  tag_size = each(1, 2, 4)
  members = List.filled_by(1 + rng.below(6), position => Field {
    name: "m{position}",
    shape: int8,
    number: random_number(tag_size, edit rng),
  })

  shape = tagged_union(tag_size, members)
  match first_misnumbered(tag_size, members) {
    some(position) => expect refusal_of(shape).starts_with("m{position} has")
    none => expect refusal_of(shape) == "accepted"
  }
}

test "numbers never change a size, an offset, a score or which arrays are guarded" (seed: u64) {
  var rng = random.new(seed)
  shape = tagged_union(
    2,
    List.filled_by(2, position => field("m{position}", random_shape(edit rng, with_tags: true))),
  )
  (budget, guard_size) = (size_of(shape) + rng.below(30), 1 + rng.below(4))
  bare = plan(shape, budget, guard_size)
  numbered = plan(with_numbers(shape, edit rng), budget, guard_size)
  expect numbered.size == bare.size and numbered.plain_size == bare.plain_size
  expect numbered.guards == bare.guards and numbered.risks == bare.risks
  for inner in parts_of(shape) {
    expect place_of(numbered, inner.path).offset == place_of(bare, inner.path).offset
  }
}
