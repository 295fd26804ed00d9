import random { Rng }
import ../shapes { Field, Shape, array, field, int8, record, tagged_union }
import ./helpers { refusal_of }
import ./model { join, parts_of, random_shape }

fn a_and_nameless() -> List<Field> { [field("a", int8), field("", int8)] }

test "an empty name is blamed on the record or the union that holds its field" {
  shape = each(
    record(a_and_nameless()),
    tagged_union(1, a_and_nameless()),
    record([field("", record([]))]),
  )

  expect refusal_of(shape) == "the record has a field whose name is empty"
  expect refusal_of(record([field("b", shape)])) == "b has a field whose name is empty"
  expect refusal_of(record([field("x", array(shape, 2))])) == "x[] has a field whose name is empty"
}

test "a name that has a path's marks is blamed on its own field" {
  expect refusal_of(record([field("b.c", int8)]))
    == "b.c has a name that's empty or contains one of . [ ]"
}

test "of a repeated name and an empty one, the earlier is refused" {
  expect refusal_of(record(["a", "a", ""].map(name => field(name, int8)))) == "a is declared twice"
  expect refusal_of(record(["a", "", "a"].map(name => field(name, int8))))
    == "the record has a field whose name is empty"
}

// A field with no name, which may have any other flaw too, or hold one.
fn nameless(edit rng: Rng) -> Field {
  shapes = [
    int8,
    record([]),
    array(int8, 0),
    array(int8, Int.max_value()),
    record([field("a", int8), field("a", int8)]),
    record([field("a", record(a_and_nameless()))]),
    tagged_union(3, [field("a", int8)]),
    tagged_union(1, [field("a", int8)]),
  ]

  Field {
    ..field("", shapes[rng.below(shapes.size)]),
    min_alignment: [1, 1, 3][rng.below(3)],
    number: if rng.below(3) == 0 { [-1, 0, 1 << 40][rng.below(3)] } else { none },
  }
}

// Gives a nameless field to the record or the union whose path is `holder`.
fn spoiled(shape: Shape, path: Str, holder: Str, edit rng: Rng) -> Shape {
  match shape {
    :scalar(_) => shape
    :array(element, count) => array(spoiled(element, "{path}[]", holder, edit rng), count)
    :group(grouping, fields) => :group(grouping, spoiled_fields(fields, path, holder, edit rng))
    :tagged(tag_size, members) => :tagged(tag_size, spoiled_fields(members, path, holder, edit rng))
  }
}

fn spoiled_fields(fields: [Field], path: Str, holder: Str, edit rng: Rng) -> List<Field> {
  var all = fields.map(each => {
    Field { ..each, shape: spoiled(each.shape, join(path, each.name), holder, edit rng) }
  })

  if path == holder { all.insert(rng.below(all.size + 1), nameless(edit rng)) }
  all
}

test "wherever a nameless field is, and whatever else is wrong with it, its holder is named" (
  seed: u64,
) {
  var rng = random.new(seed)
  shape = record([field("top", random_shape(edit rng, 4, with_tags: true))])
  holders = parts_of(shape).filter(each => each.shape is :group(_, _) | :tagged(_, _))
  holder = holders[rng.below(holders.size)].declared
  expect refusal_of(spoiled(shape, "", holder, edit rng))
    == "{if holder.is_empty() { "the record" } else { holder }} has a field whose name is empty"
}
