import ../shapes { Field, array, field, int8, record, tagged_union }
import ./helpers { refusal_of }

fn a_and_nameless() -> List<Field> { [field("a", int8), field("", int8)] }

test "an empty name is blamed on the record or the union that holds its field" {
  shape = each(
    record(a_and_nameless()),
    tagged_union(1, a_and_nameless()),
    record([field("", record([]))]),
  )

  expect refusal_of(shape) == "the record has a field whose name is empty"
  expect refusal_of(record([field("b", shape)])) == "b has a field whose name is empty"
  expect refusal_of(record([field("x", array(shape, 2))])) == "x[] has a field whose name is empty"
}

test "a name that has a path's marks is blamed on its own field" {
  expect refusal_of(record([field("b.c", int8)]))
    == "b.c has a name that's empty or contains one of . [ ]"
}
