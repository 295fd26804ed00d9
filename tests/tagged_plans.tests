import fieldguards { Layout, plan }
import ../shapes { array, char, field, fixed, int16, int32, int64, packed, record, tagged_union }
import ./helpers { place_of, protections_of }
import ./sample_shapes { message, named_message, nested }

test "a tagged union is laid out as its tag, and then a union of its members" {
  expect plan(message(), 80).plain_size == 80 and plan(nested(), 9).plain_size == 9

  tag_size = each(1, 2, 4)
  shape = tagged_union(tag_size, [field("a", char), field("b", int16)])
  layout = plan(packed([field("first", char), field("value", shape)]), 99)
  expect ["value", "value.a", "value.b"].map(path => place_of(layout, path).offset)
    == if tag_size == 4 { [1, 5, 5] } else { [1, 3, 3] }
  expect layout.size == if tag_size == 4 { 9 } else { 5 }
}

test "paths name the members, and not the tag" {
  layout = plan(named_message(), 88)
  expect place_of(layout, "body.chat.text[1]").offset == 17
  expect place_of(plan(nested(), 9), "inner.b").offset == 2
  expect layout.place(each("body.", "body..login", "body.tag", "bodylogin", "body[0]")) is none
  expect plan(message(), 80).place(each(".", ".login")) is none
}

test "members' arrays are ranked with the rest, and a tag is a sensitive field" {
  expect plan(named_message(), 88).risks
      .map(risk => "{risk.path} {risk.score} {risk.victim else ""}")
    == ["body.login.user 80 body.login.on_done", "body.chat.text 48 body.chat.len", "name 20 body"]
}

fn offsets_of(layout: Layout, paths: [Str]) -> List<Int> {
  paths.map(path => place_of(layout, path).offset)
}

test "members start at one offset, and their fields are moved apart" {
  layout = plan(message(), 80)
  expect layout.size == 80
  expect protections_of(layout) == ["login.user inserted 8", "chat.text inserted 4"]
  expect offsets_of(layout, ["login.user", "chat.text", "login.on_done", "chat.len"])
    == [8, 8, 32, 76]
}

test "members share the budget with each other, and with the other fields" {
  expect protections_of(plan(message(int64), 80))
    == ["login.user inserted 8", "chat.text over_budget 0"]

  roomy = plan(message(int64), 88)
  expect roomy.unguarded().is_empty() and offsets_of(roomy, ["chat.len"]) == [80]
  expect protections_of(plan(named_message(), 88))
    == ["body.login.user inserted 8", "body.chat.text inserted 4", "name over_budget 0"]
}

test "the room that a shorter member leaves is its padding" {
  layout = plan(nested(), 10)
  expect layout.size == 10
  expect protections_of(layout) == ["wide inserted 1", "inner.a padding 5", "inner.b padding 2"]
}

test "nothing moves in a tagged union that's in a fixed record" {
  layout = plan(fixed([field("body", message())]), 999)
  expect offsets_of(layout, ["body.login.on_done", "body.chat.len"]) == [24, 72]
  expect protections_of(layout) == ["body.login.user immovable 0", "body.chat.text immovable 0"]
}

test "an overrun out of a fixed record is credited with the least padding of any member" {
  // No byte is a guard in both members, but each has at least three.
  value = tagged_union(4, [
    field("n", int32),
    field("pair", record([field("a", char), field("b", int32)])),
  ])
  shape = fixed([field("name", array(char, 4)), field("value", value)])
  expect [3, 4].map(guard_size => plan(shape, 99, guard_size).size) == [16, 20]
}
