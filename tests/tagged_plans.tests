import fieldguards { BadShape, plan }
import ../shapes { Field, Shape, array, char, field, int16, packed, record, tagged_union, union }
import ./helpers { place_of }
import ./messages { message, named_message, nested }

test "a tagged union is laid out as its tag, and then a union of its members" {
  expect plan(message(), 80).plain_size == 80 and plan(nested(), 9).plain_size == 9

  tag_size = each(1, 2, 4)
  shape = tagged_union(tag_size, [field("a", char), field("b", int16)])
  layout = plan(packed([field("first", char), field("value", shape)]), 99)
  expect ["value", "value.a", "value.b"].map(path => place_of(layout, path).offset)
    == if tag_size == 4 { [1, 5, 5] } else { [1, 3, 3] }
  expect layout.size == if tag_size == 4 { 9 } else { 5 }
}

test "paths name the members, and not the tag" {
  layout = plan(named_message(), 88)
  expect place_of(layout, "body.chat.text[1]").offset == 17
  expect place_of(plan(nested(), 9), "inner.b").offset == 2
  expect layout.place(each("body.", "body..login", "body.tag", "bodylogin", "body[0]")) is none
  expect plan(message(), 80).place(each(".", ".login")) is none
}

test "members' arrays are ranked with the rest, and a tag is a sensitive field" {
  expect plan(named_message(), 88).risks
      .map(risk => "{risk.path} {risk.score} {risk.victim else ""}")
    == ["body.login.user 80 body.login.on_done", "body.chat.text 48 body.chat.len", "name 20 body"]
}

fn refusal(shape: Shape) -> Text {
  _ = plan(shape, 9999) catch e { return "{e}" }
  "accepted"
}

fn members(count: Int) -> List<Field> { List.filled_by(count, number => field("m{number}", char)) }

test "a tagged union anywhere inside a plain one is refused" {
  expect refusal(union([field("u", nested())])) == "u is a tagged union inside a plain one"
  expect refusal(union([field("u", record([field("all", array(nested(), 2))]))]))
    == "u.all[] is a tagged union inside a plain one"
  expect refusal(tagged_union(1, [field("u", union(members(2)))])) == "accepted"
}

test "a tag has to be 1, 2 or 4 bytes, and large enough for its members" {
  expect refusal(tagged_union(1, members(256))) == "accepted"
  expect refusal(tagged_union(1, members(257)))
    == "the record has more members than its tag can name"
  expect refusal(tagged_union(2, members(257))) == "accepted"
  expect plan(tagged_union(each(-1, 0, 3, 8), members(2)), 99) fails BadShape {
    flaw: :bad_tag_size,
    ..,
  }
}

test "members are checked as fields are" {
  expect refusal(record([field("u", tagged_union(1, []))])) == "u has no bytes"
  expect refusal(record([field("u", tagged_union(1, members(1) + members(1)))]))
    == "u.m0 is declared twice"
}
