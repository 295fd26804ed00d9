// How arrays are scored, and which field each would overrun into.
import fieldguards { plan }
import ../shapes { Field, array, byte, char, code_pointer, field, int32, pointer, record, union }
import ./sample_shapes { named_message }

fn ranking_of(take fields: List<Field>) -> List<Text> {
  risks = plan(record(fields), 1000).risks
  risks.map(risk => "{risk.path} {risk.score} {risk.victim else "(outside)"}")
}

test "text ranks above bytes, and bytes above numbers" {
  expect ranking_of([
    field("counts", array(int32, 2)),
    field("a", int32),
    field("key", array(byte, 4)),
    field("b", int32),
    field("name", array(char, 4)),
    field("c", int32),
  ]) == ["name 12 c", "key 9 b", "counts 3 a"]
}

test "an array ranks higher if the next field matters more, and ties keep their order" {
  name = array(char, 8)
  expect ranking_of([
    field("a", name),
    field("b", name),
    field("next", pointer),
    field("c", name),
    field("is_admin", byte).sensitive(),
    field("d", name),
    field("on_close", code_pointer),
    field("e", name),
  ]) == ["c 20 is_admin", "d 20 on_close", "b 16 next", "a 8 b", "e 4 (outside)"]
}

test "every array inside an untrusted field ranks higher" {
  expect ranking_of([
    field("name", array(char, 8)),
    field("on_close", code_pointer),
    field("request", record([field("body", array(byte, 8))])).untrusted(),
    field("size", int32),
  ]) == ["request.body 36 size", "name 20 on_close"]
}

test "an array at the end of an element threatens the next element" {
  item = record([field("next", pointer), field("name", array(char, 8))])
  expect ranking_of([field("items", array(item, 2)), field("size", int32)])
    == ["items[].name 16 items[]", "items 3 size"]

  expect ranking_of([field("items", array(item, 1)), field("size", int32)])
    == ["items[].name 12 size", "items 3 size"]
}

test "a union is as harmful to hit as its worst member, and its members don't follow each other" {
  value = union([field("text", array(char, 8)), field("call", code_pointer)])
  expect ranking_of([field("name", array(char, 8)), field("value", value)])
    == ["name 20 value", "value.text 4 (outside)"]
}

test "every field inside a sensitive one is sensitive" {
  account = record([field("name", array(char, 8)), field("role", byte)])
  expect ranking_of([field("account", account).sensitive()]) == ["account.name 20 account.role"]
}

test "members' arrays are ranked with the rest, and a tag is a sensitive field" {
  expect plan(named_message(), 88).risks
      .map(risk => "{risk.path} {risk.score} {risk.victim else ""}")
    == ["body.login.user 80 body.login.on_done", "body.chat.text 48 body.chat.len", "name 20 body"]
}
