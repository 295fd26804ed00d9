// Where guards are inserted, and which arrays get the budget.
import fieldguards { Layout, plan }
import ../shapes {
  array, char, code_pointer, field, fixed, int16, int32, int64, packed, record, tagged_union, union,
}
import ./helpers { place_of, protections_of }
import ./sample_shapes { message, named_message, nested }

// The size, each guard as offset+size, and the arrays that have none.
fn outline(layout: Layout) -> Text {
  guards = layout.guards.map(guard => "{guard.offset}+{guard.size}").join(" ")
  "{layout.size} [{guards}] [{layout.unguarded().map(risk => risk.path).join(" ")}]"
}

test "the riskiest array gets the budget first, and no more is spent than is needed" {
  shape = record([
    field("note", array(char, 8)),
    field("count", int64),
    field("name", array(char, 8)),
    field("on_close", code_pointer),
  ])

  expect outline(plan(shape, 39)) == "32 [] [name note]"
  expect outline(plan(shape, 40)) == "40 [24+8] [note]"
  expect outline(plan(shape, each(48, Int.max_value()))) == "48 [8+8 32+8] []"
  expect plan(shape, 40).risks.map(risk => risk.protection) == [:inserted, :over_budget]
}

test "a record whose arrays all have padding doesn't grow" {
  expect outline(plan(record([field("a", array(char, 7)), field("b", int64)]), 999))
    == "16 [7+1] []"
}

test "spare padding moves to where it's needed, but no array loses its last byte" {
  a = field("a", array(char, 4)).untrusted()
  expect outline(plan(record([a, field("b", array(char, 2)), field("c", int32)]), 12))
    == "12 [4+1 7+1] []"

  expect outline(plan(record([a, field("b", array(char, 3)), field("c", int32)]), 12))
    == "12 [7+1] [a]"
}

test "an array that's too costly to guard doesn't hold up a cheaper one" {
  shape = record([field("rows", array(array(char, 4), 10)).untrusted(), field("end", char)])
  expect outline(plan(shape, 45)) == "42 [40+1] [rows[]]"
}

test "a guard after a nested record's last array needn't enlarge that record" {
  inner = record([field("id", int64), field("name", array(char, 8))])
  expect outline(plan(record([field("inner", inner), field("flag", char)]), 24))
    == "24 [16+1 18+6] []"
}

test "every array gets one byte before any guard is widened" {
  shape = record([field("a", array(char, 4)), field("b", array(char, 4))])
  expect outline(plan(shape, 10, guard_size: 6)) == "10 [4+1 9+1] []"
  expect outline(plan(shape, 15, guard_size: 6)) == "14 [4+4 12+2] []"
  expect outline(plan(shape, 99, guard_size: 6)) == "20 [4+6 14+6] []"
  expect plan(shape, Int.max_value(), guard_size: Int.max_value()).unguarded().is_empty()
}

test "a union or a fixed record is never pulled apart, and gets a guard after it" {
  fields = [field("a", array(char, 4)), field("b", int64)]
  expect outline(plan(record([field("u", union(fields)), field("c", int64)]), 99))
    == "24 [8+8] [u.a]"
  expect outline(plan(fixed([field("a", array(char, 8)), field("b", int64)]), 99))
    == "24 [16+8] [a]"
  expect outline(plan(fixed(fields), 99, guard_size: 8)) == "16 [4+4] []"
}

test "a union's longest array is guarded, and the union's padding counts toward that" {
  shape = union([field("text", array(char, 6)), field("number", int32)])
  expect outline(plan(shape, 99, guard_size: 2)) == "8 [6+2] []"
  expect outline(plan(shape, 99, guard_size: 3)) == "12 [6+6] []"
}

test "no guard is added after a fixed record whose own padding would catch the overrun" {
  name = field("name", array(char, 8)).untrusted()
  header = fixed([name, field("size", int32), field("id", int64)])
  expect outline(plan(header, 99)) == "24 [12+4] [name]"
  expect outline(plan(header, 99, guard_size: 5)) == "32 [12+4 24+8] [name]"

  shape = record([
    field("header", header),
    field("count", int64),
    field("note", array(char, 8)),
    field("on_close", code_pointer),
  ])

  expect outline(plan(shape, 56)) == "56 [12+4 40+8] [header.name]"
}

test "padding after a union or a fixed record isn't held back from a riskier array" {
  name = field("name", array(char, 4))
  code = field("code", fixed([field("letters", array(char, 2)), field("digit", char)]))
  id = field("id", int32)
  expect outline(plan(record([name.untrusted(), code, id]), 12)) == "12 [4+1] [code.letters]"
  expect outline(plan(record([name, code.untrusted(), id]), 12)) == "12 [7+1] [code.letters name]"
}

test "a tagged union is laid out as its tag, and then a union of its members" {
  expect plan(message(), 80).plain_size == 80 and plan(nested(), 9).plain_size == 9

  tag_size = each(1, 2, 4)
  shape = tagged_union(tag_size, [field("a", char), field("b", int16)])
  layout = plan(packed([field("first", char), field("value", shape)]), 99)
  expect ["value", "value.a", "value.b"].map(path => place_of(layout, path).offset)
    == if tag_size == 4 { [1, 5, 5] } else { [1, 3, 3] }
  expect layout.size == if tag_size == 4 { 9 } else { 5 }
}

fn offsets_of(layout: Layout, paths: [Str]) -> List<Int> {
  paths.map(path => place_of(layout, path).offset)
}

test "members start at one offset, and their fields are moved apart" {
  layout = plan(message(), 80)
  expect layout.size == 80
  expect protections_of(layout) == ["login.user inserted 8", "chat.text inserted 4"]
  expect offsets_of(layout, ["login.user", "chat.text", "login.on_done", "chat.len"])
    == [8, 8, 32, 76]
}

test "members share the budget with each other, and with the other fields" {
  expect protections_of(plan(message(int64), 80))
    == ["login.user inserted 8", "chat.text over_budget 0"]

  roomy = plan(message(int64), 88)
  expect roomy.unguarded().is_empty() and offsets_of(roomy, ["chat.len"]) == [80]
  expect protections_of(plan(named_message(), 88))
    == ["body.login.user inserted 8", "body.chat.text inserted 4", "name over_budget 0"]
}

test "nothing moves in a tagged union that's in a fixed record" {
  layout = plan(fixed([field("body", message())]), 999)
  expect offsets_of(layout, ["body.login.on_done", "body.chat.len"]) == [24, 72]
  expect protections_of(layout) == ["body.login.user immovable 0", "body.chat.text immovable 0"]
}

test "an overrun out of a fixed record is credited with the least padding of any member" {
  // No byte is a guard in both members, but each has at least three.
  value = tagged_union(4, [
    field("n", int32),
    field("pair", record([field("a", char), field("b", int32)])),
  ])
  shape = fixed([field("name", array(char, 4)), field("value", value)])
  expect [3, 4].map(guard_size => plan(shape, 99, guard_size).size) == [16, 20]
}
