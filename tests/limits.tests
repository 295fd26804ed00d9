// What the guards can't do. Each test shows one of the limits that README.md lists.
import fieldguards { Layout, Span, Suspect, plan }
import ../shapes { array, char, code_pointer, field, int64, record, tagged_union, union }
import ./helpers { changed_offsets, fresh, guards_now, place_of }
import ./sample_shapes { message_layout }

fn items_and_callback(guard_size: Int) -> Layout {
  item = record([field("id", int64), field("value", int64)])
  plan(record([field("items", array(item, 4)), field("cb", code_pointer)]), 4096, guard_size)
}

test "a write to the element past an array's end can jump a guard that's narrower than it" {
  layout = items_and_callback(guard_size: 1)
  callback = place_of(layout, "cb")
  expect layout.size == 80 and callback.offset == 72
  expect layout.guards == [Span { offset: 64, size: 8 }]

  var memory = fresh(layout, 1)
  memory[72..80].fill('A')
  expect layout.is_intact(memory, 0) and callback.read(memory, 0) == "AAAAAAAA"
}

test "a guard as wide as an element catches that write" {
  layout = items_and_callback(guard_size: 16)
  callback = place_of(layout, "cb")
  expect layout.size == 88 and callback.offset == 80

  var memory = fresh(layout, 1)
  memory[72..80].fill('A')
  expect callback.read(memory, 0) == "\0".repeat(8)
  [damage] = layout.scan(memory, 0) else panic("one guard is damaged")
  expect changed_offsets(layout, memory) == [72, 73, 74, 75, 76, 77, 78, 79]
  expect damage.suspects[0].path == "items"
}

test "a copy of a damaged record is intact" {
  layout = plan(record([field("user", array(char, 16)), field("on_close", code_pointer)]), 32)
  var memory = fresh(layout, 2)
  memory[..32].fill('A')
  expect layout.copy_record(edit memory, to: 32, from: 0) succeeds
  expect layout.is_intact(memory, 32)
  expect place_of(layout, "on_close").read(memory, 32) == "AAAAAAAA"

  [damage] = layout.scan(memory, 0, 2) else panic("one guard is damaged")
  expect changed_offsets(layout, memory) == [16, 17, 18, 19, 20, 21, 22, 23]
  expect damage.suspects == [Suspect { record_at: 0, path: "user" }]
}

test "a move changes what a damaged guard holds, but not which of its bits are wrong" {
  layout = plan(record([field("name", array(char, 8)), field("n", int64)]), 24)
  var memory = fresh(layout, 2)
  memory[..12].fill('A')
  [before] = layout.scan(memory, 0) else panic("one guard is damaged")
  expect before.bytes.map(byte => byte.offset) == [8, 9, 10, 11]
  expect before.bytes.all(byte => byte.found == 'A')

  layout.move_records(edit memory, to: 24, from: 0)
  [after] = layout.scan(memory, 24) else panic("one guard is damaged")
  expect after.bytes.map(byte => byte.offset) == [32, 33, 34, 35]
  expect after.suspects == [Suspect { record_at: 24, path: "name" }]
  expect after.bytes.all(byte => byte.found != 'A')
  expect after.bytes.map(byte => byte.found ^ byte.expected)
    == before.bytes.map(byte => byte.found ^ byte.expected)
}

test "while an overwritten tag is believed, arming can change the real member's data" {
  value = tagged_union(1, [field("text", array(char, 4)), field("id", int64)])
  layout = plan(record([field("name", array(char, 8)), field("v", value)]), 24)
  (v, id) = (place_of(layout, "v"), place_of(layout, "v.id"))
  var memory = fresh(layout, 1)
  v.switch(edit memory, 0, "id")
  id.write(edit memory, 0, [1, 2, 3, 4, 5, 6, 7, 8])
  memory[8] = 0
  expect v.active_member(memory, 0) == "text"
  [damage] = layout.scan(memory, 0) else panic("one guard looks damaged")
  expect changed_offsets(layout, memory) == [20, 21, 22, 23]
  expect damage.suspects == [Suspect { record_at: 0, path: "v.text" }]

  layout.arm(edit memory, 0)
  expect layout.is_intact(memory, 0)
  memory[8] = 1
  bytes = id.read(memory, 0)
  expect bytes[..4] == [1, 2, 3, 4] and bytes[4..].all(byte => byte >= 0x80)
}

test "an array in a plain union can take the budget and stay unguarded" {
  shape = record([
    field("u", union([field("a", array(char, 4)), field("n", int64)])).untrusted(),
    field("id", int64),
    field("name", array(char, 8)),
    field("cb", code_pointer),
  ])

  layout = plan(shape, 40)
  expect layout.size == 40 and layout.guards == [Span { offset: 8, size: 8 }]
  expect layout.unguarded().map(risk => "{risk.path} {risk.score} {risk.protection.name}")
    == ["u.a 48 immovable", "name 20 over_budget"]
}

test "a tag that's overwritten with another member's number is believed" {
  layout = message_layout()
  var memory = fresh(layout, 1)
  memory[0] = 1
  expect guards_now(layout, memory, 0) == "4-7 72-75" and layout.is_intact(memory, 0)
}
