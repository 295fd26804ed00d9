import fieldguards { Layout, Span, plan }
import ../shapes { Shape, array, char, field, int32, int8, record, tagged_union }
import ./helpers { changed_offsets, fresh, place_of, suspects_in }
import ./sample_shapes { message, message_layout, named_message }

test "an overrun inside the active member is reported, and no other member is suspected" {
  layout = message_layout()
  var memory = fresh(layout, 2)
  memory[8..32].fill('A')
  expect changed_offsets(layout, memory) == List.filled_by(8, index => 24 + index)
  expect suspects_in(layout, memory) == ["24: login.user@0"]
}

test "a tag that names no member is reported at its offset" {
  layout = plan(named_message(), 88)
  var memory = fresh(layout, 1)
  memory[..9].fill('A')
  [damage] = layout.scan(memory, 0) else panic("only the tag is damaged")
  expect damage.guard == Span { offset: 8, size: 4 } and damage.bad_tag == 65
  expect damage.bytes.is_empty()
  expect "{damage}"
    == "the tag at 8 changed to 65, which names no member, probably by an overrun of name in the record at 0"

  expect not layout.is_intact(memory, 0)
  expect place_of(layout, "body").switch(edit memory, 0, "chat") fails :bad_tag(8)
  expect place_of(layout, "name").write(edit memory, 0, "ann") succeeds
  layout.arm(edit memory, 0)
  expect layout.scan(memory, 0) == [damage]
  layout.initialize(edit memory, 0)
  expect layout.is_intact(memory, 0)
}

test "a long overrun is traced back through a tag, whose union is scanned as a plain one" {
  layout = plan(named_message(), 96)
  var memory = fresh(layout, 1)
  memory[..89].fill('A')
  expect suspects_in(layout, memory) == [
    "8: name@0",
    "16: name@0",
    "20: name@0 body@0",
    "88: name@0 body.chat.text@0 body.login.user@0",
  ]
}

test "a bad tag with no field right before it still has a suspect" {
  guarded = plan(named_message(), 96)
  var memory = fresh(guarded, 1)
  memory[16] = 2
  expect suspects_in(guarded, memory) == ["16: name@0"]

  layout = plan(record([field("body", message())]), 80)
  memory = fresh(layout, 2)
  at = each(0, 80)
  memory[at] = 2
  expect suspects_in(layout, memory) == ["{at}: body@{at}"]
}

// This is 5 bytes. Only `small` has a guard, at 2 to 4.
fn value() -> Shape {
  tagged_union(1, [
    field("text", array(char, 4)),
    field("number", record(["a", "b", "c", "d"].map(name => field(name, int8)))),
    field("small", int8),
  ])
}

// Four values, of which the last has a damaged guard.
fn damaged_values(layout: Layout, tags: [u8]) -> List<u8> {
  var memory = List.filled(20, u8(0))
  for index, tag in tags { memory[5 * index] = tag }
  layout.arm(edit memory, 0, 20 / layout.size)
  memory[17] = 0
  memory
}

test "an earlier record's array is suspected only if it's active, however far back it is" {
  layout = plan(value(), 5)
  expect suspects_in(layout, damaged_values(layout, [0, 1, 1, 2])) == ["17: text@0 small@15"]
  expect suspects_in(layout, damaged_values(layout, [0, 0, 1, 2])) == ["17: text@5 small@15"]
  expect suspects_in(layout, damaged_values(layout, [0, 2, 1, 2])) == ["17: small@15"]
  expect layout.scan(damaged_values(layout, [0, 1, 1, 2]), 5, 3)[0].suspects.size == 1
}

test "so is an earlier element's" {
  layout = plan(array(value(), 4), 20)
  expect suspects_in(layout, damaged_values(layout, [0, 1, 1, 2])) == ["17: [0].text@0 [3].small@0"]
  expect suspects_in(layout, damaged_values(layout, [0, 2, 1, 2])) == ["17: [3].small@0"]
}

test "an unguarded array that overruns the next record's tag is blamed for it" {
  layout = plan(value(), 5)
  var memory = fresh(layout, 2)
  memory[1..6].fill('A')
  expect suspects_in(layout, memory) == ["5: text@0"]
}

test "a tag inside a union whose own tag is bad means nothing" {
  inner = tagged_union(1, [field("a", array(char, 2)), field("b", array(char, 2))])
  layout = plan(tagged_union(1, [field("inner", inner), field("n", int32)]), 99, guard_size: 2)
  var memory = fresh(layout, 1)
  memory[0] = 2
  memory[4] = each(0, 9)
  layout.arm(edit memory, 0)
  memory[9] = 0
  expect suspects_in(layout, memory) == ["0: @0", "8: inner.a@0 inner.b@0 n@0"]
}

test "the search goes on past records that have the same members, to an array that's new" {
  layout = plan(
    tagged_union(1, [
      field("rare", array(char, 4)),
      field("common", array(char, 4)),
      field("small", int8),
    ]),
    5,
  )
  expect suspects_in(layout, damaged_values(layout, [0, 1, 1, 2]))
    == ["17: common@10 rare@0 small@15"]
}

// Its tag is followed by a guard, at 1 to 3.
fn number_or_char() -> Shape { tagged_union(1, [field("n", int32), field("c", char)]) }

test "a bad tag that's the origin of an overrun, and is right before the guard, is named once" {
  layout = plan(number_or_char(), 8)
  var memory = fresh(layout, 1)
  memory[..2].fill('A')
  expect layout.scan(memory, 0).map(damage => "{damage}") == [
    "the tag at 0 changed to 65, which names no member, probably by an overrun of the record at 0",
    "the guard changed at 1, probably by an overrun of the record at 0",
  ]

  expect suspects_in(plan(record([field("v", number_or_char())]), 8), memory)
    == ["0: v@0", "1: v@0"]
}
