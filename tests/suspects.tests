// Which fields a damaged guard is blamed on, and in what order.
import fieldguards { ChangedByte, Layout, Span, plan }
import ../shapes {
  array, char, field, fixed, int16, int32, int64, int8, record, tagged_union, union,
}
import ./helpers { changed_offsets, fresh, overrun, suspects_in }
import ./sample_shapes { message_layout, seldom_guarded }

test "a string's terminator, one byte too far, is reported in full" {
  layout = plan(record([field("name", array(char, 8)), field("id", int32)]), 16)
  var memory = fresh(layout, 2)
  expected = memory[24]
  memory[24] = 0
  [damage] = layout.scan(memory, 0, 2) else panic("one guard is damaged")
  expect damage.record_at == 16 and damage.guard == Span { offset: 24, size: 4 }
  expect damage.bytes == [ChangedByte { offset: 24, expected, found: 0 }]
  expect "{damage}" == "the guard changed at 24, probably by an overrun of name in the record at 16"
}

test "the element that overran is named" {
  item = record([field("id", int16), field("name", array(char, 4))])
  layout = plan(record([field("items", array(item, 5)), field("total", int16)]), 99)
  index = each(0..5)
  expect overrun(layout, "items[{index}].name", 1) == ["{8 * index + 6}: items[{index}].name@0"]
}

test "an unguarded array is blamed for the next guard, ahead of a number" {
  layout =
    plan(record([field("id", int64), field("name", array(char, 4)), field("flags", int16)]), 16)
  expect overrun(layout, "name", 1) == ["12: name@0"]

  tight =
    plan(record([field("name", array(char, 4)), field("id", int32), field("flags", int16)]), 12)
  expect overrun(tight, "name", 6).is_empty()
  expect overrun(tight, "name", 7) == ["10: name@0 flags@0"]
}

test "an unguarded array at a record's end is blamed for a guard in the next record" {
  layout =
    plan(record([field("flag", char), field("id", int32), field("name", array(char, 4))]), 12)
  expect overrun(layout, "name", 2) == ["13: name@0 flag@12"]
}

test "a record before the start of a scan isn't named" {
  layout =
    plan(record([field("flag", char), field("id", int32), field("name", array(char, 4))]), 12)
  var memory = fresh(layout, 3)
  memory[13] = 0
  memory[25] = 0
  expect layout.scan(memory, 12, 2).map(damage => damage.suspects.map(each => each.record_at))
    == [[12], [12, 24]]
}

test "the array right before a guard comes ahead of a riskier one further back" {
  far = field("far", array(char, 4)).untrusted()
  layout = plan(fixed([far, field("near", array(int16, 1)), field("id", int64)]), 16)
  expect overrun(layout, "near", 1) == ["6: near@0 far@0"]
}

test "an unguarded array is blamed for a guard in the next element" {
  item = record([field("flag", char), field("id", int16), field("name", array(char, 2))])
  expect overrun(plan(array(item, 3), 18), "[0].name", 2) == ["7: [0].name@0 [1].flag@0"]
}

test "an array that ends in its own padding is blamed for a guard in the next record" {
  item = record([field("id", int16), field("flag", char)])
  layout = plan(record([field("kind", char), field("items", array(item, 2))]), 10)
  var memory = fresh(layout, 2)
  memory[11] = 0
  expect suspects_in(layout, memory) == ["11: items@0 kind@10"]
}

test "of many unguarded rows, only the nearest is named" {
  layout = plan(record([field("rows", array(array(char, 2), 9)), field("id", int32)]), 24)
  expect overrun(layout, "rows[3]", 11) == ["18: rows[8]@0 rows@0"]
}

test "every member of a union that could have overrun is named" {
  value = union([field("short", array(char, 4)), field("long", array(char, 8)), field("n", int64)])
  layout = plan(record([field("value", value), field("id", int64)]), 24)
  expect overrun(layout, "value.short", 5) == ["8: value.long@0 value.short@0 value.n@0"]
}

test "a record that's one array is named as a whole" {
  layout = plan(array(char, 4), 5)
  var memory = fresh(layout, 1)
  memory[4] = 0
  expect "{layout.scan(memory, 0)[0]}"
    == "the guard changed at 4, probably by an overrun of the record at 0"
}

test "an overrun inside the active member is reported, and no other member is suspected" {
  layout = message_layout()
  var memory = fresh(layout, 2)
  memory[8..32].fill('A')
  expect changed_offsets(layout, memory) == List.filled_by(8, index => 24 + index)
  expect suspects_in(layout, memory) == ["24: login.user@0"]
}

// Four values, of which the last has a damaged guard.
fn damaged_values(layout: Layout, tags: [u8]) -> List<u8> {
  var memory = List.filled(20, u8(0))
  for index, tag in tags { memory[5 * index] = tag }
  layout.arm(edit memory, 0, 20 / layout.size)
  memory[17] = 0
  memory
}

test "an earlier record's array is suspected only if it's active, however far back it is" {
  layout = plan(seldom_guarded(), 5)
  expect suspects_in(layout, damaged_values(layout, [0, 1, 1, 2])) == ["17: text@0 small@15"]
  expect suspects_in(layout, damaged_values(layout, [0, 0, 1, 2])) == ["17: text@5 small@15"]
  expect suspects_in(layout, damaged_values(layout, [0, 2, 1, 2])) == ["17: small@15"]
  expect layout.scan(damaged_values(layout, [0, 1, 1, 2]), 5, 3)[0].suspects.size == 1
}

test "so is an earlier element's" {
  layout = plan(array(seldom_guarded(), 4), 20)
  expect suspects_in(layout, damaged_values(layout, [0, 1, 1, 2])) == ["17: [0].text@0 [3].small@0"]
  expect suspects_in(layout, damaged_values(layout, [0, 2, 1, 2])) == ["17: [3].small@0"]
}

test "the search goes on past records that have the same members, to an array that's new" {
  layout = plan(
    tagged_union(1, [
      field("rare", array(char, 4)),
      field("common", array(char, 4)),
      field("small", int8),
    ]),
    5,
  )
  expect suspects_in(layout, damaged_values(layout, [0, 1, 1, 2]))
    == ["17: common@10 rare@0 small@15"]
}
