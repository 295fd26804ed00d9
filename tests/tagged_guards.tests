import fieldguards { plan }
import ../shapes { array, char, field, record }
import ./helpers { fresh, guards_now }
import ./sample_shapes { message_layout, nested }

test "initializing makes every first member active, and guards the bytes that it leaves" {
  layout = message_layout()
  memory = fresh(layout, 2)
  expect guards_now(layout, memory, 80) == "4-7 24-31 40-79" and layout.is_intact(memory, 0, 2)
  expect guards_now(plan(nested(), 10), fresh(plan(nested(), 10), 1), 0) == "9-9"
}

test "arming keeps the members, and sets their guards" {
  layout = message_layout()
  var memory = List.filled(160, u8(0))
  memory[80] = 1
  layout.arm(edit memory, 0, 2)
  expect guards_now(layout, memory, 80) == "4-7 72-75" and layout.is_intact(memory, 0, 2)

  for offset in 84..160 {
    memory[offset] ^= 1
    expect layout.is_intact(memory, 0, 2) == (offset is not 84..=87 | 152..=155)
    memory[offset] ^= 1
  }
}

test "a tag that's overwritten with another member's number is believed" {
  layout = message_layout()
  var memory = fresh(layout, 1)
  memory[0] = 1
  expect guards_now(layout, memory, 0) == "4-7 72-75" and layout.is_intact(memory, 0)
}

test "a record with no tagged union always has the same guards" {
  layout = plan(record([field("a", array(char, 3))]), 4)
  expect layout.guards_now(fresh(layout, 1), 0) == layout.guards
}
