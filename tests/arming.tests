// Setting guards, and what they hold.
import fieldguards { plan }
import ../shapes { array, char, field, int64, record }
import ./helpers { changed_offsets, fresh, guards_now }
import ./sample_shapes { message_layout, nested, two_arrays }

test "initializing a record zeroes its fields, and leaves its neighbors alone" {
  layout = two_arrays(2)
  var memory = List.filled(30, u8(0x55))
  layout.initialize(edit memory, 7)
  expect memory[..7].all(byte => byte == 0x55) and memory[17..].all(byte => byte == 0x55)
  expect memory[7..9] == [0, 0] and memory[12..14] == [0, 0]
  expect layout.is_intact(memory, 7)
}

test "arming a record mends its guards, and keeps its fields" {
  layout = two_arrays(2)
  var memory = List.filled(10, u8('x'))
  expect changed_offsets(layout, memory) == [2, 3, 4, 7, 8, 9]
  layout.arm(edit memory, 0)
  expect layout.is_intact(memory, 0) and memory[..2] == "xx" and memory[5..7] == "xx"
}

test "arming mends as many records as it's asked to, and no others" {
  layout = two_arrays(2)
  var memory = fresh(layout, 4)
  for at in [2, 12, 22, 32] { memory[at] = 0 }
  layout.arm(edit memory, 10, count: 2)
  expect changed_offsets(layout, memory) == [2, 32]
}

test "no guard byte is ASCII or 0xff, or equals its neighbor" (seed: u64) {
  layout = two_arrays(2, seed)
  memory = fresh(layout, 20)
  for at in 2..memory.size by 5 {
    guard = memory[at..at + 3]
    expect guard.all(byte => 0x80 <= byte < 0xff) and guard[0] != guard[1] and guard[1] != guard[2]
  }
}

test "guards differ with their place in the record, the record's place and the seed" {
  shape = record([field("a", array(char, 8)), field("b", int64), field("c", array(char, 8))])
  var seen = Set<List<u8>>()
  for seed in 0..4 {
    memory = fresh(plan(shape, 40, seed: u64(seed)), 200)
    for at in 0..memory.size by 40 {
      seen.add(copy memory[at + 8..at + 16])
      seen.add(copy memory[at + 32..at + 40])
    }
  }

  expect seen.size == 4 * 200 * 2
}

test "a change of seed or of either place isn't undone by a change of another" {
  var seen = Set<List<u8>>()
  for seed in 0..=16 {
    layout = plan(array(char, 8), 136, guard_size: 128, seed: u64(seed))
    var memory = List.filled(300, u8(0))
    for at in 0..128 {
      layout.arm(edit memory, at)
      for word in memory[at + 8..at + 136].chunks(8) { seen.add(copy word) }
    }
  }

  expect seen.size == 17 * 128 * 16
}

test "initializing makes every first member active, and guards the bytes that it leaves" {
  layout = message_layout()
  memory = fresh(layout, 2)
  expect guards_now(layout, memory, 80) == "4-7 24-31 40-79" and layout.is_intact(memory, 0, 2)
  expect guards_now(plan(nested(), 10), fresh(plan(nested(), 10), 1), 0) == "9-9"
}

test "arming keeps the members, and sets their guards" {
  layout = message_layout()
  var memory = List.filled(160, u8(0))
  memory[80] = 1
  layout.arm(edit memory, 0, 2)
  expect guards_now(layout, memory, 80) == "4-7 72-75" and layout.is_intact(memory, 0, 2)

  for offset in 84..160 {
    memory[offset] ^= 1
    expect layout.is_intact(memory, 0, 2) == (offset is not 84..=87 | 152..=155)
    memory[offset] ^= 1
  }
}

test "a record with no tagged union always has the same guards" {
  layout = plan(record([field("a", array(char, 3))]), 4)
  expect layout.guards_now(fresh(layout, 1), 0) == layout.guards
}
