import fieldguards { Layout, plan }
import ../shapes { array, char, field, int64, record }
import ./helpers { changed_offsets, fresh }

// Two arrays, each followed by three guard bytes, so a record's size is `length * 2 + 6`.
fn two_arrays(length: Int, seed: u64 = 0) -> Layout {
  shape = record([field("a", array(char, length)), field("b", array(char, length))])
  plan(shape, 999, guard_size: 3, seed: seed)
}

test "any change to a guard byte is reported at its offset, and no change to a field is" {
  length = each(1, 2, 5, 6)
  layout = two_arrays(length)
  var memory = fresh(layout, 3)
  for offset in 0..memory.size {
    is_guard = offset % (length + 3) >= length
    for flipped in 1..=255 {
      memory[offset] ^= u8(flipped)
      expect layout.is_intact(memory, 0, 3) == not is_guard
      expect changed_offsets(layout, memory) == if is_guard { [offset] } else { [] }
      memory[offset] ^= u8(flipped)
    }
  }
}

test "records that are smaller than a word are guarded, up to the memory's last byte" {
  layout = plan(array(char, 1), 2)
  var memory = fresh(layout, 3)
  expect layout.is_intact(memory, 0, 3)
  memory[5] = 0
  expect changed_offsets(layout, memory) == [5]
}

test "a record's last word is checked, however few bytes come after the record" {
  layout = plan(array(char, each(1..=9)), 99)
  var memory = fresh(layout, 2)
  memory.grow_by(each(0..=8), 0)
  expect layout.is_intact(memory, 0, 2)
  memory[2 * layout.size - 1] = 0
  expect not layout.is_intact(memory, 0, 2)
}

test "initializing a record zeroes its fields, and leaves its neighbors alone" {
  layout = two_arrays(2)
  var memory = List.filled(30, u8(0x55))
  layout.initialize(edit memory, 7)
  expect memory[..7].all(byte => byte == 0x55) and memory[17..].all(byte => byte == 0x55)
  expect memory[7..9] == [0, 0] and memory[12..14] == [0, 0]
  expect layout.is_intact(memory, 7)
}

test "arming a record mends its guards, and keeps its fields" {
  layout = two_arrays(2)
  var memory = List.filled(10, u8('x'))
  expect changed_offsets(layout, memory) == [2, 3, 4, 7, 8, 9]
  layout.arm(edit memory, 0)
  expect layout.is_intact(memory, 0) and memory[..2] == "xx" and memory[5..7] == "xx"
}

test "arming mends as many records as it's asked to, and no others" {
  layout = two_arrays(2)
  var memory = fresh(layout, 4)
  for at in [2, 12, 22, 32] { memory[at] = 0 }
  layout.arm(edit memory, 10, count: 2)
  expect changed_offsets(layout, memory) == [2, 32]
}

test "no guard byte is ASCII or 0xff, or equals its neighbor" (seed: u64) {
  layout = two_arrays(2, seed)
  memory = fresh(layout, 20)
  for at in 2..memory.size by 5 {
    guard = memory[at..at + 3]
    expect guard.all(byte => 0x80 <= byte < 0xff) and guard[0] != guard[1] and guard[1] != guard[2]
  }
}

test "guards differ with their place in the record, the record's place and the seed" {
  shape = record([field("a", array(char, 8)), field("b", int64), field("c", array(char, 8))])
  var seen = Set<List<u8>>()
  for seed in 0..4 {
    memory = fresh(plan(shape, 40, seed: u64(seed)), 200)
    for at in 0..memory.size by 40 {
      seen.add(copy memory[at + 8..at + 16])
      seen.add(copy memory[at + 32..at + 40])
    }
  }

  expect seen.size == 4 * 200 * 2
}

test "a change of seed or of either place isn't undone by a change of another" {
  var seen = Set<List<u8>>()
  for seed in 0..=16 {
    layout = plan(array(char, 8), 136, guard_size: 128, seed: u64(seed))
    var memory = List.filled(300, u8(0))
    for at in 0..128 {
      layout.arm(edit memory, at)
      for word in memory[at + 8..at + 136].chunks(8) { seen.add(copy word) }
    }
  }

  expect seen.size == 17 * 128 * 16
}

test "records have to lie inside the memory" {
  layout = two_arrays(2)
  memory = fresh(layout, 2)
  expect layout.fits(memory, 0, 2) and layout.fits(memory, 10) and layout.fits(memory, 20, 0)
  expect layout.scan(memory, 20, 0).is_empty()
  expect not layout.fits(memory, each(Int.min_value(), -1, 11, Int.max_value()))
  expect not layout.fits(memory, 0, each(-1, 3, Int.max_value()))
}

test "every byte of a long guard is checked" {
  length = each(5, 8)
  guard_size = each(127, 128, 131, 200)
  layout = plan(array(char, length), 999, guard_size)
  var memory = fresh(layout, 2)
  expect layout.is_intact(memory, 0, 2)
  memory.fill(0)
  expect changed_offsets(layout, memory)
    == List.filled_by(memory.size, at => at).filter(at => at % (length + guard_size) >= length)
}
