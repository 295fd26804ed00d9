// Copying, moving and comparing records.
import fieldguards { Layout, Suspect, plan }
import ../shapes { array, char, field, record, union }
import ./helpers { changed_offsets, fresh, guards_now, place_of }
import ./sample_shapes { message_layout }

// This is 15 bytes, with guards at 3..8 and 10..15.
fn entry() -> Layout {
  plan(record([field("key", array(char, 3)), field("value", array(char, 2))]), 15, guard_size: 5)
}

fn entries(values: [Str]) -> List<u8> {
  layout = entry()
  var memory = fresh(layout, values.size)
  for index, value in values {
    place_of(layout, "").write(edit memory, index * layout.size, value)
  }

  memory
}

fn value_at(memory: [u8], at: Int) -> List<u8> { place_of(entry(), "").read(memory, at) }

test "a copy raises no alarm, though a raw copy of the bytes does" {
  layout = entry()
  var memory = entries(["ann12", "bob34", "cat56"])
  layout.copy_record(edit memory, 15, 0)
  layout.copy_record(edit memory, 15, 15)
  layout.copy_record_from(edit memory, 30, entries(["", "dan78"]), 15)
  expect value_at(memory, 15) == "ann12" and value_at(memory, 30) == "dan78"
  expect layout.is_intact(memory, 0, 3)

  memory.copy_items(0, 15, 15)
  expect not layout.is_intact(memory, 15)
}

test "a copy neither spreads damage nor erases it" {
  var memory = entries(["ann12", "bob34"])
  memory[3] = 'x'
  memory[29] = 'x'
  entry().copy_record(edit memory, 15, 0)
  entry().copy_record_from(edit memory, 0, entries(["cat56"]), 0)
  expect changed_offsets(entry(), memory) == [3, 29]
}

test "records can move by any distance, and their damage goes with them" {
  layout = entry()
  to = each(0..=40)
  var memory = List.filled(70, u8(0x55))
  layout.move_records_from(edit memory, 20, entries(["ann12", "bob34"]), 0, 2)
  expect layout.is_intact(memory, 20, 2)

  memory[20 + 18] ^= 4
  layout.move_records(edit memory, to, 20, 2)
  expect value_at(memory, to) == "ann12" and value_at(memory, to + 15) == "bob34"
  expect layout.scan(memory, to, 2).flat_map(damage => damage.bytes).map(byte => byte.offset)
    == [to + 18]
}

test "comparisons go by the fields alone" {
  layout = entry()
  var memory = entries(["ann12", "ann12", "ann13", "anm99"])
  memory[18] = 0
  expect memory[..15] != memory[15..30]
  expect [0, 15, 30, 45].map(at => layout.equal(memory, 0, memory, at))
    == [true, true, false, false]
  expect [0, 15, 30, 45].map(at => layout.compare(memory, 0, memory, at)) == [0, 0, -1, 1]
}

test "clearing a union drops what its last member left behind" {
  layout = plan(union([field("short", char), field("long", array(char, 4))]), 5)
  var memory = fresh(layout, 2)
  place_of(layout, "long").write(edit memory, 0, "abcd")
  for at in [0, 5] { place_of(layout, "short").write(edit memory, at, "a") }
  expect not layout.equal(memory, 0, memory, 5)

  place_of(layout, "").write(edit memory, 0, "")
  place_of(layout, "short").write(edit memory, 0, "a")
  expect layout.equal(memory, 0, memory, 5) and layout.is_intact(memory, 0, 2)
}

test "a record with a long guard moves without an alarm, and its damage goes with it" {
  layout = plan(array(char, 5), 999, guard_size: 200)
  var memory = List.filled(500, u8(0x55))
  layout.move_records_from(edit memory, 7, fresh(layout, 1), 0)
  expect layout.is_intact(memory, 7)

  memory[7 + 100] ^= 1
  layout.move_records(edit memory, 60, 7)
  expect layout.scan(memory, 60).flat_map(damage => damage.bytes).map(byte => byte.offset) == [160]
}

test "records in two memories are compared" {
  layout = entry()
  ours = entries(["ann12", "bob34"])
  theirs = entries(["bob34", "ann12"])
  expect [0, 15].map(at => layout.equal(ours, 0, theirs, at)) == [false, true]
  expect [0, 15].map(at => layout.compare(ours, 15, theirs, at)) == [0, 1]
}

test "of 4,000 records that move, just the one damaged byte is reported" {
  shape = record(["a", "b", "c", "d"].map(name => field(name, array(char, 15))))
  layout = plan(shape, 64)
  var memory = List.filled(256_003, u8(0))
  layout.initialize(edit memory, 0, 4000)
  layout.copy_record(edit memory, to: 64, from: 0)
  expect layout.is_intact(memory, 0, 4000)

  memory[159] ^= 1
  layout.move_records(edit memory, to: 3, from: 0, count: 4000)
  [damage] = layout.scan(memory, 3, 4000) else panic("one guard is damaged")
  expect damage.bytes.map(byte => byte.offset) == [162]
  expect damage.suspects[0] == Suspect { record_at: 131, path: "b" }
}

// Armed messages with these tags, and room for `spare` more bytes.
fn with_tags(tags: [u8], spare: Int = 0) -> List<u8> {
  var memory = List.filled(80 * tags.size + spare, u8(0))
  for index, tag in tags { memory[80 * index] = tag }
  message_layout().arm(edit memory, 0, tags.size)
  memory
}

fn damage_in(memory: [u8], at: Int, count: Int) -> List<Int> {
  message_layout().scan(memory, at, count).flat_map(damage => {
    if damage.bad_tag is none {
      damage.bytes.map(byte => byte.offset)
    } else {
      [damage.guard.offset]
    }
  })
}

test "records keep their members and their damage, however far they move" {
  var memory = with_tags([0, 1, 7], spare: 100)
  for offset in [50, 153, 233] { memory[offset] ^= 1 }
  to = each(0, 1, 8, 80, 100)
  message_layout().move_records(edit memory, to, 0, 3)
  expect [0, 80, 160].map(at => guards_now(message_layout(), memory, to + at))
    == ["4-7 24-31 40-79", "4-7 72-75", "4-7 72-75"]
  expect damage_in(memory, to, 3) == [50, 153, 160, 233].map(offset => to + offset)
}

test "a move erases its target's damage, even a bad tag" {
  var memory = with_tags([0, each(0, 7)])
  memory[80 + 4] = 0
  message_layout().move_records_from(edit memory, 80, with_tags([1]), 0)
  expect guards_now(message_layout(), memory, 80) == "4-7 72-75"
    and message_layout().is_intact(memory, 0, 2)
}

test "comparisons go by tags and active members alone" {
  var memory = with_tags([0, 0, 1, 1, 1])
  memory[80 + 50] = 0
  memory[320 + 50] = 1
  expect [80, 160].map(at => message_layout().compare(memory, 0, memory, at)) == [0, -1]
  expect [0, 240, 320].map(at => message_layout().compare(memory, 160, memory, at)) == [1, 0, -1]
  expect [0, 240, 320].map(at => message_layout().equal(memory, 160, memory, at))
    == [false, true, false]
}

test "a union whose tag is bad is compared as a plain one" {
  var memory = with_tags([7, 7, 7, 8])
  memory[160 + 50] = 1
  expect [80, 160, 240].map(at => message_layout().compare(memory, 0, memory, at)) == [0, -1, -1]
}

test "a copy gives its target the source's member, and neither spreads damage nor erases it" {
  layout = message_layout()
  (to, from) = each((0, 80), (160, 80))
  var memory = with_tags([0, 1, 0])
  memory[88..90].copy_from("hi")
  memory[from + 73] = 0
  memory[to + 72] = 0
  layout.copy_record(edit memory, to, from)
  expect guards_now(layout, memory, to) == "4-7 72-75" and layout.equal(memory, to, memory, from)
  expect damage_in(memory, 0, 3) == [to + 72, from + 73].sorted()

  layout.copy_record_from(edit memory, to, with_tags([0]), 0)
  layout.copy_record(edit memory, from, from)
  expect guards_now(layout, memory, to) == "4-7 24-31 40-79"
  expect damage_in(memory, 0, 3) == [to + 72, from + 73].sorted()
}

test "a copy that would turn a damaged guard byte into data is refused" {
  var memory = with_tags([1, 0])
  offset = 80 + each(24, 31, 40, 71, 76, 79)
  memory[offset] = 0
  before = copy memory
  expect message_layout().copy_record(edit memory, 80, 0) fails :damaged_guard(offset)
  expect message_layout().copy_record_from(edit memory, 80, before, 0) fails :damaged_guard(offset)
  expect memory == before
}

test "a copy to or from a record with a bad tag is refused" {
  var memory = with_tags([0, 2])
  before = copy memory
  (to, from) = each((0, 80), (80, 0), (80, 80))
  expect message_layout().copy_record(edit memory, to, from) fails :bad_tag(80)
  expect message_layout().copy_record_from(edit memory, to, before, from) fails :bad_tag(80)
  expect memory == before
}
