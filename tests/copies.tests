import fieldguards { Layout, Suspect, plan }
import ../shapes { array, char, field, record, union }
import ./helpers { changed_offsets, fresh, place_of }

// This is 15 bytes, with guards at 3..8 and 10..15.
fn entry() -> Layout {
  plan(record([field("key", array(char, 3)), field("value", array(char, 2))]), 15, guard_size: 5)
}

fn entries(values: [Str]) -> List<u8> {
  layout = entry()
  var memory = fresh(layout, values.size)
  for index, value in values {
    place_of(layout, "").write(edit memory, index * layout.size, value)
  }

  memory
}

fn value_at(memory: [u8], at: Int) -> List<u8> { place_of(entry(), "").read(memory, at) }

test "a copy raises no alarm, though a raw copy of the bytes does" {
  layout = entry()
  var memory = entries(["ann12", "bob34", "cat56"])
  layout.copy_record(edit memory, 15, 0)
  layout.copy_record(edit memory, 15, 15)
  layout.copy_record_from(edit memory, 30, entries(["", "dan78"]), 15)
  expect value_at(memory, 15) == "ann12" and value_at(memory, 30) == "dan78"
  expect layout.is_intact(memory, 0, 3)

  memory.copy_items(0, 15, 15)
  expect not layout.is_intact(memory, 15)
}

test "a copy neither spreads damage nor erases it" {
  var memory = entries(["ann12", "bob34"])
  memory[3] = 'x'
  memory[29] = 'x'
  entry().copy_record(edit memory, 15, 0)
  entry().copy_record_from(edit memory, 0, entries(["cat56"]), 0)
  expect changed_offsets(entry(), memory) == [3, 29]
}

test "records can move by any distance, and their damage goes with them" {
  layout = entry()
  to = each(0..=40)
  var memory = List.filled(70, u8(0x55))
  layout.move_records_from(edit memory, 20, entries(["ann12", "bob34"]), 0, 2)
  expect layout.is_intact(memory, 20, 2)

  memory[20 + 18] ^= 4
  layout.move_records(edit memory, to, 20, 2)
  expect value_at(memory, to) == "ann12" and value_at(memory, to + 15) == "bob34"
  expect layout.scan(memory, to, 2).flat_map(damage => damage.bytes).map(byte => byte.offset)
    == [to + 18]
}

test "comparisons go by the fields alone" {
  layout = entry()
  var memory = entries(["ann12", "ann12", "ann13", "anm99"])
  memory[18] = 0
  expect memory[..15] != memory[15..30]
  expect [0, 15, 30, 45].map(at => layout.equal(memory, 0, memory, at))
    == [true, true, false, false]
  expect [0, 15, 30, 45].map(at => layout.compare(memory, 0, memory, at)) == [0, 0, -1, 1]
}

test "clearing a union drops what its last member left behind" {
  layout = plan(union([field("short", char), field("long", array(char, 4))]), 5)
  var memory = fresh(layout, 2)
  place_of(layout, "long").write(edit memory, 0, "abcd")
  for at in [0, 5] { place_of(layout, "short").write(edit memory, at, "a") }
  expect not layout.equal(memory, 0, memory, 5)

  place_of(layout, "").write(edit memory, 0, "")
  place_of(layout, "short").write(edit memory, 0, "a")
  expect layout.equal(memory, 0, memory, 5) and layout.is_intact(memory, 0, 2)
}

test "a record with a long guard moves without an alarm, and its damage goes with it" {
  layout = plan(array(char, 5), 999, guard_size: 200)
  var memory = List.filled(500, u8(0x55))
  layout.move_records_from(edit memory, 7, fresh(layout, 1), 0)
  expect layout.is_intact(memory, 7)

  memory[7 + 100] ^= 1
  layout.move_records(edit memory, 60, 7)
  expect layout.scan(memory, 60).flat_map(damage => damage.bytes).map(byte => byte.offset) == [160]
}

test "records in two memories are compared" {
  layout = entry()
  ours = entries(["ann12", "bob34"])
  theirs = entries(["bob34", "ann12"])
  expect [0, 15].map(at => layout.equal(ours, 0, theirs, at)) == [false, true]
  expect [0, 15].map(at => layout.compare(ours, 15, theirs, at)) == [0, 1]
}

test "of 4,000 records that move, just the one damaged byte is reported" {
  shape = record(["a", "b", "c", "d"].map(name => field(name, array(char, 15))))
  layout = plan(shape, 64)
  var memory = List.filled(256_003, u8(0))
  layout.initialize(edit memory, 0, 4000)
  layout.copy_record(edit memory, to: 64, from: 0)
  expect layout.is_intact(memory, 0, 4000)

  memory[159] ^= 1
  layout.move_records(edit memory, to: 3, from: 0, count: 4000)
  [damage] = layout.scan(memory, 3, 4000) else panic("one guard is damaged")
  expect damage.bytes.map(byte => byte.offset) == [162]
  expect damage.suspects[0] == Suspect { record_at: 131, path: "b" }
}
