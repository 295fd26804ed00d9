import ./helpers { guards_now }
import ./sample_shapes { message_layout }

// Armed messages with these tags, and room for `spare` more bytes.
fn with_tags(tags: [u8], spare: Int = 0) -> List<u8> {
  var memory = List.filled(80 * tags.size + spare, u8(0))
  for index, tag in tags { memory[80 * index] = tag }
  message_layout().arm(edit memory, 0, tags.size)
  memory
}

fn damage_in(memory: [u8], at: Int, count: Int) -> List<Int> {
  message_layout().scan(memory, at, count).flat_map(damage => {
    if damage.bad_tag is none {
      damage.bytes.map(byte => byte.offset)
    } else {
      [damage.guard.offset]
    }
  })
}

test "records keep their members and their damage, however far they move" {
  var memory = with_tags([0, 1, 7], spare: 100)
  for offset in [50, 153, 233] { memory[offset] ^= 1 }
  to = each(0, 1, 8, 80, 100)
  message_layout().move_records(edit memory, to, 0, 3)
  expect [0, 80, 160].map(at => guards_now(message_layout(), memory, to + at))
    == ["4-7 24-31 40-79", "4-7 72-75", "4-7 72-75"]
  expect damage_in(memory, to, 3) == [50, 153, 160, 233].map(offset => to + offset)
}

test "a move erases its target's damage, even a bad tag" {
  var memory = with_tags([0, each(0, 7)])
  memory[80 + 4] = 0
  message_layout().move_records_from(edit memory, 80, with_tags([1]), 0)
  expect guards_now(message_layout(), memory, 80) == "4-7 72-75"
    and message_layout().is_intact(memory, 0, 2)
}

test "comparisons go by tags and active members alone" {
  var memory = with_tags([0, 0, 1, 1, 1])
  memory[80 + 50] = 0
  memory[320 + 50] = 1
  expect [80, 160].map(at => message_layout().compare(memory, 0, memory, at)) == [0, -1]
  expect [0, 240, 320].map(at => message_layout().compare(memory, 160, memory, at)) == [1, 0, -1]
  expect [0, 240, 320].map(at => message_layout().equal(memory, 160, memory, at))
    == [false, true, false]
}

test "a union whose tag is bad is compared as a plain one" {
  var memory = with_tags([7, 7, 7, 8])
  memory[160 + 50] = 1
  expect [80, 160, 240].map(at => message_layout().compare(memory, 0, memory, at)) == [0, -1, -1]
}

test "a copy gives its target the source's member, and neither spreads damage nor erases it" {
  layout = message_layout()
  (to, from) = each((0, 80), (160, 80))
  var memory = with_tags([0, 1, 0])
  memory[88..90].copy_from("hi")
  memory[from + 73] = 0
  memory[to + 72] = 0
  layout.copy_record(edit memory, to, from)
  expect guards_now(layout, memory, to) == "4-7 72-75" and layout.equal(memory, to, memory, from)
  expect damage_in(memory, 0, 3) == [to + 72, from + 73].sorted()

  layout.copy_record_from(edit memory, to, with_tags([0]), 0)
  layout.copy_record(edit memory, from, from)
  expect guards_now(layout, memory, to) == "4-7 24-31 40-79"
  expect damage_in(memory, 0, 3) == [to + 72, from + 73].sorted()
}

test "a copy that would turn a damaged guard byte into data is refused" {
  var memory = with_tags([1, 0])
  offset = 80 + each(24, 31, 40, 71, 76, 79)
  memory[offset] = 0
  before = copy memory
  expect message_layout().copy_record(edit memory, 80, 0) fails :damaged_guard(offset)
  expect message_layout().copy_record_from(edit memory, 80, before, 0) fails :damaged_guard(offset)
  expect memory == before
}

test "a copy to or from a record with a bad tag is refused" {
  var memory = with_tags([0, 2])
  before = copy memory
  (to, from) = each((0, 80), (80, 0), (80, 80))
  expect message_layout().copy_record(edit memory, to, from) fails :bad_tag(80)
  expect message_layout().copy_record_from(edit memory, to, before, from) fails :bad_tag(80)
  expect memory == before
}
