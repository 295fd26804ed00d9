import fieldguards { Layout, plan }
import ./helpers { guards_now }
import ./messages { message }

fn messages() -> Layout { plan(message(), 80) }

// Armed messages with these tags, and room for `spare` more bytes.
fn with_tags(tags: [u8], spare: Int = 0) -> List<u8> {
  var memory = List.filled(80 * tags.size + spare, u8(0))
  for index, tag in tags { memory[80 * index] = tag }
  messages().arm(edit memory, 0, tags.size)
  memory
}

fn damage_in(memory: [u8], at: Int, count: Int) -> List<Int> {
  messages().scan(memory, at, count).flat_map(damage => {
    if damage.bad_tag is none {
      damage.bytes.map(byte => byte.offset)
    } else {
      [damage.guard.offset]
    }
  })
}

test "records keep their members and their damage, however far they move" {
  var memory = with_tags([0, 1, 7], spare: 100)
  for offset in [50, 153, 233] { memory[offset] ^= 1 }
  to = each(0, 1, 8, 80, 100)
  messages().move_records(edit memory, to, 0, 3)
  expect [0, 80, 160].map(at => guards_now(messages(), memory, to + at))
    == ["4-7 24-31 40-79", "4-7 72-75", "4-7 72-75"]
  expect damage_in(memory, to, 3) == [50, 153, 160, 233].map(offset => to + offset)
}

test "a move erases its target's damage, even a bad tag" {
  var memory = with_tags([0, each(0, 7)])
  memory[80 + 4] = 0
  messages().move_records_from(edit memory, 80, with_tags([1]), 0)
  expect guards_now(messages(), memory, 80) == "4-7 72-75" and messages().is_intact(memory, 0, 2)
}

test "comparisons go by tags and active members alone" {
  var memory = with_tags([0, 0, 1, 1, 1])
  memory[80 + 50] = 0
  memory[320 + 50] = 1
  expect [80, 160].map(at => messages().compare(memory, 0, memory, at)) == [0, -1]
  expect [0, 240, 320].map(at => messages().compare(memory, 160, memory, at)) == [1, 0, -1]
  expect [0, 240, 320].map(at => messages().equal(memory, 160, memory, at)) == [false, true, false]
}

test "a union whose tag is bad is compared as a plain one" {
  var memory = with_tags([7, 7, 7, 8])
  memory[160 + 50] = 1
  expect [80, 160, 240].map(at => messages().compare(memory, 0, memory, at)) == [0, -1, -1]
}
