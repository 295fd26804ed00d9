// Times each operation on six kinds of record, in 256 MB of memory.
import fieldguards { Layout, plan }
import ../shapes {
  Shape, array, byte, char, code_pointer, field, int32, int64, pointer, record, tagged_union,
}

const memory_size = 256 << 20

fn session() -> Shape {
  record([
    field("id", int64),
    field("user", array(char, 16)),
    field("on_close", code_pointer),
    field("token", array(byte, 13)),
    field("flags", int32),
    field("next", pointer),
  ])
}

fn packet() -> Shape {
  record([field("body", array(byte, 4096)), field("size", int64)])
}

fn directory() -> Shape {
  record([
    field("entries", array(record([field("name", array(char, 11)), field("inode", int32)]), 256)),
  ])
}

fn message(first_number: Int = 0) -> Shape {
  login = record([field("user", array(char, 16)), field("on_done", code_pointer)])
  tagged_union(4, [
    field("login", login).numbered(first_number),
    field("chat", record([field("text", array(char, 64)), field("len", int32)])),
  ])
}

fn inbox() -> Shape { record([field("items", array(message(), 50))]) }

// Prints the best of several runs of `work`, which handles `count` records and returns a checksum.
fn report<E>(name: Str, layout: Layout, count: Int, work: fn() -> Int fails E) fails E {
  var best = 1h, checksum = 0
  for _ in 0..5 {
    start = Clock.monotonic()
    checksum += work()
    best = min(best, Clock.monotonic() - start)
  }

  nanoseconds = best.float_seconds() * 1e9 / F64(count)
  each = "{nanoseconds.to_fixed(1).pad_start(8)} ns a record"
  speed = "{(F64(layout.size) / nanoseconds).to_fixed(1).pad_start(7)} GB/s"
  Console.print("  {name.pad_end(12)}{each} {speed}  ({checksum})")
}

// The obvious scan, which compares each guard byte with a saved copy.
fn scan_bytes(layout: Layout, memory: [u8], saved: [u8]) -> List<Int> {
  var changed = List<Int>()
  for at in 0..memory.size by layout.size {
    for guard in layout.guards {
      for offset in at + guard.offset..at + guard.end() {
        if memory[offset] != saved[offset] { changed.push(offset) }
      }
    }
  }

  changed
}

// `messages` are the paths of the record's messages. Every other one is made a chat.
fn time_operations(name: Str, shape: Shape, messages: [Text] = []) {
  layout = plan(shape, 1 << 20)
  size = layout.size
  count = memory_size / size
  Console.print("{name}: {count} records of {size} bytes, with {layout.guards.size} guards each")

  var memory = List.filled(count * size, u8(1))
  report("initialize", layout, count, () => {
    layout.initialize(edit memory, 0, count)
    0
  })

  if not messages.is_empty() {
    places = messages.map(path => layout.place(path) else panic("there's no {path}"))
    report("switch all", layout, count, () => {
      for index in 0..count {
        for number, place in places {
          place.switch(
            edit memory,
            index * size,
            if (index + number) % 2 == 0 { "login" } else { "chat" },
          )
        }
      }

      0
    })
  }

  report("arm", layout, count, () => {
    layout.arm(edit memory, 0, count)
    0
  })

  saved = copy memory
  report("plain scan", layout, count, () => scan_bytes(layout, memory, saved).size)
  report("scan", layout, count, () => layout.scan(memory, 0, count).size)
  report("scan singly", layout, count, () => {
    var damaged = 0
    for index in 0..count { damaged += Int(not layout.is_intact(memory, index * size)) }
    damaged
  })

  report("equal", layout, count, () => {
    var different = 0
    for index in 0..count {
      different += Int(not layout.equal(memory, index * size, saved, index * size))
    }

    different
  })

  report("copy", layout, count, () => {
    for index in 0..count {
      layout.copy_record_from(edit memory, index * size, saved, index * size)
    }

    0
  })

  report("move", layout, count, () => {
    layout.move_records(edit memory, 0, size, count - 1)
    0
  })
}

fn time_planning(field_count: Int) {
  shape = record(List.filled_by(field_count, number => field("f{number}", array(char, 8))))
  start = Clock.monotonic()
  layout = plan(shape, field_count * 8 + field_count / 2)
  Console.print(
    "planning {field_count} arrays, {layout.unguarded().size} unguarded: {Clock.monotonic() - start}"
  )
}

fn main() {
  time_operations("session", session())
  time_operations("packet", packet())
  time_operations("directory", directory())
  time_operations("message", message(), [""])
  time_operations("numbered message", message(4_000_000_000), [""])
  time_operations("inbox", inbox(), List.filled_by(50, index => "items[{index}]"))
  for field_count in [100, 10_000] { time_planning(field_count) }
}
