import fieldguards { Layout, Place, plan }
import ../shapes { Shape }

// Memory that holds `count` new records.
pub fn fresh(layout: Layout, count: Int) -> List<u8> {
  var memory = List.filled(count * layout.size, u8(0x55))
  layout.initialize(edit memory, 0, count)
  memory
}

pub fn place_of(layout: Layout, path: Str) -> Place {
  layout.place(path) else panic("the layout has no {path}")
}

pub fn changed_offsets(layout: Layout, memory: [u8]) -> List<Int> {
  layout.scan(memory, 0, memory.size / layout.size)
    .flat_map(damage => damage.bytes.map(byte => byte.offset))
}

// A record's guards just now, as ranges that include both ends.
pub fn guards_now(layout: Layout, memory: [u8], at: Int) -> Text {
  layout.guards_now(memory, at).map(guard => "{guard.offset}-{guard.end() - 1}").join(" ")
}

// Why a shape can't be planned.
pub fn refusal_of(shape: Shape) -> Text {
  _ = plan(shape, 9999) catch e { return "{e}" }
  "accepted"
}

// Each array's path, protection and guard size, riskiest first.
pub fn protections_of(layout: Layout) -> List<Text> {
  layout.risks.map(risk => "{risk.path} {risk.protection.name} {risk.guard_size}")
}

// Each report of a scan, as its offset and its suspects, such as "24: name@16 id@16".
pub fn suspects_in(layout: Layout, memory: [u8]) -> List<Text> {
  layout.scan(memory, 0, memory.size / layout.size).map(damage => {
    names = damage.suspects.map(suspect => "{suspect.path}@{suspect.record_at}")
    "{damage.guard.offset}: {names.join(" ")}"
  })
}

// Fills a field of the first of three records with text, and goes on for `excess` more bytes.
// Returns what `suspects_in` does.
pub fn overrun(layout: Layout, path: Str, excess: Int) -> List<Text> {
  var memory = fresh(layout, 3)
  place = place_of(layout, path)
  memory[place.offset..place.offset + place.size + excess].fill('A')
  suspects_in(layout, memory)
}
