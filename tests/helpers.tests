import fieldguards { Layout, Place }

// Memory that holds `count` new records.
pub fn fresh(layout: Layout, count: Int) -> List<u8> {
  var memory = List.filled(count * layout.size, u8(0x55))
  layout.initialize(edit memory, 0, count)
  memory
}

pub fn place_of(layout: Layout, path: Str) -> Place {
  layout.place(path) else panic("the layout has no {path}")
}

pub fn changed_offsets(layout: Layout, memory: [u8]) -> List<Int> {
  layout.scan(memory, 0, memory.size / layout.size)
    .flat_map(damage => damage.bytes.map(byte => byte.offset))
}
