// Runs random histories of writes, copies and damage on random shapes, beside a model that keeps
// each record in its plain layout and remembers which guard bits have been flipped.
import fieldguards { Layout, Span, plan }
import random { Rng }
import ./helpers { place_of }
import ./model { Part, parts_of, random_shape, size_of, used_bytes }

const slots = 3

type Step =
  | write
  | write_directly
  | copy_record
  | copy_across
  | move
  | move_across
  | damage
  | arm
  | initialize

data ModelRecord { value: List<u8>, flipped: List<u8> }

// Records that lie end to end from `start`, between margins that nothing may touch.
data Arena { start: Int, memory: List<u8>, records: List<ModelRecord> }

const margin: u8 = 0x55

// Each step changes `here`, and may copy from `there`.
type World { layout: Layout, parts: List<Part>, here: Arena, there: Arena }

// Short guards share their words with fields, and long ones are stored in another way.
type Guards = short | long

fn World.new(guards: Guards, edit rng: Rng) -> World {
  shape = random_shape(edit rng, 2 + rng.below(2))
  (spare, guard_size) = match guards {
    :short => (rng.below(40), 1 + rng.below(4))
    :long => (150 + rng.below(500), 120 + rng.below(40))
  }

  layout = plan(shape, size_of(shape) + spare, guard_size, u64(rng.below(1000)))

  // In one arena no word is aligned, and the last record ends with the memory.
  here = new_arena(layout, start: 3, tail_size: 0)
  there = new_arena(layout, start: 8, tail_size: rng.below(12))
  World { layout, parts: parts_of(shape), here, there }
}

fn new_arena(layout: Layout, start: Int, tail_size: Int) -> Arena {
  var memory = List.filled(start + slots * layout.size + tail_size, margin)
  layout.initialize(edit memory, start, slots)
  Arena { start, memory, records: List.filled(slots, new_record(layout)) }
}

fn new_record(layout: Layout) -> ModelRecord {
  ModelRecord {
    value: List.filled(layout.plain_size, u8(0)),
    flipped: List.filled(layout.size, u8(0)),
  }
}

fn World.at(self, slot: Int) -> Int { @here.start + slot * @layout.size }

fn World.at_there(self, slot: Int) -> Int { @there.start + slot * @layout.size }

fn World.take_step(edit self, step: Step, edit rng: Rng) {
  if rng.below(3) == 0 { swap(edit @here, edit @there) }
  to = rng.below(slots)
  from = rng.below(slots)
  count = rng.below(slots - max(to, from) + 1)
  before = copy @here.records
  match step {
    :write | :write_directly => @write(to, step is :write_directly, edit rng)
    :copy_record => {
      @layout.copy_record(edit @here.memory, @at(to), @at(from))
      @here.records[to].value = before[from].value
    }
    :copy_across => {
      @layout.copy_record_from(edit @here.memory, @at(to), @there.memory, @at_there(from))
      @here.records[to].value = @there.records[from].value
    }
    :move => {
      @layout.move_records(edit @here.memory, @at(to), @at(from), count)
      for index in 0..count { @here.records[to + index] = before[from + index] }
    }
    :move_across => {
      @layout.move_records_from(edit @here.memory, @at(to), @there.memory, @at_there(from), count)
      for index in 0..count { @here.records[to + index] = @there.records[from + index] }
    }
    :damage => for _ in 0..3 { @damage(rng.below(slots), edit rng) }
    :arm => {
      @layout.arm(edit @here.memory, @at(to), count)
      for slot in to..to + count { @here.records[slot].flipped.fill(0) }
    }
    :initialize => {
      @layout.initialize(edit @here.memory, @at(to), count)
      for slot in to..to + count { @here.records[slot] = new_record(@layout) }
    }
  }
}

fn World.damage(edit self, slot: Int, edit rng: Rng) {
  guard = rng.choice(@layout.guards) else return
  offset = guard.offset + rng.below(guard.size)
  bits = u8(1 + rng.below(255))
  @here.memory[@at(slot) + offset] ^= bits
  @here.records[slot].flipped[offset] ^= bits
}

fn World.write(edit self, slot: Int, is_direct: Bool, edit rng: Rng) {
  target = @parts[rng.below(@parts.size)]
  place = place_of(@layout, target.path)
  size = size_of(target.shape)
  var value = List.filled_by(rng.below(size + 1), _ => u8(rng.below(256)))
  if is_direct and place.is_contiguous() {
    value.grow_to(size, 7)
    offset = @at(slot) + place.offset
    @here.memory[offset..offset + size].copy_from(value)
  } else {
    place.write(edit @here.memory, @at(slot), value)
    value.grow_to(size, 0)
  }

  for offset, is_used in used_bytes(parts_of(target.shape), size, inner => inner.offset) {
    if is_used {
      @here.records[slot].value[target.offset + offset] = value[offset]
    }
  }
}

fn World.check(self) {
  memory = @here.memory
  for slot, model in @here.records {
    expect place_of(@layout, "").read(memory, @at(slot)) == model.value
    @check_order(slot, @here)
    @check_order(slot, @there)
    for count in 0..=slots - slot { @check_scan(slot, count) }
  }

  expect memory[..@at(0)].all(byte => byte == margin)
  expect memory[@at(slots)..].all(byte => byte == margin)
}

// Compares one record with each of an arena's.
fn World.check_order(self, slot: Int, other: Arena) {
  value = @here.records[slot].value
  for other_slot, model in other.records {
    other_at = other.start + other_slot * @layout.size
    order = if value == model.value { 0 } else if value < model.value { -1 } else { 1 }
    expect @layout.compare(@here.memory, @at(slot), other.memory, other_at) == order
    expect @layout.equal(@here.memory, @at(slot), other.memory, other_at) == (order == 0)
  }
}

fn World.check_scan(self, first: Int, count: Int) {
  var flips = List<(Int, u8)>()
  for slot in first..first + count {
    for offset, bits in @here.records[slot].flipped {
      if bits != 0 { flips.push((@at(slot) + offset, bits)) }
    }
  }

  expect @layout.is_intact(@here.memory, @at(first), count) == flips.is_empty()
  report = @layout.scan(@here.memory, @at(first), count)
  changed = report.flat_map(damage => damage.bytes)
  expect changed.map(byte => (byte.offset, byte.expected ^ byte.found)) == flips
  expect changed.all(byte => byte.found == @here.memory[byte.offset])
  for damage in report {
    expect any slot in first..first + count { @at(slot) == damage.record_at }
    expect @layout.guards.has(Span {
      ..damage.guard,
      offset: damage.guard.offset - damage.record_at,
    })

    expect damage.bytes.all(byte => damage.guard.offset <= byte.offset < damage.guard.end())
    expect not damage.suspects.is_empty()
    for suspect in damage.suspects {
      expect @layout.place(suspect.path) is not none
      expect @at(first) <= suspect.record_at <= damage.record_at
    }
  }
}

test "fields keep their values, and just the damage that was done is reported" (
  seed: u64,
  guards: Guards,
  steps: List<Step>,
) {
  var rng = random.new(seed)
  var world = World.new(guards, edit rng)
  for step in steps + Step.all + Step.all {
    world.take_step(step, edit rng)
    world.check()
  }
}

test "text that overruns a guarded array of scalars is always caught, and that array is a suspect" (
  seed: u64,
  guards: Guards,
) {
  var rng = random.new(seed)
  world = World.new(guards, edit rng)
  start = world.at(0)
  layout = world.layout
  for target in world.parts {
    if target.shape is not :array(:scalar(_), _) { continue }
    if layout.unguarded().any(risk => risk.path == target.declared) { continue }

    var memory = copy world.here.memory
    end = start + place_of(layout, target.path).offset + size_of(target.shape)
    memory[end..end + 1 + rng.below(layout.size)].fill(u8(rng.below(128)))
    [first, ..] = layout.scan(memory, start, slots) else panic("{target.path} wasn't caught")
    expect first.bytes[0].offset == end
    expect first.suspects.any(suspect => suspect.path == target.path and suspect.record_at == start)
      or first.has_other_suspects
  }
}

test "any array whose overrun reaches a guard is a suspect, and the trail leads back there" (
  seed: u64,
  guards: Guards,
) {
  var rng = random.new(seed)
  world = World.new(guards, edit rng)
  start = world.at(0)
  layout = world.layout
  for target in world.parts {
    if target.shape is not :array(:scalar(_), _) { continue }

    var memory = copy world.here.memory
    end = start + place_of(layout, target.path).offset + size_of(target.shape)
    memory[end..end + 1 + rng.below(2 * layout.size)].fill(u8(rng.below(128)))
    report = layout.scan(memory, start, slots)
    first = report.first() else continue

    // Of an unguarded array's instances, only the nearest is named.
    instances = world.parts.filter(each => each.declared == target.declared).map(each => each.path)
    expect first.suspects.any(suspect => instances.has(suspect.path)) or first.has_other_suspects
    expect report.all(damage => damage.suspects[0] == first.suspects[0])
  }
}
