// Runs random histories of writes, copies and damage on random shapes, beside a model that keeps
// each record in its plain layout and remembers which guard bits have been flipped.
import fieldguards { Layout, plan }
import random { Rng }
import ./helpers { place_of }
import ./model { Part, parts_of, random_shape, size_of, used_bytes }

const slots = 3

// The records start at an odd offset, so that none of their words is aligned.
const start = 3

type Step = write | write_directly | copy_record | copy_across | move | move_across | damage | arm

data ModelRecord { value: List<u8>, flipped: List<u8> }

type World { layout: Layout, parts: List<Part>, memory: List<u8>, records: List<ModelRecord> }

fn World.new(edit rng: Rng) -> World {
  shape = random_shape(edit rng, 2 + rng.below(2))
  layout = plan(shape, size_of(shape) + rng.below(40), 1 + rng.below(4), u64(rng.below(1000)))
  var memory = List.filled(start + slots * layout.size, u8(0x55))
  layout.initialize(edit memory, start, slots)
  empty = ModelRecord {
    value: List.filled(size_of(shape), u8(0)),
    flipped: List.filled(layout.size, u8(0)),
  }

  World { layout, parts: parts_of(shape), memory, records: List.filled(slots, empty) }
}

fn World.at(self, slot: Int) -> Int { start + slot * @layout.size }

fn World.take_step(edit self, step: Step, edit rng: Rng) {
  to = rng.below(slots)
  from = rng.below(slots)
  count = rng.below(slots - max(to, from) + 1)
  match step {
    :write | :write_directly => @write(to, step is :write_directly, edit rng)
    :copy_record => @layout.copy_record(edit @memory, @at(to), @at(from))
    :copy_across => @layout.copy_record_from(edit @memory, @at(to), copy @memory, @at(from))
    :move => @layout.move_records(edit @memory, @at(to), @at(from), count)
    :move_across => @layout.move_records_from(edit @memory, @at(to), copy @memory, @at(from), count)
    :damage => if rng.choice(@layout.guards) is some(guard) {
      offset = guard.offset + rng.below(guard.size)
      bits = u8(1 + rng.below(255))
      @memory[@at(to) + offset] ^= bits
      @records[to].flipped[offset] ^= bits
    }
    :arm => {
      @layout.arm(edit @memory, @at(to))
      @records[to].flipped.fill(0)
    }
  }

  before = copy @records
  if step is :copy_record | :copy_across { @records[to].value = before[from].value }
  if step is :move | :move_across {
    for index in 0..count { @records[to + index] = before[from + index] }
  }
}

fn World.write(edit self, slot: Int, is_direct: Bool, edit rng: Rng) {
  target = @parts[rng.below(@parts.size)]
  place = place_of(@layout, target.path)
  size = size_of(target.shape)
  var value = List.filled_by(rng.below(size + 1), _ => u8(rng.below(256)))
  if is_direct and place.is_contiguous() {
    value.grow_to(size, 7)
    offset = @at(slot) + place.offset
    @memory[offset..offset + size].copy_from(value)
  } else {
    place.write(edit @memory, @at(slot), value)
    value.grow_to(size, 0)
  }

  for offset, is_used in used_bytes(parts_of(target.shape), size, inner => inner.offset) {
    if is_used { @records[slot].value[target.offset + offset] = value[offset] }
  }
}

fn World.check(self) {
  var flips = List<(Int, u8)>()
  for slot, model in @records {
    expect place_of(@layout, "").read(@memory, @at(slot)) == model.value
    expect @layout.is_intact(@memory, @at(slot)) == model.flipped.all(bits => bits == 0)
    for offset, bits in model.flipped {
      if bits != 0 { flips.push((@at(slot) + offset, bits)) }
    }

    first = @records[0].value
    order = if first == model.value { 0 } else if first < model.value { -1 } else { 1 }
    expect @layout.compare(@memory, start, @memory, @at(slot)) == order
    expect @layout.equal(@memory, start, @memory, @at(slot)) == (order == 0)
  }

  report = @layout.scan(@memory, start, slots)
  changed = report.flat_map(damage => damage.bytes)
  expect changed.map(byte => (byte.offset, byte.expected ^ byte.found)) == flips
  expect changed.all(byte => byte.found == @memory[byte.offset])
  for damage in report {
    expect damage.bytes.all(byte => damage.guard.offset <= byte.offset < damage.guard.end())
    expect not damage.suspects.is_empty()
    expect damage.suspects.all(suspect => @layout.place(suspect.path) is not none)
  }

  expect @memory[..start].all(byte => byte == 0x55)
}

test "fields keep their values, and just the damage that was done is reported" (
  seed: u64,
  steps: List<Step>,
) {
  var rng = random.new(seed)
  var world = World.new(edit rng)
  for step in steps + Step.all {
    world.take_step(step, edit rng)
    world.check()
  }
}

test "text that overruns a guarded array of scalars is always caught, and that array is a suspect" (
  seed: u64,
) {
  var rng = random.new(seed)
  world = World.new(edit rng)
  layout = world.layout
  for target in world.parts {
    if target.shape is not :array(:scalar(_), _) { continue }
    if layout.unguarded().any(risk => risk.path == target.declared) { continue }

    var memory = copy world.memory
    end = start + place_of(layout, target.path).offset + size_of(target.shape)
    memory[end..end + 1 + rng.below(layout.size)].fill(u8(rng.below(128)))
    [first, ..] = layout.scan(memory, start, slots) else panic("{target.path} wasn't caught")
    expect first.bytes[0].offset == end
    expect first.suspects.any(suspect => suspect.path == target.path and suspect.record_at == start)
  }
}
