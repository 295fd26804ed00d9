// Runs random histories on random shapes with tagged unions, and expects every byte of the memory,
// every answer and every refusal to be the model's.
import fieldguards { Layout, Refusal, plan }
import random { Rng }
import ./helpers { place_of }
import ./model { Part, holds_tags, numbers_of, parts_of, random_shape, size_of, with_numbers }
import ./tagged_model { Model, Refused, fresh_value }

const slots = 3

// No word is aligned, and the last record ends with the memory.
const first_at = 3

type Step =
  | switch
  | write
  | write_what_was_read
  | copy_record
  | copy_across
  | move
  | move_across
  | damage_guard
  | damage_tag
  | forge_tag
  | arm
  | initialize

type World { layout: Layout, model: Model, memory: List<u8> }

fn World.new(edit rng: Rng, is_numbered: Bool) -> World {
  var shape = random_shape(edit rng, 2 + rng.below(3), with_tags: true)
  while not holds_tags(shape) or parts_of(shape).size > 60 {
    shape = random_shape(edit rng, 2 + rng.below(3), with_tags: true)
  }

  if is_numbered { shape = with_numbers(shape, edit rng) }
  seed = u64(rng.below(1000))
  spare = [0, rng.below(12), rng.below(100)][rng.below(3)]
  layout = plan(shape, size_of(shape) + spare, 1 + rng.below(2) * rng.below(20), seed)
  var memory = List.filled(first_at + slots * layout.size, u8(0x55))
  layout.initialize(edit memory, first_at, slots)
  World { model: Model.new(shape, layout, seed), layout, memory }
}

fn World.at(self, slot: Int) -> Int { first_at + slot * @layout.size }

// Usually one that's active.
fn World.pick(self, at: Int, edit rng: Rng, is_wanted: fn(Part) -> Bool) -> Part {
  parts = if rng.below(4) == 0 { @model.parts } else { @model.state(@memory, at).live }
  rng.choice(parts.filter(is_wanted)) else panic("the outermost union is always there")
}

// Makes a change that the model accepts with this result, or refuses if there's none.
fn World.change(edit self, expected: List<u8>?, make: fn(edit List<u8>) -> Bool) {
  (before, damage) = (copy @memory, @damage())
  expect make(edit @memory) == (expected is not none)
  expect @memory == (expected else before)
  expect @damage() == damage
}

// The changed bytes and the bad tags that a scan reports.
fn World.damage(self) -> (List<(Int, u8)>, List<Int>) {
  report = @layout.scan(@memory, first_at, slots)
  flips = report.flat_map(each => each.bytes.map(byte => (byte.offset, byte.expected ^ byte.found)))
  (flips, report.filter(each => each.bad_tag is not none).map(each => each.guard.offset))
}

fn World.write(edit self, at: Int, target: Part, value: [u8]) {
  place = place_of(@layout, target.path)
  expected: List<u8>? = @model.written(@memory, at, target, value) catch Refused(_) { none }
  @change(expected, memory => {
    place.write(edit memory, at, value) catch _ { return false }
    true
  })
}

fn World.take_step(edit self, step: Step, edit rng: Rng) {
  (to_slot, from_slot) = (rng.below(slots), rng.below(slots))
  (to, from) = (@at(to_slot), @at(from_slot))
  count = rng.below(slots - max(to_slot, from_slot) + 1)
  layout = copy @layout
  before = copy @memory
  var after = copy @memory
  union = @pick(to, edit rng, each => each.shape is :tagged(_, _))
  :tagged(tag_size, members) = union.shape else panic("it's a tagged union")
  match step {
    :switch => {
      position = rng.below(members.size)
      value = fresh_value(union.shape, position)
      expected: List<u8>? = @model.written(before, to, union, value) catch Refused(_) { none }
      @change(expected, memory => {
        place_of(layout, union.path).switch(edit memory, to, members[position].name) catch _ {
          return false
        }

        true
      })
    }
    :write => {
      target = @pick(to, edit rng, _ => true)
      limit = [2, 3, 256][rng.below(3)]
      size = rng.below(size_of(target.shape) + 1)
      @write(to, target, List.filled_by(size, _ => u8(rng.below(limit))))
    }
    :write_what_was_read => {
      target = @pick(from, edit rng, each => holds_tags(each.shape))
      @write(to, target, @model.value(before, from, target) catch Refused(_) { return })
    }
    :copy_record | :copy_across => {
      expected: List<u8>? = @model.copied(before, to, before, from) catch Refused(_) { none }
      @change(expected, memory => {
        {
          if step is :copy_record {
            layout.copy_record(edit memory, to, from)
          } else {
            layout.copy_record_from(edit memory, to, before, from)
          }
        } catch _ {
          return false
        }

        true
      })
    }
    :move | :move_across => {
      if step is :move {
        layout.move_records(edit @memory, to, from, count)
      } else {
        layout.move_records_from(edit @memory, to, before, from, count)
      }

      for index in 0..count {
        @model.move(edit after, @at(to_slot + index), before, @at(from_slot + index))
      }

      expect @memory == after
    }
    :damage_guard => if rng.choice(layout.guards_now(before, to)) is some(guard) {
      @memory[to + guard.offset + rng.below(guard.size)] ^= u8(1 + rng.below(255))
    }
    :damage_tag => @memory[to + @model.offset_of(union) + rng.below(tag_size)] = u8(rng.below(6))
    :forge_tag => {
      tag = u64(numbers_of(members)[rng.below(members.size)]).le_bytes()
      @memory[to + @model.offset_of(union)..][..tag_size].copy_from(tag[..tag_size])
    }
    :arm => {
      layout.arm(edit @memory, to, count)
      for index in 0..count { @model.arm(edit after, @at(to_slot + index)) }
      expect @memory == after
    }
    :initialize => {
      layout.initialize(edit @memory, to, count)
      for index in 0..count { @model.initialize(edit after, @at(to_slot + index)) }
      expect @memory == after
    }
  }
}

fn World.check(self, edit rng: Rng) {
  starts = List.filled_by(slots, slot => @at(slot))
  states = starts.map(at => @model.state(@memory, at))
  var flips = List<(Int, u8)>(), bad_tags = List<Int>()
  for slot, at in starts {
    own_flips = @model.flips(@memory, at)
    expect @layout.is_intact(@memory, at) == (own_flips.is_empty() and states[slot].bad.is_empty())
    flips.append(own_flips)
    bad_tags.append(states[slot].bad.map(union => at + @model.offset_of(union)))
  }

  expect @damage() == (flips, bad_tags)
  expect @layout.is_intact(@memory, first_at, slots) == (flips.is_empty() and bad_tags.is_empty())
  report = @layout.scan(@memory, first_at, slots)
  expect report.is_sorted_by(damage => damage.guard.offset)
  for damage in report {
    expect damage.bytes.all(byte => damage.guard.offset <= byte.offset < damage.guard.end())
    expect not damage.suspects.is_empty()
    for suspect in damage.suspects {
      slot = starts.find(suspect.record_at) else panic("a suspect is in a scanned record")
      expect states[slot].live.any(each => each.path == suspect.path)
    }
  }

  slot = rng.below(slots)
  @check_record(starts[slot], starts[rng.below(slots)], edit rng)
}

fn World.check_record(self, at: Int, other_at: Int, edit rng: Rng) {
  state = @model.state(@memory, at)
  guards = @layout.guards_now(@memory, at)
  var used = List.filled(@layout.size, true)
  for guard in guards { used[guard.offset..guard.end()].fill(false) }
  expect used == state.used and guards.all(guard => used[guard.offset - 1])

  (ours, theirs) = (@model.content(@memory, at), @model.content(@memory, other_at))
  order = if ours == theirs { 0 } else if ours < theirs { -1 } else { 1 }
  expect @layout.compare(@memory, at, @memory, other_at) == order
  expect @layout.equal(@memory, at, @memory, other_at) == (order == 0)

  for target in [@model.parts[0], @pick(at, edit rng, _ => true)] {
    value: List<u8>? = place_of(@layout, target.path).read(@memory, at) catch Refusal(_) { none }
    expected: List<u8>? = @model.value(@memory, at, target) catch Refused(_) { none }
    expect value == expected
  }

  for index, union in @model.parts {
    :tagged(_, members) = union.shape else continue
    name: Text? = place_of(@layout, union.path).active_member(@memory, at) catch Refusal(_) { none }
    expect name == state.active
      .first_where(each => each.union == index)
      .map(each => members[each.position].name)
  }
}

test "records with tagged unions do as the model does" (seed: u64, steps: List<Step>) {
  var rng = random.new(seed)
  var world = World.new(edit rng, is_numbered: each(false, true))
  for step in [Step.switch, :switch, :switch] + steps + Step.all + Step.all {
    world.take_step(step, edit rng)
    world.check(edit rng)
  }
}

test "text that overruns an active array is blamed on it, and caught at once if it's guarded" (
  seed: u64,
) {
  var rng = random.new(seed)
  var world = World.new(edit rng, is_numbered: each(false, true))
  for _ in 0..12 { world.take_step(:switch, edit rng) }
  layout = world.layout
  live = world.model.state(world.memory, first_at).live
  for target in live {
    if target.shape is not :array(:scalar(_), _) { continue }

    var memory = copy world.memory
    end = first_at + world.model.offset_of(target) + size_of(target.shape)
    stop = end + 1 + rng.below(2 * layout.size)
    memory[end..stop].fill('A')

    // A member may have the number that this leaves in its tag. It's then believed, so its guards
    // may look damaged past the end of the overrun, and no trail leads to those.
    is_forged = any slot in 0..slots {
      before = world.model.state(world.memory, world.at(slot)).active
      world.model.state(memory, world.at(slot)).active.any(member => not before.has(member))
    }

    var report = layout.scan(memory, first_at, slots)
    if is_forged { report.retain(damage => damage.guard.offset < stop) }
    if not layout.unguarded().any(risk => risk.path == target.declared) {
      expect report[0].bytes[0].offset == end
    }

    // Of an unguarded array's instances, only the nearest is named.
    first = report.first() else continue
    instances =
      world.model.parts.filter(each => each.declared == target.declared).map(each => each.path)
    expect first.suspects.any(suspect => instances.has(suspect.path)) or first.has_other_suspects
    expect report.all(damage => damage.suspects[0] == first.suspects[0])
  }
}
