// A slow, byte-by-byte account of records with tagged unions. All that it takes from the package is
// each field's offset, and the guard values of a layout that has no tagged union.
import fieldguards { Layout, plan }
import ../shapes { Shape, array, char }
import ./helpers { place_of }
import ./model { Member, Part, live_parts, numbers_of, parts_of, size_of, used_bytes }

pub type Model { pub parts: List<Part>, offsets: Map<Text, Int>, size: Int, all_guard: Layout }

pub fn Model.new(shape: Shape, layout: Layout, seed: u64) -> Model {
  parts = parts_of(shape)
  Model {
    offsets: Map.of(parts, each => (each.path, place_of(layout, each.path).offset)),
    parts,
    size: layout.size,
    all_guard: plan(array(char, 1), layout.size, max(layout.size - 1, 1), seed),
  }
}

pub fn Model.offset_of(self, inner: Part) -> Int {
  @offsets.get(inner.path) else panic("it's one of the parts")
}

// What a record's tags make of it. `bad` has the unions whose tags name no member.
pub data State { active: List<Member>, bad: List<Part>, live: List<Part>, used: List<Bool> }

pub fn Model.state(self, memory: [u8], at: Int) -> State {
  var active = List<Member>(), bad = List<Part>()
  for index, inner in @parts {
    :tagged(tag_size, members) = inner.shape else continue
    if not inner.within.all(member => active.has(member)) { continue }
    var number = 0
    for byte in reverse memory[at + @offset_of(inner)..][..tag_size] {
      number = 256 * number + Int(byte)
    }

    if numbers_of(members).find(number) is some(position) {
      active.push(Member { union: index, position })
    } else {
      bad.push(inner)
    }
  }

  live = live_parts(@parts, active)
  State { used: used_bytes(live, @size, each => @offset_of(each)), active, bad, live }
}

// What each byte of the record at `at` would hold as a guard. The first is never one.
fn Model.pattern(self, at: Int) -> List<u8> {
  var memory = List.filled(at + @size, u8(0))
  @all_guard.arm(edit memory, at)
  copy memory[at..]
}

// The changed guard bytes, as their offsets in the memory and their flipped bits.
pub fn Model.flips(self, memory: [u8], at: Int) -> List<(Int, u8)> {
  pattern = @pattern(at)
  var flips = List<(Int, u8)>()
  for offset, is_used in @state(memory, at).used {
    bits = memory[at + offset] ^ pattern[offset]
    if not is_used and bits != 0 { flips.push((at + offset, bits)) }
  }

  flips
}

pub fn Model.arm(self, edit memory: [u8], at: Int) {
  for (offset, bits) in @flips(memory, at) { memory[offset] ^= bits }
}

pub fn Model.initialize(self, edit memory: [u8], at: Int) {
  whole = @parts[0]
  value = fresh_value(whole.shape)
  memory[at..at + @size].fill(0)
  for inner in @parts.filter(each => each.within.all(member => member.position == 0)) {
    @each_byte(inner, whole, (in_record, in_value) => memory[at + in_record] = value[in_value])
  }

  @arm(edit memory, at)
}

pub fn Model.move(self, edit memory: [u8], to: Int, source: [u8], from: Int) {
  memory[to..to + @size].copy_from(source[from..from + @size])
  @arm(edit memory, to)
  for (offset, bits) in @flips(source, from) { memory[offset - from + to] ^= bits }
}

// The bytes that comparisons go by.
pub fn Model.content(self, memory: [u8], at: Int) -> List<u8> {
  used = @state(memory, at).used
  List.filled_by(@size, offset => if used[offset] { memory[at + offset] } else { 0 })
}

pub data Refused {}

// Sets the guards of `next`, whose tags and data are new, so that it has the damage of `memory`.
fn Model.with_damage_of(self, take next: List<u8>, memory: [u8], at: Int) -> List<u8> {
  used = @state(next, at).used
  @arm(edit next, at)
  for (offset, bits) in @flips(memory, at) {
    if used[offset - at] { fail Refused {} }
    next[offset] ^= bits
  }

  next
}

pub fn Model.copied(self, memory: [u8], to: Int, source: [u8], from: Int) -> List<u8> {
  if not (@state(memory, to).bad + @state(source, from).bad).is_empty() { fail Refused {} }
  var next = copy memory
  next[to..to + @size].copy_from(source[from..from + @size])
  @with_damage_of(next, memory, to)
}

fn Part.is_in(self, outer: Part) -> Bool {
  outer.path.is_empty() or ["", ".", "["].any(mark => {
    if mark.is_empty() { @path == outer.path } else { @path.starts_with("{outer.path}{mark}") }
  })
}

fn Model.usable_state(self, memory: [u8], at: Int, target: Part) -> State {
  state = @state(memory, at)
  if not target.within.all(member => state.active.has(member)) { fail Refused {} }
  if state.bad.any(each => each.is_in(target)) { fail Refused {} }
  state
}

// The value of a part that's started afresh. If it's a tagged union, it gets the member at
// `position`, and every union inside gets its first.
pub fn fresh_value(shape: Shape, position: Int = 0) -> List<u8> {
  var value = List.filled(size_of(shape), u8(0))
  var active = List<Member>()
  for index, inner in parts_of(shape) {
    :tagged(tag_size, members) = inner.shape else continue
    if not inner.within.all(member => active.has(member)) { continue }
    chosen = if index == 0 { position } else { 0 }
    active.push(Member { union: index, position: chosen })
    for byte in 0..tag_size {
      value[inner.offset + byte] = u8(numbers_of(members)[chosen] / 256.pow(byte) % 256)
    }
  }

  value
}

// Calls `visit` for each byte of a scalar or a tag, with its offsets in the record and in the
// value.
fn Model.each_byte(self, inner: Part, target: Part, visit: fn(Int, Int)) {
  size = match inner.shape {
    :scalar(own) => own.size
    :tagged(tag_size, _) => tag_size
    else => 0
  }

  for index in 0..size {
    visit(@offset_of(inner) + index, inner.offset - target.offset + index)
  }
}

pub fn Model.value(self, memory: [u8], at: Int, target: Part) -> List<u8> {
  var value = List.filled(size_of(target.shape), u8(0))
  for inner in @usable_state(memory, at, target).live.filter(each => each.is_in(target)) {
    @each_byte(inner, target, (in_record, in_value) => value[in_value] = memory[at + in_record])
  }

  value
}

pub fn Model.written(self, memory: [u8], at: Int, target: Part, value: [u8]) -> List<u8> {
  _ = @usable_state(memory, at, target)
  var next = copy memory, active = copy target.within
  for index, inner in @parts {
    if not inner.is_in(target) or not inner.within.all(member => active.has(member)) { continue }
    @each_byte(
      inner,
      target,
      (in_record, in_value) => next[at + in_record] = value.get(in_value) else 0,
    )
    if inner.shape is :tagged(_, _) {
      active.push(
        @state(next, at).active.first_where(each => each.union == index) else fail Refused {}
      )
    }
  }

  @with_damage_of(next, memory, at)
}
