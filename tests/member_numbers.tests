// What a tag holds when its members have been given numbers.
import fieldguards { Layout, Refusal, Span, plan }
import random
import ../shapes { array, field, int32, int8, record, tagged_union }
import ./helpers { changed_offsets, fresh, guards_now, place_of }
import ./model { parts_of, random_shape, size_of, with_numbers }
import ./sample_shapes { address, partly_numbered }

fn addresses() -> Layout { plan(address(), 22) }

// New addresses at 0 and 22, and room for a third.
fn two_addresses() -> List<u8> {
  var memory = fresh(addresses(), 2)
  memory.grow_to(66, 0)
  memory
}

fn padded(start: [u8], size: Int) -> List<u8> {
  List.filled_by(size, index => start.get(index) else 0)
}

test "a switch puts its member's number in the tag" {
  layout = addresses()
  whole = place_of(layout, "")
  var memory = two_addresses()
  expect layout.plain_size == 20 and layout.size == 22 and layout.is_intact(memory, 0, 2)
  for at in [0, 22] {
    expect whole.active_member(memory, at) == "unset" and guards_now(layout, memory, at) == "3-21"
  }

  whole.switch(edit memory, 22, "inet6")
  expect memory[22..24] == [10, 0] and guards_now(layout, memory, 22) == "20-21"
  expect whole.read(memory, 22) == padded([10], 20) and layout.is_intact(memory, 0, 2)

  whole.switch(edit memory, 22, "local")
  expect memory[22..24] == [1, 0] and guards_now(layout, memory, 22) == "14-21"
  expect layout.is_intact(memory, 0, 2)
}

test "a value's tag holds a number, which copies and moves take along" {
  layout = addresses()
  whole = place_of(layout, "")
  var memory = two_addresses()
  whole.write(edit memory, 0, [2, 0, 0, 80, 127, 0, 0, 1])
  expect whole.active_member(memory, 0) == "inet" and guards_now(layout, memory, 0) == "8-21"
  expect place_of(layout, "inet.host").read(memory, 0) == [127, 0, 0, 1]
  expect place_of(layout, "inet6.host").read(memory, 0) fails :inactive("inet6")

  before = copy memory
  expect whole.write(edit memory, 0, [3, 0]) fails Refusal(:bad_tag_in_value(0))
  expect memory == before

  layout.copy_record(edit memory, 22, 0)
  layout.move_records(edit memory, 44, 22)
  expect layout.equal(memory, 0, memory, 44)
  for at in [0, 44] {
    expect layout.is_intact(memory, at) and whole.active_member(memory, at) == "inet"
  }
}

test "a number in a gap names no member, and another member's is believed" {
  layout = addresses()
  whole = place_of(layout, "")
  var memory = two_addresses()
  memory[0] = 3
  expect layout.scan(memory, 0, 2).map(damage => (damage.guard, damage.bad_tag, damage.bytes.size))
    == [(Span { offset: 0, size: 2 }, some(3), 0)]
  expect whole.switch(edit memory, 0, "inet") fails :bad_tag(0)
  expect whole.active_member(memory, 0) fails :bad_tag(0)
  expect place_of(layout, "local.path").read(memory, 0) fails :bad_tag(0)

  memory[0] = 10
  expect whole.active_member(memory, 0) == "inet6" and layout.is_intact(memory, 0, 2)
}

test "a member with no number has one more than the member before it" {
  layout = plan(partly_numbered(), 2)
  var memory = fresh(layout, 1), tags = List<u8>()
  for name in ["a", "b", "c", "d", "e"] {
    place_of(layout, "").switch(edit memory, 0, name)
    tags.push(memory[0])
  }

  expect tags == [0, 5, 6, 2, 3]
}

test "large numbers are little-endian, and are compared by their bytes" {
  shape = tagged_union(4, [
    field("a", int32).numbered(0),
    field("b", int32).numbered(4_294_967_295),
    field("c", int32).numbered(258),
    field("d", int32).numbered(3),
  ])
  layout = plan(shape, 8)
  whole = place_of(layout, "")
  var memory = fresh(layout, 2)
  whole.switch(edit memory, 0, "b")
  expect layout.size == 8 and memory[..4] == [255, 255, 255, 255]
  expect whole.active_member(memory, 0) == "b"

  whole.switch(edit memory, 0, "c")
  whole.switch(edit memory, 8, "d")
  expect memory[..4] == [2, 1, 0, 0] and layout.compare(memory, 0, memory, 8) == -1
}

test "an overrun is blamed on the member that the numbers name" {
  shape = tagged_union(1, [field("idle", int8).numbered(0), field("peer", address()).numbered(7)])
  layout = plan(shape, 24)
  var memory = fresh(layout, 1)
  place_of(layout, "").switch(edit memory, 0, "peer")
  place_of(layout, "peer").switch(edit memory, 0, "inet6")
  expect layout.size == 24 and place_of(layout, "").read(memory, 0) == padded([7, 0, 10], 22)

  memory[6..23].fill('A')
  expect changed_offsets(layout, memory) == [22]
  expect layout.scan(memory, 0).map(damage => damage.suspects[0].path) == ["peer.inet6.host"]
}

// No first member is numbered 0. In the inner unions no member is, or else only the second.
fn pairs(second: Int) -> Layout {
  inner = tagged_union(1, [field("x", int8).numbered(9), field("y", int8).numbered(second)])
  pair = array(inner, 2)
  plan(
    tagged_union(1, [
      field("a", pair).numbered(4),
      field("b", record([field("n", int8), field("two", pair)])),
    ]),
    7,
  )
}

test "a new record has its first members active, whatever their numbers" {
  layout = pairs(each(0, 1))
  memory = fresh(layout, 3)
  expect layout.is_intact(memory, 0, 3)
  expect place_of(layout, "").read(memory, each(0, 7, 14)) == [4, 9, 0, 9, 0, 0]
}

test "so has a member that's started afresh" {
  layout = pairs(each(0, 1))
  whole = place_of(layout, "")
  var memory = fresh(layout, 1)
  whole.switch(edit memory, 0, "b")
  expect whole.read(memory, 0) == [5, 0, 9, 0, 9, 0] and layout.is_intact(memory, 0)

  place_of(layout, "b.two[1]").switch(edit memory, 0, "y")
  whole.switch(edit memory, 0, "a")
  expect memory == fresh(layout, 1)
}

test "a tag that a short value leaves out holds 0" {
  var memory = fresh(pairs(0), 1)
  place_of(pairs(0), "").write(edit memory, 0, [4, 9, 1])
  expect place_of(pairs(0), "a[1]").active_member(memory, 0) == "y"

  memory = fresh(pairs(1), 1)
  whole = place_of(pairs(1), "")
  expect whole.write(edit memory, 0, [4, 9, 1]) fails Refusal(:bad_tag_in_value(3))
  expect whole.write(edit memory, 0, "") fails Refusal(:bad_tag_in_value(0))
  expect memory == fresh(pairs(1), 1)
}

test "a tag of 0 is damage if no member has that number" {
  layout = pairs(1)
  var memory = fresh(layout, 1)
  memory[0] = 0
  layout.arm(edit memory, 0)
  expect layout.scan(memory, 0).map(damage => (damage.guard.offset, damage.bad_tag))
    == [(0, some(0))]
}

test "every number of a tag can be used, in any order" {
  members =
    List.filled_by(65_536, position => field("m{position}", int8).numbered(65_535 - position))
  layout = plan(tagged_union(2, members), 4)
  whole = place_of(layout, "")
  var memory = fresh(layout, 1)
  for number in 0..65_536 {
    memory.store_le16(0, u16(number))
    expect whole.active_member(memory, 0) == "m{65_535 - number}" and layout.is_intact(memory, 0)
  }
}

test "numbers never change a size, an offset, a score or which arrays are guarded" (seed: u64) {
  var rng = random.new(seed)
  shape = tagged_union(
    2,
    List.filled_by(2, position => field("m{position}", random_shape(edit rng, with_tags: true))),
  )
  (budget, guard_size) = (size_of(shape) + rng.below(30), 1 + rng.below(4))
  bare = plan(shape, budget, guard_size)
  numbered = plan(with_numbers(shape, edit rng), budget, guard_size)
  expect numbered.size == bare.size and numbered.plain_size == bare.plain_size
  expect numbered.guards == bare.guards and numbered.risks == bare.risks
  for inner in parts_of(shape) {
    expect place_of(numbered, inner.path).offset == place_of(bare, inner.path).offset
  }
}
