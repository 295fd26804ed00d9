// How often a raw copy from another record gets past the guards that it covers.
import fieldguards { Layout, Span, plan }
import random
import ../shapes { Shape, array, char, field, record }
import ./helpers { fresh }
import ./model { random_shape, size_of }

fn strings(lengths: [Int]) -> Shape {
  record(List.filled_by(lengths.size, index => field("f{index}", array(char, lengths[index]))))
}

fn guard_offsets(layout: Layout) -> List<Int> {
  layout.guards.flat_map(guard => List.filled_by(guard.size, index => guard.offset + index))
}

// Copies these parts of the first of 4,000 records over each of the others, and counts those that
// scan clean.
fn unseen_copies_of(layout: Layout, parts: [Span]) -> Int {
  var memory = fresh(layout, 4000), unseen = 0
  for at in layout.size..memory.size by layout.size {
    for each in parts { memory.copy_items(each.offset, at + each.offset, each.size) }
    if layout.scan(memory, at).is_empty() { unseen += 1 }
  }

  unseen
}

fn unseen_copies(layout: Layout) -> Int {
  unseen_copies_of(layout, [Span { offset: 0, size: layout.size }])
}

test "four one-byte guards catch all but about one raw copy in a million" {
  layout = plan(strings([15, 15, 15, 15]), 64, seed: each(0, 1))
  expect guard_offsets(layout) == [15, 31, 47, 63]
  expect unseen_copies(layout) <= 1
}

test "two one-byte guards catch all but about one raw copy in a thousand" {
  expect unseen_copies(plan(strings([15, 15]), 32, seed: each(0, 1))) <= 15
}

test "a guard after each of 256 rows catches every raw copy" {
  shape = record([field("rows", array(array(char, 15), 256))])
  expect unseen_copies(plan(shape, 4096, seed: each(0, 1))) == 0
}

test "guards that are far apart both count" {
  layout = plan(strings([15, 4095]), 4112, seed: each(0, 1))
  expect guard_offsets(layout) == [15, 4111]
  expect unseen_copies(layout) <= 15
}

test "two bytes of one long guard both count" {
  layout = plan(record([field("flag", char).aligned(256)]), 256, seed: each(0, 1))
  expect layout.guards == [Span { offset: 1, size: 255 }]
  expect unseen_copies_of(layout, [64, 128].map(offset => Span { offset, size: 1 })) <= 15
}

test "one guard byte catches all but about one raw copy in 32" {
  expect unseen_copies(plan(strings([15]), 16, seed: each(0, 1))) <= 180
}

// What the bytes at `offsets` hold in each of `count` records that start `step` bytes apart.
fn guard_values(layout: Layout, offsets: [Int], count: Int, step: Int) -> List<u64> {
  var memory = List.filled(count * step + layout.size, u8(0))
  List.filled_by(count, number => {
    at = number * step
    layout.arm(edit memory, at)
    var value: u64 = 0
    for offset in offsets { value = (value << 8) | u64(memory[at + offset]) }
    value
  })
}

// A raw copy between two records is unseen just if they have the same value. Counting every such
// pair lets a few thousand records stand for millions of copies. The margin is ten standard
// deviations, and a few pairs more for when hardly any are due.
fn expect_fair_odds(values: [u64], byte_count: Int) {
  var unseen = 0
  for same in values.sorted().chunks_by(value => value) {
    unseen += same.size * (same.size - 1) / 2
  }

  due = values.size * (values.size - 1) / 2 / 32.pow(byte_count)
  expect unseen <= due + 10 * due.isqrt() + 15
}

test "each guard byte that a raw copy covers makes it 32 times less likely to pass" (
  draw: u64,
  seed: u64,
) {
  var rng = random.new(draw)
  shape = random_shape(edit rng)
  layout = plan(shape, size_of(shape) + rng.below(600), 1 << rng.below(9), seed)
  step = [layout.size, 1 << rng.below(11), 1 + rng.below(999)][rng.below(3)]

  // Bytes that are a round distance apart are the likeliest to be related.
  var offsets = guard_offsets(layout)
  rng.shuffle(edit offsets)
  first = offsets.first() else return
  spacing = 1 << rng.below(7)
  offsets.retain(offset => (offset - first) % spacing == 0)

  for byte_count in 1..=min(offsets.size, 4) {
    expect_fair_odds(guard_values(layout, offsets[..byte_count], 1000, step), byte_count)
  }
}

test "six guard bytes pass about one raw copy in a billion, however far apart they are" {
  distance = each(1, 2, 3, 8, 9, 16, 64, 256, 4096)
  layout = if distance == 1 {
    plan(array(char, 1), 7, guard_size: 6)
  } else {
    plan(array(array(char, distance - 1), 6), 6 * distance)
  }

  offsets = guard_offsets(layout)
  expect offsets.size == 6
  expect_fair_odds(guard_values(layout, offsets, 1 << 18, step: 8), 6)
}
