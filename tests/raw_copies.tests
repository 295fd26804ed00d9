// How often a raw copy from another record gets past the guards that it covers.
import fieldguards { Layout, Span, plan }
import ../shapes { Shape, array, char, field, record }
import ./helpers { fresh }

fn strings(lengths: [Int]) -> Shape {
  record(List.filled_by(lengths.size, index => field("f{index}", array(char, lengths[index]))))
}

fn guard_offsets(layout: Layout) -> List<Int> {
  layout.guards.flat_map(guard => List.filled_by(guard.size, index => guard.offset + index))
}

// Copies these parts of the first of 4,000 records over each of the others, and counts those that
// scan clean.
fn unseen_copies_of(layout: Layout, parts: [Span]) -> Int {
  var memory = fresh(layout, 4000), unseen = 0
  for at in layout.size..memory.size by layout.size {
    for each in parts { memory.copy_items(each.offset, at + each.offset, each.size) }
    if layout.scan(memory, at).is_empty() { unseen += 1 }
  }

  unseen
}

fn unseen_copies(layout: Layout) -> Int {
  unseen_copies_of(layout, [Span { offset: 0, size: layout.size }])
}

test "four one-byte guards catch all but about one raw copy in a million" {
  layout = plan(strings([15, 15, 15, 15]), 64, seed: each(0, 1))
  expect guard_offsets(layout) == [15, 31, 47, 63]
  expect unseen_copies(layout) <= 1
}

test "two one-byte guards catch all but about one raw copy in a thousand" {
  expect unseen_copies(plan(strings([15, 15]), 32, seed: each(0, 1))) <= 15
}

test "a guard after each of 256 rows catches every raw copy" {
  shape = record([field("rows", array(array(char, 15), 256))])
  expect unseen_copies(plan(shape, 4096, seed: each(0, 1))) == 0
}

test "guards that are far apart both count" {
  layout = plan(strings([15, 4095]), 4112, seed: each(0, 1))
  expect guard_offsets(layout) == [15, 4111]
  expect unseen_copies(layout) <= 15
}

test "two bytes of one long guard both count" {
  layout = plan(record([field("flag", char).aligned(256)]), 256, seed: each(0, 1))
  expect layout.guards == [Span { offset: 1, size: 255 }]
  expect unseen_copies_of(layout, [64, 128].map(offset => Span { offset, size: 1 })) <= 15
}

test "one guard byte catches all but about one raw copy in 32" {
  expect unseen_copies(plan(strings([15]), 16, seed: each(0, 1))) <= 180
}
