// Guesses which fields overran into a damaged guard or a bad tag. NOTES.md gives the rules.

import ./paths
import ./reports { Damage, Lineup, Suspect }
import ./search { Scene, Search }
import ./spans { Span }

// The places where an overrun would show in the record at `at`. They're its guards just now, and
// any bad tags, since one of those is blamed like a guard whose bytes have all changed.
pub data Checkpoints {
  at: Int,
  // In order, and from the record's start.
  spans: [Span],
  // Where the last checkpoint of an earlier record ends in the memory, or at most the scan's start
  // if there's none. It may be far back, since a record with a tagged union may have no guards just
  // now.
  earlier_end: Int,
}

// The number of the checkpoint that has the byte at `index` in the memory.
pub fn Checkpoints.number_at(self, index: Int) -> Int {
  offset = index - @at
  @spans.partition_point(span => span.end() <= offset)
}

// Where a checkpoint lies in the memory.
pub inline fn Checkpoints.span(self, number: Int) -> Span {
  Span { ..@spans[number], offset: @at + @spans[number].offset }
}

// Where the checkpoint before this one ends in the memory.
pub inline fn Checkpoints.end_before(self, number: Int) -> Int {
  if number > 0 { @span(number - 1).end() } else { @earlier_end }
}

// The suspects of a checkpoint, given the offsets of its first and last changed bytes in the
// memory. `found` has the scan's reports so far.
pub fn suspects(
  scene: Scene,
  found: [Damage],
  checkpoints: Checkpoints,
  number: Int,
  first: Int,
  last: Int,
) -> Lineup {
  start = checkpoints.span(number).offset
  previous_end = checkpoints.end_before(number)

  // Damage that leaves one guard by its last byte and enters the next by its first is probably one
  // long overrun, which began further back.
  var lineup = Lineup.new()
  if found.last() is some(earlier)
      and previous_end == earlier.guard.end()
      and reaches_its_end(earlier)
      and first == start {
    lineup.add(earlier.suspects[0])
  }

  scene.add_nearby(edit lineup, checkpoints.at, Search {
    low: previous_end,
    high: last,
    guard_start: start,
  })

  lineup
}

// Unlike a guard, a tag may have no field right before it. Then it either follows a guard, whose
// suspects it takes, or begins its record, and its own union is named.
pub fn suspects_of_tag(
  scene: Scene,
  found: [Damage],
  checkpoints: Checkpoints,
  tag: Span,
) -> Lineup {
  number = checkpoints.number_at(tag.offset)
  var lineup = suspects(scene, found, checkpoints, number, tag.offset, tag.end() - 1)
  if not lineup.suspects.is_empty() { return lineup }
  if number > 0 {
    scene.add_nearby(edit lineup, checkpoints.at, Search {
      low: checkpoints.end_before(number - 1),
      high: tag.offset,
      guard_start: checkpoints.span(number - 1).offset,
    })
  } else {
    path =
      paths.of_instance(scene.tree, scene.geometry, scene.tree.leading_tagged_union(), offset: 0)
    lineup.add(Suspect { record_at: checkpoints.at, path })
  }

  lineup
}

fn reaches_its_end(damage: Damage) -> Bool {
  damage.bad_tag is not none or damage.bytes[damage.bytes.size - 1].offset == damage.guard.end() - 1
}
