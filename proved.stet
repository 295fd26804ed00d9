// The package's promises, as its users would put them. Each function makes the real calls, and is
// only here for its proof. Users can't import this file.
import ./reports { reported_bytes }
import ./spans { covers }
import ./tree { max_size }
import ./fieldguards { Layout }

// `count` records that lie end to end from `at`.
pub data Records { at: Size, count: Size }

fn Records.start_of(self, layout: Layout, number: Int) -> Int {
  require 0 <= number < @count

  @at + number * layout.size
}

// Whether each of the records' guard bytes is the same in both memories, damaged or not.
spec fn Records.have_same_damage(self, layout: Layout, before: [u8], after: [u8]) -> Bool {
  every i in 0..before.size {
    if layout.expected(@at, @count, i) is not none { after.get(i) == before[i] }
  }
}

// New records raise no alarm, whatever the memory held and whatever their members' numbers are.
pub fn make_new_records(layout: Layout, edit memory: [u8], records: Records) -> Bool {
  claim result

  layout.initialize(edit memory, records.at, records.count)
  layout.is_intact(memory, records.at, records.count)
}

// Arms the records, and flips some bits of one byte. That's reported just if the byte is in
// `layout.guards`, and then at its exact offset.
pub fn flip_a_byte(
  layout: Layout,
  edit memory: [u8],
  records: Records,
  number: Int,
  offset: Int,
  bits: u8,
) -> ProofOnly<Bool> {
  require not layout.has_tags(), 0 <= offset < layout.size
  claim result

  layout.arm(edit memory, records.at, records.count)
  index = records.start_of(layout, number) + offset
  spec is_harm = bits != 0 and covers(layout.guards, offset)
  prove ((memory[index] ^ bits) != memory[index]) == (bits != 0)
  memory[index] ^= bits

  is_intact = layout.is_intact(memory, records.at, records.count)
  report = layout.scan(memory, records.at, records.count)

  spec bytes = reported_bytes(report)
  prove if bytes.size > 1 { bytes[0].offset < bytes[1].offset }
  prove if report.size > 0 { bytes.has(report[0].bytes[0]) }
  proof_only(
    is_intact == not is_harm
      and if is_harm { bytes.size == 1 and bytes[0].offset == index } else { report.is_empty() }
  )
}

// A write to any field or union member neither raises an alarm nor hides damage, and stays in its
// record.
pub fn write_a_field(
  layout: Layout,
  edit memory: [u8],
  records: Records,
  number: Int,
  path: Str,
  value: [u8],
) {
  require not layout.has_tags()
  spec start = records.at + number * layout.size
  claim records.have_same_damage(layout, old memory, memory)
  claim every i in 0..memory.size {
    start <= i < start + layout.size or memory[i] == (old memory)[i]
  }

  place = layout.place(path) else return
  at = records.start_of(layout, number)
  place.write(edit memory, at, value)
}

// Nor does a copy, and the two records then compare equal.
pub fn copy_a_record(
  layout: Layout,
  edit memory: [u8],
  records: Records,
  number: Int,
  from: Int,
) -> Bool {
  require not layout.has_tags()
  spec start = records.at + number * layout.size
  claim records.have_same_damage(layout, old memory, memory)
  claim every i in 0..memory.size {
    start <= i < start + layout.size or memory[i] == (old memory)[i]
  }

  claim succeeds and result

  to = records.start_of(layout, number)
  layout.copy_record(edit memory, to, from)
  layout.equal(memory, to, memory, from)
}

pub fn copy_from_other_memory(
  layout: Layout,
  edit memory: [u8],
  records: Records,
  number: Int,
  source: [u8],
  from: Int,
) -> Bool {
  require not layout.has_tags()
  spec start = records.at + number * layout.size
  claim records.have_same_damage(layout, old memory, memory)
  claim every i in 0..memory.size {
    start <= i < start + layout.size or memory[i] == (old memory)[i]
  }

  claim succeeds and result

  to = records.start_of(layout, number)
  layout.copy_record_from(edit memory, to, source, from)
  layout.equal(memory, to, source, from)
}

// With tagged unions, a copy may change the members, or be refused. Either way its target is intact
// afterward just if it was before, and if it isn't refused the two records compare equal.
pub fn copy_members(layout: Layout, edit memory: [u8], to: Int, source: [u8], from: Int) -> Bool {
  require layout.has_tags()
  claim result

  was_intact = layout.is_intact(memory, to)
  spec before = memory
  layout.copy_record_from(edit memory, to, source, from) catch _ {
    return layout.is_intact(memory, to) == was_intact
  }

  proof fieldguards.copy_keeps_damage(layout, before, memory, to, source, from)
  layout.is_intact(memory, to) == was_intact and layout.equal(source, from, memory, to)
}

// Records are intact after a move just if they were before it, however the two places overlap.
pub fn move_some_records(layout: Layout, edit memory: [u8], records: Records, to: Int) -> Bool {
  claim result

  was_intact = layout.is_intact(memory, records.at, records.count)
  spec before = memory
  layout.move_records(edit memory, to, records.at, records.count)
  proof same_content_is_same_damage(layout, before, records, memory, to)
  layout.is_intact(memory, to, records.count) == was_intact
}

pub fn move_from_other_memory(
  layout: Layout,
  edit memory: [u8],
  to: Int,
  source: [u8],
  records: Records,
) -> Bool {
  claim result

  layout.move_records_from(edit memory, to, source, records.at, records.count)
  proof same_content_is_same_damage(layout, source, records, memory, to)
  layout.is_intact(memory, to, records.count) == layout.is_intact(source, records.at, records.count)
}

proof fn same_content_is_same_damage(
  layout: Layout,
  before: [u8],
  records: Records,
  after: [u8],
  to: Size,
) {
  spec from = records.at
  spec count = records.count
  spec size = count * layout.size

  require from + size <= before.size <= max_size, to + size <= after.size <= max_size
  require every i in to..to + size {
    layout.content(after, to, count, i) == layout.content(before, from, count, from + (i - to))
  }

  require layout.has_same_runs(after, to, before, from, count)

  claim every i in from..from + size {
    layout.is_bad_tag(before, from, count, i)
      == layout.is_bad_tag(after, to, count, to + (i - from))
  }

  claim every i in to..to + size {
    layout.is_changed(after, to, count, i)
      == layout.is_changed(before, from, count, from + (i - to))
  }

  claim every i in from..from + size {
    layout.is_changed(before, from, count, i)
      == layout.is_changed(after, to, count, to + (i - from))
  }

  prove every i in to..to + size {
    layout.is_changed(after, to, count, i)
      == layout.is_changed(before, from, count, from + (i - to))
  } by {
    is_changed_by_content(layout, after, to, count, i)
  }
}

proof fn is_changed_by_content(layout: Layout, memory: [u8], at: Int, count: Int, index: Int) {
  require 0 <= index < memory.size
  claim layout.is_changed(memory, at, count, index)
    == (layout.expected_now(memory, at, count, index) is not none
      and layout.content(memory, at, count, index) != 0)
}
