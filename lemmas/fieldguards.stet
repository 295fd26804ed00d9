// The terms that the claims about a layout are stated in, and the lemmas about them. Callers may
// use these in their own proofs.

part of fieldguards

// Whether every array has a risk that tells the truth about its guard.
pub spec fn Layout.lists_every_array(self) -> Bool {
  every id, node in @tree.nodes {
    if node.kind is :array(_) {
      any risk in @risks {
        match @tree.activate([], id) {
          some(active) => risk.describes_while(@tree, @guarded, active, id)
          none => risk.describes(@tree, @guarded, @guards, id)
        }
      }
    }
  }
}

// Whether the byte at `offset` in a record belongs to a field.
pub spec fn Layout.is_field(self, offset: Int) -> Bool { covers(@used, offset) }

// Whether it belongs to a tag, or to a field that isn't in an inactive member, in the record at
// `at`.
pub spec fn Layout.is_field_now(self, memory: [u8], at: Int, offset: Int) -> Bool {
  unions = @tagged else return @is_field(offset)
  record = memory.slice(at, at + @size) else return false
  0 <= offset < @size and unions.region.role(record, offset) is not :guard
}

// What the memory should hold at `index`, if that's in the `guards` of one of these records.
pub spec fn Layout.expected(self, at: Int, count: Int, index: Int) -> u8? {
  spec offset = (index - at) % @size
  claim if 0 <= at <= at + count * @size <= max_size {
    (result is not none) == (at <= index < at + count * @size and covers(@guards, offset))
  }

  claim if result is not none { at <= index < at + count * @size }
  claim if result is some(byte) { patterns.stands_out(byte, offset) }

  end = at + count * @size
  if 0 <= at <= end <= max_size { @masks.expected_in(at, end, index) } else { none }
}

// The same, for a byte that's a guard just now.
pub spec fn Layout.expected_now(self, memory: [u8], at: Int, count: Int, index: Int) -> u8? {
  claim if not @has_tags() { result == @expected(at, count, index) }
  claim if result is some(byte) {
    at <= index < at + count * @size and patterns.stands_out(byte, (index - at) % @size)
  }

  unions = @tagged else return @expected(at, count, index)
  end = at + count * @size
  if 0 <= at <= end <= max_size { unions.expected_in(memory, at, end, index) } else { none }
}

// Whether the byte at `index` is in a tag of one of these records that names no member.
pub spec fn Layout.is_bad_tag(self, memory: [u8], at: Int, count: Int, index: Int) -> Bool {
  unions = @tagged else return false
  end = at + count * @size
  0 <= at <= end <= max_size and unions.role_in(memory, at, end, index) is some(:bad_tag)
}

// Whether it's in one that names a member.
pub spec fn Layout.is_tag(self, memory: [u8], at: Int, count: Int, index: Int) -> Bool {
  unions = @tagged else return false
  end = at + count * @size
  0 <= at <= end <= max_size and unions.role_in(memory, at, end, index) is some(:tag)
}

// Whether it's in one that names its first member, if the records begin at `at`.
pub spec fn Layout.names_first_member(self, memory: [u8], at: Size, index: Int) -> Bool {
  @tagged is some(unions) and unions.names_first_in(memory, at, index)
}

// A record's guards are the same whether it's handled alone or with others.
pub proof fn grouping_is_ignored(layout: Layout, at: Size, count: Size, number: Int) {
  spec start = at + number * layout.size
  spec end = at + count * layout.size

  require 0 <= number < count, end <= max_size

  claim every i in start..start + layout.size {
    layout.expected(at, count, i) == layout.expected(start, 1, i)
  }
}

// So are those that depend on its tags.
pub proof fn grouping_is_ignored_now(
  layout: Layout,
  memory: [u8],
  at: Size,
  count: Size,
  number: Int,
) {
  spec start = at + number * layout.size
  spec end = at + count * layout.size

  require 0 <= number < count, end <= memory.size <= max_size

  claim every i in start..start + layout.size {
    layout.expected_now(memory, at, count, i) == layout.expected_now(memory, start, 1, i)
  }
}

// Whether the byte at `index` is a guard of one of these records, and isn't as it was set.
pub spec fn Layout.is_changed(self, memory: [u8], at: Int, count: Int, index: Int) -> Bool {
  @expected_now(memory, at, count, index) is some(byte) and memory.get(index) != byte
}

// What a move keeps of the byte at `index`: a field's value, or the bits of a guard that changed.
pub spec fn Layout.content(self, memory: [u8], at: Int, count: Int, index: Int) -> u8 {
  (memory.get(index) else 0) ^ (@expected_now(memory, at, count, index) else 0)
}

// Whether either record has a bad tag, or a damaged guard byte of the target would become data.
pub spec fn Layout.refuses_copy(self, memory: [u8], to: Size, source: [u8], from: Size) -> Bool {
  require to + @size <= memory.size, from + @size <= source.size

  @tagged is some(unions) and unions.refuses(memory[to..to + @size], to, source[from..from + @size])
}

// Whether a record with tagged unions has been given its source's tags and active members, and has
// kept its own damage, with no change outside it.
pub spec fn Layout.is_copy(
  self,
  before: [u8],
  after: [u8],
  to: Size,
  source: [u8],
  from: Size,
) -> Bool {
  require to + @size <= before.size, after.size == before.size, from + @size <= source.size

  end = to + @size
  if @tagged is some(unions) {
    unions.is_assigned(before[to..end], after[to..end], to, source[from..from + @size])
      and every i in 0..after.size { to <= i < end or after[i] == before[i] }
  }
}

// A copy that isn't refused leaves the same guard bytes changed, and no bad tag.
pub proof fn copy_keeps_damage(
  layout: Layout,
  before: [u8],
  after: [u8],
  to: Size,
  source: [u8],
  from: Size,
) {
  require layout.has_tags(), to + layout.size <= before.size <= max_size, after.size == before.size
  require from + layout.size <= source.size
  require not layout.refuses_copy(before, to, source, from),
    layout.is_copy(before, after, to, source, from)

  claim every i: Int {
    layout.is_changed(after, to, 1, i) == layout.is_changed(before, to, 1, i)
  }

  claim every i: Int {
    not layout.is_bad_tag(before, to, 1, i) and not layout.is_bad_tag(after, to, 1, i)
  }

  if layout.tagged is some(unions) {
    tagged_records.record_is_next(unions, before, to, to, to + layout.size)
    tagged_records.record_is_next(unions, after, to, to, to + layout.size)
  }
}

// Whether records have their guards and any bad tags where those at `from` in `source` do.
pub spec fn Layout.has_same_runs(
  self,
  memory: [u8],
  to: Int,
  source: [u8],
  from: Int,
  count: Int,
) -> Bool {
  every i in to..to + count * @size {
    j = from + (i - to)
    (@expected_now(memory, to, count, i) is none) == (@expected_now(source, from, count, j) is none)
      and @is_bad_tag(memory, to, count, i) == @is_bad_tag(source, from, count, j)
  }
}

// Whether two records have the same field bytes, up to the offset `end`.
pub spec fn Layout.agree_before(self, a: [u8], a_at: Int, b: [u8], b_at: Int, end: Int) -> Bool {
  every i in 0..end {
    if @is_field_now(a, a_at, i) { a.get(a_at + i) == b.get(b_at + i) }
  }
}
