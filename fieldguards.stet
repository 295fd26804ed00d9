// Places check bytes inside records, to catch overruns from one field into the next.

pub module

part lemmas/fieldguards

import ./coverage { Coverage }
import ./geometry { Geometry }
import ./patterns { GuardMasks, are_in_order }
import ./placement
import ./places
import ./ranking
import ./refusals
import ./region_builder
import ./reports { reported_bytes }
import ./risks
import ./scanning
import ./search { Scene }
import ./shapes { Shape }
import ./spans { are_apart, covers, holds_data, lie_within }
import ./tagged
import ./tagged_records { TaggedRecords }
import ./tree { Tree, max_size, root }

pub type BadShape = tree.BadShape
pub type ChangedByte = patterns.ChangedByte
pub type Damage = reports.Damage
pub type Flaw = tree.Flaw
pub type Place = places.Place
pub type Protection = risks.Protection
pub type Refusal = refusals.Refusal
pub type Risk = risks.Risk
pub type Span = spans.Span
pub type Suspect = reports.Suspect
pub type TooLong = places.TooLong

// The record is larger than its budget before any guard has been added.
pub data OverBudget { plain_size: Int, budget: Int }

OverBudget is Shown {
  fn text(self) -> Text {
    "the record needs {@plain_size} bytes, and its budget is {@budget}"
  }
}

// Where a record's fields and guards lie.
pub type Layout {
  pub readonly size: Int,
  pub readonly alignment: Int,
  // The size that C gives the record, with no guards inserted.
  pub readonly plain_size: Int,
  // Every byte that no field of any member uses, in order and from the record's start.
  pub readonly guards: List<Span>,
  // Every array, riskiest first.
  pub readonly risks: List<Risk>,
  tree: Tree,
  plain: Geometry,
  guarded: Geometry,
  // Every byte that isn't in `guards`.
  used: List<Span>,
  // Each array's risk, by its node. A record or a union has the highest that's inside it.
  scores: List<Int>,
  masks: GuardMasks,
  // Where the guards are for each choice of members. It's none if there's no tagged union.
  tagged: TaggedRecords?,
}
  claim @plain.lays_out(@tree), @guarded.lays_out(@tree), @size == @guarded.record_size(@tree)
  claim @size > 0, are_apart(@guards), are_apart(@used)

  // Every field and every guard is inside the record, and each byte is one or the other.
  claim every offset: Int {
    covers(@used, offset) == holds_data(@tree, @guarded, root, offset, [])
  }
  claim lie_within(@used, @size), lie_within(@guards, @size)
  claim every offset in 0..@size { covers(@guards, offset) != covers(@used, offset) }

  claim (@tagged is not none) == @tree.nodes[root].holds_tags
  claim if @tagged is some(unions) { unions.region.size == @size }

  // The masks cover exactly the guard bytes.
  claim @masks.record_size == @size
  claim every offset: Int { @masks.is_guard(offset) == covers(@guards, offset) }

pub type GuardSize = Int where it >= 1

// Lays out a record in at most `budget` bytes. Once every array has a guard or can't have one,
// what's left of the budget goes to widening the guards, up to `guard_size` bytes. The seed varies
// what the guards hold, and not where they are.
pub fn plan(shape: Shape, budget: Int, guard_size: GuardSize = 1, seed: u64 = 0) -> Layout
    fails BadShape | OverBudget {
  claim if succeeds { result.size <= budget }
  claim if fails OverBudget { plain_size, .. } { plain_size > budget }
  claim if succeeds { result.lists_every_array() }
  claim if succeeds { result.has_tags() == shape.has_tags() }

  // The riskiest comes first.
  claim if succeeds {
    every i in 1..result.risks.size { result.risks[i - 1].score >= result.risks[i].score }
  }

  checked = Tree.new(shape)
  plain_geometry = Geometry.plain(checked)
  plain_size = plain_geometry.record_size(checked)
  if plain_size > budget { fail OverBudget { plain_size, budget } }

  ranked = ranking.rank(checked)
  plain = Coverage.new(checked, plain_geometry, coverage.fullest_members(checked, plain_geometry))
  guarded =
    Coverage.new(checked, placement.place_guards(checked, plain, ranked, budget, guard_size))
  size = guarded.geometry.record_size(checked)
  masks = GuardMasks.new(guarded.guards, size, seed)
  Layout {
    size,
    alignment: checked.nodes[root].alignment,
    plain_size,
    guards: guarded.guards,
    risks: ranked.map(each => risks.assess(checked, each, plain, guarded)),
    used: guarded.used,
    scores: ranking.scores_by_node(checked, ranked),
    tagged: if checked.nodes[root].holds_tags {
      TaggedRecords {
        region: region_builder.region_of(checked, plain.geometry, guarded.geometry, root, size),
        salt: masks.salt,
      }
    } else {
      none
    },
    masks: masks,
    tree: checked,
    plain: plain.geometry,
    guarded: guarded.geometry,
  }
}

// The arrays that don't have a guard right after them, riskiest first.
pub fn Layout.unguarded(self) -> List<Risk> {
  claim every risk in @risks { result.has(risk) == not risk.protection.is_guarded }

  @risks.filter(risk => not risk.protection.is_guarded)
}

// Finds a field by a path such as "items[2].name". The empty path is the whole record.
pub fn Layout.place(self, path: Str) -> Place? {
  claim if result is some(place) {
    place.is_in_record_of(@size) and every offset: Int {
      if place.has(offset) { @is_field(offset) }
    }
  }

  claim if result is some(place) and place.involves_tags() { @has_tags() }

  places.find(@tree, @plain, @guarded, @masks.salt, path)
}

// The methods below work on records in the caller's memory. `at` is a record's offset there, and
// `count` is a number of records that lie end to end. Guards are tied to `at`, so always pass the
// memory from the same first byte.

// Whether the records lie inside the memory. The other methods panic if they don't.
pub inline fn Layout.fits(self, memory: [u8], at: Int, count: Int = 1) -> Bool {
  claim result == (at >= 0 and count >= 0 and at + count * @size <= memory.size)

  0 <= at <= memory.size
    and count >= 0
    and count.checked_mul(@size) is some(size)
    and size <= memory.size - at
}

// Whether the shape has a tagged union.
pub fn Layout.has_tags(self) -> Bool { @tagged is not none }

// The bytes of a record that are guards just now, in order and from its start. That's `guards`, and
// whatever else its active members don't use.
pub fn Layout.guards_now(self, memory: [u8], at: Int) -> List<Span> {
  require @fits(memory, at)
  claim are_apart(result)
  claim every offset in 0..@size { covers(result, offset) != @is_field_now(memory, at, offset) }

  unions = @tagged else return @guards
  tagged.guards(unions.region, memory[at..at + @size])
}

// Makes new records, with their fields zeroed, their first members active and their guards set.
pub fn Layout.initialize(self, edit memory: [u8], at: Int, count: Int = 1) {
  require @fits(memory, at, count)
  claim never allocates
  claim never panics
  claim every i in 0..memory.size {
    if not at <= i < at + count * @size {
      memory[i] == (old memory)[i]
    } else if @is_tag(memory, at, count, i) {
      @names_first_member(memory, at, i)
    } else {
      memory[i] == (@expected_now(memory, at, count, i) else 0)
    }
  }

  claim every i: Int { not @is_bad_tag(memory, at, count, i) }

  memory[at..at + count * @size].fill(0)
  if @tagged is some(unions) {
    return unions.initialize(edit memory, at, at + count * @size)
  }

  @arm(edit memory, at, count)
}

// Sets records' guards, and keeps their fields and members. This erases any damage to a guard, so
// scan first.
pub fn Layout.arm(self, edit memory: [u8], at: Int, count: Int = 1) {
  require @fits(memory, at, count)
  claim never allocates
  claim never panics
  claim every i in 0..memory.size {
    memory[i] == (@expected_now(old memory, at, count, i) else (old memory)[i])
  }

  claim every i: Int {
    @expected_now(memory, at, count, i) == @expected_now(old memory, at, count, i)
  }

  if @tagged is some(unions) { return unions.arm(edit memory, at, at + count * @size) }
  @masks.arm(edit memory, at, at + count * @size)
}

// Whether every guard of these records is as it was set, and every tag names a member.
pub fn Layout.is_intact(self, memory: [u8], at: Int, count: Int = 1) -> Bool {
  require @fits(memory, at, count)
  claim never allocates
  claim never panics
  claim result == every i in 0..memory.size {
    not @is_changed(memory, at, count, i) and not @is_bad_tag(memory, at, count, i)
  }

  if @tagged is some(unions) { return unions.is_intact(memory, at, at + count * @size) }
  @masks.first_damaged(memory, at, at + count * @size) is none
}

// Every damaged guard of these records, in order, with its changed bytes and what probably overran.
// A tag that names no member is listed among them.
pub fn Layout.scan(self, memory: [u8], at: Int, count: Int = 1) -> List<Damage> {
  require @fits(memory, at, count)

  // Every changed guard byte is reported once, at its exact offset, and no other byte is.
  claim every i in 0..memory.size {
    if @is_changed(memory, at, count, i) {
      any byte in reported_bytes(result) { byte.offset == i }
    }
  }

  claim every byte in reported_bytes(result) {
    byte.is_true(memory, @expected_now(memory, at, count, byte.offset))
  }

  claim are_in_order(reported_bytes(result))
  claim every damage in result {
    not damage.bytes.is_empty() or (@has_tags() and damage.bad_tag is not none)
  }

  // A report names eight suspects at most and none twice, and only leaves some out if it names
  // eight.
  claim every damage in result { damage.is_brief() }

  end = at + count * @size
  scene = Scene {
    tree: @tree,
    geometry: @guarded,
    scores: @scores,
    array_count: @risks.size,
    record_size: @size,
    memory,
    first_at: at,
  }

  if @tagged is some(unions) { return scanning.scan_tagged(scene, unions, at, end) }
  scanning.scan_untagged(scene, @masks, @guards, at, end)
}

// Gives the record at `to` the fields and members of the one at `from`. Both have to be
// initialized. Any damage stays where it happened, so it's refused if a damaged guard byte would
// become data, or if either record has a tag that names no member.
pub fn Layout.copy_record(self, edit memory: [u8], to: Int, from: Int) fails Refusal {
  require @fits(memory, to), @fits(memory, from)
  require to == from or (to - from).abs() >= @size
  claim never allocates
  claim never panics
  claim fails == @refuses_copy(old memory, to, old memory, from)
  claim if fails {
    memory == old memory
  } else {
    @is_copy(old memory, memory, to, old memory, from)
  }

  claim @has_tags() or every i in 0..memory.size {
    memory[i] == (old memory)[if @is_field(i - to) { from + (i - to) } else { i }]
  }

  if @tagged is some(unions) {
    if to == from {
      return tagged.check_tags(unions.region, memory[to..to + @size], to)
    }

    if to < from {
      return unions.assign(edit memory[..from][to..to + @size], to, memory[from..][..@size], from)
    }

    return unions.assign(edit memory[to..][..@size], to, memory[..to][from..from + @size], from)
  }

  for span in @used {
    memory.copy_items(from + span.offset, to + span.offset, span.size)
  }
}

// Like `copy_record`, for a record in other memory.
pub fn Layout.copy_record_from(self, edit memory: [u8], to: Int, source: [u8], from: Int)
    fails Refusal {
  require @fits(memory, to), @fits(source, from)
  claim never allocates
  claim never panics
  claim fails == @refuses_copy(old memory, to, source, from)
  claim if fails { memory == old memory } else { @is_copy(old memory, memory, to, source, from) }
  claim @has_tags() or every i in 0..memory.size {
    memory[i] == if @is_field(i - to) { source[from + (i - to)] } else { (old memory)[i] }
  }

  if @tagged is some(unions) {
    return unions.assign(edit memory[to..to + @size], to, source[from..from + @size], from)
  }

  for span in @used {
    memory[to + span.offset..to + span.end()].copy_from(bytes_of(span, source, from))
  }
}

// Rebuilds records at a new offset, as a heap does when it compacts. Whatever was there is
// discarded, and may overlap them. A damaged record is still damaged in its new place.
pub fn Layout.move_records(self, edit memory: [u8], to: Int, from: Int, count: Int = 1) {
  require @fits(memory, to, count), @fits(memory, from, count)
  claim never allocates
  claim never panics
  claim every i in 0..memory.size {
    if to <= i < to + count * @size {
      @content(memory, to, count, i) == @content(old memory, from, count, from + (i - to))
    } else {
      memory[i] == (old memory)[i]
    }
  }

  claim @has_same_runs(memory, to, old memory, from, count)

  memory.copy_items(from, to, count * @size)
  if @tagged is some(unions) {
    spec copied = memory
    unions.rearm(edit memory, to, to + count * @size, from)
    proof tagged_records.content_is_moved(
      unions,
      old memory,
      from,
      copied,
      memory,
      to,
      count * @size,
    )
  } else {
    @masks.rearm(edit memory, to, to + count * @size, from)
  }
}

// Like `move_records`, for records in other memory, which is left as it was.
pub fn Layout.move_records_from(
  self,
  edit memory: [u8],
  to: Int,
  source: [u8],
  from: Int,
  count: Int = 1,
) {
  require @fits(memory, to, count), @fits(source, from, count)
  claim never allocates
  claim never panics
  claim every i in 0..memory.size {
    if to <= i < to + count * @size {
      @content(memory, to, count, i) == @content(source, from, count, from + (i - to))
    } else {
      memory[i] == (old memory)[i]
    }
  }

  claim @has_same_runs(memory, to, source, from, count)

  size = count * @size
  memory[to..to + size].copy_from(source[from..from + size])
  if @tagged is some(unions) {
    spec copied = memory
    unions.rearm(edit memory, to, to + size, from)
    proof tagged_records.content_is_moved(unions, source, from, copied, memory, to, size)
  } else {
    @masks.rearm(edit memory, to, to + size, from)
  }
}

// Whether two records' fields have the same bytes. For a plain union, that's the bytes of all its
// members, and for a tagged one, those of its tag and its active member.
pub fn Layout.equal(self, a: [u8], a_at: Int, b: [u8], b_at: Int) -> Bool {
  require @fits(a, a_at), @fits(b, b_at)
  claim never allocates
  claim never panics
  claim result == @agree_before(a, a_at, b, b_at, @size)

  if @tagged is some(unions) {
    return tagged.compare(unions.region, a[a_at..a_at + @size], b[b_at..b_at + @size]) == 0
  }

  @used.all(span => bytes_of(span, a, a_at) == bytes_of(span, b, b_at))
}

// Orders two records by their fields' bytes, as `memcmp` would, and returns -1, 0 or 1.
pub fn Layout.compare(self, a: [u8], a_at: Int, b: [u8], b_at: Int) -> Int {
  require @fits(a, a_at), @fits(b, b_at)
  claim never allocates
  claim never panics
  claim (result == 0) == @agree_before(a, a_at, b, b_at, @size)
  claim every i in 0..@size {
    if @is_field_now(a, a_at, i)
        and a[a_at + i] != b[b_at + i]
        and @agree_before(a, a_at, b, b_at, i) {
      result == if a[a_at + i] < b[b_at + i] { -1 } else { 1 }
    }
  }

  if @tagged is some(unions) {
    return tagged.compare(unions.region, a[a_at..a_at + @size], b[b_at..b_at + @size])
  }

  span = @used.first_where(each => bytes_of(each, a, a_at) != bytes_of(each, b, b_at)) else return 0
  proof spans.first_difference_decides(bytes_of(span, a, a_at), bytes_of(span, b, b_at))
  if bytes_of(span, a, a_at).less(bytes_of(span, b, b_at)) { -1 } else { 1 }
}

inline fn bytes_of(span: Span, memory: [u8], at: Int) -> [u8] {
  memory[at + span.offset..at + span.end()]
}
