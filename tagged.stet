// Works on the tagged unions of one record, a run at a time.

import ./patterns { ChangedByte, Pattern, are_in_order }
import ./refusals { Refusal }
import ./regions { Hints, Region, Run, write_tag }
import ./spans { Span, are_apart, covers, lie_within }

// What the byte at `offset` in a record should hold, or none if it isn't a guard just now.
pub spec fn expected(region: Region, record: [u8], pattern: Pattern, offset: Int) -> u8? {
  if region.role(record, offset) is :guard { pattern.expected(offset) } else { none }
}

// What the byte at `offset` of a region has changed to, or none unless it's a damaged guard. The
// region begins at `start` in its record.
pub spec fn changed_to(
  region: Region,
  bytes: [u8],
  start: Int,
  pattern: Pattern,
  offset: Int,
) -> u8? {
  byte = try bytes.get(offset)
  if region.role(bytes, offset) is :guard and byte != pattern.expected(start + offset) {
    byte
  } else {
    none
  }
}

pub spec fn has_bad_tag(region: Region, bytes: [u8]) -> Bool {
  any offset in 0..region.size { region.role(bytes, offset) is :bad_tag }
}

// Whether the byte at `offset` is as a new record has it: in a tag that names its first member and
// ends by `limit`, or a guard that's set, or else zero.
pub spec fn is_new(
  region: Region,
  record: [u8],
  pattern: Pattern,
  offset: Int,
  limit: Int,
) -> Bool {
  match region.tag_at(record, offset) {
    some(tag) => tag.end <= limit and tag.names_first_member(record)
    none => record.get(offset) == (expected(region, record, pattern, offset) else 0)
  }
}

// Makes a new record of zeros, by making its first members active and setting their guards.
internal fn initialize(region: Region, edit record: [u8], pattern: Pattern) {
  proved require record.size == region.size, every byte in record { byte == 0 }
  claim every i in 0..record.size { is_new(region, record, pattern, i, record.size) }

  var offset = 0, hints = Hints {}
  while offset < region.size {
    invariant every i in 0..offset { is_new(region, record, pattern, i, offset) }
    invariant every i in offset..record.size { record[i] == 0 }

    spec before = record
    run = region.run_at(record, offset, edit hints)
    prove if run.role is :tag | :bad_tag {
      region.tag_at(record, run.start) is not none and run.start == offset
    }

    match run.role {
      :tag | :bad_tag => name_first_member(edit record, run)
      :guard => pattern.set(edit record, offset, run.end)
      :field | :overlaid => {}
    }

    prove every i in 0..run.end { is_new(region, record, pattern, i, run.end) } by {
      regions.earlier_tags_decide(region, before, record, i)
    }

    offset = run.end
  }
}

inline fn name_first_member(edit bytes: [u8], tag: Run) {
  write_tag(edit bytes, tag.start, tag.end - tag.start, tag.first_number)
}

// Sets the active members' guards.
internal fn arm(region: Region, edit record: [u8], pattern: Pattern) {
  proved require record.size == region.size
  claim every i in 0..record.size {
    record[i] == (expected(region, old record, pattern, i) else (old record)[i])
  }

  var offset = 0, hints = Hints {}
  while offset < region.size {
    invariant every i in 0..record.size {
      record[i]
        == if i < offset {
          expected(region, old record, pattern, i) else (old record)[i]
        } else {
          (old record)[i]
        }
    }

    proof regions.tags_decide(region, old record, record, region.size)
    run = region.run_at(record, offset, edit hints)
    if run.role is :guard { pattern.set(edit record, offset, run.end) }
    offset = run.end
  }
}

// Updates the guards of a record whose bytes have been copied from where it had another pattern.
internal fn rearm(region: Region, edit record: [u8], pattern: Pattern, earlier: Pattern) {
  proved require record.size == region.size
  claim every i in 0..record.size {
    record[i]
      == if region.role(old record, i) is :guard {
        (old record)[i] ^ pattern.shift(earlier, i)
      } else {
        (old record)[i]
      }
  }

  var offset = 0, hints = Hints {}
  while offset < region.size {
    invariant every i in 0..record.size {
      record[i]
        == if i < offset and region.role(old record, i) is :guard {
          (old record)[i] ^ pattern.shift(earlier, i)
        } else {
          (old record)[i]
        }
    }

    proof regions.tags_decide(region, old record, record, region.size)
    run = region.run_at(record, offset, edit hints)
    if run.role is :guard { pattern.rearm(edit record, offset, run.end, earlier) }
    offset = run.end
  }
}

// A record is intact if every tag names a member, and every guard is as it was set. The verdict
// then has where its last guard ends, if it has any, which saves a scan from walking back to find
// the guard before some later damage.
pub type Verdict = intact(Int?) | damaged

internal inline fn inspect(region: Region, record: [u8], pattern: Pattern) -> Verdict {
  proved require record.size == region.size
  claim (result is :intact(_)) == every i in 0..record.size { is_sound(region, record, pattern, i) }

  var offset = 0, hints = Hints {}, guard_end: Int? = none
  while offset < region.size {
    // No damage has been passed.
    invariant every i in 0..offset { is_sound(region, record, pattern, i) }

    run = region.run_at(record, offset, edit hints)
    if run.role is :bad_tag { return :damaged }
    if run.role is :guard {
      if not pattern.is_set(record, offset, run.end) { return :damaged }
      guard_end = run.end
    }

    offset = run.end
  }

  :intact(guard_end)
}

pub spec fn is_sound(region: Region, record: [u8], pattern: Pattern, offset: Int) -> Bool {
  role = region.role(record, offset)
  role is not :bad_tag and if role is :guard { record.get(offset) == pattern.expected(offset) }
}

// The record's guards, in order. Any that touch are joined.
internal fn guards(region: Region, record: [u8]) -> List<Span> {
  proved require record.size == region.size
  claim are_apart(result)
  claim every i: Int { covers(result, i) == (region.role(record, i) is :guard) }

  var found = List<Span>(), offset = 0, hints = Hints {}
  while offset < region.size {
    invariant are_apart(found), lie_within(found, offset)

    run = region.run_at(record, offset, edit hints)
    if run.role is :guard {
      if edit found.last() is some(last) and last.end() == offset {
        last.size += run.end - offset
      } else {
        found.push(Span { offset, size: run.end - offset })
      }
    }

    offset = run.end
  }

  found
}

// The record's tags that name no member, in order.
internal fn bad_tags(region: Region, record: [u8]) -> List<Span> {
  proved require record.size == region.size

  var found = List<Span>(), offset = 0, hints = Hints {}
  while offset < region.size {
    run = region.run_at(record, offset, edit hints)
    if run.role is :bad_tag { found.push(Span { offset, size: run.end - offset }) }
    offset = run.end
  }

  found
}

// Each changed guard byte of the record, in order.
internal fn changed_bytes(region: Region, record: [u8], pattern: Pattern) -> List<ChangedByte> {
  proved require record.size == region.size
  claim are_listed(result, region, record, pattern, region.size)

  var changed = List<ChangedByte>(), offset = 0, hints = Hints {}
  while offset < region.size {
    run = region.run_at(record, offset, edit hints)
    if run.role is :guard and not pattern.is_set(record, offset, run.end) {
      for index in offset..run.end {
        invariant are_listed(changed, region, record, pattern, index)

        byte = pattern.byte(index)
        if record[index] != byte {
          changed.push(ChangedByte {
            offset: pattern.at + index,
            expected: byte,
            found: record[index],
          })
        }
      }
    }

    offset = run.end
  }

  changed
}

// Whether the list has each changed guard byte before `end`, in order, and no other.
pub spec fn are_listed(
  changed: [ChangedByte],
  region: Region,
  record: [u8],
  pattern: Pattern,
  end: Int,
) -> Bool {
  are_in_order(changed)
    and every byte in changed {
      offset = byte.offset - pattern.at
      offset < end
        and expected(region, record, pattern, offset) == byte.expected
        and record.get(offset) == byte.found
        and byte.found != byte.expected
    }
    and every offset in 0..end {
      if expected(region, record, pattern, offset) is some(value) and record.get(offset) != value {
        any byte in changed { byte.offset == pattern.at + offset }
      }
    }
}

// Orders two records by their tags and active members. They have the same runs up to the first byte
// of those that differs.
internal fn compare(region: Region, a: [u8], b: [u8]) -> Int {
  proved require a.size == region.size, b.size == region.size
  claim (result == 0) == agree_before(region, a, b, region.size)
  claim every i in 0..region.size {
    if region.role(a, i) is not :guard and a[i] != b[i] and agree_before(region, a, b, i) {
      result == if a[i] < b[i] { -1 } else { 1 }
    }
  }

  var offset = 0, hints = Hints {}
  while offset < region.size {
    // So far the tags are the same, so the runs of `a` are those of `b` too.
    invariant agree_before(region, a, b, offset)

    run = region.run_at(a, offset, edit hints)
    if run.role is not :guard and a[offset..run.end] != b[offset..run.end] {
      proof spans.first_difference_decides(a[offset..run.end], b[offset..run.end])
      return if a[offset..run.end].less(b[offset..run.end]) { -1 } else { 1 }
    }

    offset = run.end
  }

  0
}

pub spec fn agree_before(region: Region, a: [u8], b: [u8], end: Int) -> Bool {
  every i in 0..end {
    if region.role(a, i) is not :guard { a.get(i) == b.get(i) }
  }
}

fn first_bad_tag(region: Region, bytes: [u8]) -> Run? {
  proved require bytes.size == region.size
  claim (result is not none) == has_bad_tag(region, bytes)
  claim if result is some(run) { 0 <= run.start < region.size }

  var offset = 0, hints = Hints {}
  while offset < region.size {
    run = region.run_at(bytes, offset, edit hints)
    if run.role is :bad_tag { return run }
    offset = run.end
  }

  none
}

// Refuses a tag that names no member. The bytes begin at `at` in their memory.
internal fn check_tags(region: Region, bytes: [u8], at: Size) fails Refusal {
  proved require bytes.size == region.size
  claim fails == has_bad_tag(region, bytes)

  if first_bad_tag(region, bytes) is some(tag) { fail :bad_tag(at + tag.start) }
}

// Whether `bytes` have a bad tag, or a damaged guard byte that isn't a guard in `source`.
pub spec fn would_hide_damage(
  region: Region,
  bytes: [u8],
  start: Int,
  pattern: Pattern,
  source: [u8],
) -> Bool {
  any offset in 0..region.size { would_hide(region, bytes, start, pattern, source, offset) }
}

spec fn would_hide(
  region: Region,
  bytes: [u8],
  start: Int,
  pattern: Pattern,
  source: [u8],
  offset: Int,
) -> Bool {
  region.role(bytes, offset) is :bad_tag
    or (changed_to(region, bytes, start, pattern, offset) is not none
      and region.role(source, offset) is not :guard)
}

// Whether `after` has the tags and data of `source`, and just the damage that `before` had.
pub spec fn is_assigned(
  region: Region,
  before: [u8],
  after: [u8],
  start: Int,
  pattern: Pattern,
  source: [u8],
) -> Bool {
  every i in 0..region.size {
    region.role(after, i) == region.role(source, i)
      and (region.role(source, i) is :guard or after.get(i) == source.get(i))
      and changed_to(region, after, start, pattern, i)
        == changed_to(region, before, start, pattern, i)
  }
}

// Gives a region of a record the tags and data of `source`, whose tags have been checked. The
// region begins at `start` in the record, and `source` has just its bytes. Every change of members
// comes through here.
internal fn assign(region: Region, edit record: [u8], start: Size, pattern: Pattern, source: [u8])
    fails Refusal {
  proved require start + region.size <= record.size, source.size == region.size
  spec before = (old record)[start..start + region.size]
  claim fails == would_hide_damage(region, before, start, pattern, source)
  claim every i in 0..record.size {
    if fails or not start <= i < start + region.size { record[i] == (old record)[i] }
  }

  claim if succeeds {
    is_assigned(region, before, record[start..start + region.size], start, pattern, source)
  }

  check_target(region, record, start, pattern, source)

  // This goes backward, so that the old tags last until the bytes that they describe are done.
  var end = region.size, hints = Hints {}, source_hints = Hints {}
  while end > 0 {
    invariant every i in 0..record.size {
      offset = i - start
      record[i]
        == if not end <= offset < region.size {
          (old record)[i]
        } else if region.role(source, offset) is not :guard {
          source[offset]
        } else if region.role(before, offset) is not :guard {
          pattern.expected(i)
        } else {
          (old record)[i]
        }
    }

    proof regions.tags_decide(region, before, record[start..start + region.size], end)
    was = region.run_at(record[start..start + region.size], end - 1, edit hints)
    run = region.run_at(source, end - 1, edit source_hints)
    offset = max(was.start, run.start)
    if run.role is not :guard {
      record[start + offset..start + end].copy_from(source[offset..end])
    } else if was.role is not :guard {
      pattern.set(edit record, start + offset, start + end)
    }

    end = offset
  }

  proof regions.tags_decide(region, source, record[start..start + region.size], region.size)
}

// Refuses an `assign` that would hide damage.
fn check_target(region: Region, record: [u8], start: Size, pattern: Pattern, source: [u8])
    fails Refusal {
  proved require start + region.size <= record.size, source.size == region.size
  claim fails
    == would_hide_damage(region, record[start..start + region.size], start, pattern, source)

  bytes = record[start..start + region.size]
  var offset = 0, hints = Hints {}
  while offset < region.size {
    run = region.run_at(bytes, offset, edit hints)
    prove region.role(bytes, offset) == run.role
    if run.role is :bad_tag { fail :bad_tag(pattern.at + start + offset) }
    if run.role is :guard and not pattern.is_set(record, start + offset, start + run.end) {
      for index in offset..run.end {
        invariant every i in 0..index { not would_hide(region, bytes, start, pattern, source, i) }

        is_changed = bytes[index] != pattern.byte(start + index)
        if is_changed and region.run_at(source, index, edit hints).role is not :guard {
          fail :damaged_guard(pattern.at + start + index)
        }
      }
    }

    offset = run.end
  }
}

// The tags and active members in their plain layout, with zeros for the rest.
internal fn pack(region: Region, bytes: [u8]) -> List<u8> {
  proved require bytes.size == region.size
  claim result.size == region.plain_size

  var value = List.filled(region.plain_size, u8(0)), offset = 0, hints = Hints {}
  while offset < region.size {
    run = region.run_at(bytes, offset, edit hints)
    if run.role is :tag | :field {
      value[run.in_plain..run.in_plain + (run.end - run.start)].copy_from(bytes[run.start..run.end])
    }

    offset = run.end
  }

  value
}

// The reverse of `pack`, with zeros for the guards. A value that's short is followed by zeros.
internal fn unpack(region: Region, value: [u8]) -> List<u8> fails Refusal {
  claim if succeeds {
    result.size == region.size and not has_bad_tag(region, result)
  }

  var bytes = List.filled(region.size, u8(0)), offset = 0, hints = Hints {}
  while offset < region.size {
    // Until a tag is copied it holds 0, which may name no member.
    run = region.run_at(bytes, offset, edit hints)
    if run.role is :tag | :bad_tag | :field {
      given = value[min(run.in_plain, value.size)..].first_items(run.end - run.start)
      bytes[run.start..run.start + given.size].copy_from(given)
    }

    offset = run.end
  }

  if first_bad_tag(region, bytes) is some(tag) { fail :bad_tag_in_value(tag.in_plain) }
  bytes
}

// The bytes of a tagged union whose member at `position` has been started afresh. The tags inside
// that member name their first members, and the fields and guards are zeros.
internal fn fresh_member(region: Region, position: Int) -> List<u8> {
  proved require 0 <= position < region.member_count()
  claim result.size == region.size, not has_bad_tag(region, result)

  var bytes = List.filled(region.size, u8(0)), hints = Hints {}
  tag_end = region.name_member(edit bytes, position)
  var offset = tag_end
  while offset < region.size {
    invariant bytes.size == region.size, offset >= tag_end, region.names_member(bytes, position)
    invariant every i in 0..offset {
      if region.tag_at(bytes, i) is some(tag) {
        tag.end <= offset and (i < tag_end or tag.names_first_member(bytes))
      }
    }

    spec before = bytes
    run = region.run_at(bytes, offset, edit hints)
    prove if run.role is :tag | :bad_tag {
      region.tag_at(bytes, run.start) is not none and run.start == offset
    }

    if run.role is :tag | :bad_tag { name_first_member(edit bytes, run) }
    prove every i in 0..run.end { region.tag_at(bytes, i) == region.tag_at(before, i) } by {
      regions.earlier_tags_decide(region, before, bytes, i)
    }

    offset = run.end
  }

  prove every i in 0..region.size { region.role(bytes, i) is not :bad_tag } by {
    regions.tag_has_role(region, bytes, i)
    regions.named_member_is_sound(region, bytes, position)
  }

  bytes
}
