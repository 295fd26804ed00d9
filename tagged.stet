// Works on one record that has tagged unions, a run at a time.

import ./patterns { ChangedByte, Pattern }
import ./refusals { Refusal }
import ./runs { Hints, Region }
import ./spans { Span }

// Sets the active members' guards.
internal fn arm(region: Region, edit record: [u8], pattern: Pattern) {
  proved require record.size == region.size

  var offset = 0, hints = Hints {}
  while offset < region.size {
    run = region.run_at(record, offset, edit hints)
    if run.role is :guard { pattern.set(edit record, run.start, run.end) }
    offset = run.end
  }
}

// Whether every tag names a member, and every guard is as it was set.
internal fn is_intact(region: Region, record: [u8], pattern: Pattern) -> Bool {
  proved require record.size == region.size

  var offset = 0, hints = Hints {}
  while offset < region.size {
    run = region.run_at(record, offset, edit hints)
    if run.role is :bad_tag { return false }
    if run.role is :guard and not pattern.is_set(record, run.start, run.end) { return false }
    offset = run.end
  }

  true
}

// The record's guards, in order. Any that touch are joined.
internal fn guards(region: Region, record: [u8]) -> List<Span> {
  proved require record.size == region.size

  var found = List<Span>(), offset = 0, hints = Hints {}
  while offset < region.size {
    run = region.run_at(record, offset, edit hints)
    if run.role is :guard {
      if edit found.last() is some(last) and last.end() == run.start {
        last.size += run.end - run.start
      } else {
        found.push(Span { offset: run.start, size: run.end - run.start })
      }
    }

    offset = run.end
  }

  found
}

// The record's tags that name no member, in order.
internal fn bad_tags(region: Region, record: [u8]) -> List<Span> {
  proved require record.size == region.size

  var found = List<Span>(), offset = 0, hints = Hints {}
  while offset < region.size {
    run = region.run_at(record, offset, edit hints)
    if run.role is :bad_tag {
      found.push(Span { offset: run.start, size: run.end - run.start })
    }

    offset = run.end
  }

  found
}

// Each changed guard byte of the record, in order.
internal fn changed_bytes(region: Region, record: [u8], pattern: Pattern) -> List<ChangedByte> {
  proved require record.size == region.size

  var changed = List<ChangedByte>(), offset = 0, hints = Hints {}
  while offset < region.size {
    run = region.run_at(record, offset, edit hints)
    if run.role is :guard and not pattern.is_set(record, run.start, run.end) {
      for index in run.start..run.end {
        expected = pattern.byte(index)
        if record[index] != expected {
          changed.push(ChangedByte { offset: pattern.at + index, expected, found: record[index] })
        }
      }
    }

    offset = run.end
  }

  changed
}

// Updates the guards of a record whose bytes have been copied from where it had another pattern.
internal fn rearm(region: Region, edit record: [u8], pattern: Pattern, earlier: Pattern) {
  proved require record.size == region.size

  var offset = 0, hints = Hints {}
  while offset < region.size {
    run = region.run_at(record, offset, edit hints)
    if run.role is :guard { pattern.replace(edit record, run.start, run.end, earlier) }
    offset = run.end
  }
}

// Orders two records by their tags and active members. They have the same runs up to the first byte
// of those that differs.
internal fn compare(region: Region, a: [u8], b: [u8]) -> Int {
  proved require a.size == region.size, b.size == region.size

  var offset = 0, hints = Hints {}
  while offset < region.size {
    run = region.run_at(a, offset, edit hints)
    if run.role is not :guard and a[run.start..run.end] != b[run.start..run.end] {
      return if a[run.start..run.end].less(b[run.start..run.end]) { -1 } else { 1 }
    }

    offset = run.end
  }

  0
}

// Refuses a tag that names no member. The bytes begin at `at` in their memory.
internal fn check_tags(region: Region, bytes: [u8], at: Size) fails Refusal {
  proved require bytes.size == region.size

  var offset = 0, hints = Hints {}
  while offset < region.size {
    run = region.run_at(bytes, offset, edit hints)
    if run.role is :bad_tag { fail :bad_tag(at + run.start) }
    offset = run.end
  }
}

// Gives a region of a record the tags and data of `source`, whose tags have been checked. The
// region begins at `start` in the record, and `source` has just its bytes. Every change of members
// comes through here.
internal fn assign(region: Region, edit record: [u8], start: Size, pattern: Pattern, source: [u8])
    fails Refusal {
  proved require start + region.size <= record.size, source.size == region.size

  check_target(region, record, start, pattern, source)

  // This goes backward, so that the old tags last until the bytes that they describe are done.
  var end = region.size, hints = Hints {}, source_hints = Hints {}
  while end > 0 {
    before = region.run_at(record[start..], end - 1, edit hints)
    after = region.run_at(source, end - 1, edit source_hints)
    offset = max(before.start, after.start)
    if after.role is not :guard {
      record[start + offset..start + end].copy_from(source[offset..end])
    } else if before.role is not :guard {
      pattern.set(edit record, start + offset, start + end)
    }

    end = offset
  }
}

// Refuses an `assign` that would hide damage.
fn check_target(region: Region, record: [u8], start: Size, pattern: Pattern, source: [u8])
    fails Refusal {
  proved require start + region.size <= record.size, source.size == region.size

  var offset = 0, hints = Hints {}
  while offset < region.size {
    run = region.run_at(record[start..], offset, edit hints)
    if run.role is :bad_tag { fail :bad_tag(pattern.at + start + run.start) }
    if run.role is :guard and not pattern.is_set(record, start + run.start, start + run.end) {
      for index in run.start..run.end {
        is_changed = record[start + index] != pattern.byte(start + index)
        if is_changed and region.run_at(source, index, edit hints).role is not :guard {
          fail :damaged_guard(pattern.at + start + index)
        }
      }
    }

    offset = run.end
  }
}

// The tags and active members in their plain layout, with zeros for the rest.
internal fn pack(region: Region, bytes: [u8]) -> List<u8> {
  proved require bytes.size == region.size

  var value = List.filled(region.plain_size, u8(0)), offset = 0, hints = Hints {}
  while offset < region.size {
    run = region.run_at(bytes, offset, edit hints)
    if run.role is :tag | :field {
      value[run.in_plain..run.in_plain + (run.end - run.start)].copy_from(bytes[run.start..run.end])
    }

    offset = run.end
  }

  value
}

// The reverse of `pack`, with zeros for the guards. A value that's short is followed by zeros.
internal fn unpack(region: Region, value: [u8]) -> List<u8> fails Refusal {
  var bytes = List.filled(region.size, u8(0)), offset = 0, hints = Hints {}
  while offset < region.size {
    run = region.run_at(bytes, offset, edit hints)
    if run.role is :tag | :field {
      given = value[min(run.in_plain, value.size)..].first_items(run.end - run.start)
      bytes[run.start..run.start + given.size].copy_from(given)
    }

    if run.role is :tag and region.run_at(bytes, offset, edit hints).role is :bad_tag {
      fail :bad_tag_in_value(run.in_plain)
    }

    offset = run.end
  }

  bytes
}
