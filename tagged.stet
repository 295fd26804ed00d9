// Works on one record that has tagged unions, a run at a time.

import ./patterns { ChangedByte, Pattern }
import ./runs { Region }
import ./spans { Span }

// Sets the active members' guards.
internal fn arm(region: Region, edit record: [u8], pattern: Pattern) {
  var offset = 0
  while offset < region.size {
    run = region.run_at(record, offset)
    if run.role is :guard { pattern.set(edit record, run.start, run.end) }
    offset = run.end
  }
}

// Whether every tag names a member, and every guard is as it was set.
internal fn is_intact(region: Region, record: [u8], pattern: Pattern) -> Bool {
  var offset = 0
  while offset < region.size {
    run = region.run_at(record, offset)
    if run.is_bad_tag(record) { return false }
    if run.role is :guard and not pattern.is_set(record, run.start, run.end) { return false }
    offset = run.end
  }

  true
}

// The record's guards, in order. Any that touch are joined.
internal fn guards(region: Region, record: [u8]) -> List<Span> {
  var found = List<Span>(), offset = 0
  while offset < region.size {
    run = region.run_at(record, offset)
    if run.role is :guard {
      if edit found.last() is some(last) and last.end() == run.start {
        last.size += run.end - run.start
      } else {
        found.push(Span { offset: run.start, size: run.end - run.start })
      }
    }

    offset = run.end
  }

  found
}

// The record's tags that name no member, in order.
internal fn bad_tags(region: Region, record: [u8]) -> List<Span> {
  var found = List<Span>(), offset = 0
  while offset < region.size {
    run = region.run_at(record, offset)
    if run.is_bad_tag(record) {
      found.push(Span { offset: run.start, size: run.end - run.start })
    }

    offset = run.end
  }

  found
}

// Each changed guard byte of the record, in order. `at` is the record's offset in its memory.
internal fn changed_bytes(
  region: Region,
  record: [u8],
  pattern: Pattern,
  at: Size,
) -> List<ChangedByte> {
  var changed = List<ChangedByte>(), offset = 0
  while offset < region.size {
    run = region.run_at(record, offset)
    if run.role is :guard and not pattern.is_set(record, run.start, run.end) {
      for index in run.start..run.end {
        expected = pattern.byte(index)
        if record[index] != expected {
          changed.push(ChangedByte { offset: at + index, expected, found: record[index] })
        }
      }
    }

    offset = run.end
  }

  changed
}

// Updates the guards of a record whose bytes have been copied from where it had another pattern.
internal fn rearm(region: Region, edit record: [u8], pattern: Pattern, earlier: Pattern) {
  var offset = 0
  while offset < region.size {
    run = region.run_at(record, offset)
    if run.role is :guard { pattern.replace(edit record, run.start, run.end, earlier) }
    offset = run.end
  }
}

// Orders two records by their tags and active members. They have the same runs up to the first byte
// of those that differs.
internal fn compare(region: Region, a: [u8], b: [u8]) -> Int {
  var offset = 0
  while offset < region.size {
    run = region.run_at(a, offset)
    if run.role is not :guard and a[run.start..run.end] != b[run.start..run.end] {
      return if a[run.start..run.end].less(b[run.start..run.end]) { -1 } else { 1 }
    }

    offset = run.end
  }

  0
}
